// These tests run the real main on a simulated machine.
import server/scenarios { CommandResult, run_command, start_command, write_file }

const schedule_json: [u8] = embed "../examples/schedule.json"
const logbook_json: [u8] = embed "../examples/logbook.json"
const route_json: [u8] = embed "../examples/route.json"

// Plays the scene on a machine that has the command and these files.
pub fn with_files(files: [(Str, [u8])], scene: fn(), time_zone: Str = "UTC") {
  scenarios.run(main, autostart: false, settings: ["TZ={time_zone}"], files: files, scene: scene)
}

fn with_examples(scene: fn(), time_zone: Str = "UTC") {
  files = [("schedule", schedule_json), ("logbook", logbook_json), ("route", route_json)]
  with_files(files, scene, time_zone)
}

pub fn refusal(message: Str) -> CommandResult {
  CommandResult { exit_code: 2, stderr: "service-due: {message}\n" }
}

pub fn log_section(entry: Str) -> Text {
  "\nLog when done, changing the date if the work was done earlier:\n  {entry}\n"
}

pub fn unexplained(km: Str) -> Text {
  "\nWarnings:\n  km that no trip explains, counted as good road: {km}\n"
}

test "status lists each service with its tasks" with scenarios {
  expected = """
    Land Cruiser T 412 DKS on 2027-01-20, with 187,860 km in all

                             standing  due on      last done   km left  hours left  days left
    bush check               OVERDUE   2027-01-15
      grease driveline       OVERDUE   2027-01-15  2026-12-01    1,415           -         -5
      torque suspension      OVERDUE   2027-01-15  2026-12-01    1,800           -         -5
    minor                    ok        2027-05-30
      engine oil             ok        2027-05-30  2026-12-01    3,815     196.975        130
      air filter             ok        2027-05-30  2026-12-01    2,690           -        130
    major                    DUE       2027-01-20
      axle oil               DUE       2027-01-20  2026-01-20   11,540           -          0
      brake fluid            ok        2027-12-01  2026-12-01   19,040           -        315
      roof seals (optional)  DUE       2027-01-20  2026-01-20   14,540           -          0

    Warnings:
      km that no trip explains, counted as good road: 4,560

    """

  with_examples(() => {
    expect run_command("status schedule logbook --on 2027-01-20")
      == CommandResult { stdout: expected }
  })
}

test "status is for today, by the local clock" with scenarios {
  (time_zone, offset) = each(("EAT-3", 3h), ("AAA-12", 12h), ("BBB+12", -12h))
  with_examples(time_zone: time_zone, scene: () => {
    write_file("new", `{"vehicle": "T 1", "odometer": 0, "entries": []}`)
    shown = run_command("status schedule new").stdout
    expect shown.starts_with("T 1 on {time.date(Clock.now() + offset)}, with 0 km in all\n")
    expect shown.count("NO RECORD") == 10
  })
}

test "plan lists the work, and clears the vehicle once that's logged" with scenarios {
  heading = "Land Cruiser T 412 DKS, 2027-01-09 to 2027-01-30, 1,650 km\n"
  required = """
    NOT CLEARED until the required work is done and logged

    Warnings:
      km that no trip explains, counted as good road: 4,560

    Required before departure:
      grease driveline   bush check  overdue by Mara River, 2027-01-24
      torque suspension  bush check  overdue by Mara River, 2027-01-24
      air filter         minor       overdue by Mara River, 2027-01-24
      axle oil           major       overdue by Mara River, 2027-01-24

    """

  advised = "\nAdvised:\n  roof seals  major  overdue by Mara River, 2027-01-24\n"
  job = `{"type": "job", "date": "2027-01-09", "done": ["bush check", "air filter", "axle oil"]}`
  with_examples(() => {
    expect run_command("plan schedule logbook route")
      == CommandResult { exit_code: 1, stdout: heading + required + advised + log_section(job) }

    write_file("logbook", logbook_json.replace("510}", "510}, " + job))
    expect run_command("plan schedule logbook route")
      == CommandResult { stdout: heading + "CLEARED\n" + unexplained("4,560") + advised }
  })
}

test "plan says when no work is enough" with scenarios {
  leg = `{"date": "2027-02-02", "km": 2001, "hours": 50, "dusty": true}`
  with_examples(() => {
    write_file("route", `{"departs": "2027-02-01", "legs": [` + leg + "]}")
    ran = run_command("plan schedule logbook route")
    expect ran.exit_code == 1
    expect ran.stdout.lines()[1] == "NOT CLEARED, and no work beforehand is enough for this route"
    expect ran.stdout.contains("overdue at departure\n")
    expect ran.stdout.contains("; even if done, overdue by leg 1, 2027-02-02\n")

    write_file("logbook", `{"vehicle": "T 1", "odometer": 0, "entries": []}`)
    expect run_command("plan schedule logbook route").stdout.count("no record of it being done")
      == 7
  })
}

test "bad input is refused with the file and the reason" with scenarios {
  with_examples(() => {
    expect run_command("status schedule x") == refusal("x: no such file or folder")
    expect run_command("status schedule logbook --on 2027-01-04")
      == refusal("2027-01-04 is before the logbook's entry for 2027-01-05")

    write_file("x", route_json.replace("01-09", "01-04"))
    expect run_command("plan schedule logbook x")
      == refusal("x: 2027-01-04 is before the logbook's entry for 2027-01-05")

    write_file("x", `{"services": []}`)
    expect run_command("status x logbook") == refusal("x: there are no services")

    write_file("x", logbook_json.replace("187350", "1"))
    expect run_command("status schedule x") == refusal(
      `x: "entries[4]": the odometer can't show 1.00 after 186900.00, unless it's logged as replaced`
    )
  })
}

// Runs a command on these services and entries, and a route of three weeks.
fn run_with(services: Str, entries: Str, command: Str) -> CommandResult {
  leg = `{"date": "2027-01-30", "place": "Arusha", "km": 1650, "hours": 90}`
  write_file("route", `{"departs": "2027-01-09", "legs": [` + leg + "]}")
  run_on(services, entries, command)
}

fn run_on(services: Str, entries: Str, command: Str) -> CommandResult {
  write_file("schedule", `{"services": [` + services + "]}")
  write_file("logbook", `{"vehicle": "T 412 DKS", "odometer": 1000, "entries": [` + entries + "]}")
  run_command(command)
}

const plan_command = "plan schedule logbook route"
const status_command = "status schedule logbook --on 2027-01-07"

fn minor_and_major(minor_tasks: Str, major_tasks: Str) -> Text {
  minor = `{"name": "minor", "every": {"days": 180}, "tasks": [`
  major = `{"name": "major", "every": {"days": 365}, "includes": ["minor"], "tasks": [`
  minor + minor_tasks + "]}, " + major + major_tasks + "]}"
}

test "a task that was added after a service's last job has to be done" with scenarios {
  services = minor_and_major(
    `{"name": "engine oil"}`,
    `{"name": "brake fluid"}, {"name": "wheel bearings", "since": "2027-01-07"}`,
  )

  job = `{"type": "job", "date": "2026-12-01", "done": ["major"]}`
  expected = """
    T 412 DKS, 2027-01-09 to 2027-01-30, 1,650 km
    NOT CLEARED until the required work is done and logged

    Required before departure:
      wheel bearings  major  no record of it being done

    Log when done, changing the date if the work was done earlier:
      \{"type": "job", "date": "2027-01-09", "done": ["wheel bearings"]}

    """

  with_examples(() => {
    expect run_with(services, job, plan_command) == CommandResult { exit_code: 1, stdout: expected }

    ran = run_with(services.replace("2027-01-07", "2027-02-30"), job, status_command)
    expect ran.exit_code == 2 and ran.stdout.is_empty() and ran.stderr.contains("since")
  })
}

const engine = `{"name": "engine", "every": {"hours": 250},`
  + `"tasks": [{"name": "engine oil", "wear": {"dust": 2}}]}`

const oil_change = `{"type": "job", "date": "2026-01-10", "done": ["engine"]},`

test "km that no trip explains use up engine hours" with scenarios {
  reading = `{"type": "reading", "date": "2027-01-05", "odometer": 41000}`
  heading = "T 412 DKS, 2027-01-09 to 2027-01-30, 1,650 km\n"
  required = """
    NOT CLEARED until the required work is done and logged

    Warnings:
      km that no trip explains, counted as good road: 40,000

    Required before departure:
      engine oil  engine  overdue at departure

    Log when done, changing the date if the work was done earlier:
      \{"type": "job", "date": "2027-01-09", "done": ["engine"]}

    """

  with_examples(() => {
    expect run_with(engine, oil_change + reading, plan_command)
      == CommandResult { exit_code: 1, stdout: heading + required }

    // 4,000 km are 160 hours, which leaves just the 90 that the route needs.
    expect run_with(engine, oil_change + reading.replace("41000", "5000"), plan_command)
      == CommandResult { stdout: heading + "CLEARED\n" + unexplained("4,000") }
  })
}

fn check_service(limits: Str, tasks: [Str]) -> Text {
  `{"name": "check", "every": ` + limits + `, "tasks": [` + tasks.join(",") + "]}"
}

test "a bad count is refused by name, even for a status" with scenarios {
  task = `{"name": "grease", "spares": [{"name": "grease cartridge", "count": 0}]}`
  job = `{"type": "job", "date": "2027-07-05", "done": ["check"]}`
  command = "status schedule logbook --on 2027-07-05"
  with_examples(() => {
    expect run_on(check_service(`{"km": 1000}`, [task]), job, command)
      == refusal(`schedule: "services[0].tasks[0].spares[0].count": must be 1 to 1000`)
  })
}

test "a damaged file gets a report or a refusal, and never a crash" (
  is_schedule: Bool,
  position: u16,
  new_byte: u8?,
) with scenarios {
  var damaged = copy if is_schedule { schedule_json } else { logbook_json }
  index = Int(position) % damaged.size
  if new_byte is some(byte) { damaged[index] = byte } else { damaged.truncate(index) }
  with_examples(() => {
    write_file(if is_schedule { "schedule" } else { "logbook" }, damaged)
    ran = run_command("status schedule logbook --on 2027-01-20")
    expect ran.exit_code == if ran.stdout.is_empty() { 2 } else { 0 }
  })
}

test "a reader that goes away ends the tool with 141" with scenarios {
  with_examples(() => {
    process = start_command("status schedule logbook --on 2027-01-20")
    process.close_output()
    expect process.wait_for_exit(1m) == 141
  })
}
