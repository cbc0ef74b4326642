// Runs the real main on a simulated machine, with the files in examples/. The other .tests files
// here each cover one part of a report, with files of their own.

import json
import server/scenarios { CommandResult, run_command, start_command, write_file }
import ./helpers { log_section, refusal, unexplained_section }

with scenarios

const schedule_json: [u8] = embed "../examples/schedule.json"
const logbook_json: [u8] = embed "../examples/logbook.json"
const logbook_with_job_json: [u8] = embed "../examples/logbook_with_job.json"
const route_json: [u8] = embed "../examples/route.json"

const empty_logbook = `{"vehicle": "T 1", "odometer": 0, "entries": []}`

// Plays the scene on a machine that has the command and these files.
pub fn with_files(files: [(Str, [u8])], scene: fn(), time_zone: Str = "UTC") {
  scenarios.run(main, autostart: false, settings: ["TZ={time_zone}"], files: files, scene: scene)
}

fn with_examples(scene: fn(), time_zone: Str = "UTC") {
  files = [("schedule", schedule_json), ("logbook", logbook_json), ("route", route_json)]
  with_files(files, scene, time_zone)
}

// One of the example files, with the field at this path changed.
fn with_field(example: [u8], path: [Str], take value: json.Tree) -> Text {
  var file = json.parse(example).tree()
  expect file.put_at(path, value)
  file.json()
}

test "status lists each service with its tasks" {
  expected = """
    Land Cruiser T 412 DKS on 2027-01-20, with 187,860 km in all

                             standing  due on      last done   km left  hours left  days left
    bush check               OVERDUE   2027-01-15
      grease driveline       OVERDUE   2027-01-15  2026-12-01    1,415           -         -5
      torque suspension      OVERDUE   2027-01-15  2026-12-01    1,800           -         -5
    minor                    ok        2027-05-30
      engine oil             ok        2027-05-30  2026-12-01    3,815     196.975        130
      air filter             ok        2027-05-30  2026-12-01    2,690           -        130
    major                    DUE       2027-01-20
      axle oil               DUE       2027-01-20  2026-01-20   11,540           -          0
      brake fluid            ok        2027-12-01  2026-12-01   19,040           -        315
      roof seals (optional)  DUE       2027-01-20  2026-01-20   14,540           -          0

    Warnings:
      km that no trip explains, counted as good road: 4,560

    """

  with_examples(() => {
    expect run_command("status schedule logbook --on 2027-01-20")
      == CommandResult { stdout: expected }
  })
}

test "status is for today, by the local clock" {
  (time_zone, offset) = each(("EAT-3", 3h), ("AAA-12", 12h), ("BBB+12", -12h))
  with_examples(time_zone: time_zone, scene: () => {
    write_file("new", empty_logbook)
    shown = run_command("status schedule new").stdout
    expect shown.starts_with("T 1 on {time.date(Clock.now() + offset)}, with 0 km in all\n")
    expect shown.count("NO RECORD") == 10
  })
}

test "plan lists the work, and clears the vehicle once that's logged" {
  heading = "Land Cruiser T 412 DKS, 2027-01-09 to 2027-01-30, 1,650 km\n"
  required = """
    NOT CLEARED until the required work is done and logged

    Warnings:
      km that no trip explains, counted as good road: 4,560

    Required before departure:
      grease driveline   bush check  overdue by Mara River, 2027-01-24
      torque suspension  bush check  overdue by Mara River, 2027-01-24
      air filter         minor       overdue by Mara River, 2027-01-24
      axle oil           major       overdue by Mara River, 2027-01-24

    """

  advised = "\nAdvised:\n  roof seals  major  overdue by Mara River, 2027-01-24\n"
  job = `{"type": "job", "date": "2027-01-09", "done": ["bush check", "air filter", "axle oil"]}`
  with_examples(() => {
    expect run_command("plan schedule logbook route")
      == CommandResult { exit_code: 1, stdout: heading + required + advised + log_section(job) }

    // The second example logbook is the first, with just that line pasted in.
    var pasted = json.parse(logbook_json).tree()
    expect pasted.push_at(["entries"], json.parse(job).tree())
    expect json.equals(pasted.json(), logbook_with_job_json) and logbook_with_job_json.contains(job)

    write_file("logbook", logbook_with_job_json)
    expect run_command("plan schedule logbook route")
      == CommandResult { stdout: heading + "CLEARED\n" + unexplained_section("4,560") + advised }
  })
}

test "plan says when no work is enough" {
  route = `
    {"departs": "2027-02-01", "legs": [
      {"date": "2027-02-02", "km": 2001, "hours": 50, "dusty": true}]}
    `

  with_examples(() => {
    write_file("route", route)
    ran = run_command("plan schedule logbook route")
    expect ran.exit_code == 1
    expect ran.stdout.lines()[1] == "NOT CLEARED, and no work beforehand is enough for this route"
    expect ran.stdout.contains("overdue at departure\n")
    expect ran.stdout.contains("; even if done, overdue by leg 1, 2027-02-02\n")

    write_file("logbook", empty_logbook)
    expect run_command("plan schedule logbook route").stdout.count("no record of it being done")
      == 7
  })
}

test "bad input is refused with the file and the reason" {
  with_examples(() => {
    expect run_command("status schedule x") == refusal("x: no such file or folder")
    expect run_command("status schedule logbook --on 2027-01-04")
      == refusal("2027-01-04 is before the logbook's entry for 2027-01-05")

    write_file("x", with_field(route_json, ["departs"], json.from_text("2027-01-04")))
    expect run_command("plan schedule logbook x")
      == refusal("x: 2027-01-04 is before the logbook's entry for 2027-01-05")

    write_file("x", `{"services": []}`)
    expect run_command("status x logbook") == refusal("x: there are no services")

    write_file("x", with_field(logbook_json, ["entries", "4", "old_reading"], json.from_int(1)))
    expect run_command("status schedule x") == refusal(
      `x: "entries[4]": the odometer can't show 1.00 after 186900.00, unless it's logged as replaced`
    )
  })
}

test "a damaged file gets a report or a refusal, and never a crash" (
  is_schedule: Bool,
  position: u16,
  new_byte: u8?,
) {
  var damaged = copy if is_schedule { schedule_json } else { logbook_json }
  index = Int(position) % damaged.size
  if new_byte is some(byte) { damaged[index] = byte } else { damaged.truncate(index) }
  with_examples(() => {
    write_file(if is_schedule { "schedule" } else { "logbook" }, damaged)
    ran = run_command("status schedule logbook --on 2027-01-20")
    expect ran.exit_code == if ran.stdout.is_empty() { 2 } else { 0 }
  })
}

test "a reader that goes away ends the tool with 141" {
  with_examples(() => {
    process = start_command("status schedule logbook --on 2027-01-20")
    process.close_output()
    expect process.wait_for_exit(1m) == 141
  })
}
