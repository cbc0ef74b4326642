// The job that a plan ends with, and what comes of pasting it into the logbook.

import json
import server/scenarios { CommandResult }
import ./helpers { check_schedule, log_section, run_plan }

with scenarios

// The route of every test here. It leaves on 2027-07-05, and takes 21 days.
const one_leg: List<Text> = [
  `{"date": "2027-07-26", "place": "Arusha", "km": 1000, "hours": 0, "dusty": true}`,
]

const nested_schedule = `
  {"services": [
    {"name": "bush check", "every": {"km": 3000}, "tasks": [
      {"name": "grease driveline"},
      {"name": "torque suspension"}]},
    {"name": "minor", "every": {"km": 5000}, "includes": ["bush check"], "tasks": [
      {"name": "engine oil"},
      {"name": "air filter", "wear": {"dust": 2.5}}]},
    {"name": "major", "every": {"km": 20000}, "includes": ["minor"], "tasks": [
      {"name": "axle oil"},
      {"name": "brake fluid"},
      {"name": "roof seals", "mandatory": false}]}]}
  `

type FewDays = Int where 0 <= it <= 4

// Expects a report with just this work and this job to log, and that the job clears the vehicle.
fn expect_job_to_log(schedule: Str, entries: [Text], work: Str, job: Text) {
  heading = "T 412 DKS, 2027-07-05 to 2027-07-26, 1,000 km\n"
    + "NOT CLEARED until the required work is done and logged\n\nRequired before departure:\n"
  expect run_plan(schedule, entries, one_leg)
    == CommandResult { exit_code: 1, stdout: heading + work + log_section(job) }
  expect run_plan(schedule, entries + [job], one_leg).exit_code == 0
}

test "the job to log names a whole service, and then the other required tasks" {
  entries: List<Text> = [
    `
      {"type": "job", "date": "2027-05-01", "done": ["major"],
       "left_undone": ["axle oil", "roof seals"]}
      `,
    `{"type": "trip", "date": "2027-06-01", "km": 2600, "hours": 0}`,
  ]

  work = """
      grease driveline   bush check  overdue by Arusha, 2027-07-26
      torque suspension  bush check  overdue by Arusha, 2027-07-26
      air filter         minor       overdue by Arusha, 2027-07-26
      axle oil           major       no record of it being done

    Advised:
      roof seals  major  no record of it being done

    """

  job = `{"type": "job", "date": "2027-07-05", "done": ["bush check", "air filter", "axle oil"]}`
  expect_job_to_log(nested_schedule, entries, work, job)
}

test "a service with an optional task isn't named, nor one inside a named one" {
  work = """
      grease driveline   bush check  no record of it being done
      torque suspension  bush check  no record of it being done
      engine oil         minor       no record of it being done
      air filter         minor       no record of it being done
      axle oil           major       no record of it being done
      brake fluid        major       no record of it being done

    Advised:
      roof seals  major  no record of it being done

    """

  job = `{"type": "job", "date": "2027-07-05", "done": ["minor", "axle oil", "brake fluid"]}`
  expect_job_to_log(nested_schedule, [], work, job)
}

test "a service isn't named if a task of one that it includes isn't required" {
  entries: List<Text> = [
    `{"type": "job", "date": "2027-05-01", "done": ["major"]}`,
    `{"type": "trip", "date": "2027-06-01", "km": 4500, "hours": 0}`,
    `{"type": "job", "date": "2027-06-02", "done": ["torque suspension"]}`,
  ]

  work = "  grease driveline  bush check  overdue at departure\n"
    + "  engine oil        minor       overdue by Arusha, 2027-07-26\n"
    + "  air filter        minor       overdue by Arusha, 2027-07-26\n"
  job = `{"type": "job", "date": "2027-07-05", "done": ["grease driveline", "engine oil", "air filter"]}`
  expect_job_to_log(nested_schedule, entries, work, job)
}

test "two services that include the same smaller one are both named" {
  schedule = `
    {"services": [
      {"name": "daily", "every": {"days": 30}, "tasks": [{"name": "tyres"}]},
      {"name": "body", "every": {"days": 30}, "tasks": [{"name": "canvas"}, {"name": "seats"}]},
      {"name": "river kit", "every": {"days": 30}, "includes": ["daily"],
       "tasks": [{"name": "snorkel"}]},
      {"name": "minor", "every": {"days": 30}, "includes": ["daily"],
       "tasks": [{"name": "engine oil"}]},
      {"name": "major", "every": {"days": 30}, "includes": ["minor"],
       "tasks": [{"name": "axle oil"}]}]}
    `

  earlier = `{"type": "job", "date": "2027-07-01", "done": ["canvas"]}`
  work = "  tyres       daily      no record of it being done\n"
    + "  seats       body       no record of it being done\n"
    + "  snorkel     river kit  no record of it being done\n"
    + "  engine oil  minor      no record of it being done\n"
    + "  axle oil    major      no record of it being done\n"
  job = `{"type": "job", "date": "2027-07-05", "done": ["seats", "river kit", "major"]}`
  expect_job_to_log(schedule, [earlier], work, job)
}

test "the job to log names a task as well as its service, before its since" {
  (task, job) = each(
    (
      `{"name": "winch", "since": "2027-07-06"}`,
      `{"type": "job", "date": "2027-07-05", "done": ["check", "winch"]}`,
    ),
    (
      `{"name": "winch", "since": "2027-07-05"}`,
      `{"type": "job", "date": "2027-07-05", "done": ["check"]}`,
    ),
  )

  work = "  winch  check  no record of it being done\n"
  expect_job_to_log(check_schedule(`{"km": 3000}`, [task]), [], work, job)
}

test "only a quote and a backslash are escaped in the job to log" {
  schedule = check_schedule(`{"km": 3000}`, [
    `{"name": "16\" wheel nuts"}`,
    `{"name": "in\\out hose"}`,
    `{"name": "caf\u00e9 fridge 12/24 V"}`,
    `{"name": "winch"}`,
  ])

  earlier = `{"type": "job", "date": "2027-07-01", "done": ["winch"]}`
  work = "  16\" wheel nuts       check  no record of it being done\n"
    + "  in\\out hose          check  no record of it being done\n"
    + "  café fridge 12/24 V  check  no record of it being done\n"
  job = `{"type": "job", "date": "2027-07-05", "done": ["16\" wheel nuts", "in\\out hose", "café fridge 12/24 V"]}`
  expect_job_to_log(schedule, [earlier], work, job)
}

test "the logbook accepts the printed job, whatever is in its names" (text: Text) {
  // A schedule refuses a name that's blank or has a character that's unsafe to print.
  var name: Text = each("x", `\`, `"`, ` \u0041{} `)
  for char in text.chars {
    if not char.is_unsafe_to_print() { name.push_char(char) }
  }

  task = json.object().text("name", name).finish()
  schedule = check_schedule(`{"km": 3000}`, [task, `{"name": "fridge", "mandatory": false}`])
  job = run_plan(schedule, [], one_leg).stdout.lines().last() else panic("no report")
  expect run_plan(schedule, [job], one_leg).exit_code == 0
}

test "the job to log says to change its date if the work was done earlier" {
  schedule = check_schedule(`{"days": 21}`, [
    `{"name": "grease"}`,
    `{"name": "winch", "since": "2028-01-01"}`,
  ])

  job = `{"type": "job", "date": "2027-06-20", "done": ["check"]}`
  expected = """
    T 412 DKS, 2027-07-05 to 2027-07-26, 1,000 km
    NOT CLEARED until the required work is done and logged

    Required before departure:
      grease  check  overdue by Arusha, 2027-07-26
      winch   check  no record of it being done

    Log when done, changing the date if the work was done earlier:
      \{"type": "job", "date": "2027-07-05", "done": ["check", "winch"]}

    """

  expect run_plan(schedule, [job], one_leg) == CommandResult { exit_code: 1, stdout: expected }
}

test "a job that's logged as the report says clears the vehicle just if the work lasts" (
  days_early: FewDays,
  days_to_spare: FewDays,
) {
  limits = json.object().int("days", 21 + days_to_spare).finish()
  schedule = check_schedule(limits, [`{"name": "grease"}`])
  reading: Text = `{"type": "reading", "date": "2027-07-04", "odometer": 1000}`
  [.., heading, printed] =
    run_plan(schedule, [reading], one_leg).stdout.lines() else panic("no report")
  expect heading == "Log when done, changing the date if the work was done earlier:"

  // The foreman changes the date, and puts the job among the entries in order of date.
  var job = json.parse(printed).tree()
  expect job.put("date", json.from_text("2027-07-0{5 - days_early}"))
  entries = if days_early > 1 { [job.json(), reading] } else { [reading, job.json()] }
  expect run_plan(schedule, entries, one_leg).exit_code
    == if days_early <= days_to_spare { 0 } else { 1 }
}
