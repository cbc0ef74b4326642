// What holds a vehicle back, on a route with no stops.

import server/scenarios { CommandResult }
import ./helpers { run_plan, unexplained_section }

with scenarios

const departs = "2027-01-09"
const one_leg: List<Text> = [`{"date": "2027-01-30", "place": "Arusha", "km": 1650, "hours": 90}`]

test "a task that was added after a service's last job has to be done" {
  schedule = `
    {"services": [
      {"name": "minor", "every": {"days": 180}, "tasks": [{"name": "engine oil"}]},
      {"name": "major", "every": {"days": 365}, "includes": ["minor"], "tasks": [
        {"name": "brake fluid"},
        {"name": "wheel bearings", "since": "2027-01-07"}]}]}
    `

  job = `{"type": "job", "date": "2026-12-01", "done": ["major"]}`
  expected = """
    T 412 DKS, 2027-01-09 to 2027-01-30, 1,650 km
    NOT CLEARED until the required work is done and logged

    Required before departure:
      wheel bearings  major  no record of it being done

    Log when done, changing the date if the work was done earlier:
      \{"type": "job", "date": "2027-01-09", "done": ["wheel bearings"]}

    """

  expect run_plan(schedule, [job], one_leg, departs)
    == CommandResult { exit_code: 1, stdout: expected }
}

test "km that no trip explains use up engine hours" {
  schedule = `
    {"services": [
      {"name": "engine", "every": {"hours": 250}, "tasks": [
        {"name": "engine oil", "wear": {"dust": 2}}]}]}
    `

  oil_change = `{"type": "job", "date": "2026-01-10", "done": ["engine"]}`
  reading = `{"type": "reading", "date": "2027-01-05", "odometer": 41000}`
  heading = "T 412 DKS, 2027-01-09 to 2027-01-30, 1,650 km\n"
  required = """
    NOT CLEARED until the required work is done and logged

    Warnings:
      km that no trip explains, counted as good road: 40,000

    Required before departure:
      engine oil  engine  overdue at departure

    Log when done, changing the date if the work was done earlier:
      \{"type": "job", "date": "2027-01-09", "done": ["engine"]}

    """

  expect run_plan(schedule, [oil_change, reading], one_leg, departs)
    == CommandResult { exit_code: 1, stdout: heading + required }

  // 4,000 km are 160 hours, which leaves just the 90 that the route needs.
  lower_reading = `{"type": "reading", "date": "2027-01-05", "odometer": 5000}`
  expect run_plan(schedule, [oil_change, lower_reading], one_leg, departs)
    == CommandResult { stdout: heading + "CLEARED\n" + unexplained_section("4,000") }
}
