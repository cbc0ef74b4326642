// What the command says of a slip in one of its files.

import server/scenarios
import ./helpers { check_schedule, minor_and_major, refusal, run_plan, run_status }

with scenarios

const check_done = `{"type": "job", "date": "2027-07-05", "done": ["check"]}`

test "a since that isn't a date is refused by name" {
  schedule = check_schedule(`{"days": 365}`, [`{"name": "wheel bearings", "since": "2027-02-30"}`])
  ran = run_status(schedule, [check_done], "2027-07-05")
  expect ran.exit_code == 2 and ran.stdout.is_empty() and ran.stderr.contains("since")
}

test "a bad count is refused by name, even for a status" {
  task = `{"name": "grease", "spares": [{"name": "grease cartridge", "count": 0}]}`
  expect run_status(check_schedule(`{"km": 1000}`, [task]), [check_done], "2027-07-05")
    == refusal(`schedule: "services[0].tasks[0].spares[0].count": must be 1 to 1000`)
}

test "a wear factor with no limit to count against is refused" {
  schedule = check_schedule(`{"hours": 100}`, [`{"name": "snorkel", "wear": {"crossing_km": 50}}`])
  expect run_status(schedule, [], "2027-07-05")
    == refusal(`schedule: "snorkel" has a wear factor, but no limit that it could count against`)
}

test "a reading that's just below the last is refused" {
  entries: List<Text> = [
    `{"type": "reading", "date": "2027-06-01", "odometer": 1500}`,
    `{"type": "reading", "date": "2027-06-02", "odometer": 1499.99}`,
  ]

  expect run_status(minor_and_major, entries, "2027-07-05") == refusal(
    `logbook: "entries[1]": the odometer can't show 1499.99 after 1500.00, unless it's logged as replaced`
  )
}

test "a job can't leave undone what isn't part of it" {
  job = `{"type": "job", "date": "2027-06-01", "done": ["minor"], "left_undone": ["axle oil"]}`
  expect run_status(minor_and_major, [job], "2027-07-05")
    == refusal(`logbook: "entries[0]": "axle oil" was left undone, but isn't part of the job`)
}

test "a route can't leave before the logbook's last entry" {
  job = `{"type": "job", "date": "2027-07-06", "done": ["major"]}`
  leg = `{"date": "2027-07-10", "place": "Arusha", "km": 100, "hours": 4}`
  expect run_plan(minor_and_major, [job], [leg], departs: "2027-07-05")
    == refusal(`route: 2027-07-05 is before the logbook's entry for 2027-07-06`)
}

test "a stop that isn't a camp or a garage is refused by name" {
  schedule = check_schedule(`{"km": 1000}`, [`{"name": "grease", "in_camp": true}`])
  leg = `{"date": "2027-07-07", "place": "Karatu", "km": 400, "hours": 0, "stop": "lodge"}`
  expect run_plan(schedule, [check_done], [leg])
    == refusal(`route: "legs[0].stop": must be camp or garage`)
}
