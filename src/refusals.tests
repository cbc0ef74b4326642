// What the command says of a slip in one of its files.

import server/scenarios
import ./helpers { check_schedule, refusal, run_plan, run_status }

with scenarios

const check_done = `{"type": "job", "date": "2027-07-05", "done": ["check"]}`

test "a since that isn't a date is refused by name" {
  schedule = check_schedule(`{"days": 365}`, [`{"name": "wheel bearings", "since": "2027-02-30"}`])
  ran = run_status(schedule, [check_done], "2027-07-05")
  expect ran.exit_code == 2 and ran.stdout.is_empty() and ran.stderr.contains("since")
}

test "a bad count is refused by name, even for a status" {
  task = `{"name": "grease", "spares": [{"name": "grease cartridge", "count": 0}]}`
  expect run_status(check_schedule(`{"km": 1000}`, [task]), [check_done], "2027-07-05")
    == refusal(`schedule: "services[0].tasks[0].spares[0].count": must be 1 to 1000`)
}

test "a stop that isn't a camp or a garage is refused by name" {
  schedule = check_schedule(`{"km": 1000}`, [`{"name": "grease", "in_camp": true}`])
  leg = `{"date": "2027-07-07", "place": "Karatu", "km": 400, "hours": 0, "stop": "lodge"}`
  expect run_plan(schedule, [check_done], [leg])
    == refusal(`route: "legs[0].stop": must be camp or garage`)
}
