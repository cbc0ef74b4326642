// What a plan calls each leg, in its jobs and its reasons.

import json { Json }
import server/scenarios { CommandResult }
import ./helpers { check_schedule, run_plan }

with scenarios

const checked_at_departure = `{"type": "job", "date": "2027-07-05", "done": ["check"]}`

// With so few places and days, legs often share both.
table Spot   | place: Str {
  nowhere    | ""
  ndutu      | "Ndutu"
  lower_case | "ndutu"
}

data Call { spot: Spot, is_next_day: Bool }

data CampLeg is Json { date: Text, place: Text, km: Int = 100, hours: Int = 4, stop: Text = "camp" }

test "a job says which of two stops at one place on one day it means" {
  schedule = check_schedule(`{"km": 1000}`, [`{"name": "grease", "in_camp": true}`])
  legs: List<Text> = [
    `{"date": "2027-07-10", "place": "Ndutu", "km": 900, "hours": 30, "stop": "camp"}`,
    `{"date": "2027-07-10", "place": "Ndutu", "km": 90, "hours": 5, "stop": "camp"}`,
    `{"date": "2027-07-20", "place": "Arusha", "km": 950, "hours": 30}`,
  ]

  expected = """
    T 412 DKS, 2027-07-05 to 2027-07-20, 1,940 km
    CLEARED, provided that the work on the road is done

    On the road:
      Ndutu (leg 2), 2027-07-10  grease

    """

  expect run_plan(schedule, [checked_at_departure], legs) == CommandResult { stdout: expected }
}

test "a reason says which leg too, even if the other is further off and has no stop" {
  schedule = check_schedule(`{"km": 1000}`, [
    `{"name": "grease", "in_camp": true, "every": {"km": 500}}`,
    `{"name": "axle oil", "every": {"km": 505}}`,
    `{"name": "brakes", "every": {"km": 600}}`,
  ])

  entries: List<Text> = [
    `{"type": "job", "date": "2027-06-01", "done": ["check"]}`,
    `{"type": "trip", "date": "2027-06-02", "km": 20, "hours": 1}`,
    `{"type": "job", "date": "2027-07-05", "done": ["grease"]}`,
  ]

  legs: List<Text> = [
    `{"date": "2027-07-10", "place": "Ndutu", "km": 450, "hours": 15, "stop": "camp"}`,
    `{"date": "2027-07-10", "place": "Lake Masek", "km": 40, "hours": 2}`,
    `{"date": "2027-07-10", "place": "Ndutu", "km": 40, "hours": 2}`,
    `{"date": "2027-07-11", "place": "Ndutu", "km": 60, "hours": 4}`,
    `{"date": "2027-07-20", "place": "Arusha", "km": 300, "hours": 9}`,
  ]

  expected = """
    T 412 DKS, 2027-07-05 to 2027-07-20, 890 km
    NOT CLEARED, and no work beforehand is enough for this route

    Required before departure:
      axle oil  check  overdue by Lake Masek, 2027-07-10; even if done, overdue by Ndutu (leg 3), 2027-07-10
      brakes    check  overdue by Ndutu, 2027-07-11; even if done, overdue by Arusha, 2027-07-20

    On the road:
      Ndutu (leg 1), 2027-07-10  grease

    """

  expect run_plan(schedule, entries, legs) == CommandResult { exit_code: 1, stdout: expected }
}

test "a leg with no place goes by its number, and places match exactly" {
  schedule = check_schedule(`{"km": 100}`, [
    `{"name": "grease", "in_camp": true}`,
    `{"name": "engine oil", "every": {"km": 250, "hours": 100}}`,
  ])

  job = `{"type": "job", "date": "2027-07-05", "done": ["grease"]}`
  legs: List<Text> = [
    `{"date": "2027-07-06", "km": 100, "hours": 4, "stop": "camp"}`,
    `{"date": "2027-07-06", "km": 100, "hours": 0, "stop": "camp"}`,
    `{"date": "2027-07-06", "place": "Ndutu", "km": 100, "hours": 4, "stop": "camp"}`,
    `{"date": "2027-07-06", "place": "ndutu", "km": 100, "hours": 4, "stop": "camp"}`,
    `{"date": "2027-07-07", "place": "Arusha", "km": 100, "hours": 4}`,
  ]

  expected = """
    T 412 DKS, 2027-07-05 to 2027-07-07, 500 km
    NOT CLEARED, and no work beforehand is enough for this route

    Warnings:
      km of this route with no engine hours: 100

    Required before departure:
      engine oil  check  no record of it being done; even if done, overdue by Ndutu, 2027-07-06

    On the road:
      leg 1, 2027-07-06  grease
      leg 2, 2027-07-06  grease
      Ndutu, 2027-07-06  grease
      ndutu, 2027-07-06  grease

    """

  expect run_plan(schedule, [job], legs) == CommandResult { exit_code: 1, stdout: expected }
}

test "each name in a plan means one leg, with a number only if it needs one" (calls: [Call; 4]) {
  // Each leg uses up the grease, which is done at every stop. One other task runs out on each leg.
  schedule = check_schedule(`{"km": 100}`, [
    `{"name": "grease", "in_camp": true}`,
    `{"name": "t0", "every": {"km": 1}}`,
    `{"name": "t1", "every": {"km": 101}}`,
    `{"name": "t2", "every": {"km": 201}}`,
    `{"name": "t3", "every": {"km": 301}}`,
  ])

  ends = List.filled_by(4, i => {
    (calls[i].spot.place, "2027-07-{10 + calls[..i + 1].count(call => call.is_next_day)}")
  })

  legs = ends.map(((place, date)) => json.encode(CampLeg { date, place }))
  shown = run_plan(schedule, [checked_at_departure], legs).stdout
  for i, (place, date) in ends {
    name = if place.is_empty() {
      "leg {i + 1}, {date}"
    } else if ends.count(end => end == ends[i]) == 1 {
      "{place}, {date}"
    } else {
      "{place} (leg {i + 1}), {date}"
    }

    reason = "  t{i}  check  overdue by {name}; even if done, overdue by {name}\n"
    expect shown.contains(reason) and shown.count("; even if done, overdue by {name}\n") == 1
    expect shown.lines().count(line => line.starts_with("  {name}  ")) == if i < 3 { 1 } else { 0 }
  }
}
