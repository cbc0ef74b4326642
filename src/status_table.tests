// What a status shows of each service and task.

import server/scenarios { CommandResult }
import ./helpers { check_schedule, minor_and_major, run_status }

with scenarios

test "a task is due on reaching a limit, whether by terrain or by the calendar" {
  schedule = check_schedule(`{"km": 1000, "hours": 100, "days": 45}`, [
    `{"name": "air filter", "wear": {"dust": 2, "corrugation": 1.5, "crossing_km": 125}}`,
    `{"name": "grease"}`,
    `{"name": "canvas", "every": {"days": 34}}`,
  ])

  entries: List<Text> = [
    `{"type": "job", "date": "2027-06-01", "done": ["check"]}`,
    `
      {"type": "trip", "date": "2027-06-20", "km": 300, "hours": 12,
       "dusty": true, "corrugated": true, "crossings": 2}
      `,
  ]

  expected = """
    T 412 DKS on 2027-07-05, with 1,300 km in all

                  standing  due on      last done   km left  hours left  days left
    check         DUE       2027-06-20
      air filter  DUE       2027-06-20  2027-06-01        0          70         11
      grease      ok        2027-07-16  2027-06-01      700          88         11
      canvas      DUE       2027-07-05  2027-06-01      700          88          0

    """

  expect run_status(schedule, entries, "2027-07-05") == CommandResult { stdout: expected }
}

test "what a job leaves undone keeps its wear, even a task that the job names" {
  entries: List<Text> = [
    `{"type": "job", "date": "2027-01-10", "done": ["major"]}`,
    `{"type": "trip", "date": "2027-03-01", "km": 4000, "hours": 120}`,
    `
      {"type": "job", "date": "2027-03-02", "done": ["major", "engine oil"],
       "left_undone": ["minor", "brake fluid"]}
      `,
  ]

  expected = """
    T 412 DKS on 2027-07-05, with 5,000 km in all

                   standing  due on  last done   km left  hours left  days left
    minor          ok        -
      engine oil   ok        -       2027-01-10    1,000           -          -
      air filter   ok        -       2027-01-10    1,000           -          -
    major          ok        -
      axle oil     ok        -       2027-03-02   20,000           -          -
      brake fluid  ok        -       2027-01-10   16,000           -          -

    """

  expect run_status(minor_and_major, entries, "2027-07-05") == CommandResult { stdout: expected }
}

test "a job does a task by its service from its since on, and by name on any day" {
  schedule = `
    {"services": [
      {"name": "minor", "every": {"days": 180}, "tasks": [
        {"name": "engine oil"},
        {"name": "fan belt", "since": "2026-12-01"},
        {"name": "fuel filter", "since": "2026-12-02"}]},
      {"name": "major", "every": {"days": 365}, "includes": ["minor"], "tasks": [
        {"name": "brake fluid"},
        {"name": "wheel bearings", "since": "2027-01-07"},
        {"name": "winch", "since": "2027-01-07"}]}]}
    `

  jobs: List<Text> = [
    `{"type": "job", "date": "2026-06-15", "done": ["winch"]}`,
    `{"type": "job", "date": "2026-11-01", "done": ["wheel bearings"]}`,
    `{"type": "job", "date": "2026-12-01", "done": ["major"], "left_undone": ["winch"]}`,
  ]

  expected = """
    T 412 DKS on 2027-01-07, with 1,000 km in all

                      standing   due on      last done   km left  hours left  days left
    minor             NO RECORD  -
      engine oil      ok         2027-05-30  2026-12-01        -           -        143
      fan belt        ok         2027-05-30  2026-12-01        -           -        143
      fuel filter     NO RECORD  -           -                 -           -          -
    major             ok         2027-06-15
      brake fluid     ok         2027-12-01  2026-12-01        -           -        328
      wheel bearings  ok         2027-11-01  2026-11-01        -           -        298
      winch           ok         2027-06-15  2026-06-15        -           -        159

    """

  expect run_status(schedule, jobs, "2027-01-07") == CommandResult { stdout: expected }
}

test "trips that a dead odometer missed still count once it's replaced" {
  schedule = check_schedule(`{"km": 1000}`, [`{"name": "grease"}`])
  entries: List<Text> = [
    `{"type": "job", "date": "2027-06-01", "done": ["check"]}`,
    `{"type": "trip", "date": "2027-06-10", "km": 900, "hours": 30}`,
    `
      {"type": "odometer_replaced", "date": "2027-06-11",
       "old_reading": 1200, "new_reading": 250000}
      `,
    `{"type": "trip", "date": "2027-06-20", "km": 50, "hours": 2}`,
    `{"type": "reading", "date": "2027-06-21", "odometer": 250050}`,
  ]

  expected = """
    T 412 DKS on 2027-07-05, with 1,950 km in all

              standing  due on  last done   km left  hours left  days left
    check     ok        -
      grease  ok        -       2027-06-01       50           -          -

    """

  expect run_status(schedule, entries, "2027-07-05") == CommandResult { stdout: expected }
}

test "the hours of unexplained km aren't rounded, and set the due date, across a new odometer" {
  schedule = `
    {"services": [
      {"name": "engine", "every": {"hours": 250}, "tasks": [
        {"name": "engine oil", "wear": {"dust": 2}}]}]}
    `

  entries: List<Text> = [
    `{"type": "job", "date": "2026-01-10", "done": ["engine"]}`,
    `{"type": "trip", "date": "2026-03-01", "km": 1000, "hours": 25, "dusty": true}`,
    `{"type": "reading", "date": "2026-06-01", "odometer": 4500}`,
    `{"type": "odometer_replaced", "date": "2026-09-01", "old_reading": 7000, "new_reading": 0}`,
    `{"type": "reading", "date": "2027-01-05", "odometer": 0.01}`,
  ]

  expected = """
    T 412 DKS on 2027-01-07, with 7,000.01 km in all

                  standing  due on      last done   km left  hours left  days left
    engine        OVERDUE   2026-09-01
      engine oil  OVERDUE   2026-09-01  2026-01-10        -     -0.0004          -

    Warnings:
      km that no trip explains, counted as good road: 5,000.01

    """

  expect run_status(schedule, entries, "2027-01-07") == CommandResult { stdout: expected }
}

test "an optional task with no record doesn't hide an overdue service" {
  schedule = `
    {"services": [
      {"name": "minor", "every": {"days": 180}, "tasks": [
        {"name": "brake fluid"},
        {"name": "roof seals", "mandatory": false}]},
      {"name": "body", "every": {"days": 365}, "tasks": [
        {"name": "door hinges"},
        {"name": "canvas", "every": {"days": 90}, "mandatory": false},
        {"name": "seats", "mandatory": false}]},
      {"name": "extras", "every": {"days": 365}, "tasks": [
        {"name": "fridge", "mandatory": false}]}]}
    `

  job = `{"type": "job", "date": "2026-01-10", "done": ["brake fluid", "door hinges", "canvas"]}`
  expected = """
    T 412 DKS on 2027-01-07, with 1,000 km in all

                             standing   due on      last done   km left  hours left  days left
    minor                    OVERDUE    2026-07-09
      brake fluid            OVERDUE    2026-07-09  2026-01-10        -           -       -182
      roof seals (optional)  NO RECORD  -           -                 -           -          -
    body                     OVERDUE    2026-04-10
      door hinges            ok         2027-01-10  2026-01-10        -           -          3
      canvas (optional)      OVERDUE    2026-04-10  2026-01-10        -           -       -272
      seats (optional)       NO RECORD  -           -                 -           -          -
    extras                   NO RECORD  -
      fridge (optional)      NO RECORD  -           -                 -           -          -

    """

  expect run_status(schedule, [job], "2027-01-07") == CommandResult { stdout: expected }
}
