// What a plan says of the jobs at stops, and of their spares.

import server/scenarios { CommandResult }
import ./helpers { check_schedule, log_section, run_plan }

with scenarios

const dusty_circuit_schedule = `
  {"services": [
    {"name": "bush check", "every": {"km": 3000, "days": 45}, "tasks": [
      {"name": "grease driveline", "wear": {"dust": 1.25, "crossing_km": 100}, "in_camp": true,
       "spares": [{"name": "grease cartridge", "count": 2}]},
      {"name": "torque suspension", "wear": {"corrugation": 1.5}, "in_camp": true}]},
    {"name": "minor", "every": {"km": 5000, "days": 180}, "includes": ["bush check"], "tasks": [
      {"name": "engine oil", "every": {"hours": 250}, "wear": {"dust": 1.25},
       "spares": [{"name": "oil filter", "count": 1}]},
      {"name": "air filter", "wear": {"dust": 2.5}, "in_camp": true,
       "spares": [{"name": "filter element", "count": 1}]}]}]}
  `

const dusty_circuit: List<Text> = [
  `{"date": "2027-07-07", "place": "Tarangire", "km": 300, "hours": 14, "dusty": true}`,
  `
    {"date": "2027-07-10", "place": "Ndutu", "km": 420, "hours": 22,
     "dusty": true, "corrugated": true, "stop": "camp"}
    `,
  `
    {"date": "2027-07-15", "place": "Seronera", "km": 480, "hours": 32,
     "dusty": true, "corrugated": true, "crossings": 2, "stop": "garage"}
    `,
  `
    {"date": "2027-07-21", "place": "Kogatende", "km": 610, "hours": 42,
     "dusty": true, "corrugated": true, "crossings": 8, "stop": "camp"}
    `,
  `
    {"date": "2027-07-24", "place": "Lake Natron", "km": 450, "hours": 18,
     "dusty": true, "corrugated": true, "crossings": 3}
    `,
  `{"date": "2027-07-26", "place": "Arusha", "km": 250, "hours": 6}`,
]

test "a long dusty circuit is cleared, with its jobs and their spares" {
  job = `{"type": "job", "date": "2027-07-05", "done": ["minor"]}`
  expected = """
    T 412 DKS, 2027-07-05 to 2027-07-26, 2,510 km
    CLEARED, provided that the work on the road is done

    On the road:
      Seronera, 2027-07-15   grease driveline
      Kogatende, 2027-07-21  torque suspension
      Kogatende, 2027-07-21  air filter

    Spares to load:
      grease cartridge  2
      filter element    1

    """

  expect run_plan(dusty_circuit_schedule, [job], dusty_circuit)
    == CommandResult { stdout: expected }
}

test "the job to log comes after the spares, and has no work on the road" {
  entries: List<Text> = [
    `{"type": "job", "date": "2027-06-01", "done": ["minor"]}`,
    `{"type": "trip", "date": "2027-06-20", "km": 1900, "hours": 0}`,
    `{"type": "job", "date": "2027-07-01", "done": ["air filter"]}`,
  ]

  heading = "T 412 DKS, 2027-07-05 to 2027-07-26, 2,510 km\n"
  required = """
    NOT CLEARED until the required work is done and logged

    Warnings:
      km of trips with no engine hours: 1,900

    Required before departure:
      grease driveline  bush check  overdue by Seronera, 2027-07-15

    """

  cleared = "CLEARED, provided that the work on the road is done\n"
    + "\nWarnings:\n  km of trips with no engine hours: 1,900\n"
  on_the_road = """

    On the road:
      Ndutu, 2027-07-10      torque suspension
      Seronera, 2027-07-15   grease driveline
      Kogatende, 2027-07-21  air filter

    Spares to load:
      grease cartridge  2
      filter element    1

    """

  job = `{"type": "job", "date": "2027-07-05", "done": ["grease driveline"]}`
  expect run_plan(dusty_circuit_schedule, entries, dusty_circuit)
    == CommandResult { exit_code: 1, stdout: heading + required + on_the_road + log_section(job) }
  expect run_plan(dusty_circuit_schedule, entries + [job], dusty_circuit)
    == CommandResult { stdout: heading + cleared + on_the_road }
}

test "the workshop does a task if that saves a job on the road" {
  schedule = check_schedule(`{"km": 1000}`, [
    `{"name": "grease", "in_camp": true}`,
    `{"name": "wheel nuts", "in_camp": true}`,
    `{"name": "fan belt", "in_camp": true}`,
    `{"name": "winch", "in_camp": true}`,
  ])

  entries: List<Text> = [
    `{"type": "job", "date": "2027-06-01", "done": ["fan belt"]}`,
    `{"type": "trip", "date": "2027-06-10", "km": 0.01, "hours": 0}`,
    `{"type": "job", "date": "2027-06-11", "done": ["wheel nuts"]}`,
    `{"type": "trip", "date": "2027-06-20", "km": 200, "hours": 0}`,
    `{"type": "job", "date": "2027-06-21", "done": ["grease"]}`,
  ]

  legs: List<Text> = [
    `{"date": "2027-07-07", "place": "Karatu", "km": 400, "hours": 0, "stop": "camp"}`,
    `{"date": "2027-07-10", "place": "Ndutu", "km": 400, "hours": 0, "stop": "camp"}`,
    `{"date": "2027-07-15", "km": 200, "hours": 0, "stop": "camp"}`,
    `{"date": "2027-07-20", "place": "Arusha", "km": 700, "hours": 0}`,
  ]

  heading = "T 412 DKS, 2027-07-05 to 2027-07-20, 1,700 km\n"
  required = """
    NOT CLEARED until the required work is done and logged

    Required before departure:
      fan belt  check  overdue by Ndutu, 2027-07-10
      winch     check  no record of it being done

    """

  cleared = "CLEARED, provided that the work on the road is done\n"
  on_the_road = """

    On the road:
      Ndutu, 2027-07-10  wheel nuts
      leg 3, 2027-07-15  grease
      leg 3, 2027-07-15  fan belt
      leg 3, 2027-07-15  winch

    """

  job = `{"type": "job", "date": "2027-07-05", "done": ["fan belt", "winch"]}`
  expect run_plan(schedule, entries, legs)
    == CommandResult { exit_code: 1, stdout: heading + required + on_the_road + log_section(job) }
  expect run_plan(schedule, entries + [job], legs)
    == CommandResult { stdout: heading + cleared + on_the_road }
}

test "a task that can't get round has no jobs or spares, but the others do" {
  schedule = check_schedule(`{"km": 1000}`, [
    `{"name": "grease", "in_camp": true, "spares": [{"name": "grease cartridge", "count": 2}]}`,
    `{"name": "axle oil", "spares": [{"name": "gear oil", "count": 3}]}`,
    `
      {"name": "air filter", "every": {"km": 500}, "in_camp": true,
       "spares": [{"name": "filter element", "count": 1}]}
      `,
  ])

  job = `{"type": "job", "date": "2027-07-05", "done": ["check"]}`
  legs: List<Text> = [
    `{"date": "2027-07-07", "place": "Karatu", "km": 400, "hours": 0, "stop": "garage"}`,
    `{"date": "2027-07-10", "place": "Ndutu", "km": 600, "hours": 0, "stop": "camp"}`,
    `{"date": "2027-07-20", "place": "Arusha", "km": 600, "hours": 0}`,
  ]

  expected = """
    T 412 DKS, 2027-07-05 to 2027-07-20, 1,600 km
    NOT CLEARED, and no work beforehand is enough for this route

    Required before departure:
      axle oil    check  overdue by Arusha, 2027-07-20; even if done, overdue by Arusha, 2027-07-20
      air filter  check  overdue by Ndutu, 2027-07-10; even if done, overdue by Ndutu, 2027-07-10

    On the road:
      Ndutu, 2027-07-10  grease

    Spares to load:
      grease cartridge  2

    """

  expect run_plan(schedule, [job], legs) == CommandResult { exit_code: 1, stdout: expected }
}

test "spares are totalled by name, in order of first need" {
  schedule = `
    {"services": [
      {"name": "check", "every": {"days": 7}, "tasks": [
        {"name": "battery water", "in_camp": true, "since": "2027-12-01", "spares": [
          {"name": "water", "count": 1},
          {"name": "rag", "count": 400}]},
        {"name": "coolant", "every": {"days": 30, "hours": 40}, "spares": [
          {"name": "rag", "count": 300},
          {"name": "antifreeze", "count": 1},
          {"name": "water", "count": 5}]}]}]}
    `

  job = `{"type": "job", "date": "2027-07-05", "done": ["battery water", "coolant"]}`
  legs: List<Text> = [
    `{"date": "2027-07-11", "place": "Seronera", "km": 100, "hours": 20, "stop": "garage"}`,
    `{"date": "2027-07-12", "place": "Lobo", "km": 100, "hours": 10, "stop": "camp"}`,
    `{"date": "2027-07-12", "place": "Kleins", "km": 10, "hours": 1, "stop": "camp"}`,
    `{"date": "2027-07-19", "place": "Wasso", "km": 100, "hours": 20, "stop": "camp"}`,
    `{"date": "2027-07-20", "place": "Arusha", "km": 100, "hours": 9, "stop": "garage"}`,
  ]

  expected = """
    T 412 DKS, 2027-07-05 to 2027-07-20, 410 km
    CLEARED, provided that the work on the road is done

    On the road:
      Seronera, 2027-07-11  coolant
      Kleins, 2027-07-12    battery water
      Wasso, 2027-07-19     battery water

    Spares to load:
      rag         1,100
      antifreeze  1
      water       7

    """

  expect run_plan(schedule, [job], legs) == CommandResult { stdout: expected }
}

test "an optional task has jobs and spares, and leaves the verdict alone" {
  schedule = check_schedule(`{"days": 45}`, [
    `{"name": "brakes"}`,
    `
      {"name": "canvas", "every": {"days": 10}, "mandatory": false, "in_camp": true,
       "spares": [{"name": "wax", "count": 1}]}
      `,
    `{"name": "fridge", "every": {"days": 10}, "mandatory": false}`,
  ])

  job = `{"type": "job", "date": "2027-07-01", "done": ["brakes", "fridge"]}`
  legs: List<Text> = [
    `{"date": "2027-07-10", "place": "Ndutu", "km": 400, "hours": 0, "stop": "camp"}`,
    `{"date": "2027-07-14", "place": "Seronera", "km": 100, "hours": 0, "stop": null}`,
    `{"date": "2027-07-20", "place": "Arusha", "km": 400, "hours": 0}`,
  ]

  expected = """
    T 412 DKS, 2027-07-05 to 2027-07-20, 900 km
    CLEARED

    Advised:
      canvas  check  no record of it being done
      fridge  check  overdue by Seronera, 2027-07-14; even if done, overdue by Arusha, 2027-07-20

    On the road:
      Ndutu, 2027-07-10  canvas (optional)

    Spares to load:
      wax  1

    """

  expect run_plan(schedule, [job], legs) == CommandResult { stdout: expected }
}
