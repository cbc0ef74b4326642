// When the two reports warn that what's left rests on a guess, and with what figures.

import json
import server/scenarios { CommandResult }
import ./helpers { check_schedule, run_plan, run_status }

with scenarios

table Limit | json: Str {
  km        | `{"km": 9000}`
  hours     | `{"hours": 900}`
  days      | `{"days": 90}`
}

data Upkeep { limit: Limit, is_mandatory: Bool }

// A job is for one of two tasks, and an odometer has turned this far since it was last read.
type Few = Int where 0 <= it <= 2
type Event = job(is_first: Bool) | trip(km: Few, hours: Few) | reading(Few) | new_odometer(Few)
data Stretch { km: Few, hours: Few }

fn schedule_for(upkeep: [Upkeep]) -> Text {
  tasks = List.filled_by(upkeep.size, i => {
    task = json.object().text("name", "t{i}").raw("every", upkeep[i].limit.json)
    task.bool("mandatory", upkeep[i].is_mandatory).finish()
  })

  check_schedule(`{}`, tasks)
}

fn entry_of_type(name: Str) -> json.Writer {
  json.object().text("type", name).text("date", "2027-01-01")
}

fn entries_for(events: [Event]) -> List<Text> {
  var entries = List<Text>(), shown = 1000
  for event in events {
    if event is :reading(turned) | :new_odometer(turned) { shown += turned }
    entry = match event {
      :job(is_first) => entry_of_type("job").texts("done", [if is_first { "t0" } else { "t1" }])
      :trip(km, hours) => entry_of_type("trip").int("km", km).int("hours", hours)
      :reading(_) => entry_of_type("reading").int("odometer", shown)
      :new_odometer(_) =>
        entry_of_type("odometer_replaced").int("old_reading", shown).int("new_reading", 0)
    }

    if event is :new_odometer(_) { shown = 0 }
    entries.push(entry.finish())
  }

  entries
}

fn status_after(upkeep: [Upkeep], events: [Event]) -> Text {
  run_status(schedule_for(upkeep), entries_for(events), "2027-01-07").stdout
}

// The status's table, which has what's left of each task.
fn amounts_left(upkeep: [Upkeep], events: [Event]) -> Text {
  status_after(upkeep, events).lines()[2..6].join("\n")
}

// Whether the status and the plan have this warning.
fn warned_of(warning: Str, upkeep: [Upkeep], events: [Event]) -> List<Bool> {
  leg = `{"date": "2027-01-30", "place": "Arusha", "km": 1650, "hours": 90}`
  plan = run_plan(schedule_for(upkeep), entries_for(events), [leg], departs: "2027-01-09").stdout
  [status_after(upkeep, events), plan].map(report => report.contains("  {warning}: "))
}

// The plan if any leg that moves in no time takes this many hours.
fn plan_filling_in(
  missing_hours: Int,
  upkeep: [Upkeep],
  events: [Event],
  route: [Stretch],
) -> Text {
  legs = route.map(leg => {
    hours = if leg.hours == 0 and leg.km > 0 { missing_hours } else { leg.hours }
    json.object().text("date", "2027-07-06").int("km", leg.km).int("hours", hours).finish()
  })

  run_plan(schedule_for(upkeep), entries_for(events), legs).stdout
}

test "a clearance that rests on km that no trip explains says so" {
  schedule = check_schedule(`{"km": 1000}`, [`{"name": "air filter", "wear": {"dust": 2}}`])
  entries: List<Text> = [
    `{"type": "job", "date": "2027-06-01", "done": ["check"]}`,
    `{"type": "reading", "date": "2027-07-01", "odometer": 1600}`,
  ]

  leg = `{"date": "2027-07-06", "place": "Arusha", "km": 100, "hours": 4}`
  expected = """
    T 412 DKS, 2027-07-05 to 2027-07-06, 100 km
    CLEARED

    Warnings:
      km that no trip explains, counted as good road: 600

    """

  expect run_plan(schedule, entries, [leg]) == CommandResult { stdout: expected }
}

test "each warning has the most km of any task whose limits it bears on" {
  schedule = check_schedule(`{"days": 365}`, [
    `{"name": "canvas"}`,
    `{"name": "seats", "every": {"km": 9000}, "mandatory": false}`,
    `{"name": "engine oil", "every": {"hours": 250}, "wear": {"dust": 2}}`,
    `{"name": "coolant", "every": {"hours": 500}}`,
    `{"name": "winch", "every": {"hours": 500}}`,
  ])

  entries: List<Text> = [
    `{"type": "job", "date": "2027-01-10", "done": ["canvas"]}`,
    `{"type": "reading", "date": "2027-02-01", "odometer": 6000}`,
    `{"type": "job", "date": "2027-02-01", "done": ["seats"]}`,
    `{"type": "trip", "date": "2027-03-01", "km": 700, "hours": 0}`,
    `{"type": "reading", "date": "2027-03-01", "odometer": 7700}`,
    `{"type": "job", "date": "2027-03-02", "done": ["engine oil"]}`,
    `{"type": "trip", "date": "2027-04-01", "km": 300, "hours": 0, "dusty": true}`,
    `{"type": "job", "date": "2027-04-02", "done": ["coolant"]}`,
    `{"type": "trip", "date": "2027-05-01", "km": 40.25, "hours": 0}`,
    `{"type": "trip", "date": "2027-05-02", "km": 100, "hours": 0.01}`,
    `{"type": "odometer_replaced", "date": "2027-06-01", "old_reading": 8390.75, "new_reading": 0}`,
  ]

  expected = """
    T 412 DKS on 2027-07-05, with 8,390.75 km in all

                        standing   due on      last done    km left  hours left  days left
    check               NO RECORD  -
      canvas            ok         2028-01-10  2027-01-10         -           -        189
      seats (optional)  ok         2028-02-01  2027-02-01  6,609.25           -        211
      engine oil        ok         2028-03-01  2027-03-02         -      239.97        240
      coolant           ok         2028-04-01  2027-04-02         -      489.97        271
      winch             NO RECORD  -           -                  -           -          -

    Warnings:
      km that no trip explains, counted as good road: 1,250.5
      km of trips with no engine hours: 340.25

    """

  expect run_status(schedule, entries, "2027-07-05") == CommandResult { stdout: expected }
}

test "a plan begins with its warnings, which include legs with no hours" {
  schedule = `
    {"services": [
      {"name": "engine", "every": {"hours": 100}, "tasks": [{"name": "engine oil"}]},
      {"name": "body", "every": {"days": 20}, "tasks": [{"name": "canvas"}]}]}
    `

  entries: List<Text> = [
    `{"type": "job", "date": "2027-06-01", "done": ["engine", "body"]}`,
    `{"type": "trip", "date": "2027-06-20", "km": 3000, "hours": 0}`,
    `{"type": "reading", "date": "2027-07-01", "odometer": 4050}`,
  ]

  legs: List<Text> = [
    `{"date": "2027-07-10", "place": "Ndutu", "km": 700, "hours": 0}`,
    `{"date": "2027-07-15", "place": "Seronera", "km": 200, "hours": 12}`,
    `{"date": "2027-07-20", "place": "Arusha", "km": 500, "hours": 0, "dusty": true}`,
  ]

  expected = """
    T 412 DKS, 2027-07-05 to 2027-07-20, 1,400 km
    NOT CLEARED until the required work is done and logged

    Warnings:
      km that no trip explains, counted as good road: 50
      km of trips with no engine hours: 3,000
      km of this route with no engine hours: 1,200

    Required before departure:
      canvas  body  overdue at departure

    Log when done, changing the date if the work was done earlier:
      \{"type": "job", "date": "2027-07-05", "done": ["body"]}

    """

  expect run_plan(schedule, entries, legs) == CommandResult { exit_code: 1, stdout: expected }
}

test "there's no warning of km before a job, or of hours that no task counts" {
  schedule = check_schedule(`{"km": 3000}`, [`{"name": "grease"}`])
  entries: List<Text> = [
    `{"type": "job", "date": "2027-05-01", "done": ["check"]}`,
    `{"type": "reading", "date": "2027-06-01", "odometer": 1600}`,
    `{"type": "job", "date": "2027-06-01", "done": ["check"]}`,
    `{"type": "trip", "date": "2027-06-20", "km": 300, "hours": 0}`,
  ]

  leg = `{"date": "2027-07-26", "place": "Arusha", "km": 1000, "hours": 0, "dusty": true}`
  expect run_plan(schedule, entries, [leg])
    == CommandResult { stdout: "T 412 DKS, 2027-07-05 to 2027-07-26, 1,000 km\nCLEARED\n" }
}

test "both reports warn just if what's left would differ by the trips alone" (
  upkeep: [Upkeep; 2],
  history: [Event; 5],
) {
  events = [Event.job(true)] + history[..]
  trips_alone = events.filter(event => event is :job(_) | :trip(_, _))
  is_guess = amounts_left(upkeep, events) != amounts_left(upkeep, trips_alone)
  expect warned_of("km that no trip explains, counted as good road", upkeep, events)
    == [is_guess, is_guess]
}

test "both reports warn just if what's left would differ had every trip taken time" (
  upkeep: [Upkeep; 2],
  history: [Event; 5],
) {
  events = [Event.job(true)] + history[..]
  with_hours = events.map(event => {
    if event is :trip(km, 0) and km > 0 { Event.trip(km, 1) } else { event }
  })

  is_missing = amounts_left(upkeep, events) != amounts_left(upkeep, with_hours)
  expect warned_of("km of trips with no engine hours", upkeep, events) == [is_missing, is_missing]
}

test "a plan warns just if the hours that its legs leave out could make a task overdue" (
  upkeep: [Upkeep; 2],
  route: [Stretch; 3],
) {
  events: List<Event> = each([], [:job(true), :job(false)])
  could_matter = plan_filling_in(901, upkeep, events, route).contains("even if done")
  shown = plan_filling_in(0, upkeep, events, route)
  expect shown.contains("  km of this route with no engine hours: ") == could_matter
}
