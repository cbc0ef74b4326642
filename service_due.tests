import ./helpers { day, small_schedule }
import ./spares { Spare }
import ./task { Limits }
import ./wear { Factors, Trip }

const example_schedule: [u8] = embed "examples/schedule.json"
const example_logbook: [u8] = embed "examples/logbook.json"
const example_route: [u8] = embed "examples/route.json"

// These helpers put JSON around the part that a test is about. That goes in just as it's written,
// and not through a JSON writer, since it's often meant to be wrong.

// The task's service has a limit of 1 km.
fn schedule_with(task: Str) -> Schedule {
  read_schedule(`{"services": [{"name": "minor", "every": {"km": 1}, "tasks": [` + task + "]}]}")
}

fn logbook_with(entries: [Str]) -> Logbook {
  read_logbook(`{"vehicle": "T 1", "odometer": 0, "entries": [` + entries.join(",") + "]}")
}

fn route_with(legs: [Str]) -> Route {
  read_route(`{"departs": "2027-01-05", "legs": [` + legs.join(",") + "]}")
}

// A task with one field beside its name.
fn task_with(field: Str, value: Str) -> Text {
  `{"name": "oil", ` + "{json.quote(field)}: {value}}"
}

// A leg with one field beside those that it needs.
fn leg_with(field: Str, value: Str) -> Text {
  `{"date": "2027-01-05", "km": 1, ` + "{json.quote(field)}: {value}" + `, "hours": 1}`
}

test "the example files are read" {
  schedule = read_schedule(example_schedule)
  expect schedule.tasks[2].limits == Limits { km: 5000, hours: 250, days: 180 }
  expect schedule.tasks[0].factors == Factors { dust: 1.25, crossing_km: 100 }
  expect schedule.tasks.filter(task => not task.is_mandatory).map(task => task.name)
    == ["roof seals"]
  expect read_logbook(example_logbook).replay(schedule).odometer.distance == 187_860
  expect read_route(example_route).legs[2].trip
    == Trip { date: day(24), place: "Mara River", km: 620, hours: 45.5, dusty: true, crossings: 6 }
}

test "a limit below 1, a factor below 1 or a name that can't be shown is refused" {
  task = each(
    `{"name": "oil", "every": {"km": 0}}`,
    `{"name": "oil", "every": {"miles": 3000}}`,
    `{"name": "oil", "wear": {"dust": 0.99}}`,
    `{"name": " "}`,
    `{"name": "oil\nCLEARED"}`,
  )

  expect schedule_with(task) fails json.Error { .. }
}

test "a limit or a factor is accepted up to its largest, and no further" {
  expect schedule_with(
    `{"name": "oil", "every": {"km": 10000000}, "wear": {"dust": 1000}}`
  ) succeeds
  expect schedule_with(`{"name": "oil", "every": {"km": 1}, "wear": {"dust": 1}}`) succeeds

  task = each(
    `{"name": "oil", "every": {"km": 10000001}, "wear": {"dust": 1}}`,
    `{"name": "oil", "every": {"km": 1.5}, "wear": {"dust": 1}}`,
    `{"name": "oil", "every": {"km": 1}, "wear": {"dust": 1000.01}}`,
    `{"name": "oil", "every": {"km": 1}, "wear": {"dust": 1.001}}`,
  )

  expect schedule_with(task) fails json.Error { .. }
}

test "a service needs no limits if its tasks have their own" {
  source = `{"services": [{"name": "minor", "tasks": [{"name": "oil", "every": {"km": 1}}]}]}`
  expect read_schedule(source).tasks[0].limits == Limits { km: 1 }
}

test "a task's since is a date, or null for none" {
  expect schedule_with(task_with("since", `"2027-01-07"`)).tasks[0].since == day(7)
  expect schedule_with(task_with("since", "null")).tasks[0].since is none
  expect read_schedule(example_schedule).tasks.all(task => task.since is none)
}

test "any other since is refused by name" {
  since = each(
    `"2027-02-30"`,
    `"2027-1-7"`,
    `"2027-01-07T00:00:00Z"`,
    `""`,
    "20270107",
    "0",
    "false",
    "[]",
    `{"year": 2027, "month": 1, "day": 7}`,
  )

  expect schedule_with(task_with("since", since)) fails json.Error {
    path: "services[0].tasks[0].since",
    ..,
  }
}

test "a task may be done in camp and use spares, whose names may repeat" {
  expect schedule_with(task_with("in_camp", "true")).tasks[0].in_camp
  expect not schedule_with(task_with("in_camp", "false")).tasks[0].in_camp
  expect small_schedule().tasks.all(task => not task.in_camp and task.spares.is_empty())

  listed = `[{"name": "oil", "count": 1}, {"name": "oil", "count": 1000}]`
  expect schedule_with(task_with("spares", listed)).tasks[0].spares
    == [Spare { name: "oil", count: 1 }, Spare { name: "oil", count: 1000 }]
}

test "any other in_camp or spares is refused by name" {
  (field, value, at_fault) = each(
    ("in_camp", `null`, "in_camp"),
    ("in_camp", `1`, "in_camp"),
    ("in_camp", `"true"`, "in_camp"),
    ("spares", `null`, "spares"),
    ("spares", `{"name": "rag", "count": 1}`, "spares"),
    ("spares", `["rag"]`, "spares[0]"),
    ("spares", `[["rag", 1]]`, "spares[0]"),
    ("spares", `[{"name": "rag"}]`, "spares[0].count"),
    ("spares", `[{"name": "rag", "count": 0}]`, "spares[0].count"),
    ("spares", `[{"name": "rag", "count": 1001}]`, "spares[0].count"),
    ("spares", `[{"name": "rag", "count": 1.5}]`, "spares[0].count"),
    ("spares", `[{"name": "rag", "count": "1"}]`, "spares[0].count"),
    ("spares", `[{"count": 1}]`, "spares[0].name"),
    ("spares", `[{"name": " ", "count": 1}]`, "spares[0].name"),
    ("spares", `[{"name": "rag\n", "count": 1}]`, "spares[0].name"),
    ("spares", `[{"name": "rag", "count": 1, "size": 1}]`, "spares[0].size"),
  )

  expect schedule_with(task_with(field, value)) fails json.Error { path, .. }
    and path == "services[0].tasks[0].{at_fault}"
}

test "an entry with a slip in it is refused" {
  entry = each(
    `{"type": "job", "date": "2027-01-01", "done": ["minor"], "left_undon": ["oil"]}`,
    `{"type": "job", "date": "2027-01-01", "done": ["minor"], "left_undone": ["oil"], "left_undone": []}`,
    `{"type": "job", "date": "2027-02-30", "done": ["minor"]}`,
    `{"type": "trip", "date": "2027-01-01", "km": 1, "hours": 1, "dust": true}`,
    `{"type": "trip", "date": "2027-01-01", "km": 1}`,
    `{"type": "trip", "date": "2027-01-01", "km": -1, "hours": 1}`,
    `{"type": "trip", "date": "2027-01-01", "km": 1.001, "hours": 1}`,
    `{"type": "trip", "date": "2027-01-01", "km": 1, "hours": 1, "crossings": -1}`,
    `{"type": "odometer_replaced", "date": "2027-01-01", "new_reading": 0}`,
  )

  expect logbook_with([entry]) fails json.Error { .. }
}

test "a trip's numbers are accepted up to their largest, and no further" {
  within = each(
    `{"type": "trip", "date": "2027-01-01", "km": 10000000, "hours": 10000000, "crossings": 10000}`,
    `{"type": "trip", "date": "2027-01-01", "km": 0, "hours": 0, "crossings": 0}`,
  )

  expect logbook_with([within]) succeeds

  beyond = each(
    `{"type": "trip", "date": "2027-01-01", "km": 10000000.01, "hours": 0, "crossings": 0}`,
    `{"type": "trip", "date": "2027-01-01", "km": 0, "hours": 10000000.01, "crossings": 0}`,
    `{"type": "trip", "date": "2027-01-01", "km": 0, "hours": 0, "crossings": 10001}`,
  )

  expect logbook_with([beyond]) fails json.Error { .. }
}

test "a logbook's trip can't have a stop, and the message says so" {
  trip = each(
    `{"type": "trip", "date": "2027-01-01", "km": 1, "hours": 1, "stop": "camp"}`,
    `{"type": "trip", "date": "2027-01-01", "km": 1, "hours": 1, "stop": null}`,
  )

  expect logbook_with([trip]) fails error
    and "{error}" == `"entries[0]": only a route's leg has a stop`
}

test "a logbook's entries are replayed as they're written, and never sorted" {
  job = `{"type": "job", "date": "2027-01-02", "done": ["oil"]}`
  trip = `{"type": "trip", "date": "2027-01-02", "km": 7, "hours": 1}`
  expect logbook_with([job, trip]).replay(small_schedule()).progress[0]?.wear.km == 7
  expect logbook_with([trip, job]).replay(small_schedule()).progress[0]?.wear.km == 0

  earlier = `{"type": "trip", "date": "2027-01-01", "km": 7, "hours": 1}`
  expect logbook_with([job, earlier]).replay(small_schedule()) fails BadEntry {
    index: 1,
    problem: :out_of_order(day(1), day(2)),
  }
}

test "a refused entry is named by its place in the logbook" {
  known = `{"type": "job", "date": "2027-01-01", "done": ["oil"]}`
  unknown = `{"type": "job", "date": "2027-01-01", "done": ["tea"]}`
  expect logbook_with([known, unknown]).replay(small_schedule()) fails BadEntry {
    index: 1,
    problem: :unknown_name("tea"),
  }
}

test "a route needs legs, in order from its departure" {
  legs: List<Str> = each(
    [],
    [`{"date": "2027-01-04", "km": 1, "hours": 1}`],
    [`{"date": "2027-01-09", "km": 1, "hours": 1}`, `{"date": "2027-01-08", "km": 1, "hours": 1}`],
  )

  expect route_with(legs) fails json.Error { .. }
}

test "a leg's stop is a camp, a garage or none" {
  expect route_with([leg_with("stop", `"camp"`)]).legs[0].stop == :camp
  expect route_with([leg_with("stop", `"garage"`)]).legs[0].stop == :garage
  expect route_with([leg_with("stop", "null")]).legs[0].stop is none
  expect route_with([leg_with("dusty", "true")]).legs[0].stop is none
}

test "any other stop is refused by name" {
  stop = each(`"lodge"`, `"Camp"`, `""`, "0", "true", `["camp"]`, `{"camp": null}`, `{"camp": []}`)
  expect route_with([leg_with("stop", stop)]) fails json.Error { path: "legs[0].stop", .. }
}

test "a leg with a slip in it is refused" {
  leg = each(
    `{"date": "2027-01-05", "km": 1, "dust": true, "hours": 1}`,
    `{"date": "2027-01-05", "km": 1, "km": 1, "hours": 1}`,
    `{"date": "2027-01-05", "km": 1, "stop": null, "stop": "camp", "hours": 1}`,
    `{"date": "2027-01-05", "km": 1, "trip": {}, "hours": 1}`,
  )

  expect route_with([leg]) fails json.Error { .. }
}
