import ./helpers { day, small_schedule }
import ./spares { Spare }
import ./task { Limits }
import ./wear { Factors, Trip }

const example_schedule: [u8] = embed "examples/schedule.json"
const example_logbook: [u8] = embed "examples/logbook.json"
const example_route: [u8] = embed "examples/route.json"

test "the example files are read" {
  schedule = read_schedule(example_schedule)
  expect schedule.tasks[2].limits == Limits { km: 5000, hours: 250, days: 180 }
  expect schedule.tasks[0].factors == Factors { dust: 1.25, crossing_km: 100 }
  expect schedule.tasks.filter(task => not task.is_mandatory).map(task => task.name)
    == ["roof seals"]
  expect read_logbook(example_logbook).replay(schedule).odometer.distance == 187_860
  expect read_route(example_route).legs[2].trip
    == Trip { date: day(24), place: "Mara River", km: 620, hours: 45.5, dusty: true, crossings: 6 }
}

fn with_entry(entry: Str) -> Logbook {
  read_logbook(`{"vehicle": "T 1", "odometer": 0, "entries": [` + entry + "]}")
}

test "an entry with a slip in it is refused" {
  entry = each(
    `{"type": "job", "date": "2027-01-01", "done": ["minor"], "left_undon": ["oil"]}`,
    `{"type": "job", "date": "2027-01-01", "done": ["minor"], "left_undone": ["oil"], "left_undone": []}`,
    `{"type": "job", "date": "2027-02-30", "done": ["minor"]}`,
    `{"type": "trip", "date": "2027-01-01", "km": 1, "hours": 1, "dust": true}`,
    `{"type": "trip", "date": "2027-01-01", "km": 1}`,
    `{"type": "trip", "date": "2027-01-01", "km": -1, "hours": 1}`,
    `{"type": "trip", "date": "2027-01-01", "km": 1.001, "hours": 1}`,
    `{"type": "trip", "date": "2027-01-01", "km": 1, "hours": 1, "crossings": -1}`,
    `{"type": "odometer_replaced", "date": "2027-01-01", "new_reading": 0}`,
  )

  expect with_entry(entry) fails json.Error { .. }
}

test "a logbook's entries are replayed as they're written, and never sorted" {
  job = `{"type": "job", "date": "2027-01-02", "done": ["oil"]}`
  trip = `{"type": "trip", "date": "2027-01-02", "km": 7, "hours": 1}`
  expect with_entry(job + "," + trip).replay(small_schedule()).progress[0]?.wear.km == 7
  expect with_entry(trip + "," + job).replay(small_schedule()).progress[0]?.wear.km == 0

  earlier = trip.replace("01-02", "01-01")
  expect with_entry(job + "," + earlier).replay(small_schedule()) fails BadEntry {
    index: 1,
    problem: :out_of_order(day(1), day(2)),
  }
}

test "a refused entry is named by its place in the logbook" {
  job = `{"type": "job", "date": "2027-01-01", "done": ["oil"]}`
  expect with_entry(job + "," + job.replace("oil", "tea")).replay(small_schedule()) fails BadEntry {
    index: 1,
    problem: :unknown_name("tea"),
  }
}

test "a limit below 1, a factor below 1 or a name that can't be shown is refused" {
  task = each(
    `{"name": "oil", "every": {"km": 0}}`,
    `{"name": "oil", "every": {"miles": 3000}}`,
    `{"name": "oil", "wear": {"dust": 0.99}}`,
    `{"name": " "}`,
    `{"name": "oil\nCLEARED"}`,
  )

  source = `{"services": [{"name": "minor", "every": {"km": 1}, "tasks": [` + task + "]}]}"
  expect read_schedule(source) fails json.Error { .. }
}

fn with_trip(km: Str, hours: Str, crossings: Str) -> Logbook {
  fields = `"km": ` + km + `, "hours": ` + hours + `, "crossings": ` + crossings
  with_entry(`{"type": "trip", "date": "2027-01-01", ` + fields + "}")
}

test "a trip's numbers are accepted up to their largest, and no further" {
  expect with_trip("10000000", "10000000", "10000") succeeds
  expect with_trip("0", "0", "0") succeeds
  expect with_trip("10000000.01", "0", "0") fails json.Error { .. }
  expect with_trip("0", "10000000.01", "0") fails json.Error { .. }
  expect with_trip("0", "0", "10001") fails json.Error { .. }
}

fn with_task(km: Str, dust: Str) -> Schedule {
  task = `{"name": "oil", "every": {"km": ` + km + `}, "wear": {"dust": ` + dust + "}}"
  read_schedule(`{"services": [{"name": "minor", "tasks": [` + task + "]}]}")
}

test "a limit or a factor is accepted up to its largest, and no further" {
  expect with_task("10000000", "1000") succeeds
  expect with_task("1", "1") succeeds
  expect with_task(each("10000001", "1.5"), "1") fails json.Error { .. }
  expect with_task("1", each("1000.01", "1.001")) fails json.Error { .. }
}

fn with_since(since: Str) -> Schedule {
  task = `{"name": "oil", "since": ` + since + "}"
  read_schedule(`{"services": [{"name": "minor", "every": {"km": 1}, "tasks": [` + task + "]}]}")
}

test "a task's since is a date, or null for none" {
  expect with_since(`"2027-01-07"`).tasks[0].since == day(7)
  expect with_since("null").tasks[0].since is none
  expect read_schedule(example_schedule).tasks.all(task => task.since is none)
}

test "any other since is refused by name" {
  since = each(
    `"2027-02-30"`,
    `"2027-1-7"`,
    `"2027-01-07T00:00:00Z"`,
    `""`,
    "20270107",
    "0",
    "false",
    "[]",
    `{"year": 2027, "month": 1, "day": 7}`,
  )

  expect with_since(since) fails json.Error { path: "services[0].tasks[0].since", .. }
}

fn with_fields(fields: Str) -> Schedule {
  task = `{"name": "oil", ` + fields + "}"
  read_schedule(`{"services": [{"name": "minor", "every": {"km": 1}, "tasks": [` + task + "]}]}")
}

test "a task may be done in camp and use spares, whose names may repeat" {
  expect with_fields(`"in_camp": true`).tasks[0].in_camp
  expect not with_fields(`"in_camp": false`).tasks[0].in_camp
  expect small_schedule().tasks.all(task => not task.in_camp and task.spares.is_empty())

  listed = `"spares": [{"name": "oil", "count": 1}, {"name": "oil", "count": 1000}]`
  expect with_fields(listed).tasks[0].spares
    == [Spare { name: "oil", count: 1 }, Spare { name: "oil", count: 1000 }]
}

test "any other in_camp or spares is refused by name" {
  (fields, field) = each(
    (`"in_camp": null`, "in_camp"),
    (`"in_camp": 1`, "in_camp"),
    (`"in_camp": "true"`, "in_camp"),
    (`"spares": null`, "spares"),
    (`"spares": {"name": "rag", "count": 1}`, "spares"),
    (`"spares": ["rag"]`, "spares[0]"),
    (`"spares": [["rag", 1]]`, "spares[0]"),
    (`"spares": [{"name": "rag"}]`, "spares[0].count"),
    (`"spares": [{"name": "rag", "count": 0}]`, "spares[0].count"),
    (`"spares": [{"name": "rag", "count": 1001}]`, "spares[0].count"),
    (`"spares": [{"name": "rag", "count": 1.5}]`, "spares[0].count"),
    (`"spares": [{"name": "rag", "count": "1"}]`, "spares[0].count"),
    (`"spares": [{"count": 1}]`, "spares[0].name"),
    (`"spares": [{"name": " ", "count": 1}]`, "spares[0].name"),
    (`"spares": [{"name": "rag\n", "count": 1}]`, "spares[0].name"),
    (`"spares": [{"name": "rag", "count": 1, "size": 1}]`, "spares[0].size"),
  )

  expect with_fields(fields) fails json.Error { path, .. }
    and path == "services[0].tasks[0].{field}"
}

test "a route needs legs, in order from its departure" {
  dates: List<Text> = each([], ["2027-01-04"], ["2027-01-09", "2027-01-08"])
  legs = dates.map(date => `{"km": 1, "hours": 1, "date": "` + date + `"}`).join(",")
  expect read_route(`{"departs": "2027-01-05", "legs": [` + legs + "]}") fails json.Error { .. }
}

fn with_leg(fields: Str) -> Route {
  leg = `{"date": "2027-01-05", "km": 1, ` + fields + `, "hours": 1}`
  read_route(`{"departs": "2027-01-05", "legs": [` + leg + "]}")
}

test "a leg's stop is a camp, a garage or none" {
  expect with_leg(`"stop": "camp"`).legs[0].stop == :camp
  expect with_leg(`"stop": "garage"`).legs[0].stop == :garage
  expect with_leg(each(`"stop": null`, `"dusty": true`)).legs[0].stop is none
}

test "any other stop is refused by name" {
  stop = each(`"lodge"`, `"Camp"`, `""`, "0", "true", `["camp"]`, `{"camp": null}`, `{"camp": []}`)
  expect with_leg(`"stop": ` + stop) fails json.Error { path: "legs[0].stop", .. }
}

test "a leg with a slip in it is refused" {
  fields = each(`"dust": true`, `"km": 1`, `"stop": null, "stop": "camp"`, `"trip": {}`)
  expect with_leg(fields) fails json.Error { .. }
}

test "a logbook's trip can't have a stop, and the message says so" {
  trip = `{"type": "trip", "date": "2027-01-01", "km": 1, "hours": 1, "stop": `
  expect with_entry(trip + each(`"camp"}`, "null}")) fails error
    and "{error}" == `"entries[0]": only a route's leg has a stop`
}
