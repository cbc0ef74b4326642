import time { Date }
import ./schedule { Item, Schedule, Service }
import ./task { Limits }
import ./vehicle { Entry, Job, Vehicle }
import ./wear { Amount, Factors, Trip }

// Counts from New Year's Eve, so that day 5 is 2027-01-05.
pub fn day(number: Int) -> Date {
  Date { year: 2026, month: 12, day: 31 }.plus_days(number) else panic("the day is too far off")
}

// The tasks are oil, filter, coolant and seats, in that order.
pub fn small_schedule() -> Schedule {
  minor = Service {
    name: "minor",
    limits: Limits { km: 5000, hours: 200, days: 180 },
    tasks: [Item { name: "oil" }, Item { name: "filter", factors: Factors { dust: 3 } }],
  }

  major = Service {
    name: "major",
    limits: Limits { km: 20_000, days: 365 },
    includes: ["minor"],
    tasks: [Item { name: "coolant" }, Item { name: "seats", is_mandatory: false }],
  }

  Schedule.new([minor, major])
}

pub fn job(on: Int, done: List<Text>, left_undone: List<Text> = []) -> Entry {
  :job(Job { date: day(on), done, left_undone })
}

pub fn drive(on: Int, km: Amount, dusty: Bool = false) -> Trip {
  Trip { date: day(on), km, hours: 1, dusty }
}

// A vehicle that had a major service on day 0, at 1,000 km, and then these entries.
pub fn serviced(entries: [Entry]) -> Vehicle {
  var vehicle = Vehicle.new(small_schedule(), 1000)
  vehicle.record(job(0, ["major"]))
  for entry in entries { vehicle.record(entry) }
  vehicle
}
