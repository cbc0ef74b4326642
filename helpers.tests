import time { Date }
import ./schedule { Item, Schedule, Service }
import ./task { Limits }
import ./vehicle { Entry, Job, Vehicle }
import ./wear { Amount, Factors, Trip }

// Counts from New Year's Eve, so that day 5 is 2027-01-05.
pub fn day(number: Int) -> Date {
  Date { year: 2026, month: 12, day: 31 }.plus_days(number) else panic("the day is too far off")
}

// The tasks are oil, filter, coolant and seats, in that order.
pub fn small_schedule() -> Schedule {
  minor = Service {
    name: "minor",
    limits: Limits { km: 5000, hours: 200, days: 180 },
    tasks: [Item { name: "oil" }, Item { name: "filter", factors: Factors { dust: 3 } }],
  }

  major = Service {
    name: "major",
    limits: Limits { km: 20_000, days: 365 },
    includes: ["minor"],
    tasks: [Item { name: "coolant" }, Item { name: "seats", is_mandatory: false }],
  }

  Schedule.new([minor, major])
}

pub fn job(on: Int, done: List<Text>, left_undone: List<Text> = []) -> Entry {
  :job(Job { date: day(on), done, left_undone })
}

pub fn drive(on: Int, km: Amount, dusty: Bool = false) -> Trip {
  Trip { date: day(on), km, hours: 1, dusty }
}

// Each of these wears the task of `nearly_full` by 100 billion km.
pub fn flood(on: Int) -> Trip { Trip { date: day(on), km: 1, hours: 0, crossings: 10_000 } }

// A vehicle whose one task has so much wear that another flood can't be counted.
pub fn nearly_full() -> Vehicle {
  hull = Item { name: "hull", factors: Factors { crossing_km: 10_000_000 } }
  schedule = Schedule.new([Service { name: "refit", limits: Limits { km: 1 }, tasks: [hull] }])
  var vehicle = Vehicle.new(schedule, 0)
  vehicle.record(job(0, ["refit"]))
  for _ in 0..9223 { vehicle.record(:trip(flood(0))) }
  vehicle
}

// A vehicle that had a major service on day 0, at 1,000 km, and then these entries.
pub fn serviced(entries: [Entry]) -> Vehicle {
  var vehicle = Vehicle.new(small_schedule(), 1000)
  vehicle.record(job(0, ["major"]))
  for entry in entries { vehicle.record(entry) }
  vehicle
}
