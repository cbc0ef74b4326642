// Reads schedules, logbooks and routes from JSON, and replays a logbook into a vehicle. Pass that
// to service_due/status for its due dates, or to service_due/departure to plan a route.
//
// A field that isn't known is refused, since a misspelled "left_undone" or "dusty" would otherwise
// hide wear.

pub module

import json { Json }
import ./departure { Route }
import ./schedule { Name, Schedule, Service }
import ./vehicle { Entry, Problem, Vehicle, trip_km }
import ./wear { Amount }

data ScheduleFile is Json { services: List<Service> }

pub data Logbook is Json {
  vehicle: Name,
  odometer: Amount,  // the reading when the logbook begins
  entries: List<Entry>,
}

pub data BadEntry { index: Size, problem: Problem }

BadEntry is Shown {
  fn text(self) -> Text { "\"entries[{@index}]\": {@problem}" }
}

pub fn read_schedule(source: [u8]) -> Schedule fails json.Error | schedule.Problem {
  Schedule.new(json.decode_strict<ScheduleFile>(source).services)
}

pub fn read_logbook(source: [u8]) -> Logbook fails json.Error {
  json.decode_strict<Logbook>(source) catch e {
    // The reader doesn't name a field that it doesn't know, and this one is easily copied from a
    // leg.
    if e.path.ends_with(".stop") {
      fail json.Error { ..e, reason: "only a route's leg has a stop" }
    }

    fail e
  }
}

pub fn read_route(source: [u8]) -> Route fails json.Error { json.decode_strict<Route>(source) }

pub fn Logbook.replay(self, take schedule: Schedule) -> Vehicle fails BadEntry {
  spec start = Vehicle.new(old schedule, @odometer)

  claim never panics

  // Every entry is recorded, once and in order. If one is refused, it's the one that's named.
  claim if succeeds { identical(after_entries(start, @entries), some(result)) }
  claim if fails BadEntry { index, .. } {
    index < @entries.size
      and after_entries(start, @entries[..index]) is not none
      and after_entries(start, @entries[..index + 1]) is none
  }

  claim if succeeds { identical(result.schedule, old schedule) }
  claim if succeeds { result.latest == @entries.last().map(entry => entry.date()) }

  // Whatever the odometers showed, no trip is lost from the distance.
  claim if succeeds {
    result.odometer.distance.units >= @odometer.units + trip_km(@entries)
  }

  // No task is done before its `since`, unless a job on that day names the task itself.
  claim if succeeds { has_no_false_record(result, @entries) }

  var vehicle = Vehicle.new(schedule, @odometer)
  for index, entry in @entries {
    invariant identical(after_entries(start, @entries[..index]), some(vehicle))
    invariant vehicle.odometer.distance.units >= @odometer.units + trip_km(@entries[..index])
    invariant has_no_false_record(vehicle, @entries)

    vehicle.record(entry) catch problem { fail BadEntry { index, problem } }
  }

  vehicle
}

// Returns none if an entry is refused.
spec fn after_entries(start: Vehicle, entries: [Entry]) -> Vehicle? {
  last = entries.last() else return start
  after_entry(try after_entries(start, entries[..entries.size - 1]), last)
}

// This is only for claims, which can't call a method that edits.
fn after_entry(take vehicle: Vehicle, entry: Entry) -> Vehicle? {
  vehicle.record(entry) catch _ { return none }
  vehicle
}

spec fn has_no_false_record(vehicle: Vehicle, entries: [Entry]) -> Bool {
  every i, task in vehicle.schedule.tasks {
    if vehicle.progress[i] is some(progress) and task.since is some(since) {
      progress.done_on >= since or any entry in entries {
        entry is :job(job) and job.date == progress.done_on and job.done.has(task.name)
      }
    }
  }
}
