// Reads schedules, logbooks and routes from JSON. A field that isn't known is refused, since a
// misspelled "left_undone" or "dusty" would otherwise hide wear.

import json { Json }
import ./departure { Route }
import ./schedule { Name, Schedule, Service }
import ./vehicle { Entry, Problem, Vehicle }
import ./wear { Amount }

data ScheduleFile is Json { services: List<Service> }

pub data Logbook is Json {
  vehicle: Name,
  odometer: Amount,  // the reading when the logbook begins
  entries: List<Entry>,
}

pub data BadEntry { index: Size, problem: Problem }

BadEntry is Shown {
  fn text(self) -> Text { "\"entries[{@index}]\": {@problem}" }
}

pub fn read_schedule(source: [u8]) -> Schedule {
  Schedule.new(json.decode_strict<ScheduleFile>(source).services)
}

pub fn read_logbook(source: [u8]) -> Logbook { json.decode_strict<Logbook>(source) }

pub fn read_route(source: [u8]) -> Route { json.decode_strict<Route>(source) }

pub fn Logbook.replay(self, take schedule: Schedule) -> Vehicle {
  var vehicle = Vehicle.new(schedule, @odometer)
  for index, entry in @entries {
    vehicle.record(entry) catch problem { fail BadEntry { index, problem } }
  }

  vehicle
}
