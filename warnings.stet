// How much of what the tasks have left rests on a guess. It never changes a due date or a verdict.

pub module

import ./odometer { Distance }
import ./vehicle { Vehicle }

// These km are as driven, whatever the terrain. A figure is 0 if there's nothing to warn of.
pub data Warnings {
  // The most km that no trip explains, of any task with a limit in km or hours since it was done.
  unexplained_km: Distance = 0,
  // The most km of trips with 0 hours, of any task with a limit in hours since it was done.
  trip_km_without_hours: Distance = 0,
  // The km of a route's legs with 0 hours, if any task has a limit in hours. Only a plan has any.
  route_km_without_hours: Distance = 0,
}

// The hundredths of a km that the task's km or hours left rest on, and no trip explains.
spec fn unexplained_for(vehicle: Vehicle, i: Int) -> Int {
  task = vehicle.schedule.tasks.get(i) else return 0
  if task.limits.km is none and task.limits.hours is none { return 0 }
  vehicle.progress[i]?.wear.unexplained_km.units else 0
}

// Those that its hours left take no account of.
spec fn untimed_for(vehicle: Vehicle, i: Int) -> Int {
  task = vehicle.schedule.tasks.get(i) else return 0
  if task.limits.hours is none { return 0 }
  vehicle.progress[i]?.wear.km_without_hours.units else 0
}

// Whether each figure is the most that any of the first `count` tasks has, of those that it bears
// on, or else 0.
spec fn has_the_most(shown: Warnings, vehicle: Vehicle, count: Int) -> Bool {
  tasks = vehicle.schedule.tasks
  0 <= count <= tasks.size
    and (every i in 0..count {
      unexplained_for(vehicle, i) <= shown.unexplained_km.units
        and untimed_for(vehicle, i) <= shown.trip_km_without_hours.units
    })
    and (shown.unexplained_km == 0
      or any i in 0..count { unexplained_for(vehicle, i) == shown.unexplained_km.units })
    and (shown.trip_km_without_hours == 0
      or any i in 0..count { untimed_for(vehicle, i) == shown.trip_km_without_hours.units })
}

pub fn of_vehicle(vehicle: Vehicle) -> Warnings {
  claim never panics
  claim has_the_most(result, vehicle, vehicle.schedule.tasks.size)
  claim result.route_km_without_hours == 0

  var most = Warnings {}
  for i, task in vehicle.schedule.tasks {
    invariant has_the_most(most, vehicle, i) and most.route_km_without_hours == 0

    progress = vehicle.progress[i] else continue
    if task.limits.km is not none or task.limits.hours is not none {
      most.unexplained_km = max(most.unexplained_km, progress.wear.unexplained_km)
    }

    if task.limits.hours is not none {
      most.trip_km_without_hours = max(most.trip_km_without_hours, progress.wear.km_without_hours)
    }
  }

  most
}
