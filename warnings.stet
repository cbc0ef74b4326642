// How much of what the tasks have left rests on a guess. It never changes a due date or a verdict.

pub module

import ./odometer { Distance }
import ./vehicle { Vehicle }

// These km are as driven, whatever the terrain. A figure is 0 if there's nothing to warn of.
pub data Warnings {
  // The most km that no trip explains, of any task with a limit in km or hours since it was done.
  unexplained_km: Distance = 0,
  // The most km of trips with 0 hours, of any task with a limit in hours since it was done.
  trip_km_without_hours: Distance = 0,
  // The km of a route's legs with 0 hours, if any task has a limit in hours. Only a plan has any.
  route_km_without_hours: Distance = 0,
}

pub fn of_vehicle(vehicle: Vehicle) -> Warnings {
  var most = Warnings {}
  for i, task in vehicle.schedule.tasks {
    progress = vehicle.progress[i] else continue
    if task.limits.km is not none or task.limits.hours is not none {
      most.unexplained_km = max(most.unexplained_km, progress.wear.unexplained_km)
    }

    if task.limits.hours is not none {
      most.trip_km_without_hours = max(most.trip_km_without_hours, progress.wear.km_without_hours)
    }
  }

  most
}
