// How much of what the tasks have left rests on a guess. It never changes a due date or a verdict.

pub module

part between_jobs

import ./odometer { Distance }
import ./route { Leg, Route, has_room_for, km_on }
import ./task { Task }
import ./vehicle { Entry, Problem, Vehicle, trip_km }
import ./wear { Hundredths }

// These km are as driven, whatever the terrain. A figure is 0 if there's nothing to warn of.
pub data Warnings {
  // The most km that no trip explains, of any task with a limit in km or hours since it was done.
  unexplained_km: Distance = 0,
  // The most km of trips with 0 hours, of any task with a limit in hours since it was done.
  trip_km_without_hours: Distance = 0,
  // The km of a route's legs with 0 hours, if any task has a limit in hours. Only a plan has any.
  route_km_without_hours: Distance = 0,
}

// The task's km that no trip explains, in hundredths, or 0 if none of its limits rests on them.
spec fn unexplained_for(vehicle: Vehicle, i: Int) -> Int {
  task = vehicle.schedule.tasks.get(i) else return 0
  if task.limits.km is none and task.limits.hours is none { return 0 }
  vehicle.progress[i]?.wear.unexplained_km.units else 0
}

// The same for its km of trips with no hours.
spec fn without_hours_for(vehicle: Vehicle, i: Int) -> Int {
  task = vehicle.schedule.tasks.get(i) else return 0
  if task.limits.hours is none { return 0 }
  vehicle.progress[i]?.wear.km_without_hours.units else 0
}

pub fn of_vehicle(vehicle: Vehicle) -> Warnings {
  spec count = vehicle.schedule.tasks.size

  claim never panics

  // Each figure covers every task, and is either 0 or just what one of them has.
  claim every i in 0..count {
    unexplained_for(vehicle, i) <= result.unexplained_km.units
      and without_hours_for(vehicle, i) <= result.trip_km_without_hours.units
  }

  claim result.unexplained_km == 0
    or any i in 0..count { unexplained_for(vehicle, i) == result.unexplained_km.units }
  claim result.trip_km_without_hours == 0 or any i in 0..count {
    without_hours_for(vehicle, i) == result.trip_km_without_hours.units
  }

  claim result.route_km_without_hours == 0

  var most = Warnings {}
  for i, task in vehicle.schedule.tasks {
    progress = vehicle.progress[i] else continue
    if task.limits.km is not none or task.limits.hours is not none {
      most.unexplained_km = max(most.unexplained_km, progress.wear.unexplained_km)
    }

    if task.limits.hours is not none {
      most.trip_km_without_hours = max(most.trip_km_without_hours, progress.wear.km_without_hours)
    }
  }

  most
}

// The hundredths of a km on legs with no hours, if that matters to any task.
internal spec fn route_km_without_hours(tasks: [Task], legs: [Leg]) -> Int {
  if every task in tasks { task.limits.hours is none } { return 0 }
  legs.sum(leg => if leg.trip.hours == 0 { leg.trip.km.units } else { 0 })
}

// The vehicle's own two figures, and the route's.
internal fn of_route(vehicle: Vehicle, route: Route) -> Warnings {
  spec tasks = vehicle.schedule.tasks

  claim if fails {
    any i in 0..tasks.size { not has_room_for(tasks[i], vehicle.progress[i], route.legs) }
  }

  claim if succeeds {
    Warnings { ..result, route_km_without_hours: 0 } == of_vehicle(vehicle)
      and result.route_km_without_hours.units == route_km_without_hours(tasks, route.legs)
  }

  var km: Distance = 0
  if vehicle.schedule.tasks.any(task => task.limits.hours is not none) {
    for at, leg in route.legs {
      invariant km.units == route_km_without_hours(tasks, route.legs[..at])

      // These km wear any task at least as much, so they're too many only if its wear is too.
      invariant km.units <= km_on(tasks[0], route.legs[..at])

      km = Hundredths.checked_add(km, leg.trip.km_without_hours()) else fail Problem.too_large
    }
  }

  Warnings { ..of_vehicle(vehicle), route_km_without_hours: km }
}
