// Rules that take several calls to state. Each function makes the real calls, and claims what comes
// of them. They're only here to be proved.

part of departure

spec fn can_be_planned(vehicle: Vehicle, route: Route) -> Bool {
  not vehicle.is_past(route.departs) and every i, task in vehicle.schedule.tasks {
    has_room_for(task, vehicle.progress[i], route.legs)
  }
}

// Once the required work is logged on the day of departure, the vehicle is cleared, unless the plan
// said that the route is too long. The job may do other services and tasks too.
internal fn listed_work_is_enough(take vehicle: Vehicle, route: Route, extra: List<Text>) -> Bool {
  claim if can_be_planned(old vehicle, route)
      and every name in extra { (old vehicle).schedule.has_name(name) } {
    succeeds and result
  }

  first = plan(vehicle, route)
  required = first.work.filter(work => work.task.is_mandatory).map(work => work.task.name)
  spec before = vehicle
  spec tasks = vehicle.schedule.tasks
  spec fresh = Progress { done_on: route.departs }
  prove every work in first.work {
    if work.task.is_mandatory { required.has(work.task.name) }
  }

  prove every name in required { vehicle.schedule.has_name(name) }
  log_job(edit vehicle, route.departs, required + extra)

  prove every i, task in tasks {
    if task.is_mandatory and is_for_workshop(task, before.progress[i], route) {
      vehicle.progress[i] == fresh
    }
  }

  // Extra work does no harm, since a task that would have got round also does if it's done.
  prove every i, task in tasks {
    if not is_for_workshop(task, before.progress[i], route) { gets_round_if_done(task, route) }
  } by {
    progress_is_no_help(task, before.progress[i], route)
  }

  prove every task in tasks {
    is_for_workshop(task, fresh, route) == not gets_round_if_done(task, route)
  }

  prove if can_be_planned(before, route) { can_be_planned(vehicle, route) }

  second = plan(vehicle, route)
  if first.verdict is :route_too_long {
    second.verdict is :route_too_long
  } else {
    second.verdict.is_cleared()
  }
}

fn log_job(edit vehicle: Vehicle, date: Date, take done: List<Text>) {
  claim identical(vehicle.schedule, (old vehicle).schedule)
  claim if not (old vehicle).is_past(date)
      and every name in old done { vehicle.schedule.has_name(name) } {
    succeeds
  }

  claim if succeeds {
    vehicle.latest == date
      and not (old vehicle).is_past(date)
      and every i, task in vehicle.schedule.tasks {
        vehicle.progress[i] == Progress { done_on: date }
          or (not (old done).has(task.name) and vehicle.progress[i] == (old vehicle).progress[i])
      }
  }

  job = Job { date, done }
  spec undone = vehicle.schedule.expand(job.left_undone)
  vehicle.record(:job(job))
  prove every task in vehicle.schedule.tasks { not undone.has(task.name) }
}

// A cleared vehicle that drives its route as planned, and logs each leg, is never shown a mandatory
// task that's overdue or has no record.
internal fn cleared_vehicle_lasts(take vehicle: Vehicle, route: Route) -> Bool {
  claim if succeeds { result }

  if plan(vehicle, route).verdict is not :cleared { return true }
  spec before = vehicle
  for at, leg in route.legs {
    invariant identical(vehicle.schedule, before.schedule)
    invariant every i, task in vehicle.schedule.tasks {
      if before.progress[i] is some(start) {
        vehicle.progress[i] is some(now)
          and has_driven_since(task, start, route.legs[..at], no_job, now)
      }
    }

    vehicle.record(:trip(leg.trip))
    prove every i, task in vehicle.schedule.tasks {
      if before.progress[i] is some(start) {
        vehicle.progress[i] is some(now)
          and has_driven_since(task, start, route.legs[..at + 1], no_job, now)
      }
    }

    prove every i, task in vehicle.schedule.tasks {
      if task.is_mandatory {
        before.progress[i] is some(start) and not is_overdue_by(task, start, route.legs, at)
      }
    }

    for line in status.of_tasks(vehicle, leg.trip.date) {
      if line.task.is_mandatory and line.standing is :overdue | :no_record { return false }
    }
  }

  true
}

// Between jobs, each task gains the hours of the trips, and one more for each 25 km that the
// vehicle gains beyond them, however the readings fall and whichever odometers are fitted.
internal fn after_driving(take vehicle: Vehicle, entries: [Entry]) -> Vehicle {
  proved require every entry in entries { entry is not :job(_) }

  claim if succeeds { has_gained_hours(old vehicle, entries, result) }

  spec before = vehicle
  for at, entry in entries {
    invariant has_gained_hours(before, entries[..at], vehicle)

    vehicle.record(entry)
  }

  vehicle
}

spec fn has_gained_hours(before: Vehicle, entries: [Entry], after: Vehicle) -> Bool {
  trip_km = entries.sum(entry => if entry is :trip(trip) { trip.km.units } else { 0 })
  other_km = after.odometer.distance.units - before.odometer.distance.units - trip_km
  identical(after.schedule, before.schedule) and every i, task in before.schedule.tasks {
    if before.progress[i] is some(was) {
      after.progress[i] is some(now)
        and 25 * (now.wear.hours.units - was.wear.hours.units - trip_hours(task, entries))
          == 100 * other_km
    }
  }
}

spec fn trip_hours(task: Task, entries: [Entry]) -> Int {
  entries.sum(entry => {
    if entry is :trip(trip) { task.factors.wear_from(trip).hours.units } else { 0 }
  })
}

// With no stops, a plan lists just the tasks that wouldn't last, and has no work on the road.
pub proof fn route_without_stops_is_planned_whole(vehicle: Vehicle, route: Route) {
  require every leg in route.legs { leg.stop is none }

  spec tasks = vehicle.schedule.tasks
  spec fresh = Progress { done_on: route.departs }
  claim if plan(vehicle, route) returns planned {
    planned.on_the_road.is_empty() and planned.verdict is not :cleared_with_road_work
  }

  claim if plan(vehicle, route) returns planned {
    every i, task in tasks {
      lasts(task, vehicle.progress[i], route) or any work in planned.work { work.task == task }
    }
  }

  claim if plan(vehicle, route) returns planned {
    every work in planned.work {
      is_first_overdue(work.task, fresh, route.legs, work.overdue_anyway_on)
        and any i in 0..tasks.size {
          tasks[i] == work.task and not lasts(tasks[i], vehicle.progress[i], route)
        }
    }
  }

  claim if plan(vehicle, route) returns planned {
    (planned.verdict is :route_too_long) == any work in planned.work {
      work.task.is_mandatory and not lasts_if_done(work.task, route)
    }
  }

  prove every i, task in tasks {
    is_for_workshop(task, vehicle.progress[i], route) == not lasts(task, vehicle.progress[i], route)
      and gets_round_if_done(task, route) == lasts_if_done(task, route)
  } by {
    stops_make_no_difference(task, vehicle.progress[i], route)
  }
}

proof fn stops_make_no_difference(task: Task, progress: Progress?, route: Route) {
  require every leg in route.legs { leg.stop is none }

  claim is_for_workshop(task, progress, route) == not lasts(task, progress, route)
  claim gets_round_if_done(task, route) == lasts_if_done(task, route)

  prove every leg in 0..route.legs.size { last_stop(task, route.legs, leg) == no_job }

  if progress is some(start) and task.standing(start, route.departs) is :overdue {
    overdue_task_cannot_get_round(task, start, route)
  }
}
