// Rules that take several calls to state. Each function makes the real calls, and claims what comes
// of them. They're only here to be proved.

part of departure

spec fn can_be_planned(vehicle: Vehicle, route: Route) -> Bool {
  not vehicle.is_past(route.departs) and every i, task in vehicle.schedule.tasks {
    has_room_for(task, vehicle.progress[i], route.legs)
  }
}

// Once the required work is logged on the day of departure, the vehicle is cleared, unless the plan
// said that the route is too long. The job may do other services and tasks too.
internal fn listed_work_is_enough(take vehicle: Vehicle, route: Route, extra: List<Text>) -> Bool {
  claim if can_be_planned(old vehicle, route)
      and every name in extra { (old vehicle).schedule.has_name(name) } {
    succeeds and result
  }

  first = plan(vehicle, route)
  required = first.work.filter(work => work.task.is_mandatory).map(work => work.task.name)
  spec before = vehicle
  spec tasks = vehicle.schedule.tasks
  spec fresh = route.fresh_start()
  prove every work in first.work {
    if work.task.is_mandatory { required.has(work.task.name) }
  }

  prove every name in required { vehicle.schedule.has_name(name) }
  log_job(edit vehicle, route.departs, required + extra)

  prove every i, task in tasks {
    if task.is_mandatory and is_for_workshop(task, before.progress[i], route) {
      vehicle.progress[i] == fresh
    }
  }

  // Extra work does no harm, since a task that would have got round also does if it's done.
  prove every i, task in tasks {
    if not is_for_workshop(task, before.progress[i], route) { gets_round_if_done(task, route) }
  }

  second = plan(vehicle, route)
  if first.verdict is :route_too_long {
    second.verdict is :route_too_long
  } else {
    second.verdict.is_cleared()
  }
}

// A plan's job to log is accepted as the next entry, and clears the vehicle. It resets the tasks
// that the plan lists as required, and leaves every other just as it was.
internal fn job_to_log_is_right(take vehicle: Vehicle, route: Route) -> Bool {
  claim if can_be_planned(old vehicle, route) { succeeds and result }

  first = plan(vehicle, route)
  job = first.job_to_log else return first.verdict is not :work_needed
  before = copy vehicle
  spec tasks = vehicle.schedule.tasks
  fresh: Progress? = route.fresh_start()

  // `record` makes these two calls too. Making them here tells the prover that they return.
  _ = vehicle.schedule.expand(job.done)
  _ = vehicle.schedule.expand(job.left_undone)
  vehicle.record(:job(job))
  prove every i, task in tasks {
    vehicle.progress[i]
      == if task.is_mandatory and is_for_workshop(task, before.progress[i], route) {
        fresh
      } else {
        before.progress[i]
      }
  }

  for i, task in vehicle.schedule.tasks {
    is_required = task.is_mandatory and first.work.any(work => work.task == task)
    if vehicle.progress[i] != (if is_required { fresh } else { before.progress[i] }) {
      return false
    }
  }

  plan(vehicle, route).verdict.is_cleared()
}

fn log_job(edit vehicle: Vehicle, date: Date, take done: List<Text>) {
  claim identical(vehicle.schedule, (old vehicle).schedule)
  claim if not (old vehicle).is_past(date)
      and every name in old done { vehicle.schedule.has_name(name) } {
    succeeds
  }

  claim if succeeds {
    vehicle.latest == date
      and not (old vehicle).is_past(date)
      and every i, task in vehicle.schedule.tasks {
        vehicle.progress[i] == Progress { done_on: date }
          or (not (old done).has(task.name) and vehicle.progress[i] == (old vehicle).progress[i])
      }
  }

  job = Job { date, done }
  spec undone = vehicle.schedule.expand(job.left_undone)
  vehicle.record(:job(job))
  prove every task in vehicle.schedule.tasks { not undone.has(task.name) }
}

// Unless the route is too long, a vehicle that logs any required work, and then each leg and its
// jobs as planned, is never shown a mandatory task that's overdue or has no record, even on
// arrival.
internal fn cleared_vehicle_lasts(take vehicle: Vehicle, route: Route) -> Bool {
  claim if succeeds { result }

  first = plan(vehicle, route)
  if first.verdict is :route_too_long { return true }
  spec before = vehicle
  spec tasks = vehicle.schedule.tasks
  spec fresh = route.fresh_start()
  if first.verdict is :work_needed {
    required = first.work.filter(work => work.task.is_mandatory).map(work => work.task.name)
    prove every work in first.work {
      if work.task.is_mandatory { required.has(work.task.name) }
    }

    log_job(edit vehicle, route.departs, required)
  }

  prove every i, task in tasks {
    if task.is_mandatory {
      vehicle.progress[i] == fresh
        or vehicle.progress[i] == leaves_with(task, before.progress[i], route)
    }
  }

  prove every i, task in tasks {
    if task.is_mandatory {
      vehicle.progress[i] is some(start) and is_looked_after(task, start, route, first.on_the_road)
    }
  } by {
    planned_jobs_look_after(task, before.progress[i], route, first.on_the_road)
  }

  drives_safely(vehicle, route, first.on_the_road)
}

// Whether the task would leave in order, and one of these jobs saves it on each leg that needs one.
spec fn is_looked_after(task: Task, start: Progress, route: Route, jobs: [RoadJob]) -> Bool {
  start.done_on <= route.departs and every leg in 0..route.legs.size {
    not is_overdue_by(task, start, route.legs, leg) or any job in jobs {
      job.task.value == task
        and job.leg < leg
        and not is_overdue_after(task, start, route.legs, job.leg, leg)
    }
  }
}

proof fn planned_jobs_look_after(task: Task, progress: Progress?, route: Route, jobs: [RoadJob]) {
  require if progress is some(start) { start.done_on <= route.departs }
  require gets_round_if_done(task, route)
  require every leg in planned_jobs(task, progress, route) {
    any job in jobs { job.leg == leg and job.task.value == task }
  }

  claim is_looked_after(task, leaves_with(task, progress, route), route, jobs)
  claim is_looked_after(task, route.fresh_start(), route, jobs)

  leaving = leaves_with(task, progress, route)
  latest_jobs_are_enough(task, leaving, route.legs, route.legs.size)
  fresh_task_lasts_longer(task, leaving, route)
}

fn drives_safely(take vehicle: Vehicle, route: Route, jobs: [RoadJob]) -> Bool {
  proved require every i, task in vehicle.schedule.tasks {
    if task.is_mandatory {
      vehicle.progress[i] is some(start) and is_looked_after(task, start, route, jobs)
    }
  }

  claim if succeeds { result }

  spec before = vehicle
  spec tasks = vehicle.schedule.tasks
  for at, leg in route.legs {
    invariant every i, task in tasks {
      if task.is_mandatory and before.progress[i] is some(start) {
        vehicle.progress[i] is some(now) and keeps_up(task, start, route.legs, jobs, at, at, now)
      }
    }

    spec leaving = vehicle
    vehicle.record(:trip(leg.trip))
    prove every i, task in tasks {
      if task.is_mandatory and before.progress[i] is some(start) {
        vehicle.progress[i] is some(now)
          and keeps_up(task, start, route.legs, jobs, at + 1, at, now)
          and task.standing(now, leg.trip.date) is not :overdue
      }
    } by {
      if before.progress[i] is some(start)
          and leaving.progress[i] is some(was)
          and vehicle.progress[i] is some(now) {
        arrives_in_time(task, start, route, jobs, at, was, now)
      }
    }

    for line in status.of_tasks(vehicle, leg.trip.date) {
      if line.task.is_mandatory and line.standing is :overdue | :no_record { return false }
    }

    spec arrived = vehicle
    done = jobs.filter(job => job.leg == at).map(job => job.task.name)
    prove every job in jobs {
      if job.leg == at { done.has(job.task.name) }
    }

    if not done.is_empty() { log_job(edit vehicle, leg.trip.date, done) }
    prove every i, task in tasks {
      if task.is_mandatory and before.progress[i] is some(start) {
        vehicle.progress[i] is some(now)
          and keeps_up(task, start, route.legs, jobs, at + 1, at + 1, now)
      }
    } by {
      if before.progress[i] is some(start) { job_catches_up(task, start, route, jobs, at) }
    }
  }

  true
}

// Whether the task is at least as fresh as the plan expects, after this many legs have been driven
// and this many have had their jobs done.
spec fn keeps_up(
  task: Task,
  start: Progress,
  legs: [Leg],
  jobs: [RoadJob],
  driven: Int,
  served: Int,
  now: Progress,
) -> Bool {
  if not 0 <= served <= driven <= legs.size { return false }
  km = km_on(task, legs[..driven])
  hours = hours_on(task, legs[..driven])
  now.done_on >= start.done_on
    and now.wear.km.units <= start.wear.km.units + km
    and now.wear.hours.units <= start.wear.hours.units + hours
    and every job in jobs {
      if job.task.value == task and job.leg < served {
        now.done_on >= legs[job.leg].trip.date
          and now.wear.km.units <= km - km_on(task, legs[..job.leg + 1])
          and now.wear.hours.units <= hours - hours_on(task, legs[..job.leg + 1])
      }
    }
}

proof fn arrives_in_time(
  task: Task,
  start: Progress,
  route: Route,
  jobs: [RoadJob],
  at: Int,
  was: Progress,
  now: Progress,
) {
  require 0 <= at < route.legs.size, is_looked_after(task, start, route, jobs)
  require keeps_up(task, start, route.legs, jobs, at, at, was)
  require now.done_on >= was.done_on,
    now.wear == was.wear.plus(task.factors.wear_from(route.legs[at].trip))

  claim keeps_up(task, start, route.legs, jobs, at + 1, at, now)
  claim task.standing(now, route.legs[at].trip.date) is not :overdue
}

proof fn job_catches_up(task: Task, start: Progress, route: Route, jobs: [RoadJob], at: Int) {
  require 0 <= at < route.legs.size, start.done_on <= route.departs

  claim keeps_up(task, start, route.legs, jobs, at + 1, at + 1, Progress {
    done_on: route.legs[at].trip.date,
  })

  dates_rise(route, at, at)
  prove every leg in 0..=at {
    route.legs[leg].trip.date <= route.legs[at].trip.date
      and km_on(task, route.legs[..leg + 1]) <= km_on(task, route.legs[..at + 1])
      and hours_on(task, route.legs[..leg + 1]) <= hours_on(task, route.legs[..at + 1])
  } by {
    dates_rise(route, leg, at)
  }
}

// Between jobs, each task gains the hours of the trips, and one more for each 25 km that the
// vehicle gains beyond them, however the readings fall and whichever odometers are fitted.
internal fn after_driving(take vehicle: Vehicle, entries: [Entry]) -> Vehicle {
  proved require every entry in entries { entry is not :job(_) }

  claim if succeeds { has_gained_hours(old vehicle, entries, result) }

  // No guess goes unreported. If a task has km or hours left to show, the warnings cover all of
  // those other km. If it has hours, they also cover every trip that gave none.
  claim if succeeds and warnings.of_vehicle(result) returns shown {
    every i, task in result.schedule.tasks {
      if result.progress[i] is some(now) {
        left = task.margin(now, now.done_on)
        ((left.km is none and left.hours is none)
            or shown.unexplained_km.units >= other_km(old vehicle, entries, result))
          and (left.hours is none or shown.trip_km_without_hours.units >= untimed_trip_km(entries))
      }
    }
  }

  spec before = vehicle
  for at, entry in entries {
    invariant has_gained_hours(before, entries[..at], vehicle)
    invariant every progress in vehicle.progress {
      if progress is some(now) {
        now.wear.unexplained_km.units >= other_km(before, entries[..at], vehicle)
          and now.wear.km_without_hours.units >= untimed_trip_km(entries[..at])
      }
    }

    vehicle.record(entry)
  }

  vehicle
}

// The hundredths of a km that the vehicle has gained beyond the trips in these entries.
spec fn other_km(before: Vehicle, entries: [Entry], after: Vehicle) -> Int {
  trip_km = entries.sum(entry => if entry is :trip(trip) { trip.km.units } else { 0 })
  after.odometer.distance.units - before.odometer.distance.units - trip_km
}

spec fn untimed_trip_km(entries: [Entry]) -> Int {
  entries.sum(entry => if entry is :trip(trip) and trip.hours == 0 { trip.km.units } else { 0 })
}

spec fn has_gained_hours(before: Vehicle, entries: [Entry], after: Vehicle) -> Bool {
  identical(after.schedule, before.schedule) and every i, task in before.schedule.tasks {
    if before.progress[i] is some(was) {
      after.progress[i] is some(now)
        and 25 * (now.wear.hours.units - was.wear.hours.units - trip_hours(task, entries))
          == 100 * other_km(before, entries, after)
    }
  }
}

spec fn trip_hours(task: Task, entries: [Entry]) -> Int {
  entries.sum(entry => {
    if entry is :trip(trip) { task.factors.wear_from(trip).hours.units } else { 0 }
  })
}

// No other choice of stops gets a task round with fewer jobs than were planned, whether or not it's
// done before departure. So if any choice gets it round, the plan doesn't say that it can't.
pub proof fn no_task_needs_fewer_jobs(
  task: Task,
  progress: Progress?,
  route: Route,
  start: Progress,
  other: [Int],
) {
  require if progress is some(known) { known.done_on <= route.departs }
  require start == route.fresh_start() or start == progress
  require is_way_round(task, start, route.legs, other)

  claim gets_round_if_done(task, route)
  claim planned_jobs(task, progress, route).size <= other.size

  spec fresh = route.fresh_start()

  // Doing the task first never spoils a way round, so it's enough to compare from a fresh start.
  prove is_way_round(task, fresh, route.legs, other)
  way_round_is_found(task, fresh, route, other)
  latest_jobs_are_fewest(task, fresh, route, other, route.legs.size)
}

// With no stops, a plan lists just the tasks that wouldn't last, and has no work on the road.
pub proof fn route_without_stops_is_planned_whole(vehicle: Vehicle, route: Route) {
  require every leg in route.legs { leg.stop is none }

  spec tasks = vehicle.schedule.tasks
  spec fresh = route.fresh_start()
  claim if plan(vehicle, route) returns planned {
    planned.on_the_road.is_empty() and planned.verdict is not :cleared_with_road_work
  }

  claim if plan(vehicle, route) returns planned {
    every i, task in tasks {
      lasts(task, vehicle.progress[i], route) or any work in planned.work { work.task == task }
    }
  }

  claim if plan(vehicle, route) returns planned {
    every work in planned.work {
      is_first_overdue(work.task, fresh, route.legs, work.overdue_anyway_on)
        and any i in 0..tasks.size {
          tasks[i] == work.task and not lasts(tasks[i], vehicle.progress[i], route)
        }
    }
  }

  claim if plan(vehicle, route) returns planned {
    (planned.verdict is :route_too_long) == any work in planned.work {
      work.task.is_mandatory and not lasts_if_done(work.task, route)
    }
  }

  prove every i, task in tasks {
    is_for_workshop(task, vehicle.progress[i], route) == not lasts(task, vehicle.progress[i], route)
      and gets_round_if_done(task, route) == lasts_if_done(task, route)
  } by {
    stops_make_no_difference(task, vehicle.progress[i], route)
  }
}

proof fn stops_make_no_difference(task: Task, progress: Progress?, route: Route) {
  require every leg in route.legs { leg.stop is none }

  claim is_for_workshop(task, progress, route) == not lasts(task, progress, route)
  claim gets_round_if_done(task, route) == lasts_if_done(task, route)

  prove every leg in 0..route.legs.size { last_stop(task, route.legs, leg) == no_job }

  if progress is some(start) and task.standing(start, route.departs) is :overdue {
    overdue_task_cannot_get_round(task, start, route)
  }
}
