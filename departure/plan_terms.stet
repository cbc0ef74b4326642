// The terms that `plan`'s claims are written in. They say what's right without the code's help, so
// they're kept apart from it even where the two look alike. Those about stops are in road.stet.

part of departure

// Whether the task is overdue by the end of the leg that has this index, with no work at stops.
spec fn is_overdue_by(task: Task, start: Progress, legs: [Leg], leg: Int) -> Bool {
  0 <= leg < legs.size
    and exceeds(
      task.limits,
      start.wear.km.units + km_on(task, legs[..leg + 1]),
      start.wear.hours.units + hours_on(task, legs[..leg + 1]),
      time.days_between(start.done_on, legs[leg].trip.date),
    )
}

spec fn lasts(task: Task, progress: Progress?, route: Route) -> Bool {
  progress is some(start)
    and every leg in 0..route.legs.size { not is_overdue_by(task, start, route.legs, leg) }
}

// Whether this is the first leg by whose end the task is overdue, or else there's no such leg.
spec fn is_first_overdue(task: Task, start: Progress, legs: [Leg], first: Size?) -> Bool {
  (if first is some(leg) { is_overdue_by(task, start, legs, leg) } else { true })
    and every leg in 0..(first else legs.size) { not is_overdue_by(task, start, legs, leg) }
}

// Whether this is the right cause, and names the right leg.
spec fn is_explained(cause: Cause, task: Task, progress: Progress?, route: Route) -> Bool {
  start = progress else return cause is :no_record
  if task.standing(start, route.departs) is :overdue { return cause is :overdue_already }
  cause is :overdue_on(leg) and is_first_overdue(task, start, route.legs, leg)
}

spec fn gets_round_if_done(task: Task, route: Route) -> Bool {
  gets_round(task, route.fresh_start(), route.legs)
}

spec fn job_legs_from(task: Task, start: Progress, route: Route) -> [Int] {
  if gets_round(task, start, route.legs) {
    latest_job_legs(task, start, route.legs, route.legs.size)
  } else {
    []
  }
}

// The four grounds for doing a task before departure.
spec fn is_for_workshop(task: Task, progress: Progress?, route: Route) -> Bool {
  start = progress else return true
  task.standing(start, route.departs) is :overdue
    or not gets_round(task, start, route.legs)
    or job_legs_from(task, route.fresh_start(), route).size < job_legs_from(task, start, route).size
}

// How the task stands at departure, once any work that's listed for it is done.
spec fn leaves_with(task: Task, progress: Progress?, route: Route) -> Progress {
  if progress is some(start) and not is_for_workshop(task, progress, route) { return start }
  route.fresh_start()
}

spec fn planned_job_legs(task: Task, progress: Progress?, route: Route) -> [Int] {
  job_legs_from(task, leaves_with(task, progress, route), route)
}

// Whether the task is for the workshop, with the right cause and the right legs.
spec fn is_called_for(work: Work, progress: Progress?, route: Route) -> Bool {
  fresh = route.fresh_start()
  is_for_workshop(work.task, progress, route)
    and is_explained(work.cause, work.task, progress, route)
    and is_first_overdue_anyway(work.task, fresh, route.legs, work.overdue_anyway_on)
}

spec fn comes_home(task: Task, start: Progress, legs: [Leg]) -> Bool {
  last = legs.last() else return true
  not exceeds(
    task.limits,
    start.wear.km.units + legs.sum(each => 100 * each.trip.km.units),
    start.wear.hours.units + legs.sum(each => 100 * each.trip.hours.units),
    time.days_between(start.done_on, last.trip.date),
  )
}

// These two say what's listed for the first `count` of the vehicle's tasks.
spec fn lists_the_work(vehicle: Vehicle, route: Route, count: Int, listed: [Work]) -> Bool {
  tasks = vehicle.schedule.tasks
  0 <= count <= tasks.size
    and (every i in 0..count {
      if is_for_workshop(tasks[i], vehicle.progress[i], route) {
        any work in listed { work.task == tasks[i] }
      }
    })
    and every work in listed {
      any i in 0..count {
        tasks[i] == work.task and is_called_for(work, vehicle.progress[i], route)
      }
    }
}

spec fn lists_the_jobs(vehicle: Vehicle, route: Route, count: Int, listed: [RoadJob]) -> Bool {
  tasks = vehicle.schedule.tasks
  0 <= count <= tasks.size
    and (every i in 0..count {
      every leg in job_legs_of(vehicle, route, i) {
        any job in listed { job.leg == leg and job.task.value == tasks[i] }
      }
    })
    and (every job in listed {
      any i in 0..count {
        tasks[i] == job.task.value and job_legs_of(vehicle, route, i).has(job.leg)
      }
    })
    and listed.size == range_list(0, count).sum(i => job_legs_of(vehicle, route, i).size)
}

spec fn job_legs_of(vehicle: Vehicle, route: Route, i: Int) -> [Int] {
  task = vehicle.schedule.tasks.get(i) else return []
  planned_job_legs(task, vehicle.progress[i], route)
}

// Whether the logbook would take this as a job for the day of departure.
spec fn is_for_departure(job: Job, vehicle: Vehicle, route: Route) -> Bool {
  job.date == route.departs
    and job.left_undone.is_empty()
    and every name in job.done { vehicle.schedule.has_name(name) }
}

// Whether the job does the required tasks and no other. `begun` is all that its names hold.
spec fn does_the_required_work(job: Job, begun: Set<Text>, vehicle: Vehicle, route: Route) -> Bool {
  every i, task in vehicle.schedule.tasks {
    begins(job, task, begun)
      == (task.is_mandatory and is_for_workshop(task, vehicle.progress[i], route))
  }
}
