// Logging the required work clears the vehicle. That takes several calls to state, so these
// functions make the real calls, and claim what comes of them. Only proofs and tests use them.

part of departure

spec fn can_be_planned(vehicle: Vehicle, route: Route) -> Bool {
  not vehicle.is_past(route.departs) and every i, task in vehicle.schedule.tasks {
    has_room_for(task, vehicle.progress[i], route.legs)
  }
}

// Once the required work is logged on the day of departure, the vehicle is cleared, unless the plan
// said that the route is too long. The job may do other services and tasks too.
internal fn listed_work_is_enough(take vehicle: Vehicle, route: Route, extra: List<Text>) -> Bool {
  claim if can_be_planned(old vehicle, route)
      and every name in extra { (old vehicle).schedule.has_name(name) } {
    succeeds and result
  }

  first = plan(vehicle, route)
  required = first.work.filter(work => work.task.is_mandatory).map(work => work.task.name)
  spec before = vehicle
  spec tasks = vehicle.schedule.tasks
  spec fresh = route.fresh_start()
  prove every work in first.work {
    if work.task.is_mandatory { required.has(work.task.name) }
  }

  prove every name in required { vehicle.schedule.has_name(name) }
  log_job(edit vehicle, route.departs, required + extra)

  prove every i, task in tasks {
    if task.is_mandatory and is_for_workshop(task, before.progress[i], route) {
      vehicle.progress[i] == fresh
    }
  }

  // Extra work does no harm, since a task that would have got round also does if it's done.
  prove every i, task in tasks {
    if not is_for_workshop(task, before.progress[i], route) { gets_round_if_done(task, route) }
  }

  second = plan(vehicle, route)
  if first.verdict is :route_too_long {
    second.verdict is :route_too_long
  } else {
    second.verdict.is_cleared()
  }
}

// A plan's job to log is accepted as the next entry, and clears the vehicle. It resets the tasks
// that the plan lists as required, and leaves every other just as it was.
internal fn job_to_log_is_right(take vehicle: Vehicle, route: Route) -> Bool {
  claim if can_be_planned(old vehicle, route) { succeeds and result }

  first = plan(vehicle, route)
  job = first.job_to_log else return first.verdict is not :work_needed
  before = copy vehicle
  spec tasks = vehicle.schedule.tasks
  fresh: Progress? = route.fresh_start()

  // `record` makes these two calls too. Making them here tells the prover that they return.
  _ = vehicle.schedule.expand(job.done)
  _ = vehicle.schedule.expand(job.left_undone)
  vehicle.record(:job(job))
  prove every i, task in tasks {
    vehicle.progress[i]
      == if task.is_mandatory and is_for_workshop(task, before.progress[i], route) {
        fresh
      } else {
        before.progress[i]
      }
  }

  for i, task in vehicle.schedule.tasks {
    is_required = task.is_mandatory and first.work.any(work => work.task == task)
    if vehicle.progress[i] != (if is_required { fresh } else { before.progress[i] }) {
      return false
    }
  }

  plan(vehicle, route).verdict.is_cleared()
}

fn log_job(edit vehicle: Vehicle, date: Date, take done: List<Text>) {
  claim identical(vehicle.schedule, (old vehicle).schedule)
  claim if not (old vehicle).is_past(date)
      and every name in old done { vehicle.schedule.has_name(name) } {
    succeeds
  }

  claim if succeeds {
    vehicle.latest == date
      and not (old vehicle).is_past(date)
      and every i, task in vehicle.schedule.tasks {
        vehicle.progress[i] == Progress { done_on: date }
          or (not (old done).has(task.name) and vehicle.progress[i] == (old vehicle).progress[i])
      }
  }

  job = Job { date, done }
  spec undone = vehicle.schedule.expand(job.left_undone)
  vehicle.record(:job(job))
  prove every task in vehicle.schedule.tasks { not undone.has(task.name) }
}
