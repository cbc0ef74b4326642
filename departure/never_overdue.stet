// A vehicle that follows its plan is never overdue. `cleared_vehicle_lasts` drives the route with
// the real calls, and the rest of this file is its proof. Only proofs and tests use it.

part of departure

// Unless the route is too long, a vehicle that logs any required work, and then each leg and its
// jobs as planned, is never shown a mandatory task that's overdue or has no record, even on
// arrival.
internal fn cleared_vehicle_lasts(take vehicle: Vehicle, route: Route) -> Bool {
  claim if succeeds { result }

  first = plan(vehicle, route)
  if first.verdict is :route_too_long { return true }
  spec before = vehicle
  spec tasks = vehicle.schedule.tasks
  spec fresh = route.fresh_start()
  if first.verdict is :work_needed {
    required = first.work.filter(work => work.task.is_mandatory).map(work => work.task.name)
    prove every work in first.work {
      if work.task.is_mandatory { required.has(work.task.name) }
    }

    log_job(edit vehicle, route.departs, required)
  }

  prove every i, task in tasks {
    if task.is_mandatory {
      vehicle.progress[i] == fresh
        or vehicle.progress[i] == leaves_with(task, before.progress[i], route)
    }
  }

  prove every i, task in tasks {
    if task.is_mandatory {
      vehicle.progress[i] is some(start) and is_looked_after(task, start, route, first.on_the_road)
    }
  } by {
    planned_jobs_look_after(task, before.progress[i], route, first.on_the_road)
  }

  drives_safely(vehicle, route, first.on_the_road)
}

// Whether the task would leave in order, and one of these jobs saves it on each leg that needs one.
spec fn is_looked_after(task: Task, start: Progress, route: Route, jobs: [RoadJob]) -> Bool {
  start.done_on <= route.departs and every leg in 0..route.legs.size {
    not is_overdue_by(task, start, route.legs, leg) or any job in jobs {
      job.task.value == task
        and job.leg < leg
        and not is_overdue_after(task, start, route.legs, job.leg, leg)
    }
  }
}

proof fn planned_jobs_look_after(task: Task, progress: Progress?, route: Route, jobs: [RoadJob]) {
  require if progress is some(start) { start.done_on <= route.departs }
  require gets_round_if_done(task, route)
  require every leg in planned_job_legs(task, progress, route) {
    any job in jobs { job.leg == leg and job.task.value == task }
  }

  claim is_looked_after(task, leaves_with(task, progress, route), route, jobs)
  claim is_looked_after(task, route.fresh_start(), route, jobs)

  leaving = leaves_with(task, progress, route)
  latest_jobs_are_enough(task, leaving, route.legs, route.legs.size)
  fresh_task_lasts_longer(task, leaving, route)
}

fn drives_safely(take vehicle: Vehicle, route: Route, jobs: [RoadJob]) -> Bool {
  proved require every i, task in vehicle.schedule.tasks {
    if task.is_mandatory {
      vehicle.progress[i] is some(start) and is_looked_after(task, start, route, jobs)
    }
  }

  claim if succeeds { result }

  spec before = vehicle
  spec tasks = vehicle.schedule.tasks
  for at, leg in route.legs {
    invariant every i, task in tasks {
      if task.is_mandatory and before.progress[i] is some(start) {
        vehicle.progress[i] is some(now) and keeps_up(task, start, route.legs, jobs, at, at, now)
      }
    }

    spec leaving = vehicle
    vehicle.record(:trip(leg.trip))
    prove every i, task in tasks {
      if task.is_mandatory and before.progress[i] is some(start) {
        vehicle.progress[i] is some(now)
          and keeps_up(task, start, route.legs, jobs, at + 1, at, now)
          and task.standing(now, leg.trip.date) is not :overdue
      }
    } by {
      if before.progress[i] is some(start)
          and leaving.progress[i] is some(was)
          and vehicle.progress[i] is some(now) {
        arrives_in_time(task, start, route, jobs, at, was, now)
      }
    }

    for line in status.of_tasks(vehicle, leg.trip.date) {
      if line.task.is_mandatory and line.standing is :overdue | :no_record { return false }
    }

    spec arrived = vehicle
    done = jobs.filter(job => job.leg == at).map(job => job.task.name)
    prove every job in jobs {
      if job.leg == at { done.has(job.task.name) }
    }

    if not done.is_empty() { log_job(edit vehicle, leg.trip.date, done) }
    prove every i, task in tasks {
      if task.is_mandatory and before.progress[i] is some(start) {
        vehicle.progress[i] is some(now)
          and keeps_up(task, start, route.legs, jobs, at + 1, at + 1, now)
      }
    } by {
      if before.progress[i] is some(start) { job_catches_up(task, start, route, jobs, at) }
    }
  }

  true
}

// Whether the task is at least as fresh as the plan expects, after this many legs have been driven
// and this many have had their jobs done.
spec fn keeps_up(
  task: Task,
  start: Progress,
  legs: [Leg],
  jobs: [RoadJob],
  driven: Int,
  served: Int,
  now: Progress,
) -> Bool {
  if not 0 <= served <= driven <= legs.size { return false }
  km = km_on(task, legs[..driven])
  hours = hours_on(task, legs[..driven])
  now.done_on >= start.done_on
    and now.wear.km.units <= start.wear.km.units + km
    and now.wear.hours.units <= start.wear.hours.units + hours
    and every job in jobs {
      if job.task.value == task and job.leg < served {
        now.done_on >= legs[job.leg].trip.date
          and now.wear.km.units <= km - km_on(task, legs[..job.leg + 1])
          and now.wear.hours.units <= hours - hours_on(task, legs[..job.leg + 1])
      }
    }
}

proof fn arrives_in_time(
  task: Task,
  start: Progress,
  route: Route,
  jobs: [RoadJob],
  at: Int,
  was: Progress,
  now: Progress,
) {
  require 0 <= at < route.legs.size, is_looked_after(task, start, route, jobs)
  require keeps_up(task, start, route.legs, jobs, at, at, was)
  require now.done_on >= was.done_on,
    now.wear == was.wear.plus(task.factors.wear_from(route.legs[at].trip))

  claim keeps_up(task, start, route.legs, jobs, at + 1, at, now)
  claim task.standing(now, route.legs[at].trip.date) is not :overdue
}

proof fn job_catches_up(task: Task, start: Progress, route: Route, jobs: [RoadJob], at: Int) {
  require 0 <= at < route.legs.size, start.done_on <= route.departs

  claim keeps_up(task, start, route.legs, jobs, at + 1, at + 1, Progress {
    done_on: route.legs[at].trip.date,
  })

  dates_rise(route, at, at)
  prove every leg in 0..=at {
    route.legs[leg].trip.date <= route.legs[at].trip.date
      and km_on(task, route.legs[..leg + 1]) <= km_on(task, route.legs[..at + 1])
      and hours_on(task, route.legs[..leg + 1]) <= hours_on(task, route.legs[..at + 1])
  } by {
    dates_rise(route, leg, at)
  }
}
