// Facts about a task on the road, which the proofs of a plan's claims rest on.

part of departure

proof fn dates_rise(route: Route, first: Int, second: Int) {
  require 0 <= first <= second < route.legs.size

  claim route.departs <= route.legs[first].trip.date <= route.legs[second].trip.date

  if second > 0 { dates_rise(route, min(first, second - 1), second - 1) }
}

proof fn wear_rises(task: Task, legs: [Leg], fewer: Int, more: Int) {
  require 0 <= fewer <= more <= legs.size

  claim 0 <= km_on(task, legs[..fewer]) <= km_on(task, legs[..more])
  claim 0 <= hours_on(task, legs[..fewer]) <= hours_on(task, legs[..more])
}

proof fn later_job_lasts_longer(
  task: Task,
  start: Progress,
  route: Route,
  early: Int,
  late: Int,
  leg: Int,
) {
  require start.done_on <= route.departs, no_leg <= early <= late < leg < route.legs.size

  claim if is_overdue_after(task, start, route.legs, late, leg) {
    is_overdue_after(task, start, route.legs, early, leg)
  }

  if late >= 0 { dates_rise(route, max(early, 0), late) }
}

proof fn fresh_task_lasts_longer(task: Task, start: Progress, route: Route) {
  require start.done_on <= route.departs

  spec fresh = route.fresh_start()
  claim every leg in 0..route.legs.size {
    if is_overdue_by(task, fresh, route.legs, leg) { is_overdue_by(task, start, route.legs, leg) }
  }

  claim if gets_round(task, start, route.legs) { gets_round(task, fresh, route.legs) }
}

proof fn lasting_task_gets_round(task: Task, start: Progress, route: Route) {
  require start.done_on <= route.departs

  claim if lasts(task, start, route) { gets_round(task, start, route.legs) }

  prove every leg in 0..route.legs.size {
    if is_overdue_anyway(task, start, route.legs, leg) {
      is_overdue_by(task, start, route.legs, leg)
    }
  } by {
    later_job_lasts_longer(task, start, route, no_leg, last_stop(task, route.legs, leg), leg)
  }
}

proof fn overdue_task_cannot_get_round(task: Task, start: Progress, route: Route) {
  require task.standing(start, route.departs) is :overdue

  claim not gets_round(task, start, route.legs)

  dates_rise(route, 0, 0)
}

// A task that gets round is never done at the wrong place.
proof fn latest_jobs_can_be_done(task: Task, start: Progress, legs: [Leg], count: Int) {
  require gets_round(task, start, legs), 0 <= count <= legs.size

  claim every job_leg in latest_job_legs(task, start, legs, count) {
    can_be_done(task, legs, job_leg)
  }
}

// Gathers the facts above that `needs_of` relies on.
proof fn facts_about_needs(task: Task, progress: Progress?, route: Route) {
  require if progress is some(start) { start.done_on <= route.departs }

  claim if progress is some(start) and gets_round(task, start, route.legs) {
    gets_round_if_done(task, route) and task.standing(start, route.departs) is not :overdue
  }

  claim if progress is some(start) and lasts(task, start, route) {
    gets_round(task, start, route.legs)
  }

  claim every job_leg in planned_job_legs(task, progress, route) {
    can_be_done(task, route.legs, job_leg)
  }

  if progress is some(start) {
    lasting_task_gets_round(task, start, route)
    if task.standing(start, route.departs) is :overdue {
      overdue_task_cannot_get_round(task, start, route)
    }
  }

  leaving = leaves_with(task, progress, route)
  if gets_round(task, leaving, route.legs) {
    latest_jobs_can_be_done(task, leaving, route.legs, route.legs.size)
  }
}

// Whether jobs after these legs, in any order, keep the task from being overdue by the end of the
// leg.
spec fn is_saved_by(task: Task, start: Progress, legs: [Leg], job_legs: [Int], leg: Int) -> Bool {
  not is_overdue_by(task, start, legs, leg) or any job_leg in job_legs {
    0 <= job_leg < leg and not is_overdue_after(task, start, legs, job_leg, leg)
  }
}

proof fn latest_jobs_are_enough(task: Task, start: Progress, legs: [Leg], count: Int) {
  require gets_round(task, start, legs), 0 <= count <= legs.size

  spec job_legs = latest_job_legs(task, start, legs, count)
  claim no_leg <= last_job_leg(job_legs) < count
  claim every leg in 0..count { is_saved_by(task, start, legs, job_legs, leg) }

  if count > 0 { latest_jobs_are_enough(task, start, legs, count - 1) }
}
