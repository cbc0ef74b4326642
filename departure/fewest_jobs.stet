// The proof that a plan has no more jobs on the road than are needed.

part of departure

// No other choice of stops gets a task round with fewer jobs than were planned, whether or not it's
// done before departure. So if any choice gets it round, the plan doesn't say that it can't.
pub proof fn no_task_needs_fewer_jobs(
  task: Task,
  progress: Progress?,
  route: Route,
  start: Progress,
  other: [Int],
) {
  require if progress is some(known) { known.done_on <= route.departs }
  require start == route.fresh_start() or start == progress
  require is_way_round(task, start, route.legs, other)

  claim gets_round_if_done(task, route)
  claim planned_job_legs(task, progress, route).size <= other.size

  spec fresh = route.fresh_start()

  // Doing the task first never spoils a way round, so it's enough to compare from a fresh start.
  prove is_way_round(task, fresh, route.legs, other)
  way_round_is_found(task, fresh, route, other)
  latest_jobs_are_fewest(task, fresh, route, other, route.legs.size)
}

spec fn is_way_round(task: Task, start: Progress, legs: [Leg], job_legs: [Int]) -> Bool {
  (every job_leg in job_legs { can_be_done(task, legs, job_leg) })
    and every leg in 0..legs.size { is_saved_by(task, start, legs, job_legs, leg) }
}

proof fn way_round_is_found(task: Task, start: Progress, route: Route, other: [Int]) {
  require start.done_on <= route.departs, is_way_round(task, start, route.legs, other)

  claim gets_round(task, start, route.legs)

  prove every leg in 0..route.legs.size { not is_overdue_anyway(task, start, route.legs, leg) } by {
    stop = last_stop(task, route.legs, leg)
    if is_overdue_anyway(task, start, route.legs, leg) {
      needs_later_job(task, start, route, other, stop, leg)
    }
  }
}

// If one job is too early to save a leg, every way round has a later one before that leg.
proof fn needs_later_job(
  task: Task,
  start: Progress,
  route: Route,
  other: [Int],
  early: Int,
  leg: Int,
) {
  require start.done_on <= route.departs, is_way_round(task, start, route.legs, other)
  require no_leg <= early < leg < route.legs.size,
    is_overdue_after(task, start, route.legs, early, leg)

  claim any job_leg in other { early < job_leg <= last_stop(task, route.legs, leg) }

  later_job_lasts_longer(task, start, route, no_leg, early, leg)
  prove every job_leg in other {
    if job_leg <= early { is_overdue_after(task, start, route.legs, job_leg, leg) }
  } by {
    later_job_lasts_longer(task, start, route, job_leg, early, leg)
  }
}

// By the time of each job that's planned, any other way round has had at least as many.
proof fn latest_jobs_are_fewest(
  task: Task,
  start: Progress,
  route: Route,
  other: [Int],
  count: Int,
) {
  require start.done_on <= route.departs, is_way_round(task, start, route.legs, other)
  require 0 <= count <= route.legs.size

  spec job_legs = latest_job_legs(task, start, route.legs, count)
  claim no_leg <= last_job_leg(job_legs) < count
  claim job_legs.size <= jobs_up_to(other, last_job_leg(job_legs))

  if count > 0 {
    latest_jobs_are_fewest(task, start, route, other, count - 1)
    previous = last_job_leg(latest_job_legs(task, start, route.legs, count - 1))
    if is_overdue_after(task, start, route.legs, previous, count - 1) {
      needs_later_job(task, start, route, other, previous, count - 1)
      one_more_job(other, previous, last_stop(task, route.legs, count - 1))
    }
  }
}

spec fn jobs_up_to(job_legs: [Int], leg: Int) -> Int { job_legs.count(job_leg => job_leg <= leg) }

proof fn one_more_job(job_legs: [Int], early: Int, late: Int) {
  require any job_leg in job_legs { early < job_leg <= late }

  claim jobs_up_to(job_legs, early) < jobs_up_to(job_legs, late)
}
