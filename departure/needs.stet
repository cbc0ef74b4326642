// What one task needs, before departure and on the road. Each task is planned alone.

part of departure

// What one task needs before departure, and the legs at whose ends it's then done.
data Needs { work: Work? = none, job_legs: List<Size> = [] }

fn needs_of(task: Task, progress: Progress?, route: Route) -> Needs {
  proved require if progress is some(start) { start.done_on <= route.departs }

  claim if has_room_for(task, progress, route.legs) { succeeds }
  claim if succeeds {
    (result.work is not none) == is_for_workshop(task, progress, route)
  }

  claim if succeeds and result.work is some(work) {
    work.task == task and is_called_for(work, progress, route)
  }

  claim if succeeds {
    gets_round_if_done(task, route) == (result.work?.overdue_anyway_on is none)
  }

  claim if succeeds { result.job_legs == planned_job_legs(task, progress, route) }
  claim if succeeds {
    every job_leg in result.job_legs { can_be_done(task, route.legs, job_leg) }
  }

  claim if succeeds {
    (result.work is none and result.job_legs.is_empty()) == lasts(task, progress, route)
  }

  claim if succeeds and lasts(task, progress, route) {
    progress is some(start) and comes_home(task, start, route.legs)
  }

  proof facts_about_needs(task, progress, route)
  cause = cause_for(task, progress, route) else return Needs {}
  match course_for(task, route.fresh_start(), route) {
    :overdue_on(leg) => Needs { work: Work { task, cause, overdue_anyway_on: leg } }
    :job_legs(job_legs_if_done) => {
      // The workshop does the task only if stops can't, or if that saves a job on the road. As it
      // stands it needs at least one.
      if job_legs_if_done.size > 0
          and progress is some(start)
          and course_for(task, start, route) is :job_legs(job_legs)
          and job_legs.size <= job_legs_if_done.size {
        return Needs { job_legs }
      }

      Needs { work: Work { task, cause, overdue_anyway_on: none }, job_legs: job_legs_if_done }
    }
  }
}

// Returns none if the task lasts the route as it stands.
fn cause_for(task: Task, progress: Progress?, route: Route) -> Cause? {
  claim if has_room_for(task, progress, route.legs) { succeeds }
  claim if succeeds { (result is none) == lasts(task, progress, route) }
  claim if succeeds and result is none {
    progress is some(start)
      and comes_home(task, start, route.legs)
      and task.standing(start, route.departs) is not :overdue
  }

  claim if succeeds and result is some(cause) { is_explained(cause, task, progress, route) }

  start = progress else return :no_record
  leg = try first_overdue_leg(task, start, route.legs)
  if task.standing(start, route.departs) is :overdue { :overdue_already } else { :overdue_on(leg) }
}

fn first_overdue_leg(task: Task, start: Progress, legs: [Leg]) -> Size? {
  claim if has_room_for(task, start, legs) { succeeds }
  claim if succeeds { is_first_overdue(task, start, legs, result) }

  var progress = start
  for at, leg in legs {
    invariant progress.done_on == start.done_on
    invariant progress.wear.km.units == start.wear.km.units + km_on(task, legs[..at])
    invariant progress.wear.hours.units == start.wear.hours.units + hours_on(task, legs[..at])

    progress = task.after_trip(progress, leg.trip)
    if task.standing(progress, leg.trip.date) is :overdue { return at }
  }

  none
}
