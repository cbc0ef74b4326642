// Where one task is done on the road. A job leg is the index of a leg at whose end it's done.

part of departure

// In place of a job leg, this says that the task hasn't been done since the vehicle left.
const no_leg = -1

spec fn can_be_done(task: Task, legs: [Leg], job_leg: Int) -> Bool {
  0 <= job_leg < legs.size
    and (legs[job_leg].stop == :garage or (legs[job_leg].stop == :camp and task.in_camp))
}

// Whether the task is overdue by the end of the leg, if it was last done after `job_leg`.
spec fn is_overdue_after(task: Task, start: Progress, legs: [Leg], job_leg: Int, leg: Int) -> Bool {
  if job_leg == no_leg { return is_overdue_by(task, start, legs, leg) }
  0 <= job_leg < leg < legs.size
    and exceeds(
      task.limits,
      km_on(task, legs[..leg + 1]) - km_on(task, legs[..job_leg + 1]),
      hours_on(task, legs[..leg + 1]) - hours_on(task, legs[..job_leg + 1]),
      time.days_between(legs[job_leg].trip.date, legs[leg].trip.date),
    )
}

// The last stop that can do the task before this leg begins.
spec fn last_stop(task: Task, legs: [Leg], leg: Int) -> Int {
  claim result == no_leg or (result < leg and can_be_done(task, legs, result))
  claim every later in result + 1..leg { not can_be_done(task, legs, later) }

  if leg <= 0 { return no_leg }
  if can_be_done(task, legs, leg - 1) { leg - 1 } else { last_stop(task, legs, leg - 1) }
}

// Whether the task is overdue by the end of the leg even if it's done at every stop that can do it.
spec fn is_overdue_anyway(task: Task, start: Progress, legs: [Leg], leg: Int) -> Bool {
  is_overdue_after(task, start, legs, last_stop(task, legs, leg), leg)
}

spec fn gets_round(task: Task, start: Progress, legs: [Leg]) -> Bool {
  every leg in 0..legs.size { not is_overdue_anyway(task, start, legs, leg) }
}

// Whether this is the first leg on which the task is overdue anyway, or else there's no such leg.
spec fn is_first_overdue_anyway(task: Task, start: Progress, legs: [Leg], first: Size?) -> Bool {
  (if first is some(leg) { is_overdue_anyway(task, start, legs, leg) } else { true })
    and every leg in 0..(first else legs.size) { not is_overdue_anyway(task, start, legs, leg) }
}

// The job legs among this many legs. Before any leg that would leave the task overdue, it's done at
// the last stop that can do it.
spec fn latest_job_legs(task: Task, start: Progress, legs: [Leg], count: Int) -> [Int] {
  claim (result.size == 0) == every leg in 0..count { not is_overdue_by(task, start, legs, leg) }

  if count <= 0 { return [] }
  earlier = latest_job_legs(task, start, legs, count - 1)
  if is_overdue_after(task, start, legs, last_job_leg(earlier), count - 1) {
    earlier + [last_stop(task, legs, count - 1)]
  } else {
    earlier
  }
}

spec fn last_job_leg(job_legs: [Int]) -> Int { job_legs.last() else no_leg }

// The legs at whose ends a task is done, or else the first on which no stop can save it.
type Course = job_legs(List<Size>) | overdue_on(leg: Size)

// The last stop so far that could have done a task, and how the task would stand if it had.
data Fallback { leg: Size, progress: Progress }

// Puts off each job to the last stop that can do it before the task would be overdue.
fn course_for(task: Task, start: Progress, route: Route) -> Course {
  proved require start.done_on <= route.departs

  spec legs = route.legs
  claim if has_room_for(task, start, legs) { succeeds }
  claim if succeeds and result is :job_legs(job_legs) {
    gets_round(task, start, legs) and job_legs == latest_job_legs(task, start, legs, legs.size)
  }

  claim if succeeds and result is :overdue_on(leg) {
    leg < legs.size and is_first_overdue_anyway(task, start, legs, leg)
  }

  var job_legs = List<Size>(), progress = start, fallback: Fallback? = none
  for at, leg in route.legs {
    invariant job_legs == latest_job_legs(task, start, legs, at)
    invariant no_leg <= last_job_leg(job_legs) <= last_stop(task, legs, at)
    invariant has_driven_since(task, start, legs[..at], last_job_leg(job_legs), progress)
    invariant match fallback {
      none => last_stop(task, legs, at) == no_leg
      some(stop) => last_stop(task, legs, at) == stop.leg
        and has_driven_since(task, start, legs[..at], stop.leg, stop.progress)
    }

    invariant every earlier in 0..at { not is_overdue_anyway(task, start, legs, earlier) }

    proof later_job_lasts_longer(
      task,
      start,
      route,
      last_job_leg(job_legs),
      last_stop(task, legs, at),
      at,
    )
    proof wear_rises(task, legs, at + 1, legs.size)
    proof wear_rises(task, legs, last_job_leg(job_legs) + 1, last_stop(task, legs, at) + 1)
    prove km_on(task, legs[..at + 1])
      == km_on(task, legs[..at]) + task.factors.wear_from(leg.trip).km.units
    prove hours_on(task, legs[..at + 1])
      == hours_on(task, legs[..at]) + task.factors.wear_from(leg.trip).hours.units
    progress = task.after_trip(progress, leg.trip)
    if edit fallback is some(stop) { stop.progress = task.after_trip(stop.progress, leg.trip) }
    if task.standing(progress, leg.trip.date) is :overdue {
      stop = fallback else return :overdue_on(at)
      if task.standing(stop.progress, leg.trip.date) is :overdue { return :overdue_on(at) }
      job_legs.push(stop.leg)
      progress = stop.progress
    }

    if leg.can_do(task) {
      fallback = Fallback { leg: at, progress: Progress { done_on: leg.trip.date } }
    }
  }

  :job_legs(job_legs)
}

// Whether this is how the task stands after these legs, if it was last done after `job_leg`.
spec fn has_driven_since(
  task: Task,
  start: Progress,
  legs: [Leg],
  job_leg: Int,
  now: Progress,
) -> Bool {
  if job_leg == no_leg {
    return now.done_on == start.done_on
      and now.wear.km.units == start.wear.km.units + km_on(task, legs)
      and now.wear.hours.units == start.wear.hours.units + hours_on(task, legs)
  }

  0 <= job_leg < legs.size
    and now.done_on == legs[job_leg].trip.date
    and now.wear.km.units == km_on(task, legs) - km_on(task, legs[..job_leg + 1])
    and now.wear.hours.units == hours_on(task, legs) - hours_on(task, legs[..job_leg + 1])
}
