// Where one task is done on the road.

part of departure

// The legs at whose ends a task is done, or else the first on which no stop can save it.
type Course = jobs(legs: List<Size>) | overdue_on(leg: Size)

fn Leg.can_do(self, task: Task) -> Bool {
  match @stop {
    none => false
    some(:camp) => task.in_camp
    some(:garage) => true
  }
}

// The last stop so far that could have done a task, and how the task would stand if it had.
data Fallback { leg: Size, progress: Progress }

// Puts off each job to the last stop that can do it before the task would be overdue.
fn course_for(task: Task, start: Progress, legs: [Leg]) -> Course {
  var jobs = List<Size>(), progress = start, fallback: Fallback? = none
  for at, leg in legs {
    progress = task.after_trip(progress, leg.trip)
    if edit fallback is some(stop) { stop.progress = task.after_trip(stop.progress, leg.trip) }
    if task.standing(progress, leg.trip.date) is :overdue {
      stop = fallback else return :overdue_on(at)
      if task.standing(stop.progress, leg.trip.date) is :overdue { return :overdue_on(at) }
      jobs.push(stop.leg)
      progress = stop.progress
    }

    if leg.can_do(task) {
      fallback = Fallback { leg: at, progress: Progress { done_on: leg.trip.date } }
    }
  }

  :jobs(jobs)
}
