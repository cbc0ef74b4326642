// What a plan says.

part of departure

// A leg is given by its index in the route.
pub type Cause = no_record | overdue_already | overdue_on(leg: Size)

// A task to do before departure.
pub data Work {
  task: Task,
  cause: Cause,  // why it wouldn't last the route as it stands, with no work at stops
  // The first leg on which it's overdue even if it's done now and at every stop that can do it.
  overdue_anyway_on: Size?,
}

// A task to do at the stop that ends this leg. All of a task's jobs share one copy of it.
pub data RoadJob { leg: Size, task: Frozen<Task> }

pub type Verdict = cleared | cleared_with_road_work | work_needed | route_too_long

// Whether the vehicle may leave.
pub fn Verdict.is_cleared(self) -> Bool { self is :cleared | :cleared_with_road_work }

// Both lists include tasks that aren't mandatory, which make no difference to the verdict.
pub data Plan {
  verdict: Verdict,
  work: List<Work>,
  on_the_road: List<RoadJob>,  // by leg, and then in the schedule's order
  job_to_log: Job? = none,  // the required work as a logbook's entry, if it clears the vehicle
  warnings: Warnings = Warnings {},  // for the vehicle as it stands, before any of this work
}
