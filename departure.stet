// What has to be done before a vehicle leaves on a planned route.

pub module

part proved, road, road_lemmas

import time { Date }
import ./route { has_room_for, hours_on, km_on }
import ./spares { Spare }
import ./status
import ./task { Progress, Task, TooMuchWear, exceeds }
import ./vehicle { Entry, Job, Problem, Vehicle }
import ./warnings { Warnings }
import ./wear { Trip, Wear }

// The library's users get these from here.
pub type Route = route.Route
pub type Leg = route.Leg
pub type Stop = route.Stop

// A leg is given by its index in the route.
pub type Cause = no_record | overdue_already | overdue_on(leg: Size)

// A task to do before departure.
pub data Work {
  task: Task,
  cause: Cause,  // why it wouldn't last the route as it stands, with no work at stops
  // The first leg on which it's overdue even if it's done now and at every stop that can do it.
  overdue_anyway_on: Size?,
}

// A task to do at the stop that ends this leg. All of a task's jobs share one copy of it.
pub data RoadJob { leg: Size, task: Frozen<Task> }

pub type Verdict = cleared | cleared_with_road_work | work_needed | route_too_long

// Whether the vehicle may leave.
pub fn Verdict.is_cleared(self) -> Bool { self is :cleared | :cleared_with_road_work }

// Both lists include tasks that aren't mandatory, which make no difference to the verdict.
pub data Plan {
  verdict: Verdict,
  work: List<Work>,
  on_the_road: List<RoadJob>,  // by leg, and then in the schedule's order
  job_to_log: Job? = none,  // the required work as a logbook's entry, if it clears the vehicle
  warnings: Warnings = Warnings {},  // for the vehicle as it stands, before any of this work
}

// What the jobs on the road use in all, by name and in order of first need.
pub fn Plan.spares(self) -> Map<Text, Int> {
  claim every name: Text { (result.get(name) else 0) == used_by(@on_the_road, name) }
  claim every _, total in result { total > 0 }

  var totals = Map<Text, Int>()
  for at, job in @on_the_road {
    invariant every name: Text {
      (totals.get(name) else 0) == used_by(@on_the_road[..at], name)
    }

    invariant every _, total in totals { total > 0 }

    for i, spare in job.task.spares {
      invariant every name: Text {
        (totals.get(name) else 0)
          == used_by(@on_the_road[..at], name) + count_in(job.task.spares[..i], name)
      }

      invariant every _, total in totals { total > 0 }

      totals.get_or_insert(spare.name, 0) += spare.count
    }
  }

  totals
}

spec fn used_by(jobs: [RoadJob], name: Text) -> Int {
  jobs.sum(job => count_in(job.task.spares, name))
}

spec fn count_in(spares: [Spare], name: Text) -> Int {
  spares.sum(spare => if spare.name == name { spare.count } else { 0 })
}

// Whether the task is overdue by the end of the leg that has this index, with no work at stops.
spec fn is_overdue_by(task: Task, start: Progress, legs: [Leg], leg: Int) -> Bool {
  0 <= leg < legs.size
    and exceeds(
      task.limits,
      start.wear.km.units + km_on(task, legs[..leg + 1]),
      start.wear.hours.units + hours_on(task, legs[..leg + 1]),
      time.days_between(start.done_on, legs[leg].trip.date),
    )
}

spec fn lasts(task: Task, progress: Progress?, route: Route) -> Bool {
  progress is some(start)
    and every leg in 0..route.legs.size { not is_overdue_by(task, start, route.legs, leg) }
}

spec fn lasts_if_done(task: Task, route: Route) -> Bool {
  lasts(task, Progress { done_on: route.departs }, route)
}

// Whether this is the first leg by whose end the task is overdue, or else there's no such leg.
spec fn is_first_overdue(task: Task, start: Progress, legs: [Leg], first: Size?) -> Bool {
  (if first is some(leg) { is_overdue_by(task, start, legs, leg) } else { true })
    and every leg in 0..(first else legs.size) { not is_overdue_by(task, start, legs, leg) }
}

// Whether this is the right cause, and names the right leg.
spec fn is_explained(cause: Cause, task: Task, progress: Progress?, route: Route) -> Bool {
  start = progress else return cause is :no_record
  if task.standing(start, route.departs) is :overdue { return cause is :overdue_already }
  cause is :overdue_on(leg) and is_first_overdue(task, start, route.legs, leg)
}

spec fn gets_round_if_done(task: Task, route: Route) -> Bool {
  gets_round(task, Progress { done_on: route.departs }, route.legs)
}

spec fn jobs_from(task: Task, start: Progress, route: Route) -> [Int] {
  if gets_round(task, start, route.legs) {
    latest_jobs(task, start, route.legs, route.legs.size)
  } else {
    []
  }
}

// The four grounds for doing a task before departure.
spec fn is_for_workshop(task: Task, progress: Progress?, route: Route) -> Bool {
  start = progress else return true
  task.standing(start, route.departs) is :overdue
    or not gets_round(task, start, route.legs)
    or jobs_from(task, Progress { done_on: route.departs }, route).size
      < jobs_from(task, start, route).size
}

// How the task stands at departure, once any work that's listed for it is done.
spec fn leaves_with(task: Task, progress: Progress?, route: Route) -> Progress {
  if progress is some(start) and not is_for_workshop(task, progress, route) { return start }
  Progress { done_on: route.departs }
}

spec fn planned_jobs(task: Task, progress: Progress?, route: Route) -> [Int] {
  jobs_from(task, leaves_with(task, progress, route), route)
}

// Whether the task is for the workshop, with the right cause and the right legs.
spec fn is_called_for(work: Work, progress: Progress?, route: Route) -> Bool {
  fresh = Progress { done_on: route.departs }
  is_for_workshop(work.task, progress, route)
    and is_explained(work.cause, work.task, progress, route)
    and is_first_overdue_anyway(work.task, fresh, route.legs, work.overdue_anyway_on)
}

spec fn comes_home(task: Task, start: Progress, legs: [Leg]) -> Bool {
  last = legs.last() else return true
  not exceeds(
    task.limits,
    start.wear.km.units + legs.sum(each => 100 * each.trip.km.units),
    start.wear.hours.units + legs.sum(each => 100 * each.trip.hours.units),
    time.days_between(start.done_on, last.trip.date),
  )
}

// These two say what's listed for the first `count` of the vehicle's tasks.
spec fn lists_the_work(vehicle: Vehicle, route: Route, count: Int, listed: [Work]) -> Bool {
  tasks = vehicle.schedule.tasks
  0 <= count <= tasks.size
    and (every i in 0..count {
      if is_for_workshop(tasks[i], vehicle.progress[i], route) {
        any work in listed { work.task == tasks[i] }
      }
    })
    and every work in listed {
      any i in 0..count {
        tasks[i] == work.task and is_called_for(work, vehicle.progress[i], route)
      }
    }
}

spec fn lists_the_jobs(vehicle: Vehicle, route: Route, count: Int, listed: [RoadJob]) -> Bool {
  tasks = vehicle.schedule.tasks
  0 <= count <= tasks.size
    and (every i in 0..count {
      every leg in jobs_of(vehicle, route, i) {
        any job in listed { job.leg == leg and job.task.value == tasks[i] }
      }
    })
    and (every job in listed {
      any i in 0..count {
        tasks[i] == job.task.value and jobs_of(vehicle, route, i).has(job.leg)
      }
    })
    and listed.size == range_list(0, count).sum(i => jobs_of(vehicle, route, i).size)
}

spec fn jobs_of(vehicle: Vehicle, route: Route, i: Int) -> [Int] {
  task = vehicle.schedule.tasks.get(i) else return []
  planned_jobs(task, vehicle.progress[i], route)
}

// Whether the logbook would take this as a job for the day of departure.
spec fn is_for_departure(job: Job, vehicle: Vehicle, route: Route) -> Bool {
  job.date == route.departs
    and job.left_undone.is_empty()
    and every name in job.done { vehicle.schedule.has_name(name) }
}

// Whether the job does the required tasks and no other. `begun` is all that its names hold.
spec fn does_the_required_work(job: Job, begun: Set<Text>, vehicle: Vehicle, route: Route) -> Bool {
  every i, task in vehicle.schedule.tasks {
    is_too_early = task.since is some(since) and job.date < since
    is_done = if is_too_early { job.done.has(task.name) } else { begun.has(task.name) }
    is_done == (task.is_mandatory and is_for_workshop(task, vehicle.progress[i], route))
  }
}

pub fn plan(vehicle: Vehicle, route: Route) -> Plan fails Problem {
  spec tasks = vehicle.schedule.tasks

  claim never panics

  // Every route gets a plan, unless it leaves before the last entry or its wear can't be counted.
  claim if vehicle.is_past(route.departs) { fails }
  claim if fails {
    vehicle.is_past(route.departs)
      or any i in 0..tasks.size { not has_room_for(tasks[i], vehicle.progress[i], route.legs) }
  }

  // The vehicle may leave if and only if no mandatory task is for the workshop.
  claim if succeeds {
    result.verdict.is_cleared() == every i, task in tasks {
      if task.is_mandatory { not is_for_workshop(task, vehicle.progress[i], route) }
    }
  }

  // It's cleared outright if and only if every mandatory task lasts the whole route.
  claim if succeeds {
    (result.verdict is :cleared) == every i, task in tasks {
      if task.is_mandatory { lasts(task, vehicle.progress[i], route) }
    }
  }

  // However terrain is weighed, no vehicle that's cleared outright comes home past a limit in plain
  // km, hours or days.
  claim if succeeds and result.verdict is :cleared {
    every i, task in tasks {
      if task.is_mandatory {
        vehicle.progress[i] is some(start) and comes_home(task, start, route.legs)
      }
    }
  }

  // No vehicle leaves with a mandatory task that's overdue already.
  claim if succeeds and result.verdict.is_cleared() {
    every i, task in tasks {
      if task.is_mandatory and vehicle.progress[i] is some(start) {
        task.standing(start, route.departs) is not :overdue
      }
    }
  }

  // Every task that's for the workshop is listed with the reason, and no other is listed.
  claim if succeeds { lists_the_work(vehicle, route, tasks.size, result.work) }

  // The route is called too long if and only if a mandatory task can't get round.
  claim if succeeds {
    (result.verdict is :route_too_long)
      == any task in tasks { task.is_mandatory and not gets_round_if_done(task, route) }
  }

  // The jobs on the road are just those that each task needs alone, in order of leg.
  claim if succeeds {
    lists_the_jobs(vehicle, route, tasks.size, result.on_the_road)
  }

  claim if succeeds {
    every i in 1..result.on_the_road.size {
      result.on_the_road[i - 1].leg <= result.on_the_road[i].leg
    }
  }

  // No driver is asked to do a job where there's no stop, or a garage's job in a camp.
  claim if succeeds {
    every job in result.on_the_road { can_be_done(job.task, route.legs, job.leg) }
  }

  // There's a job to log just if the required work would clear the vehicle.
  claim if succeeds {
    (result.job_to_log is not none) == (result.verdict is :work_needed)
  }

  claim if succeeds and result.job_to_log is some(job) { is_for_departure(job, vehicle, route) }
  claim if succeeds
      and result.job_to_log is some(job)
      and vehicle.schedule.expand(job.done) returns begun {
    does_the_required_work(job, begun, vehicle, route)
  }

  // It has the vehicle's own warnings, whatever work it lists, and those of the route.
  claim if succeeds {
    Warnings { ..result.warnings, route_km_without_hours: 0 } == warnings.of_vehicle(vehicle)
      and result.warnings.route_km_without_hours.units == warnings.untimed_km(tasks, route.legs)
  }

  vehicle.check_not_past(route.departs)
  var work = List<Work>(), on_the_road = List<RoadJob>()
  for i, task in vehicle.schedule.tasks {
    invariant lists_the_work(vehicle, route, i, work)
    invariant lists_the_jobs(vehicle, route, i, on_the_road)
    invariant (work.any(item => item.task.is_mandatory)
        or on_the_road.any(job => job.task.is_mandatory))
      == any j in 0..i {
        tasks[j].is_mandatory and not lasts(tasks[j], vehicle.progress[j], route)
      }

    needs = needs_of(task, vehicle.progress[i], route) catch TooMuchWear(_) {
      fail Problem.too_large
    }

    if needs.work is some(item) { work.push(item) }
    shared_task = Frozen.of(task)
    on_the_road.append(needs.jobs.map(leg => RoadJob { leg, task: shared_task }))
  }

  on_the_road.sort_by_int(job => job.leg)
  verdict = verdict_for(work, on_the_road)
  job_to_log: Job? = if verdict is :work_needed { job_for(work, vehicle, route) } else { none }

  Plan { verdict, work, on_the_road, job_to_log, warnings: warnings.of_route(vehicle, route) }
}

fn job_for(work: [Work], vehicle: Vehicle, route: Route) -> Job {
  proved require lists_the_work(vehicle, route, vehicle.schedule.tasks.size, work)

  claim is_for_departure(result, vehicle, route)
  claim if vehicle.schedule.expand(result.done) returns begun {
    does_the_required_work(result, begun, vehicle, route)
  }

  required = work.filter(item => item.task.is_mandatory).map(item => item.task.name)
  proof vehicle.schedule.names_are_distinct()
  prove every item in work {
    if item.task.is_mandatory { required.has(item.task.name) }
  }

  prove every i, task in vehicle.schedule.tasks {
    required.has(task.name)
      == (task.is_mandatory and is_for_workshop(task, vehicle.progress[i], route))
  }

  Job { date: route.departs, done: vehicle.schedule.names_for(required, route.departs) }
}

fn verdict_for(work: [Work], on_the_road: [RoadJob]) -> Verdict {
  if work.any(item => item.task.is_mandatory and item.overdue_anyway_on is not none) {
    return :route_too_long
  }

  if work.any(item => item.task.is_mandatory) { return :work_needed }
  if on_the_road.any(job => job.task.is_mandatory) { :cleared_with_road_work } else { :cleared }
}

// What one task needs before departure, and the legs at whose ends it's then done.
data Needs { work: Work? = none, jobs: List<Size> = [] }

fn needs_of(task: Task, progress: Progress?, route: Route) -> Needs {
  proved require if progress is some(start) { start.done_on <= route.departs }

  claim if has_room_for(task, progress, route.legs) { succeeds }
  claim if succeeds {
    (result.work is not none) == is_for_workshop(task, progress, route)
  }

  claim if succeeds and result.work is some(work) {
    work.task == task and is_called_for(work, progress, route)
  }

  claim if succeeds {
    gets_round_if_done(task, route) == (result.work?.overdue_anyway_on is none)
  }

  claim if succeeds { result.jobs == planned_jobs(task, progress, route) }
  claim if succeeds {
    every job in result.jobs { can_be_done(task, route.legs, job) }
  }

  claim if succeeds {
    (result.work is none and result.jobs.is_empty()) == lasts(task, progress, route)
  }

  claim if succeeds and lasts(task, progress, route) {
    progress is some(start) and comes_home(task, start, route.legs)
  }

  proof facts_about_needs(task, progress, route)
  cause = cause_for(task, progress, route) else return Needs {}
  match course_for(task, Progress { done_on: route.departs }, route) {
    :overdue_on(leg) => Needs { work: Work { task, cause, overdue_anyway_on: leg } }
    :jobs(jobs_if_done) => {
      // The workshop does the task only if stops can't, or if that saves a job on the road. As it
      // stands it needs at least one.
      if jobs_if_done.size > 0
          and progress is some(start)
          and course_for(task, start, route) is :jobs(jobs)
          and jobs.size <= jobs_if_done.size {
        return Needs { jobs }
      }

      Needs { work: Work { task, cause, overdue_anyway_on: none }, jobs: jobs_if_done }
    }
  }
}

// Returns none if the task lasts the route as it stands.
fn cause_for(task: Task, progress: Progress?, route: Route) -> Cause? {
  claim if has_room_for(task, progress, route.legs) { succeeds }
  claim if succeeds { (result is none) == lasts(task, progress, route) }
  claim if succeeds and result is none {
    progress is some(start)
      and comes_home(task, start, route.legs)
      and task.standing(start, route.departs) is not :overdue
  }

  claim if succeeds and result is some(cause) { is_explained(cause, task, progress, route) }

  start = progress else return :no_record
  leg = try first_overdue_leg(task, start, route.legs)
  if task.standing(start, route.departs) is :overdue { :overdue_already } else { :overdue_on(leg) }
}

fn first_overdue_leg(task: Task, start: Progress, legs: [Leg]) -> Size? {
  claim if has_room_for(task, start, legs) { succeeds }
  claim if succeeds { is_first_overdue(task, start, legs, result) }

  var progress = start
  for at, leg in legs {
    invariant progress.done_on == start.done_on
    invariant progress.wear.km.units == start.wear.km.units + km_on(task, legs[..at])
    invariant progress.wear.hours.units == start.wear.hours.units + hours_on(task, legs[..at])

    progress = task.after_trip(progress, leg.trip)
    if task.standing(progress, leg.trip.date) is :overdue { return at }
  }

  none
}
