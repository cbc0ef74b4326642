// What has to be done before a vehicle leaves on a planned route. This file has `plan` and what it
// promises. Its types and its steps are in departure/.

pub module

part departure/plan_types, departure/plan_terms
part departure/needs, departure/road, departure/road_lemmas
part departure/job_to_log, departure/spare_totals

// Each of these proves one more rule of plans, which `plan`'s own claims don't state.
part departure/work_is_enough, departure/never_overdue, departure/fewest_jobs, departure/no_stops

import time { Date }
import ./route { has_room_for, hours_on, km_on }
import ./spares { Spare }
import ./status
import ./task { Progress, Task, TooMuchWear, exceeds }
import ./vehicle { Job, Problem, Vehicle, begins }
import ./warnings { Warnings }
import ./wear { Trip, Wear }

// The library's users get these from here.
pub type Route = route.Route
pub type Leg = route.Leg
pub type Stop = route.Stop

pub fn plan(vehicle: Vehicle, route: Route) -> Plan fails Problem {
  spec tasks = vehicle.schedule.tasks

  claim never panics

  // Every route gets a plan, unless it leaves before the last entry or its wear can't be counted.
  claim if vehicle.is_past(route.departs) { fails }
  claim if fails {
    vehicle.is_past(route.departs)
      or any i in 0..tasks.size { not has_room_for(tasks[i], vehicle.progress[i], route.legs) }
  }

  // The vehicle may leave if and only if no mandatory task is for the workshop.
  claim if succeeds {
    result.verdict.is_cleared() == every i, task in tasks {
      if task.is_mandatory { not is_for_workshop(task, vehicle.progress[i], route) }
    }
  }

  // It's cleared outright if and only if every mandatory task lasts the whole route.
  claim if succeeds {
    (result.verdict is :cleared) == every i, task in tasks {
      if task.is_mandatory { lasts(task, vehicle.progress[i], route) }
    }
  }

  // However terrain is weighed, no vehicle that's cleared outright comes home past a limit in plain
  // km, hours or days.
  claim if succeeds and result.verdict is :cleared {
    every i, task in tasks {
      if task.is_mandatory {
        vehicle.progress[i] is some(start) and comes_home(task, start, route.legs)
      }
    }
  }

  // No vehicle leaves with a mandatory task that's overdue already.
  claim if succeeds and result.verdict.is_cleared() {
    every i, task in tasks {
      if task.is_mandatory and vehicle.progress[i] is some(start) {
        task.standing(start, route.departs) is not :overdue
      }
    }
  }

  // Every task that's for the workshop is listed with the reason, and no other is listed.
  claim if succeeds { lists_the_work(vehicle, route, tasks.size, result.work) }

  // The route is called too long if and only if a mandatory task can't get round.
  claim if succeeds {
    (result.verdict is :route_too_long)
      == any task in tasks { task.is_mandatory and not gets_round_if_done(task, route) }
  }

  // The jobs on the road are just those that each task needs alone, in order of leg.
  claim if succeeds {
    lists_the_jobs(vehicle, route, tasks.size, result.on_the_road)
  }

  claim if succeeds {
    every i in 1..result.on_the_road.size {
      result.on_the_road[i - 1].leg <= result.on_the_road[i].leg
    }
  }

  // No driver is asked to do a job where there's no stop, or a garage's job in a camp.
  claim if succeeds {
    every job in result.on_the_road { can_be_done(job.task, route.legs, job.leg) }
  }

  // There's a job to log just if the required work would clear the vehicle.
  claim if succeeds {
    (result.job_to_log is not none) == (result.verdict is :work_needed)
  }

  claim if succeeds and result.job_to_log is some(job) { is_for_departure(job, vehicle, route) }
  claim if succeeds
      and result.job_to_log is some(job)
      and vehicle.schedule.expand(job.done) returns begun {
    does_the_required_work(job, begun, vehicle, route)
  }

  // It has the vehicle's own warnings, whatever work it lists, and those of the route.
  claim if succeeds {
    Warnings { ..result.warnings, route_km_without_hours: 0 } == warnings.of_vehicle(vehicle)
      and result.warnings.route_km_without_hours.units
        == warnings.route_km_without_hours(tasks, route.legs)
  }

  vehicle.check_not_past(route.departs)
  var work = List<Work>(), on_the_road = List<RoadJob>()
  for i, task in vehicle.schedule.tasks {
    invariant lists_the_work(vehicle, route, i, work)
    invariant lists_the_jobs(vehicle, route, i, on_the_road)
    invariant (work.any(item => item.task.is_mandatory)
        or on_the_road.any(job => job.task.is_mandatory))
      == any j in 0..i {
        tasks[j].is_mandatory and not lasts(tasks[j], vehicle.progress[j], route)
      }

    needs = needs_of(task, vehicle.progress[i], route) catch TooMuchWear(_) {
      fail Problem.too_large
    }

    if needs.work is some(item) { work.push(item) }
    shared_task = Frozen.of(task)
    on_the_road.append(needs.job_legs.map(leg => RoadJob { leg, task: shared_task }))
  }

  on_the_road.sort_by_int(job => job.leg)
  verdict = verdict_for(work, on_the_road)
  job_to_log: Job? = if verdict is :work_needed { job_for(work, vehicle, route) } else { none }

  Plan { verdict, work, on_the_road, job_to_log, warnings: warnings.of_route(vehicle, route) }
}

fn verdict_for(work: [Work], on_the_road: [RoadJob]) -> Verdict {
  if work.any(item => item.task.is_mandatory and item.overdue_anyway_on is not none) {
    return :route_too_long
  }

  if work.any(item => item.task.is_mandatory) { return :work_needed }
  if on_the_road.any(job => job.task.is_mandatory) { :cleared_with_road_work } else { :cleared }
}
