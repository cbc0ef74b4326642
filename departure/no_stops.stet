// The proof of what a plan comes to on a route that has no stops.

part of departure

spec fn lasts_if_done(task: Task, route: Route) -> Bool { lasts(task, route.fresh_start(), route) }

// With no stops, a plan lists just the tasks that wouldn't last, and has no work on the road.
pub proof fn route_without_stops_is_planned_whole(vehicle: Vehicle, route: Route) {
  require every leg in route.legs { leg.stop is none }

  spec tasks = vehicle.schedule.tasks
  spec fresh = route.fresh_start()
  claim if plan(vehicle, route) returns planned {
    planned.on_the_road.is_empty() and planned.verdict is not :cleared_with_road_work
  }

  claim if plan(vehicle, route) returns planned {
    every i, task in tasks {
      lasts(task, vehicle.progress[i], route) or any work in planned.work { work.task == task }
    }
  }

  claim if plan(vehicle, route) returns planned {
    every work in planned.work {
      is_first_overdue(work.task, fresh, route.legs, work.overdue_anyway_on)
        and any i in 0..tasks.size {
          tasks[i] == work.task and not lasts(tasks[i], vehicle.progress[i], route)
        }
    }
  }

  claim if plan(vehicle, route) returns planned {
    (planned.verdict is :route_too_long) == any work in planned.work {
      work.task.is_mandatory and not lasts_if_done(work.task, route)
    }
  }

  prove every i, task in tasks {
    is_for_workshop(task, vehicle.progress[i], route) == not lasts(task, vehicle.progress[i], route)
      and gets_round_if_done(task, route) == lasts_if_done(task, route)
  } by {
    stops_make_no_difference(task, vehicle.progress[i], route)
  }
}

proof fn stops_make_no_difference(task: Task, progress: Progress?, route: Route) {
  require every leg in route.legs { leg.stop is none }

  claim is_for_workshop(task, progress, route) == not lasts(task, progress, route)
  claim gets_round_if_done(task, route) == lasts_if_done(task, route)

  prove every leg in 0..route.legs.size { last_stop(task, route.legs, leg) == no_leg }

  if progress is some(start) and task.standing(start, route.departs) is :overdue {
    overdue_task_cannot_get_round(task, start, route)
  }
}
