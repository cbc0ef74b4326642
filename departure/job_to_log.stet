// The work that's required before departure, as an entry for the logbook.

part of departure

fn job_for(work: [Work], vehicle: Vehicle, route: Route) -> Job {
  proved require lists_the_work(vehicle, route, vehicle.schedule.tasks.size, work)

  claim is_for_departure(result, vehicle, route)
  claim if vehicle.schedule.expand(result.done) returns begun {
    does_the_required_work(result, begun, vehicle, route)
  }

  required = work.filter(item => item.task.is_mandatory).map(item => item.task.name)
  proof vehicle.schedule.names_are_distinct()
  prove every item in work {
    if item.task.is_mandatory { required.has(item.task.name) }
  }

  prove every i, task in vehicle.schedule.tasks {
    required.has(task.name)
      == (task.is_mandatory and is_for_workshop(task, vehicle.progress[i], route))
  }

  Job { date: route.departs, done: vehicle.schedule.names_for(required, route.departs) }
}
