// Where each service and task stands on a given day, and when it's due.

pub module

import time { Date }
import ./schedule { own_tasks, tasks_in }
import ./task { Margin, Progress, Standing, Task, earliest, is_by }
import ./vehicle { Vehicle }

pub data TaskStatus {
  task: Task,
  standing: Standing,
  done_on: Date? = none,
  due_on: Date? = none,
  margin: Margin? = none,
}

// A service goes by its own tasks, apart from any that are optional and have no record. If that
// leaves none, it has no record. Those that it includes make a smaller service due instead.
pub data ServiceStatus {
  name: Text,
  standing: Standing,  // the worst of those tasks'
  due_on: Date?,       // the earliest of those tasks', or none if the service has no record
  tasks: List<TaskStatus>,
}

pub fn of_services(vehicle: Vehicle, on: Date) -> List<ServiceStatus> fails vehicle.Problem {
  spec services = vehicle.schedule.services

  claim never panics
  claim fails == vehicle.is_past(on)

  // Each service is reported with its own tasks, which stand just as they do alone.
  claim if succeeds {
    result.size == services.size and every i, service in services {
      result[i].name == service.name
        and result[i].tasks.map(status => status.task) == own_tasks(service)
    }
  }

  claim if succeeds {
    result.flat_map(service => service.tasks) == of_tasks(vehicle, on)
  }

  claim if succeeds {
    every service in result { sums_up_its_tasks(service) }
  }

  // No service looks fine once its date has come, or is called due before it.
  claim if succeeds {
    every service in result { agrees(service.standing, service.due_on, on) }
  }

  tasks = of_tasks(vehicle, on)
  var statuses = List<ServiceStatus>(), start = 0
  for at, service in vehicle.schedule.services {
    invariant start == tasks_in(services[..at]).size and start <= tasks.size
    invariant statuses.size == at and every i in 0..at {
      statuses[i].name == services[i].name
        and statuses[i].tasks.map(status => status.task) == own_tasks(services[i])
    }

    invariant statuses.flat_map(status => status.tasks) == tasks[..start]
    invariant every status in statuses {
      sums_up_its_tasks(status) and agrees(status.standing, status.due_on, on)
    }

    proof flat_map_join(services[..at + 1], services[at + 1..], each => own_tasks(each))
    prove tasks_in(services)
      == tasks_in(services[..at]) + own_tasks(service) + tasks_in(services[at + 1..])
    end = start + service.tasks.size
    statuses.push(summary(service.name, tasks[start..end]))
    start = end
  }

  statuses
}

spec fn severity(standing: Standing) -> Int {
  match standing {
    :ok => 0
    :due => 1
    :overdue => 2
    :no_record => 3
  }
}

spec fn counts(status: TaskStatus) -> Bool {
  status.task.is_mandatory or status.standing is not :no_record
}

// The service has the worst standing of the tasks that count, and the earliest of their dates. If
// none counts, it has no record.
spec fn sums_up_its_tasks(service: ServiceStatus) -> Bool {
  ServiceStatus { standing, due_on, tasks, .. } = service
  if not any status in tasks { counts(status) } { return standing is :no_record and due_on is none }
  (any status in tasks { counts(status) and status.standing == standing })
    and (every status in tasks {
      if counts(status) { severity(status.standing) <= severity(standing) }
    })
    and if standing is :no_record {
      due_on is none
    } else {
      every day: Date {
        is_by(due_on, day) == any status in tasks { counts(status) and is_by(status.due_on, day) }
      }
    }
}

spec fn agrees(standing: Standing, due_on: Date?, on: Date) -> Bool {
  (standing is :due | :overdue) == is_by(due_on, on)
}

pub fn of_tasks(vehicle: Vehicle, on: Date) -> List<TaskStatus> fails vehicle.Problem {
  claim fails == vehicle.is_past(on)

  // Every task is reported, with its own standing.
  claim if succeeds {
    result.size == vehicle.schedule.tasks.size and every i, task in vehicle.schedule.tasks {
      result[i].task == task
        and result[i].standing == match vehicle.progress[i] {
          some(progress) => task.standing(progress, on)
          none => :no_record
        }
    }
  }

  // Its dates and its margin are its own too, and it has none without a record.
  claim if succeeds {
    every i, task in vehicle.schedule.tasks {
      progress = vehicle.progress[i]
      result[i].done_on == progress?.done_on
        and result[i].due_on == (if progress is some(known) { task.due_on(known) } else { none })
        and result[i].margin == progress.map(known => task.margin(known, on))
    }
  }

  // No task looks fine once its date has come, or is called due before it.
  claim if succeeds {
    every status in result { agrees(status.standing, status.due_on, on) }
  }

  vehicle.check_not_past(on)
  tasks = vehicle.schedule.tasks
  List.filled_by(tasks.size, i => of_task(tasks[i], vehicle.progress[i], on))
}

fn of_task(task: Task, known: Progress?, on: Date) -> TaskStatus {
  progress = known else return TaskStatus { task, standing: :no_record }
  TaskStatus {
    task,
    standing: task.standing(progress, on),
    done_on: progress.done_on,
    due_on: task.due_on(progress),
    margin: task.margin(progress, on),
  }
}

fn summary(name: Str, tasks: [TaskStatus]) -> ServiceStatus {
  proved require tasks.size > 0

  claim result.name == name and result.tasks == tasks and sums_up_its_tasks(result)

  counted = tasks.filter(status => status.task.is_mandatory or status.standing is not :no_record)
  if counted.is_empty() {
    return ServiceStatus { name, standing: :no_record, due_on: none, tasks: copy tasks }
  }

  var standing = Standing.ok, due_on: Date? = none
  for at, status in counted {
    invariant standing is :ok or any seen in counted[..at] { seen.standing == standing }
    invariant every seen in counted[..at] { severity(seen.standing) <= severity(standing) }
    invariant every day: Date {
      is_by(due_on, day) == any seen in counted[..at] { is_by(seen.due_on, day) }
    }

    if Int(status.standing) > Int(standing) { standing = status.standing }
    due_on = earliest(due_on, status.due_on)
  }

  if standing is :no_record { due_on = none }
  ServiceStatus { name, standing, due_on, tasks: copy tasks }
}

// Wherever an optional task with no record is put in a service, the service's row says the same.
pub proof fn optional_without_record_is_ignored(
  name: Str,
  tasks: [TaskStatus],
  more: [TaskStatus],
  at: Size,
) {
  require tasks.size > 0, at < more.size, tasks == more[..at] + more[at + 1..]
  require not more[at].task.is_mandatory, more[at].standing is :no_record

  claim summary(name, more).standing == summary(name, tasks).standing
    and summary(name, more).due_on == summary(name, tasks).due_on
}
