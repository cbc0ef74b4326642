// Where each service and task stands on a given day, and when it's due.

import time { Date }
import ./task { Margin, Progress, Standing, Task, earliest }
import ./vehicle { Vehicle }

pub data TaskStatus {
  task: Task,
  standing: Standing,
  done_on: Date? = none,
  due_on: Date? = none,
  margin: Margin? = none,
}

// A service goes by its own tasks. Those that it includes make a smaller service due instead.
pub data ServiceStatus {
  name: Text,
  standing: Standing,  // the worst of its tasks'
  due_on: Date?,       // the earliest of its tasks', or none if one of them has no record
  tasks: List<TaskStatus>,
}

pub fn of_services(vehicle: Vehicle, on: Date) -> List<ServiceStatus> {
  of_tasks(vehicle, on).chunks_by(status => status.task.service[..]).map(tasks => summary(tasks))
}

pub fn of_tasks(vehicle: Vehicle, on: Date) -> List<TaskStatus> {
  // Every task is reported, with its own standing.
  claim if succeeds {
    result.size == vehicle.schedule.tasks.size and every i, task in vehicle.schedule.tasks {
      result[i].task == task
        and result[i].standing == match vehicle.progress[i] {
          some(progress) => task.standing(progress, on)
          none => :no_record
        }
    }
  }

  vehicle.check_not_past(on)
  tasks = vehicle.schedule.tasks
  List.filled_by(tasks.size, i => of_task(tasks[i], vehicle.progress[i], on))
}

fn of_task(task: Task, known: Progress?, on: Date) -> TaskStatus {
  progress = known else return TaskStatus { task, standing: :no_record }
  TaskStatus {
    task,
    standing: task.standing(progress, on),
    done_on: progress.done_on,
    due_on: task.due_on(progress),
    margin: task.margin(progress, on),
  }
}

fn summary(tasks: [TaskStatus]) -> ServiceStatus {
  var standing = Standing.ok, due_on: Date? = none
  for status in tasks {
    if Int(status.standing) > Int(standing) { standing = status.standing }
    due_on = earliest(due_on, status.due_on)
  }

  if standing is :no_record { due_on = none }
  ServiceStatus { name: tasks[0].task.service, standing, due_on, tasks: copy tasks }
}
