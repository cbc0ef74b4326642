// The foreman's services, the tasks in each, and which services include which.

pub module

part schedule_lemmas

import json { Json }
import time { Date }
import ./spares { Spare }
import ./task { Limits, Task, needs_own_name }
import ./wear { Factors }

pub type Name = Text
  where not it.is_blank(), "can't be blank",
    not it.chars.any(char => char.is_unsafe_to_print()), "can't have control characters"

// A service as the foreman writes it.
pub data Service {
  name: Name,
  limits: Limits = Limits {},  // for those of its own tasks that don't give theirs
  includes: List<Name> = [],   // smaller services, which are listed before it
  tasks: List<Item>,
}

pub data Item {
  name: Name,
  limits: Limits = Limits {},
  factors: Factors = Factors {},
  is_mandatory: Bool = true,
  since: Date? = none,  // the first day on which a service covers it
  in_camp: Bool = false,
  spares: List<Spare> = [],
}

pub Service is Json { limits as "every" }

pub Item is Json {
  limits as "every"
  factors as "wear"
  is_mandatory as "mandatory"
}

pub type Problem =
  | no_services
  | no_tasks(service: Text)
  | repeated_name(name: Text)
  | not_listed_before(service: Text, included: Text)
  | no_limit(task: Text)
  | idle_factor(task: Text)

Problem is Shown {
  fn text(self) -> Text {
    match self {
      :no_services => "there are no services"
      :no_tasks(service) => "\"{service}\" has no tasks of its own, so it would never fall due"
      :repeated_name(name) => "\"{name}\" is the name of more than one service or task"
      :not_listed_before(service, included) =>
        "\"{service}\" includes \"{included}\", which isn't a service that's listed before it"
      :no_limit(task) => "\"{task}\" has no limit, so it would never fall due"
      :idle_factor(task) => "\"{task}\" has a wear factor, but no limit that it could count against"
    }
  }
}

pub type Schedule {
  pub readonly services: List<Service>,
  pub readonly tasks: List<Task>,  // those of every service, in order
}
  // No service holds itself or a later one.
  claim every j in 0..@services.size {
    every i in 0..=j { not holds(@services[i], @services[j].name) }
  }

  // The tasks are just those that the foreman wrote, in order.
  claim @tasks == tasks_in(@services)

  // A name in a job means one thing, and every service can fall due.
  claim has_distinct_names(@services)
  claim every service in @services { can_fall_due(service) }

spec fn has_distinct_names(services: [Service]) -> Bool {
  every name: Text { times_named(services, name) <= 1 }
}

// How many services and tasks have this name.
spec fn times_named(services: [Service], name: Text) -> Int {
  services.sum(service => times_in(service, name))
}

spec fn times_in(service: Service, name: Text) -> Int {
  service.tasks.count(item => item.name == name) + if service.name == name { 1 } else { 0 }
}

spec fn can_fall_due(service: Service) -> Bool {
  service.tasks.size > 0 and every item in service.tasks { is_counted(as_written(item, service)) }
}

// The task has a limit, and each of its factors has one to count against.
spec fn is_counted(task: Task) -> Bool {
  if task.limits.km is not none { return true }
  if task.limits.hours is not none { return task.factors.crossing_km == 0 }
  task.limits.days is not none and task.factors == Factors {}
}

spec fn includes_only(service: Service, earlier: [Service]) -> Bool {
  every included in service.includes {
    any other in earlier { other.name == included }
  }
}

pub spec fn tasks_in(services: [Service]) -> List<Task> {
  services.flat_map(service => own_tasks(service))
}

pub spec fn own_tasks(service: Service) -> List<Task> {
  service.tasks.map(item => as_written(item, service))
}

// A task has each limit that it gives itself, and its service's for the rest.
pub spec fn as_written(item: Item, service: Service) -> Task {
  own = item.limits
  Task {
    name: item.name,
    service: service.name,
    limits: Limits {
      km: if own.km is none { service.limits.km } else { own.km },
      hours: if own.hours is none { service.limits.hours } else { own.hours },
      days: if own.days is none { service.limits.days } else { own.days },
    },
    factors: item.factors,
    is_mandatory: item.is_mandatory,
    since: item.since,
    in_camp: item.in_camp,
    spares: item.spares,
  }
}

spec fn holds(service: Service, name: Str) -> Bool {
  (any included in service.includes { included == name })
    or any item in service.tasks { item.name == name }
}

pub fn Schedule.new(take services: List<Service>) -> Schedule fails Problem {
  claim never panics
  claim if succeeds { result.services == services }

  // Every schedule that makes sense is accepted, and no other.
  claim succeeds
    == (services.size > 0 and has_distinct_names(services) and every at, service in services {
      can_fall_due(service) and includes_only(service, services[..at])
    })

  // With nothing to check, every vehicle would be cleared.
  if services.is_empty() { fail Problem.no_services }

  var names = Set<Text>(), service_names = Set<Text>(), tasks = List<Task>()
  for at, service in services {
    // The tasks and the names are those of the services that have been checked so far.
    invariant tasks == tasks_in(services[..at])
    invariant every name: Text {
      times_named(services[..at], name) == times_reserved(names, name)
    }

    invariant every name: Text {
      service_names.has(name) == any other in services[..at] { other.name == name }
    }

    invariant every i in 0..at {
      can_fall_due(services[i]) and includes_only(services[i], services[..i])
    }

    invariant every name in service_names { names.has(name) }
    invariant every i in 0..at, name: Text {
      if holds(services[i], name) { names.has(name) }
    }

    // This is the claim on Schedule, for the services that have been checked so far.
    invariant every j in 0..at {
      every i in 0..=j { not holds(services[i], services[j].name) }
    }

    if service.tasks.is_empty() { fail Problem.no_tasks(service.name) }

    // Since a service only includes earlier ones, none can include itself.
    for included in service.includes {
      if not service_names.has(included) { fail Problem.not_listed_before(service.name, included) }
    }

    reserve_names(edit names, service)
    service_names.add(service.name)
    tasks.append(service.tasks.map(item => task_for(item, service)))
  }

  Schedule { services, tasks }
}

fn reserve_names(edit names: Set<Text>, service: Service) {
  claim every name in old names { names.has(name) }
  claim if succeeds {
    names.has(service.name) and not (old names).has(service.name)
  }

  claim if succeeds {
    every item in service.tasks { names.has(item.name) and item.name != service.name }
  }

  claim succeeds == every name: Text {
    times_reserved(old names, name) + times_in(service, name) <= 1
  }

  claim if succeeds {
    every name: Text {
      times_reserved(names, name) == times_reserved(old names, name) + times_in(service, name)
    }
  }

  reserve_name(edit names, service.name)
  for at, item in service.tasks {
    invariant every name: Text {
      times_reserved(names, name)
        == times_reserved(old names, name)
          + service.tasks[..at].count(other => other.name == name)
          + if service.name == name { 1 } else { 0 }
    }

    reserve_name(edit names, item.name)
  }
}

spec fn times_reserved(names: Set<Text>, name: Text) -> Int {
  if names.has(name) { 1 } else { 0 }
}

fn reserve_name(edit names: Set<Text>, name: Str) {
  if names.has(name) { fail Problem.repeated_name(name) }
  names.add(name)
}

fn task_for(item: Item, service: Service) -> Task {
  claim succeeds == is_counted(as_written(item, service))
  claim if succeeds { result == as_written(item, service) }

  limits = Limits {
    km: item.limits.km else service.limits.km,
    hours: item.limits.hours else service.limits.hours,
    days: item.limits.days else service.limits.days,
  }

  if limits == Limits {} { fail Problem.no_limit(item.name) }
  if has_idle_factor(item.factors, limits) { fail Problem.idle_factor(item.name) }
  Task {
    name: item.name,
    service: service.name,
    limits,
    factors: item.factors,
    is_mandatory: item.is_mandatory,
    since: item.since,
    in_camp: item.in_camp,
    spares: item.spares,
  }
}

// Such a factor would let the foreman believe that the terrain is being counted when it isn't.
fn has_idle_factor(factors: Factors, limits: Limits) -> Bool {
  multiplies = factors.dust > 1 or factors.corrugation > 1
  limits.km is none and (factors.crossing_km > 0 or (multiplies and limits.hours is none))
}

pub fn Schedule.has_name(self, name: Str) -> Bool {
  claim result == any service in @services {
    service.name == name or any item in service.tasks { item.name == name }
  }

  @services.any(service => service.name == name) or @tasks.any(task => task.name == name)
}

// Returns these names, and those of all the services and tasks inside them, however deep.
pub fn Schedule.expand(self, names: [Text]) -> Set<Text> {
  // All that's inside a service that's found is found too, and nothing else is.
  claim every name in names { result.has(name) }
  claim if names.is_empty() {
    every name: Text { not result.has(name) }
  }

  claim every service in @services, name: Text {
    if result.has(service.name) and holds(service, name) { result.has(name) }
  }

  claim every name in result {
    names.has(name)
      or any service in @services { result.has(service.name) and holds(service, name) }
  }

  var found = Set.of(names)

  // Going backward meets each service after all those that could include it.
  for at, service in reverse @services {
    invariant every name in names { found.has(name) }
    invariant every i in at..@services.size, name: Text {
      if found.has(@services[i].name) and holds(@services[i], name) { found.has(name) }
    }

    invariant every name in found {
      names.has(name) or any outer in @services { found.has(outer.name) and holds(outer, name) }
    }

    if found.has(service.name) { add_parts(edit found, service) }
  }

  found
}

// The names for a job on this day that does just these tasks, with whole services by their own
// names. They're in the schedule's order.
internal fn Schedule.names_for(self, tasks: [Text], on: Date) -> List<Text> {
  proved require every name in tasks {
    any task in @tasks { task.name == name }
  }

  claim every name in result { @has_name(name) }

  // The names hold these tasks and no other, and any that's before its `since` is named itself.
  claim if @expand(result) returns found {
    every task in @tasks { found.has(task.name) == tasks.has(task.name) }
  }

  claim every task in @tasks {
    if task.since is some(since) and on < since { result.has(task.name) == tasks.has(task.name) }
  }

  proof @names_are_distinct()
  done = @with_whole_services(tasks)
  var implied = Set<Text>()
  for at, service in @services {
    invariant every name in implied {
      any outer in @services { done.has(outer.name) and holds(outer, name) }
    }

    if done.has(service.name) { add_parts(edit implied, service) }
  }

  var names = List<Text>()
  for at, service in @services {
    invariant every name in names { done.has(name) }
    invariant every earlier in @services[..at] {
      if done.has(earlier.name) { implied.has(earlier.name) or names.has(earlier.name) }
    }

    invariant every earlier in @services[..at], item in earlier.tasks {
      if needs_naming(item, done, implied, on) { names.has(item.name) }
    }

    if done.has(service.name) and not implied.has(service.name) { names.push(service.name) }
    names.append(
      service.tasks.filter(item => needs_naming(item, done, implied, on)).map(item => item.name)
    )
  }

  proof @expands_to(names, done)
  names
}

// A task that's done is named unless a service that's named would do it.
fn needs_naming(item: Item, done: Set<Text>, implied: Set<Text>, on: Date) -> Bool {
  done.has(item.name) and (needs_own_name(item.since, on) or not implied.has(item.name))
}

// Returns these tasks' names, and those of the services that hold no other task, however deep.
fn Schedule.with_whole_services(self, tasks: [Text]) -> Set<Text> {
  proved require every service in @services { not tasks.has(service.name) }

  claim every name in tasks { result.has(name) }
  claim every name in result {
    tasks.has(name) or any service in @services { service.name == name }
  }

  claim every service in @services, name: Text {
    if result.has(service.name) and holds(service, name) { result.has(name) }
  }

  proof @names_are_distinct()
  var found = Set.of(tasks)

  // Going forward meets each service after all those that it includes.
  for service in @services {
    if service.includes.all(name => found.has(name))
        and service.tasks.all(item => found.has(item.name)) {
      found.add(service.name)
    }
  }

  found
}

fn add_parts(edit found: Set<Text>, service: Service) {
  claim every name: Text {
    found.has(name) == ((old found).has(name) or holds(service, name))
  }

  found.extend(service.includes)
  found.extend(service.tasks.map(item => item.name))
}
