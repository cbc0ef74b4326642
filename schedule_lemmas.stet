// What the proofs about a job's names need to know of a schedule.

part of schedule

// No task has a service's name, and no two services or two tasks share one.
internal proof fn Schedule.names_are_distinct(self) {
  claim every service in @services, task in @tasks { service.name != task.name }
  claim every a in @services, b in @services { a.name != b.name or a == b }
  claim every i, a in @tasks {
    every j, b in @tasks { a.name != b.name or i == j }
  }

  prove every service in @services, task in @tasks { service.name != task.name } by {
    name_is_counted(@services, task.name)
  }

  prove every i, a in @services {
    every j in 0..i { @services[j].name != a.name }
  } by {
    name_is_counted(@services, a.name)
  }

  prove every i, a in @tasks {
    every j in 0..i { @tasks[j].name != a.name }
  } by {
    name_is_counted(@services, a.name)
  }
}

proof fn name_is_counted(services: [Service], name: Text) {
  claim times_named(services, name)
    == services.count(service => service.name == name)
      + tasks_in(services).count(task => task.name == name)

  if services.size > 0 { name_is_counted(services[..services.size - 1], name) }
}

// Whether this set has these names and all that's inside them, and nothing else.
spec fn is_expansion(services: [Service], names: [Text], found: Set<Text>) -> Bool {
  (every name in names { found.has(name) })
    and (every service in services, name: Text {
      if found.has(service.name) and holds(service, name) { found.has(name) }
    })
    and every name in found {
      names.has(name)
        or any service in services { found.has(service.name) and holds(service, name) }
    }
}

// No service holds itself, however deep, so some names have only one expansion.
proof fn Schedule.expands_to(self, names: [Text], expected: Set<Text>) {
  require is_expansion(@services, names, expected)

  claim if @expand(names) returns found {
    every name: Text { found.has(name) == expected.has(name) }
  }

  if @expand(names) returns found { @services_agree(names, expected, found, 0) }
}

proof fn Schedule.services_agree(self, names: [Text], a: Set<Text>, b: Set<Text>, from: Int) {
  require is_expansion(@services, names, a), is_expansion(@services, names, b)
  require 0 <= from <= @services.size
  decreases @services.size - from

  claim every i in from..@services.size { a.has(@services[i].name) == b.has(@services[i].name) }

  if from < @services.size { @services_agree(names, a, b, from + 1) }
}
