import ./helpers { day, small_schedule }

const yearly = Limits { days: 365 }

fn service(name: Name, includes: List<Name>, task: Name) -> Service {
  Service { name, limits: yearly, includes, tasks: [Item { name: task }] }
}

fn with_item(limits: Limits, item: Item) -> Schedule {
  Schedule.new([Service { name: "minor", limits, tasks: [item] }])
}

// The major service includes the check by two ways.
fn diamond() -> Schedule {
  Schedule.new([
    service("check", [], "grease"),
    service("minor", ["check"], "oil"),
    service("chassis", ["check"], "shocks"),
    service("major", ["chassis", "minor"], "coolant"),
  ])
}

test "a service covers the ones inside it, and never a larger one" {
  schedule = diamond()
  expect schedule.expand(["major"])
    == Set.of<Text>(["major", "coolant", "minor", "oil", "chassis", "shocks", "check", "grease"])
  expect schedule.expand(["minor"]) == Set.of<Text>(["minor", "oil", "check", "grease"])
  expect schedule.expand(["coolant"]) == Set.of<Text>(["coolant"])
  expect schedule.has_name("minor") and schedule.has_name("oil") and not schedule.has_name("Oil")
}

test "a job names the largest services that its tasks make whole" {
  expect diamond().names_for([], day(0)) == []
  expect diamond().names_for(["grease"], day(0)) == ["check"]
  expect diamond().names_for(["grease", "oil", "shocks"], day(0)) == ["minor", "chassis"]
  expect diamond().names_for(["grease", "oil", "shocks", "coolant"], day(0)) == ["major"]
}

test "a service isn't whole if a task is missing at any depth" {
  expect diamond().names_for(["oil", "shocks", "coolant"], day(0)) == ["oil", "shocks", "coolant"]
  expect small_schedule().names_for(["oil", "filter", "coolant"], day(0)) == ["minor", "coolant"]
}

test "a job's names are in the schedule's order, once each" {
  expect diamond().names_for(["coolant", "shocks", "grease", "coolant"], day(0))
    == ["chassis", "coolant"]
}

test "before its since, a task is named as well as its whole service" {
  belt = Item { name: "belt", since: day(5) }
  schedule = Schedule.new([
    Service { name: "minor", limits: yearly, tasks: [Item { name: "oil" }, belt] },
    service("major", ["minor"], "coolant"),
  ])

  expect schedule.names_for(["oil", "belt"], day(4)) == ["minor", "belt"]
  expect schedule.names_for(["oil", "belt", "coolant"], day(4)) == ["belt", "major"]
  expect schedule.names_for(["oil", "belt", "coolant"], day(5)) == ["major"]
  expect schedule.names_for(["oil", "coolant"], day(4)) == ["oil", "coolant"]
}

test "a task keeps each of its service's limits that it doesn't give itself" {
  filter = Item { name: "filter", limits: Limits { km: 2500, hours: 80 } }
  expect with_item(Limits { km: 5000, days: 180 }, filter).tasks[0].limits
    == Limits { km: 2500, hours: 80, days: 180 }
}

test "a task's own limits stand, even if they're longer than its service's" {
  belt = Item { name: "belt", limits: Limits { km: 9000, hours: 300, days: 400 } }
  expect with_item(Limits { km: 5000, hours: 100, days: 180 }, belt).tasks[0].limits == belt.limits
}

test "a schedule that would check nothing is refused" {
  expect Schedule.new([]) fails :no_services
  expect Schedule.new([Service { name: "minor", limits: yearly, tasks: [] }]) fails :no_tasks(
    "minor"
  )
  expect with_item(Limits {}, Item { name: "oil" }) fails :no_limit("oil")
}

test "a name means one thing" {
  expect Schedule.new([service("a", [], "a")]) fails :repeated_name("a")
  expect Schedule.new([service("a", [], "x"), service("a", [], "y")]) fails :repeated_name("a")
  expect Schedule.new([service("a", [], "x"), service("b", [], "x")]) fails :repeated_name("x")
}

test "a service can't include itself, a later one or a task" {
  expect Schedule.new([service("a", ["a"], "x")]) fails :not_listed_before("a", "a")
  expect Schedule.new([
    service("a", ["b"], "x"),
    service("b", ["a"], "y"),
  ]) fails :not_listed_before("a", "b")
  expect Schedule.new([service("a", [], "x"), service("b", ["x"], "y")]) fails :not_listed_before(
    "b",
    "x",
  )
}

test "a wear factor needs a limit to count against" {
  dusty = Item { name: "x", factors: Factors { dust: 2 } }
  shaken = Item { name: "x", factors: Factors { corrugation: 2 } }
  wet = Item { name: "x", factors: Factors { crossing_km: 50 } }
  expect with_item(yearly, each(dusty, shaken, wet)) fails :idle_factor("x")
  expect with_item(Limits { hours: 100 }, wet) fails :idle_factor("x")
  expect with_item(Limits { hours: 100 }, dusty).tasks[0].factors == dusty.factors
  expect with_item(Limits { km: 100 }, wet).tasks[0].factors == wet.factors
}

test "a refusal says which name is at fault, and why" {
  expect "{Problem.no_tasks("a")}" == `"a" has no tasks of its own, so it would never fall due`
  expect "{Problem.repeated_name("a")}" == `"a" is the name of more than one service or task`
  expect "{Problem.not_listed_before("a", "b")}"
    == `"a" includes "b", which isn't a service that's listed before it`
  expect "{Problem.no_limit("a")}" == `"a" has no limit, so it would never fall due`
  expect "{Problem.idle_factor("a")}"
    == `"a" has a wear factor, but no limit that it could count against`
}
