// Compares the library with a model that keeps no state, and rereads the logbook for each answer.
// The numbers are small and whole, so that limits are often met exactly.

import time { Date }
import ./departure { Leg, Route, Stop, Verdict }
import ./helpers { day }
import ./schedule { Item, Schedule, Service }
import ./status { TaskStatus }
import ./task { Limits, Standing }
import ./vehicle { Job, Reading, Replacement, Vehicle }
import ./warnings { Warnings }
import ./wear { Factors, Hundredths, Trip }

type Few = Int where 0 <= it <= 3
type Limit = Int where 1 <= it <= 24
type Day = Int where 0 <= it <= 12

// The model's own copy of the nesting that `schedule_for` declares. The tasks come first.
table Part | tasks: List<Int> {
  oil      | [0]
  filter   | [1]
  belt     | [2]
  coolant  | [3]
  axle     | [4]
  seats    | [5]
  minor    | [0, 1]
  medium   | [0, 1, 2]
  major    | [0, 1, 2, 3, 4, 5]
}

const task_count = 6
const own_tasks: List<List<Int>> = [[0, 1], [2], [3, 4, 5]]

data Every { km: Limit?, hours: Limit?, days: Limit? }

data Rule {
  limits: Every,
  dust: Few,  // this and corrugation are the extra, so the factor is one more
  corrugation: Few,
  crossing_km: Few,
  is_mandatory: Bool,
  since: Day?,
  in_camp: Bool,
}

// What the foreman writes: each service's limits, and each task with any limits of its own.
data Written { services: [Every; 3], tasks: [Rule; task_count] }

// The task's rule, with its service's limits filled in.
fn Written.rule(self, task: Int) -> Rule {
  service = own_tasks.find_where(tasks => tasks.has(task)) else panic("every task has a service")
  own = @tasks[task].limits
  var limits = @services[service]
  if own.km is not none { limits.km = own.km }
  if own.hours is not none { limits.hours = own.hours }
  if own.days is not none { limits.days = own.days }
  Rule { ..@tasks[task], limits }
}

// Mends what a schedule is refused for: a task with no limit, or a factor with none to count
// against.
fn Written.mended(self) -> Written {
  var written = self
  for i, edit task in written.tasks {
    Every { km, hours, days } = @rule(i).limits
    if km is none { task.crossing_km = 0 }
    if km is none and hours is none { (task.dust, task.corrugation) = (0, 0) }
    if km is none and hours is none and days is none { task.limits.days = 24 }
  }

  written
}

data Drive { km: Few, hours: Few, dusty: Bool, corrugated: Bool, crossings: Few }

// How far an odometer has turned since it was last read or fitted: a few km, or about an hour's.
type Turned = Int where 0 <= it <= 28 and it % 25 <= 3

type Action = drive(Drive) | job(Part, left_undone: Part?) | read(Turned) | swap(Turned, shows: u8)
data Step { days_later: Few, action: Action }

fn indexes(count: Size) -> List<Int> { List.filled_by(count, i => i) }

fn day_of(steps: [Step]) -> Int { steps.sum(step => step.days_later) }

// What the last of these steps adds to the vehicle's distance.
fn km_added(steps: [Step]) -> Int {
  match steps[steps.size - 1].action {
    :drive(drive) => drive.km
    :job(_, _) => 0
    :read(turned) | :swap(turned, _) => {
      var unexplained: Int = turned
      for step in reverse steps[..steps.size - 1] {
        if step.action is :read(_) | :swap(_, _) { break }
        if step.action is :drive(drive) { unexplained -= drive.km }
      }

      max(unexplained, 0)
    }
  }
}

data Expected {
  standing: Standing,
  done_on: Date? = none,
  due_on: Date? = none,
  left: [Int?; 3] = [none, none, none],  // ten-thousandths of km and hours, and whole days
}

// Whether the last of these steps is a job that does the task.
fn ends_by_doing(rule: Rule, task: Int, steps: [Step]) -> Bool {
  :job(part, undone) = steps[steps.size - 1].action else return false
  if undone?.tasks.has(task) == true { return false }
  part == Part.all[task] or (part.tasks.has(task) and day_of(steps) >= (rule.since else 0))
}

fn expected(rule: Rule, task: Int, steps: [Step], today: Int) -> Expected {
  jobs = indexes(steps.size).filter(i => ends_by_doing(rule, task, steps[..i + 1]))
  last_job = jobs.last() else return Expected { standing: :no_record }

  done = day_of(steps[..last_job + 1])

  // The engine's time is counted in 25ths of an hour, so a km that no trip explains is one tick.
  var km = 0, ticks = 0, due_days = List<Int>()
  if rule.limits.days is some(days) { due_days.push(done + days) }
  for end in last_job + 2..=steps.size {
    km += km_added(steps[..end])
    if steps[end - 1].action is :drive(drive) {
      extra = (if drive.dusty { rule.dust } else { 0 })
        + if drive.corrugated { rule.corrugation } else { 0 }
      km += drive.km * extra + drive.crossings * rule.crossing_km
      ticks += 25 * drive.hours * (1 + extra)
    } else {
      ticks += km_added(steps[..end])
    }

    if (rule.limits.km is some(km_limit) and km >= km_limit)
        or (rule.limits.hours is some(limit) and ticks >= 25 * limit) {
      due_days.push(day_of(steps[..end]))
    }
  }

  left = [
    rule.limits.km.map(limit => (limit - km) * 10_000),
    rule.limits.hours.map(limit => (25 * limit - ticks) * 400),
    rule.limits.days.map(limit => done + limit - today),
  ]

  least = left.filter_map(amount => amount).min() else panic("every task has a limit")
  Expected {
    standing: if least < 0 { :overdue } else if least == 0 { :due } else { :ok },
    done_on: day(done),
    due_on: due_days.min().map(number => day(number)),
    left,
  }
}

// A service's standing and due date, from its own tasks and their rules.
fn expected_of_service(own: [Expected], rules: [Rule]) -> (Standing, Date?) {
  tasks = indexes(own.size)
    .filter(i => rules[i].is_mandatory or own[i].done_on is not none)
    .map(i => own[i])
  if tasks.is_empty() or tasks.any(task => task.standing is :no_record) {
    return (:no_record, none)
  }

  due_on = tasks.filter_map(task => task.due_on).min()
  if tasks.any(task => task.standing is :overdue) { return (:overdue, due_on) }
  (if tasks.any(task => task.standing is :due) { :due } else { :ok }, due_on)
}

// What has been logged since the task was last done, as the logbook up to each of those steps.
fn since_done(rule: Rule, task: Int, steps: [Step]) -> List<List<Step>> {
  logbooks = indexes(steps.size).map(i => copy steps[..i + 1])
  last_job = logbooks.find_last_where(so_far => ends_by_doing(rule, task, so_far)) else return []
  copy logbooks[last_job + 1..]
}

fn km_without_hours(step: Step) -> Int {
  if step.action is :drive(drive) and drive.hours == 0 { drive.km } else { 0 }
}

fn expected_warnings(written: Written, steps: [Step], legs: [Step]) -> Warnings {
  var most_unexplained = 0, of_trips = 0, of_route = 0
  for task in 0..task_count {
    rule = written.rule(task)
    var unexplained_km = 0, trip_km = 0
    for so_far in since_done(rule, task, steps) {
      step = so_far[so_far.size - 1]
      if step.action is not :drive(_) { unexplained_km += km_added(so_far) }
      trip_km += km_without_hours(step)
    }

    if (rule.limits.km else rule.limits.hours) is not none {
      most_unexplained = max(most_unexplained, unexplained_km)
    }

    if rule.limits.hours is not none {
      of_trips = max(of_trips, trip_km)
      of_route = legs.sum(leg => km_without_hours(leg))
    }
  }

  Warnings {
    unexplained_km: Hundredths(most_unexplained),
    trip_km_without_hours: Hundredths(of_trips),
    route_km_without_hours: Hundredths(of_route),
  }
}

// The rest turns the model's values into the library's, and back.

fn limits_for(limits: Every) -> Limits {
  Limits { km: limits.km, hours: limits.hours, days: limits.days }
}

fn item_for(rule: Rule, task: Int) -> Item {
  factors = Factors {
    dust: Hundredths(1 + rule.dust),
    corrugation: Hundredths(1 + rule.corrugation),
    crossing_km: Hundredths(rule.crossing_km),
  }

  Item {
    name: Part.all[task].name,
    limits: limits_for(rule.limits),
    factors,
    is_mandatory: rule.is_mandatory,
    since: rule.since.map(number => day(number)),
    in_camp: rule.in_camp,
  }
}

fn schedule_for(written: Written) -> Schedule {
  Schedule.new(List.filled_by(3, i => Service {
    name: Part.all[task_count + i].name,
    limits: limits_for(written.services[i]),
    includes: if i == 0 { [] } else { [Part.all[task_count + i - 1].name] },
    tasks: own_tasks[i].map(task => item_for(written.tasks[task], task)),
  }))
}

fn reported(line: TaskStatus) -> Expected {
  left = [line.margin?.km?.units, line.margin?.hours?.units, line.margin?.days]
  Expected { standing: line.standing, done_on: line.done_on, due_on: line.due_on, left }
}

fn trip_for(drive: Drive, date: Date) -> Trip {
  Drive { km, hours, dusty, corrugated, crossings } = drive
  Trip { date, km: Hundredths(km), hours: Hundredths(hours), dusty, corrugated, crossings }
}

fn replayed(written: Written, steps: [Step]) -> Vehicle {
  var vehicle = Vehicle.new(schedule_for(written), 0), shown = 0
  for i, step in steps {
    date = day(day_of(steps[..i + 1]))
    match step.action {
      :drive(drive) => vehicle.record(:trip(trip_for(drive, date)))
      :job(part, undone) => {
        // Only what's in a job can be left undone, so that's listed as begun too.
        left_undone: List<Text> = if undone is some(left) { [left.name] } else { [] }
        vehicle.record(:job(Job { date, done: left_undone + [part.name], left_undone }))
      }
      :read(turned) => {
        shown += turned
        vehicle.record(:reading(Reading { date, odometer: Hundredths(shown) }))
      }
      :swap(turned, shows) => {
        old_reading = Hundredths(shown + turned)
        shown = shows
        vehicle.record(:odometer_replaced(Replacement {
          date,
          old_reading,
          new_reading: Hundredths(shown),
        }))
      }
    }
  }

  vehicle
}

fn job_for(part: Part) -> Step { Step { days_later: 0, action: :job(part, none) } }

// Most short histories leave a task with no record, so each is also tried after a full service, and
// after a job for each task by its name.
fn each_start(history: [Step]) -> List<Step> {
  parts: List<Part> = each([], [:major], copy Part.all[..task_count])
  parts.map(part => job_for(part)) + history
}

test "the status matches the model's" (drawn: Written, history: List<Step>, days_later: Few) {
  written = drawn.mended()
  steps = each_start(history)
  vehicle = replayed(written, steps)
  today = day_of(steps) + days_later
  expect vehicle.odometer.distance
    == Hundredths(indexes(steps.size).sum(i => km_added(steps[..i + 1])))

  expect warnings.of_vehicle(vehicle) == expected_warnings(written, steps, [])

  services = status.of_services(vehicle, day(today))
  expect services.map(service => service.name) == ["minor", "medium", "major"]
  for i, service in services {
    tasks = own_tasks[i].map(task => expected(written.rule(task), task, steps, today))
    expect service.tasks.map(line => reported(line)) == tasks
    rules = own_tasks[i].map(task => written.rule(task))
    expect (service.standing, service.due_on) == expected_of_service(tasks, rules)
  }
}

data Stage { days_later: Few, drive: Drive, stop: Stop? }

fn Stage.step(self) -> Step { Step { days_later: @days_later, action: :drive(@drive) } }

fn is_fit(rule: Rule, task: Int, steps: [Step]) -> Bool {
  expected(rule, task, steps, day_of(steps)).standing is :ok | :due
}

// Drives the route in the model, does the task after these legs, and looks at it on each arrival.
fn first_unfit_leg(rule: Rule, task: Int, steps: [Step], legs: [Stage], job_legs: [Int]) -> Int? {
  var so_far = copy steps
  for i, leg in legs {
    so_far.push(leg.step())
    if not is_fit(rule, task, so_far) { return i }
    if job_legs.has(i) { so_far.push(job_for(Part.all[task])) }
  }

  none
}

fn stops_for(rule: Rule, legs: [Stage]) -> List<Int> {
  indexes(legs.size)
    .filter(i => legs[i].stop == :garage or (legs[i].stop == :camp and rule.in_camp))
}

// Tries every choice of stops. Of those that get round, it takes the fewest, and then the latest.
fn best_job_legs(rule: Rule, task: Int, steps: [Step], legs: [Stage]) -> List<Int>? {
  if not is_fit(rule, task, steps) { return none }
  var choices: List<List<Int>> = [[]]
  for stop in stops_for(rule, legs) { choices.append(choices.map(job_legs => job_legs + [stop])) }
  choices.sort_by(job_legs => (job_legs.size, -job_legs.sum()))
  try choices.first_where(job_legs => first_unfit_leg(rule, task, steps, legs, job_legs) is none)
}

data ExpectedWork { is_listed: Bool, job_legs: List<Int> = [], overdue_anyway_on: Int? = none }

fn expected_work(rule: Rule, task: Int, steps: [Step], legs: [Stage]) -> ExpectedWork {
  done = steps + [job_for(Part.all[task])]
  overdue_anyway_on = first_unfit_leg(rule, task, done, legs, stops_for(rule, legs))
  if_done = best_job_legs(rule, task, done, legs)
    else return ExpectedWork { is_listed: true, overdue_anyway_on }

  if best_job_legs(rule, task, steps, legs) is some(job_legs) and job_legs.size <= if_done.size {
    return ExpectedWork { is_listed: false, job_legs }
  }

  ExpectedWork { is_listed: true, job_legs: if_done }
}

fn expected_verdict(mandatory: [ExpectedWork]) -> Verdict {
  if mandatory.any(work => work.overdue_anyway_on is not none) { return :route_too_long }
  if mandatory.any(work => work.is_listed) { return :work_needed }
  if mandatory.any(work => work.job_legs.size > 0) { :cleared_with_road_work } else { :cleared }
}

// The services and tasks, in the order that the schedule has them.
const written_order: List<Part> = [
  :minor,
  :oil,
  :filter,
  :medium,
  :belt,
  :major,
  :coolant,
  :axle,
  :seats,
]

fn expected_names(written: Written, required: [Int], today: Int) -> List<Text> {
  // Each service includes those before it, so only the last that's whole is named.
  whole = Part.all[task_count..].filter(part => part.tasks.all(task => required.has(task))).last()
  written_order
    .filter(part => {
      if Int(part) >= task_count { return part == whole }
      is_covered =
        whole?.tasks.has(Int(part)) == true and today >= (written.tasks[Int(part)].since else 0)
      required.has(Int(part)) and not is_covered
    })
    .map(part => Text(part.name))
}

fn check_plan(written: Written, steps: [Step], legs: [Stage]) {
  departs = day(day_of(steps))
  route = Route {
    departs,
    legs: List.filled_by(legs.size, i => Leg {
      trip: trip_for(legs[i].drive, day(day_of(steps + legs[..i + 1].map(leg => leg.step())))),
      stop: legs[i].stop,
    }),
  }

  tasks = indexes(task_count)
  wanted = tasks.map(i => expected_work(written.rule(i), i, steps, legs))
  mandatory = tasks.filter(i => written.rule(i).is_mandatory).map(i => wanted[i])

  var vehicle = replayed(written, steps)
  plan = departure.plan(vehicle, route)
  expect plan.verdict == expected_verdict(mandatory)
  expect plan.warnings == expected_warnings(written, steps, legs.map(leg => leg.step()))
  expect departure.cleared_vehicle_lasts(vehicle, route)
  expect plan.work.map(work => (work.task.name, work.overdue_anyway_on.map(leg => Int(leg))))
    == tasks
      .filter(i => wanted[i].is_listed)
      .map(i => (Text(Part.all[i].name), wanted[i].overdue_anyway_on))
  expect plan.on_the_road.map(job => (Int(job.leg), job.task.name))
    == indexes(legs.size).flat_map(leg => {
      tasks.filter(i => wanted[i].job_legs.has(leg)).map(i => (leg, Text(Part.all[i].name)))
    })

  var with_job = copy vehicle
  done = plan.work.filter(work => work.task.is_mandatory).map(work => work.task.name)
  vehicle.record(:job(Job { date: departs, done }))

  // The job to log does just what naming each required task does.
  expect (plan.job_to_log is not none) == (plan.verdict is :work_needed)
  if plan.job_to_log is some(job) {
    required = tasks.filter(i => written.rule(i).is_mandatory and wanted[i].is_listed)
    expect job == Job { date: departs, done: expected_names(written, required, day_of(steps)) }
    with_job.record(:job(job))
    expect with_job.progress == vehicle.progress
  }

  again = departure.plan(vehicle, route)
  expect again.on_the_road == plan.on_the_road
  expect again.verdict
    == expected_verdict(mandatory.map(work => ExpectedWork { ..work, is_listed: false }))
}

test "the plan matches the model's, and its work is enough" (
  drawn: Written,
  history: List<Step>,
  first_leg: Stage,
  other_legs: [Stage?; 3],
) {
  legs = [first_leg] + other_legs.filter_map(leg => leg)
  without_stops = legs.map(leg => Stage { ..leg, stop: none })
  check_plan(drawn.mended(), each_start(history), each(legs, without_stops))
}

// Most drawn limits outlast a short route, so here they last for just a few legs of a longer one.
test "a plan with many jobs on the road matches the model's" (
  drawn: Written,
  before: Stage,
  legs: [Stage; 6],
) {
  var written = drawn
  for edit task in written.tasks {
    Every { km, hours, days } = task.limits
    task.limits = Every {
      km: 6 + (km else 0) % 6,
      hours: 6 + (hours else 0) % 6,
      days: 3 + (days else 0) % 6,
    }

    (task.dust, task.corrugation, task.crossing_km) = (task.dust % 2, 0, task.crossing_km % 2)
  }

  with_stops = legs.map(leg => Stage { ..leg, stop: leg.stop else :garage })
  steps = Part.all[..task_count].map(part => job_for(part)) + [before.step()]
  check_plan(written, steps, each(copy legs[..], with_stops))
}
