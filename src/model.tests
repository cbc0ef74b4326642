// Compares the library with a model that keeps no state, and rereads the logbook for each answer.
// The numbers are small and whole, so that limits are often met exactly.

import time { Date }
import ./departure { Route, Verdict }
import ./helpers { day }
import ./schedule { Item, Schedule, Service }
import ./status
import ./task { Limits, Standing }
import ./vehicle { Job, Reading, Replacement, Vehicle }
import ./wear { Factors, Hundredths, Trip }

type Few = Int where 0 <= it <= 3
type Limit = Int where 1 <= it <= 24

// The model's own copy of the nesting that `schedule_for` declares.
table Part | tasks: List<Int> {
  oil      | [0]
  filter   | [1]
  coolant  | [2]
  minor    | [0]
  medium   | [0, 1]
  major    | [0, 1, 2]
}

data Rule {
  km: Limit,
  hours: Limit?,
  days: Limit?,
  dust: Few,  // this and corrugation are the extra, so the factor is one more
  corrugation: Few,
  crossing_km: Few,
  is_mandatory: Bool,
}

data Drive { km: Few, hours: Few, dusty: Bool, corrugated: Bool, crossings: Few }

// An odometer's step holds how far it has turned since it was last read or fitted.
type Action = drive(Drive) | job(Part, left_undone: Part?) | read(Few) | swap(Few, shows: u8)
data Step { days_later: Few, action: Action }

fn indexes(count: Size) -> List<Int> { List.filled_by(count, i => i) }

fn day_of(steps: [Step]) -> Int { steps.sum(step => step.days_later) }

// What the last of these steps adds to the vehicle's distance.
fn km_added(steps: [Step]) -> Int {
  match steps[steps.size - 1].action {
    :drive(drive) => drive.km
    :job(_, _) => 0
    :read(turned) | :swap(turned, _) => {
      var unexplained: Int = turned
      for step in reverse steps[..steps.size - 1] {
        if step.action is :read(_) | :swap(_, _) { break }
        if step.action is :drive(drive) { unexplained -= drive.km }
      }

      max(unexplained, 0)
    }
  }
}

data Expected { standing: Standing, due_on: Date? = none, km_left: Int? = none }

fn expected(rule: Rule, task: Int, steps: [Step], today: Int) -> Expected {
  last_job = steps.find_last_where(step => {
    step.action is :job(part, undone) and part.tasks.has(task) and undone?.tasks.has(task) != true
  }) else return Expected { standing: :no_record }

  done = day_of(steps[..last_job + 1])
  var km = 0, hours = 0, due_days = List<Int>()
  if rule.days is some(days) { due_days.push(done + days) }
  for end in last_job + 2..=steps.size {
    km += km_added(steps[..end])
    if steps[end - 1].action is :drive(drive) {
      extra = (if drive.dusty { rule.dust } else { 0 })
        + if drive.corrugated { rule.corrugation } else { 0 }
      km += drive.km * extra + drive.crossings * rule.crossing_km
      hours += drive.hours * (1 + extra)
    }

    if km >= rule.km or (rule.hours is some(limit) and hours >= limit) {
      due_days.push(day_of(steps[..end]))
    }
  }

  var over: List<Int> = [km - rule.km]
  if rule.hours is some(limit) { over.push(hours - limit) }
  if rule.days is some(limit) { over.push(today - done - limit) }
  standing: Standing = if over.any(amount => amount > 0) {
    :overdue
  } else if over.has(0) {
    :due
  } else {
    :ok
  }

  Expected { standing, due_on: due_days.min().map(number => day(number)), km_left: rule.km - km }
}

// The rest turns the model's values into the library's.

fn schedule_for(rules: [Rule; 3]) -> Schedule {
  Schedule.new(List.filled_by(3, i => {
    rule = rules[i]
    factors = Factors {
      dust: Hundredths(1 + rule.dust),
      corrugation: Hundredths(1 + rule.corrugation),
      crossing_km: Hundredths(rule.crossing_km),
    }

    Service {
      name: Part.all[3 + i].name,
      limits: Limits { km: rule.km, hours: rule.hours, days: rule.days },
      includes: if i == 0 { [] } else { [Part.all[2 + i].name] },
      tasks: [Item { name: Part.all[i].name, factors, is_mandatory: rule.is_mandatory }],
    }
  }))
}

fn trip_for(drive: Drive, date: Date) -> Trip {
  Drive { km, hours, dusty, corrugated, crossings } = drive
  Trip { date, km: Hundredths(km), hours: Hundredths(hours), dusty, corrugated, crossings }
}

fn replayed(rules: [Rule; 3], steps: [Step]) -> Vehicle {
  var vehicle = Vehicle.new(schedule_for(rules), 0), shown = 0
  for i, step in steps {
    date = day(day_of(steps[..i + 1]))
    match step.action {
      :drive(drive) => vehicle.record(:trip(trip_for(drive, date)))
      :job(part, undone) => {
        // Only what's in a job can be left undone, so that's listed as begun too.
        left_undone: List<Text> = if undone is some(left) { [left.name] } else { [] }
        vehicle.record(:job(Job { date, done: left_undone + [part.name], left_undone }))
      }
      :read(turned) => {
        shown += turned
        vehicle.record(:reading(Reading { date, odometer: Hundredths(shown) }))
      }
      :swap(turned, shows) => {
        old_reading = Hundredths(shown + turned)
        shown = shows
        vehicle.record(:odometer_replaced(Replacement {
          date,
          old_reading,
          new_reading: Hundredths(shown),
        }))
      }
    }
  }

  vehicle
}

test "the status matches the model's" (rules: [Rule; 3], steps: List<Step>, days_later: Few) {
  vehicle = replayed(rules, steps)
  today = day_of(steps) + days_later
  expect vehicle.odometer.distance
    == Hundredths(indexes(steps.size).sum(i => km_added(steps[..i + 1])))

  services = status.of_services(vehicle, day(today))
  for i, rule in rules {
    km_left = services[i].tasks[0].margin?.km.map(km => km.to_int(:down))
    expect Expected { standing: services[i].standing, due_on: services[i].due_on, km_left }
      == expected(rule, i, steps, today)
  }
}

// Drives the route in the model, and looks at the task after each leg.
fn lasts(rule: Rule, task: Int, steps: [Step], legs: [Step]) -> Bool {
  indexes(legs.size + 1).all(count => {
    so_far = steps + legs[..count]
    expected(rule, task, so_far, day_of(so_far)).standing is :ok | :due
  })
}

test "the plan matches the model's, and its work is enough" (
  rules: [Rule; 3],
  history: List<Step>,
  first_leg: (Few, Drive),
  other_legs: [(Few, Drive)?; 3],
) {
  serviced = Step { days_later: 0, action: :job(:major, none) }
  steps = if each(true, false) { [serviced] + history } else { copy history }
  legs = ([first_leg] + other_legs.filter_map(leg => leg)).map(((days_later, drive)) => Step {
    days_later,
    action: :drive(drive),
  })

  departs = day(day_of(steps))
  route = Route {
    departs,
    legs: List.filled_by(legs.size, i => {
      :drive(drive) = legs[i].action else panic("every leg is a drive")
      trip_for(drive, day(day_of(steps + legs[..i + 1])))
    }),
  }

  failing = indexes(3).filter(i => not lasts(rules[i], i, steps, legs))
  required = failing.filter(i => rules[i].is_mandatory)
  is_hopeless = required.any(i => not lasts(rules[i], i, steps + [serviced], legs))
  verdict: Verdict = if is_hopeless {
    :route_too_long
  } else if required.is_empty() {
    :cleared
  } else {
    :work_needed
  }

  var vehicle = replayed(rules, steps)
  plan = departure.plan(vehicle, route)
  expect plan.verdict == verdict
  expect departure.cleared_vehicle_lasts(vehicle, route)
  expect plan.work.map(work => work.task.name) == failing.map(i => Text(Part.all[i].name))

  done = plan.work.filter(work => work.task.is_mandatory).map(work => work.task.name)
  vehicle.record(:job(Job { date: departs, done }))
  expect departure.plan(vehicle, route).verdict
    == if is_hopeless { :route_too_long } else { :cleared }
}
