// A vehicle's state, which is built by replaying its logbook one entry at a time.

pub module

import json { Json }
import time { Date }
import ./odometer { Odometer }
import ./schedule { Schedule }
import ./task { Progress, Task, TooMuchWear, needs_own_name, wears_out }
import ./wear { Amount, Trip, Wear }

pub type Entry = trip(Trip) | job(Job) | reading(Reading) | odometer_replaced(Replacement)

pub Entry is Json { tag = :member("type") }

// A visit to the workshop. Each name is that of a service or a task.
pub data Job { date: Date, done: List<Text>, left_undone: List<Text> = [] }

pub data Reading { date: Date, odometer: Amount }

// The last reading of the odometer that came out, and the first of the one that went in.
pub data Replacement { date: Date, old_reading: Amount, new_reading: Amount }

pub type Problem =
  | out_of_order(date: Date, latest: Date)
  | unknown_name(name: Text)
  | not_in_job(name: Text)
  | ran_backward(reading: Amount, previous: Amount)
  | too_large

Problem is Shown {
  fn text(self) -> Text {
    match self {
      :out_of_order(date, latest) => "{date} is before the logbook's entry for {latest}"
      :unknown_name(name) => "the schedule has no service or task called \"{name}\""
      :not_in_job(name) => "\"{name}\" was left undone, but isn't part of the job"
      :ran_backward(reading, previous) =>
        "the odometer can't show {reading} after {previous}, unless it's logged as replaced"
      :too_large => "the total distance or wear is too large to count"
    }
  }
}

pub type Vehicle {
  pub readonly schedule: Schedule,
  pub readonly odometer: Odometer,
  pub readonly progress: List<Progress?>,  // for each task, or none if it was never done
  pub readonly latest: Date? = none,       // the date of the last entry
}
  claim @progress.size == @schedule.tasks.size

  // A task has a date for wearing out just if it's at a limit, and no date is after the last entry.
  claim every i, task in @schedule.tasks {
    if @progress[i] is some(progress) { @latest is some(date) and task.is_as_of(progress, date) }
  }

pub fn Vehicle.new(take schedule: Schedule, reading: Amount) -> Vehicle {
  claim every progress in result.progress { progress is none }
  claim identical(result.schedule, schedule) and result.latest is none
  claim result.odometer.distance == reading
    and result.odometer.reading == reading
    and result.odometer.logged_since == 0

  progress = List<Progress?>.filled(schedule.tasks.size, none)
  Vehicle { schedule, odometer: Odometer.new(reading), progress }
}

pub fn Entry.date(self) -> Date {
  claim if self is :trip(trip) { result == trip.date }
  claim if self is :job(job) { result == job.date }
  claim if self is :reading(reading) { result == reading.date }
  claim if self is :odometer_replaced(replacement) { result == replacement.date }

  match self {
    :trip(trip) => trip.date
    :job(job) => job.date
    :reading(reading) => reading.date
    :odometer_replaced(replacement) => replacement.date
  }
}

// The km of the trips among these entries, in hundredths.
internal spec fn trip_km(entries: [Entry]) -> Int {
  entries.sum(entry => if entry is :trip(trip) { trip.km.units } else { 0 })
}

pub fn Vehicle.record(edit self, entry: Entry) fails Problem {
  // An entry is accepted if and only if it makes sense, and the totals can be counted.
  claim succeeds == ((old self).makes_sense(entry) and (old self).has_room_for(entry))

  // An entry that's refused changes nothing.
  claim if fails { identical(self, old self) }
  claim identical(@schedule, old @schedule)
  claim if succeeds { @latest == entry.date() }

  // A trip adds its hours and its terrain to each task, by that task's own factors.
  claim if succeeds and entry is :trip(trip) {
    every_recorded_task(old self, self, (task, was, now) => {
      now.wear == was.wear.plus(task.factors.wear_from(trip))
    })
  }

  // A job resets the tasks that it completed, and leaves the others just as they were.
  claim if succeeds and entry is :job(job) {
    every i, task in @schedule.tasks {
      if completes(job, task, @schedule) {
        @progress[i] == Progress { done_on: job.date }
      } else {
        @progress[i] == (old @progress)[i]
      }
    }
  }

  // Nothing but a job takes wear off a task, or restarts its days.
  claim if entry is not :job(_) {
    every i in 0..@progress.size { is_no_fresher(@progress[i], (old @progress)[i]) }
  }

  // No entry erases distance. A trip adds its own, and an odometer adds what it shows beyond the
  // trips. What a new odometer shows when it's fitted makes no difference.
  spec before = old @odometer
  claim @odometer.distance >= before.distance
  claim if succeeds {
    @odometer.distance.units == before.distance.units + km_added(before, entry)
  }

  // The next reading is compared with this one, and with just the trips that come between them.
  claim if succeeds {
    reading_now = @odometer.reading
    logged = @odometer.logged_since.units
    match entry {
      :trip(trip) =>
        reading_now == before.reading and logged == before.logged_since.units + trip.km.units
      :job(_) => @odometer == before
      :reading(reading) => reading_now == reading.odometer and logged == 0
      :odometer_replaced(replacement) => reading_now == replacement.new_reading and logged == 0
    }
  }

  // Each km that the vehicle gains counts against each task that has a record.
  claim if entry is not :job(_) {
    every_recorded_task(old self, self, (_, was, now) => {
      now.wear.km.units - was.wear.km.units
        >= 100 * (@odometer.distance.units - before.distance.units)
    })
  }

  // The km that no trip explains count once, as good road, with an engine hour for each 25.
  claim if succeeds and entry is :reading(_) | :odometer_replaced(_) {
    every_recorded_task(old self, self, (_, was, now) => {
      now.wear.km.units == was.wear.km.units + 100 * km_added(before, entry)
        and 25 * (now.wear.hours.units - was.wear.hours.units) == 100 * km_added(before, entry)
    })
  }

  // Each task that has a record is told of just the km that no trip explains, and just those of a
  // trip with no hours, whatever the terrain.
  claim if succeeds and entry is not :job(_) {
    every_recorded_task(old self, self, (_, was, now) => {
      unexplained = now.wear.unexplained_km.units - was.wear.unexplained_km.units
      without_hours = now.wear.km_without_hours.units - was.wear.km_without_hours.units
      if entry is :trip(trip) {
        unexplained == 0 and without_hours == if trip.hours == 0 { trip.km.units } else { 0 }
      } else {
        unexplained == km_added(before, entry) and without_hours == 0
      }
    })
  }

  // A task wears out on the date of the first entry that takes it to a limit.
  claim if succeeds and entry is not :job(_) {
    every_recorded_task(old self, self, (task, was, now) => {
      if wears_out(task.limits, now.wear) and not wears_out(task.limits, was.wear) {
        now.worn_out_on == entry.date()
      } else {
        now.worn_out_on == was.worn_out_on
      }
    })
  }

  @check_not_past(entry.date())
  match entry {
    :trip(trip) => @drive(trip)
    :job(job) => @complete(job)
    :reading(reading) => @read_odometer(reading.date, reading.odometer)
    :odometer_replaced(replacement) => {
      @read_odometer(replacement.date, replacement.old_reading)
      @odometer = @odometer.restarted_at(replacement.new_reading)
    }
  }
}

// Whether this holds of each task that has a record both before and after an entry.
spec fn every_recorded_task(
  before: Vehicle,
  after: Vehicle,
  holds: fn(Task, Progress, Progress) -> Bool,
) -> Bool {
  before.progress.size == after.progress.size and every i, task in after.schedule.tasks {
    if before.progress[i] is some(was) and after.progress[i] is some(now) { holds(task, was, now) }
  }
}

spec fn Vehicle.makes_sense(self, entry: Entry) -> Bool {
  not @is_past(entry.date()) and match entry {
    :trip(_) => true
    :job(job) => fits(job, @schedule)
    :reading(reading) => reading.odometer >= @odometer.reading
    :odometer_replaced(replacement) => replacement.old_reading >= @odometer.reading
  }
}

// A job begins the tasks that it names. From a task's `since` on, naming a service that holds it is
// enough. `begun` is all that the job's names hold. This checks the code's `needs_own_name`, so
// it mustn't call that.
internal spec fn begins(job: Job, task: Task, begun: Set<Text>) -> Bool {
  if task.since is some(since) and job.date < since { return job.done.has(task.name) }
  begun.has(task.name)
}

spec fn completes(job: Job, task: Task, schedule: Schedule) -> Bool {
  if schedule.expand(job.left_undone).has(task.name) { return false }
  begins(job, task, schedule.expand(job.done))
}

// Every name is in the schedule, and all that was left undone is part of the job.
spec fn fits(job: Job, schedule: Schedule) -> Bool {
  (every name in job.done + job.left_undone { schedule.has_name(name) })
    and every name in job.left_undone { schedule.expand(job.done).has(name) }
}

spec fn Vehicle.has_room_for(self, entry: Entry) -> Bool {
  km = km_added(@odometer, entry)
  max(@odometer.distance.units, @odometer.logged_since.units) + km <= Int.max_value()
    and every i, task in @schedule.tasks {
      if @progress[i] is some(progress) {
        if entry is :trip(trip) {
          added = task.factors.wear_from(trip)
          progress.wear.has_room_for(added.km.units, added.hours.units)
        } else {
          progress.wear.has_room_for(100 * km, 100 * km / 25)
        }
      }
    }
}

// What the entry adds to the vehicle's distance, in hundredths.
spec fn km_added(odometer: Odometer, entry: Entry) -> Int {
  match entry {
    :trip(trip) => trip.km.units
    :job(_) => 0
    :reading(reading) => unexplained_at(odometer, reading.odometer)
    :odometer_replaced(replacement) => unexplained_at(odometer, replacement.old_reading)
  }
}

spec fn unexplained_at(odometer: Odometer, reading: Amount) -> Int {
  max(0, reading.units - odometer.reading.units - odometer.logged_since.units)
}

spec fn is_no_fresher(after: Progress?, before: Progress?) -> Bool {
  was = before else return after is none
  after is some(now)
    and now.done_on == was.done_on
    and now.wear.km >= was.wear.km
    and now.wear.hours >= was.wear.hours
}

pub spec fn Vehicle.is_past(self, date: Date) -> Bool { @latest is some(latest) and date < latest }

// The state already holds every entry, so it can't answer for a day before the last of them.
pub fn Vehicle.check_not_past(self, date: Date) fails Problem {
  claim fails == @is_past(date)

  if @latest is some(latest) and date < latest { fail Problem.out_of_order(date, latest) }
}

fn Vehicle.drive(edit self, trip: Trip) {
  proved require not @is_past(trip.date)

  odometer = @odometer.after_trip(trip.km) else fail Problem.too_large
  @add_wear(trip.date, task => task.factors.wear_from(trip))
  @odometer = odometer
}

fn Vehicle.read_odometer(edit self, date: Date, reading: Amount) {
  proved require not @is_past(date)

  if reading < @odometer.reading { fail Problem.ran_backward(reading, @odometer.reading) }
  odometer = @odometer.after_reading(reading) else fail Problem.too_large
  km = @odometer.unexplained_km(reading)
  @add_wear(date, _ => Wear.of_unexplained(km))
  @odometer = odometer
}

// Wears each task that has a record. It works on a copy, so that a refusal changes nothing.
fn Vehicle.add_wear(edit self, date: Date, wear_on: pure fn(Task) -> Wear) {
  proved require not @is_past(date)

  var after = @progress
  for i, task in @schedule.tasks {
    before = @progress[i] else continue
    after[i] = task.after_wear(before, wear_on(task), date) catch TooMuchWear(_) {
      fail Problem.too_large
    }
  }

  @progress = after
  @latest = date
}

fn Vehicle.complete(edit self, job: Job) {
  proved require not @is_past(job.date)

  claim succeeds == fits(job, old @schedule)

  for name in job.done + job.left_undone {
    if not @schedule.has_name(name) { fail Problem.unknown_name(name) }
  }

  // A stray name is likely a slip for one that's in the job, which would then count as done.
  begun = @schedule.expand(job.done)
  for name in job.left_undone {
    if not begun.has(name) { fail Problem.not_in_job(name) }
  }

  @latest = job.date
  undone = @schedule.expand(job.left_undone)
  for i, task in @schedule.tasks {
    is_begun = if needs_own_name(task.since, job.date) {
      job.done.has(task.name)
    } else {
      begun.has(task.name)
    }

    if is_begun and not undone.has(task.name) { @progress[i] = Progress { done_on: job.date } }
  }
}
