// A vehicle's state, which is built by replaying its logbook one entry at a time.

import time { Date }
import ./schedule { Schedule }
import ./task { Progress, TooMuchWear }
import ./wear { Trip }

pub type Entry = trip(Trip) | job(Job)

// A visit to the workshop. Each name is that of a service or a task.
pub data Job { date: Date, done: List<Text>, left_undone: List<Text> = [] }

pub type Problem =
  | out_of_order(date: Date, latest: Date)
  | unknown_name(name: Text)
  | not_in_job(name: Text)
  | too_large

Problem is Shown {
  fn text(self) -> Text {
    match self {
      :out_of_order(date, latest) => "{date} is before the logbook's entry for {latest}"
      :unknown_name(name) => "the schedule has no service or task called \"{name}\""
      :not_in_job(name) => "\"{name}\" was left undone, but isn't part of the job"
      :too_large => "the total distance or wear is too large to count"
    }
  }
}

pub type Vehicle {
  pub readonly schedule: Schedule,
  pub readonly progress: List<Progress?>,  // for each task, or none if it was never done
  pub readonly latest: Date? = none,       // the date of the last entry
}
  claim @progress.size == @schedule.tasks.size

pub fn Vehicle.new(take schedule: Schedule) -> Vehicle {
  claim every progress in result.progress { progress is none }

  progress = List<Progress?>.filled(schedule.tasks.size, none)
  Vehicle { schedule, progress }
}

pub fn Entry.date(self) -> Date {
  match self {
    :trip(trip) => trip.date
    :job(job) => job.date
  }
}

pub fn Vehicle.record(edit self, entry: Entry) {
  // An entry that's refused changes nothing.
  claim if fails { identical(self, old self) }

  // A job resets the tasks that it completed, and leaves the others just as they were.
  claim if succeeds and entry is :job(job) {
    every i, task in @schedule.tasks {
      if @schedule.expand(job.done).has(task.name)
          and not @schedule.expand(job.left_undone).has(task.name) {
        @progress[i] == Progress { done_on: job.date }
      } else {
        @progress[i] == (old @progress)[i]
      }
    }
  }

  // Nothing but a job takes wear off a task, or restarts its days.
  claim if entry is not :job(_) {
    every i in 0..@progress.size { is_no_fresher(@progress[i], (old @progress)[i]) }
  }

  @check_not_past(entry.date())
  match entry {
    :trip(trip) => @progress = @progress_after(trip)
    :job(job) => @complete(job)
  }

  @latest = entry.date()
}

spec fn is_no_fresher(after: Progress?, before: Progress?) -> Bool {
  was = before else return after is none
  after is some(now)
    and now.done_on == was.done_on
    and now.wear.km >= was.wear.km
    and now.wear.hours >= was.wear.hours
}

// The state already holds every entry, so it can't answer for a day before the last of them.
pub fn Vehicle.check_not_past(self, date: Date) {
  if @latest is some(latest) and date < latest { fail Problem.out_of_order(date, latest) }
}

fn Vehicle.progress_after(self, trip: Trip) -> List<Progress?> {
  var after = @progress
  for i, task in @schedule.tasks {
    before = @progress[i] else continue
    after[i] = task.after_trip(before, trip) catch TooMuchWear(_) { fail Problem.too_large }
  }

  after
}

fn Vehicle.complete(edit self, job: Job) {
  for name in job.done + job.left_undone {
    if not @schedule.has_name(name) { fail Problem.unknown_name(name) }
  }

  // A stray name is likely a slip for one that's in the job, which would then count as done.
  begun = @schedule.expand(job.done)
  for name in job.left_undone {
    if not begun.has(name) { fail Problem.not_in_job(name) }
  }

  undone = @schedule.expand(job.left_undone)
  for i, task in @schedule.tasks {
    if begun.has(task.name) and not undone.has(task.name) {
      @progress[i] = Progress { done_on: job.date }
    }
  }
}
