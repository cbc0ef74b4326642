// One maintenance task, and the rule for when it falls due.

pub module

import time { Date }
import ./spares { Spare }
import ./wear { Factors, Trip, Wear, Worn }

pub type Interval = Int where 1 <= it <= 10_000_000

// How long a task lasts once it's done. A limit that's none is never reached.
pub data Limits { km: Interval? = none, hours: Interval? = none, days: Interval? = none }

pub data Task {
  name: Text,
  service: Text,  // the smallest that it's part of
  limits: Limits,
  factors: Factors = Factors {},
  is_mandatory: Bool = true,
  since: Date? = none,  // the first day on which a service covers it, or none if one always has
  in_camp: Bool = false,  // whether a camp can do it, as a garage always can
  spares: List<Spare> = [],  // what's used each time that it's done
}

// What has happened since a task was last done.
pub data Progress {
  done_on: Date,
  wear: Wear = Wear {},
  worn_out_on: Date? = none,  // when the wear first reached the limit in km or in hours
}

// What's left of each of a task's limits. It's negative once that limit is passed.
pub data Margin { km: Worn?, hours: Worn?, days: Int? }

// From best to worst. A task has no record if the logbook never shows it as done.
pub type Standing = ok | due | overdue | no_record

pub data TooMuchWear {}

// Wear is in ten-thousandths here, and the days are those since the task was done.
pub spec fn reaches(limits: Limits, km: Int, hours: Int, days: Int) -> Bool {
  (limits.km is some(km_limit) and km >= km_limit * 10_000)
    or (limits.hours is some(hour_limit) and hours >= hour_limit * 10_000)
    or (limits.days is some(day_limit) and days >= day_limit)
}

pub spec fn exceeds(limits: Limits, km: Int, hours: Int, days: Int) -> Bool {
  (limits.km is some(km_limit) and km > km_limit * 10_000)
    or (limits.hours is some(hour_limit) and hours > hour_limit * 10_000)
    or (limits.days is some(day_limit) and days > day_limit)
}

// No limit in days is reached on day 0, which leaves those in km and hours.
pub spec fn wears_out(limits: Limits, wear: Wear) -> Bool {
  reaches(limits, wear.km.units, wear.hours.units, 0)
}

pub spec fn is_by(date: Date?, day: Date) -> Bool { date is some(known) and known <= day }

// Whether this progress could come from a logbook whose last entry has this date.
pub spec fn Task.is_as_of(self, progress: Progress, latest: Date) -> Bool {
  progress.done_on <= latest and match progress.worn_out_on {
    some(date) => wears_out(@limits, progress.wear) and progress.done_on <= date <= latest
    none => not wears_out(@limits, progress.wear)
  }
}

// Before a task's `since` no service does it, so a job has to name the task itself.
internal fn needs_own_name(since: Date?, on: Date) -> Bool { since is some(first) and on < first }

pub fn Task.margin(self, progress: Progress, on: Date) -> Margin {
  // What's left and what's been used add up to each limit that the task has.
  claim is_rest_of(@limits.km, 10_000, result.km?.units, progress.wear.km.units)
  claim is_rest_of(@limits.hours, 10_000, result.hours?.units, progress.wear.hours.units)
  claim is_rest_of(@limits.days, 1, result.days, time.days_between(progress.done_on, on))

  Margin {
    km: @limits.km.map(limit => Worn(limit) - progress.wear.km),
    hours: @limits.hours.map(limit => Worn(limit) - progress.wear.hours),
    days: @limits.days.map(limit => limit - time.days_between(progress.done_on, on)),
  }
}

spec fn is_rest_of(limit: Interval?, scale: Int, left: Int?, used: Int) -> Bool {
  whole = limit else return left is none
  left is some(rest) and used + rest == whole * scale
}

pub fn Task.standing(self, progress: Progress, on: Date) -> Standing {
  spec km = progress.wear.km.units
  spec hours = progress.wear.hours.units
  spec days = time.days_between(progress.done_on, on)

  // A task is due as soon as any limit is reached, and overdue as soon as any is passed.
  claim (result is :due | :overdue) == reaches(@limits, km, hours, days)
  claim (result is :overdue) == exceeds(@limits, km, hours, days)
  claim result is not :no_record

  Margin { km: km_left, hours: hours_left, days: days_left } = @margin(progress, on)
  if is_negative(km_left?.units) or is_negative(hours_left?.units) or is_negative(days_left) {
    return :overdue
  }

  if km_left?.units == 0 or hours_left?.units == 0 or days_left == 0 { :due } else { :ok }
}

fn is_negative(left: Int?) -> Bool { left is some(number) and number < 0 }

// The day on which the task fell due, or else the day on which the calendar will make it so. It's
// none if that depends only on driving still to come, or is after the year 9999.
pub fn Task.due_on(self, progress: Progress) -> Date? {
  // A day is on or after the due date just if the task has worn out by then, or run out of days.
  claim every day: Date {
    is_by(result, day)
      == (is_by(progress.worn_out_on, day)
        or reaches(@limits, 0, 0, time.days_between(progress.done_on, day)))
  }

  days = @limits.days else return progress.worn_out_on
  earliest(progress.worn_out_on, progress.done_on.plus_days(days))
}

pub fn earliest(a: Date?, b: Date?) -> Date? {
  claim every day: Date { is_by(result, day) == (is_by(a, day) or is_by(b, day)) }

  first = a else return b
  second = b else return a
  if second < first { second } else { first }
}

pub fn Task.after_trip(self, progress: Progress, trip: Trip) -> Progress fails TooMuchWear {
  spec added = @factors.wear_from(trip)

  claim succeeds == progress.wear.has_room_for(added.km.units, added.hours.units)

  // A trip adds its wear, and never restarts the count of days.
  claim if succeeds {
    result.done_on == progress.done_on
      and result.wear.km.units == progress.wear.km.units + added.km.units
      and result.wear.hours.units == progress.wear.hours.units + added.hours.units
  }

  // A task wears out on the date of the first trip that takes it to a limit.
  claim if succeeds {
    if progress.worn_out_on is none and wears_out(@limits, result.wear) {
      result.worn_out_on == trip.date
    } else {
      result.worn_out_on == progress.worn_out_on
    }
  }

  @after_wear(progress, @factors.wear_from(trip), trip.date)
}

internal fn Task.after_wear(self, progress: Progress, added: Wear, on: Date) -> Progress {
  wear = progress.wear.plus(added) else fail TooMuchWear {}
  var after = Progress { ..progress, wear }
  if after.worn_out_on is none and @is_worn_out(wear) { after.worn_out_on = on }
  after
}

fn Task.is_worn_out(self, wear: Wear) -> Bool {
  claim result == wears_out(@limits, wear)

  (@limits.km is some(km) and wear.km >= Worn(km))
    or (@limits.hours is some(hours) and wear.hours >= Worn(hours))
}

// The due date and the standing are worked out apart, and agree on every day from the last entry.
pub proof fn is_due_from_its_date(task: Task, progress: Progress, latest: Date, day: Date) {
  require task.is_as_of(progress, latest), latest <= day

  claim (task.standing(progress, day) is :due | :overdue) == is_by(task.due_on(progress), day)
}
