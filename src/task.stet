// One maintenance task, and the rule for when it falls due.

import time { Date }
import ./wear { Factors, Trip, Wear, Worn }

pub type Interval = Int where 1 <= it <= 10_000_000

// How long a task lasts once it's done. A limit that's none is never reached.
pub data Limits { km: Interval? = none, hours: Interval? = none, days: Interval? = none }

pub data Task {
  name: Text,
  service: Text,  // the smallest that it's part of
  limits: Limits,
  factors: Factors = Factors {},
  is_mandatory: Bool = true,
}

// What has happened since a task was last done.
pub data Progress {
  done_on: Date,
  wear: Wear = Wear {},
  worn_out_on: Date? = none,  // when the wear first reached the limit in km or in hours
}

// What's left of each of a task's limits. It's negative once that limit is passed.
pub data Margin { km: Worn?, hours: Worn?, days: Int? }

// From best to worst. A task has no record if the logbook never shows it as done.
pub type Standing = ok | due | overdue | no_record

pub data TooMuchWear {}

// Wear is in ten-thousandths here, and the days are those since the task was done.
pub spec fn reaches(limits: Limits, km: Int, hours: Int, days: Int) -> Bool {
  (limits.km is some(km_limit) and km >= km_limit * 10_000)
    or (limits.hours is some(hour_limit) and hours >= hour_limit * 10_000)
    or (limits.days is some(day_limit) and days >= day_limit)
}

pub spec fn exceeds(limits: Limits, km: Int, hours: Int, days: Int) -> Bool {
  (limits.km is some(km_limit) and km > km_limit * 10_000)
    or (limits.hours is some(hour_limit) and hours > hour_limit * 10_000)
    or (limits.days is some(day_limit) and days > day_limit)
}

pub fn Task.margin(self, progress: Progress, on: Date) -> Margin {
  Margin {
    km: @limits.km.map(limit => Worn(limit) - progress.wear.km),
    hours: @limits.hours.map(limit => Worn(limit) - progress.wear.hours),
    days: @limits.days.map(limit => limit - time.days_between(progress.done_on, on)),
  }
}

pub fn Task.standing(self, progress: Progress, on: Date) -> Standing {
  spec km = progress.wear.km.units
  spec hours = progress.wear.hours.units
  spec days = time.days_between(progress.done_on, on)

  // A task is due as soon as any limit is reached, and overdue as soon as any is passed.
  claim (result is :due | :overdue) == reaches(@limits, km, hours, days)
  claim (result is :overdue) == exceeds(@limits, km, hours, days)
  claim result is not :no_record

  Margin { km: km_left, hours: hours_left, days: days_left } = @margin(progress, on)
  if is_negative(km_left?.units) or is_negative(hours_left?.units) or is_negative(days_left) {
    return :overdue
  }

  if km_left?.units == 0 or hours_left?.units == 0 or days_left == 0 { :due } else { :ok }
}

fn is_negative(left: Int?) -> Bool { left is some(number) and number < 0 }

// The day on which the task fell due, or else the day on which the calendar will make it so. It's
// none if that depends only on driving still to come, or is after the year 9999.
pub fn Task.due_on(self, progress: Progress) -> Date? {
  days = @limits.days else return progress.worn_out_on
  earliest(progress.worn_out_on, progress.done_on.plus_days(days))
}

pub fn earliest(a: Date?, b: Date?) -> Date? {
  first = a else return b
  second = b else return a
  if second < first { second } else { first }
}

pub fn Task.after_trip(self, progress: Progress, trip: Trip) -> Progress {
  spec added = @factors.wear_from(trip)

  // A trip adds its wear, and never restarts the count of days.
  claim if succeeds {
    result.done_on == progress.done_on
      and result.wear.km.units == progress.wear.km.units + added.km.units
      and result.wear.hours.units == progress.wear.hours.units + added.hours.units
  }

  wear = progress.wear.plus(@factors.wear_from(trip)) else fail TooMuchWear {}
  var after = Progress { ..progress, wear }
  if after.worn_out_on is none and @is_worn_out(wear) { after.worn_out_on = trip.date }
  after
}

fn Task.is_worn_out(self, wear: Wear) -> Bool {
  (@limits.km is some(km) and wear.km >= Worn(km))
    or (@limits.hours is some(hours) and wear.hours >= Worn(hours))
}
