import time { Date }

// Counts from New Year's Eve, so that day 5 is 2027-01-05.
pub fn day(number: Int) -> Date {
  Date { year: 2026, month: 12, day: 31 }.plus_days(number) else panic("the day is too far off")
}
