import ./helpers { day }

fn oil() -> Task {
  Task { name: "oil", service: "minor", limits: Limits { km: 5000, hours: 100, days: 90 } }
}

fn worn(km: Worn, hours: Worn) -> Progress {
  Progress { done_on: day(0), wear: Wear { km, hours } }
}

test "each limit alone makes a task due, and then overdue" {
  expect oil().standing(worn(4999.9999, 99.9999), day(89)) == :ok
  expect oil().standing(worn(5000, 0), day(0)) == :due
  expect oil().standing(worn(0, 100), day(0)) == :due
  expect oil().standing(worn(0, 0), day(90)) == :due
  expect oil().standing(worn(5000.0001, 100), day(90)) == :overdue
  expect oil().standing(worn(5000, 100.0001), day(90)) == :overdue
  expect oil().standing(worn(5000, 100), day(91)) == :overdue
}

test "a limit that a task doesn't have is never reached" {
  belt = Task { name: "belt", service: "major", limits: Limits { km: 100_000 } }
  expect belt.standing(worn(1, 9_000_000), day(1_000_000)) == :ok
  expect belt.margin(worn(1, 2), day(3)) == Margin { km: 99_999, hours: none, days: none }
  expect belt.due_on(worn(1, 2)) is none
}

test "the due date is that of the first limit to be reached" {
  expect oil().due_on(worn(0, 0)) == day(90)

  reached = oil().after_trip(worn(4000, 0), Trip { date: day(20), km: 1000, hours: 1 })
  expect oil().due_on(reached) == day(20)

  passed = oil().after_trip(reached, Trip { date: day(30), km: 1, hours: 1 })
  expect oil().due_on(passed) == day(20)

  late = oil().after_trip(worn(0, 99), Trip { date: day(95), km: 0, hours: 1 })
  expect oil().due_on(late) == day(90)
}

test "a task that has worn out is due, even if its days go beyond the calendar" {
  hull = Task { name: "hull", service: "major", limits: Limits { km: 1, days: 10_000_000 } }
  expect hull.due_on(hull.after_trip(worn(0, 0), Trip { date: day(2), km: 1, hours: 0 })) == day(2)
}

test "a due date beyond the calendar is no date" {
  expect Task { name: "hull", service: "major", limits: Limits { days: 10_000_000 } }.due_on(
    worn(0, 0)
  ) is none
}

test "wear that's too large to count is refused" {
  full = worn(Worn.units(Int.max_value()), 0)
  expect oil().after_trip(full, Trip { date: day(1), km: 1, hours: 0 }) fails TooMuchWear {}
}
