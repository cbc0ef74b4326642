// What a run of trips and readings does to the tasks, and that the warnings report its guesses.
// That takes several calls to state, so `after_driving` makes the real ones. Nothing calls it, and
// it's only here to be proved.

part of warnings

// Records entries that have no job among them. Each task gains just the hours that it should, and
// every guess behind what it has left is warned of.
internal fn after_driving(take vehicle: Vehicle, entries: [Entry]) -> Vehicle {
  proved require every entry in entries { entry is not :job(_) }

  // Each task gains the hours of the trips, and one more for each 25 km that the vehicle gains
  // beyond them, however the readings fall and whichever odometers are fitted.
  claim if succeeds { has_gained_hours(old vehicle, entries, result) }

  // No guess goes unreported. If a task has km or hours left to show, the warnings cover all of
  // the unexplained km. If it has hours, they also cover every trip that gave none.
  claim if succeeds and of_vehicle(result) returns shown {
    every i, task in result.schedule.tasks {
      if result.progress[i] is some(now) {
        left = task.margin(now, now.done_on)
        ((left.km is none and left.hours is none)
            or shown.unexplained_km.units >= unexplained_between(old vehicle, entries, result))
          and (left.hours is none
            or shown.trip_km_without_hours.units >= trip_km_without_hours(entries))
      }
    }
  }

  spec before = vehicle
  for at, entry in entries {
    invariant has_gained_hours(before, entries[..at], vehicle)
    invariant every progress in vehicle.progress {
      if progress is some(now) {
        now.wear.unexplained_km.units >= unexplained_between(before, entries[..at], vehicle)
          and now.wear.km_without_hours.units >= trip_km_without_hours(entries[..at])
      }
    }

    vehicle.record(entry)
  }

  vehicle
}

// The hundredths of a km that the vehicle has gained beyond the trips in these entries.
spec fn unexplained_between(before: Vehicle, entries: [Entry], after: Vehicle) -> Int {
  after.odometer.distance.units - before.odometer.distance.units - trip_km(entries)
}

spec fn trip_km_without_hours(entries: [Entry]) -> Int {
  entries.sum(entry => if entry is :trip(trip) and trip.hours == 0 { trip.km.units } else { 0 })
}

spec fn has_gained_hours(before: Vehicle, entries: [Entry], after: Vehicle) -> Bool {
  identical(after.schedule, before.schedule) and every i, task in before.schedule.tasks {
    if before.progress[i] is some(was) {
      after.progress[i] is some(now)
        and 25 * (now.wear.hours.units - was.wear.hours.units - trip_hours(task, entries))
          == 100 * unexplained_between(before, entries, after)
    }
  }
}

spec fn trip_hours(task: Task, entries: [Entry]) -> Int {
  entries.sum(entry => {
    if entry is :trip(trip) { task.factors.wear_from(trip).hours.units } else { 0 }
  })
}
