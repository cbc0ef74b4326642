import ./helpers { day }

const filter = Factors { dust: 2, corrugation: 1.5, crossing_km: 30 }

fn good_road() -> Trip { Trip { date: day(1), km: 100, hours: 4 } }

test "dust and corrugation multiply both distance and hours" {
  expect filter.wear_from(good_road()) == Wear { km: 100, hours: 4 }
  expect filter.wear_from(Trip { ..good_road(), dusty: true }) == Wear { km: 200, hours: 8 }
  expect filter.wear_from(Trip { ..good_road(), corrugated: true }) == Wear { km: 150, hours: 6 }
}

test "the extras of dust and corrugation add up" {
  both = Trip { ..good_road(), dusty: true, corrugated: true }
  expect filter.wear_from(both) == Wear { km: 250, hours: 10 }
}

test "each river crossing adds a fixed distance, whatever the road" {
  forded = Trip { ..good_road(), dusty: true, crossings: 3 }
  expect filter.wear_from(forded) == Wear { km: 290, hours: 8 }
}

test "nothing is rounded" {
  short = Trip { date: day(1), km: 0.01, hours: 0.25, dusty: true }
  expect Factors { dust: 1.01 }.wear_from(short) == Wear { km: 0.0101, hours: 0.2525 }
}

test "the largest trip on the worst terrain is counted exactly" {
  worst = Factors { dust: 1000, corrugation: 1000, crossing_km: 10_000_000 }
  trip = Trip {
    date: day(1),
    km: 10_000_000,
    hours: 10_000_000,
    dusty: true,
    corrugated: true,
    crossings: 10_000,
  }

  expect worst.wear_from(trip) == Wear { km: 119_990_000_000, hours: 19_990_000_000 }
}

test "a total that's too large isn't wrapped" {
  expect Wear { km: 1, hours: 2 }.plus(Wear { km: 3, hours: 4 }) == Wear { km: 4, hours: 6 }
  expect Wear { km: Worn.units(Int.max_value()) }.plus(Wear { km: 1 }) is none
}
