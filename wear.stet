// Trips, and how much they wear a part. Nothing here is rounded.

pub module

import time { Date }

pub type Hundredths = Decimal(2)

// The upper bounds are far beyond any vehicle, and keep the arithmetic within an Int.
pub type Amount = Hundredths where 0 <= it <= 10_000_000
pub type Factor = Hundredths where 1 <= it <= 1000
pub type Crossings = Int where 0 <= it <= 10_000

// Kilometres or hours as a part feels them. An Amount times a Factor has four decimal places.
pub type Worn = Decimal(4)

// A stretch of driving on one kind of terrain, which was made or is planned.
pub data Trip {
  date: Date,  // the day on which it ends
  place: Text = "",
  km: Amount,
  hours: Amount,
  dusty: Bool = false,
  corrugated: Bool = false,
  crossings: Crossings = 0,
}

// No vehicle moves in no time, so these are km whose hours nobody knew.
internal fn Trip.km_without_hours(self) -> Amount {
  if @hours == 0 { @km } else { 0 }
}

// How much harder than good road the terrain is on a part.
pub data Factors {
  dust: Factor = 1,
  corrugation: Factor = 1,
  crossing_km: Amount = 0,  // what each river crossing adds to the distance
}

// What some driving has done to a part, and how much of that driving rests on a guess.
//
// The two tallies of guesses aren't wear, and only the warnings read them. They're here because
// they have to grow with each entry that adds wear, and end with the job that takes it off. They
// count km as driven, with no terrain, so they need only two decimal places where `km` has four.
//
// A km that's tallied also adds at least a km of wear, so neither tally can pass `km`, which is
// `km.units / 100` in their units. That's why `plus` can add them with no test for overflow, and
// why keeping them never gets an entry refused.
pub data Wear {
  km: Worn = 0,
  hours: Worn = 0,
  unexplained_km: Hundredths = 0,    // the km that no trip explains
  km_without_hours: Hundredths = 0,  // the km of trips with no hours
}
  where km >= 0 and hours >= 0,
    0 <= unexplained_km.units <= km.units / 100,
    0 <= km_without_hours.units <= km.units / 100

pub fn Factors.wear_from(self, trip: Trip) -> Wear {
  claim never panics

  // Rough terrain never counts for less than good road, which counts for just what was driven.
  claim result.km.units >= 100 * trip.km.units and result.hours.units >= 100 * trip.hours.units
  claim if not trip.dusty and not trip.corrugated and trip.crossings == 0 {
    result.km.units == 100 * trip.km.units and result.hours.units == 100 * trip.hours.units
  }

  // Dust and corrugation each add their own extra, and each crossing adds its distance.
  claim result.km.units == weighted(self, trip, trip.km) + 100 * trip.crossings * @crossing_km.units
  claim result.hours.units == weighted(self, trip, trip.hours)

  // Whatever else the trip meets, no terrain counts for less than the foreman's factor for it.
  claim if trip.dusty { is_at_least(result, @dust, trip) }
  claim if trip.corrugated { is_at_least(result, @corrugation, trip) }

  var percent = 100
  if trip.dusty { percent += @dust.units - 100 }
  if trip.corrugated { percent += @corrugation.units - 100 }

  Wear {
    km: Worn.units(trip.km.units * percent + @crossing_km.units * 100 * trip.crossings),
    hours: Worn.units(trip.hours.units * percent),
    km_without_hours: trip.km_without_hours(),
  }
}

// The trip's km or hours as the part feels them, in ten-thousandths.
spec fn weighted(factors: Factors, trip: Trip, driven: Amount) -> Int {
  plain = 100 * driven.units
  dust_extra = if trip.dusty { driven.units * factors.dust.units - plain } else { 0 }
  corrugation_extra = if trip.corrugated {
    driven.units * factors.corrugation.units - plain
  } else {
    0
  }

  plain + dust_extra + corrugation_extra
}

spec fn is_at_least(wear: Wear, factor: Factor, trip: Trip) -> Bool {
  wear.km.units >= factor.units * trip.km.units
    and wear.hours.units >= factor.units * trip.hours.units
}

// In km per hour. It divides 100, so the hours for any Amount of km fit a Worn exactly.
const assumed_speed = 25

// Nothing is known of km that no trip explains, so they count as good road at an assumed speed.
internal fn Wear.of_unexplained(km: Amount) -> Wear {
  Wear {
    km: Worn.units(100 * km.units),
    hours: Worn.units(100 * km.units / assumed_speed),
    unexplained_km: km,
  }
}

// Whether these ten-thousandths can be added. There's room for about 900 trillion km or hours.
pub spec fn Wear.has_room_for(self, km: Int, hours: Int) -> Bool {
  @km.units + km <= Int.max_value() and @hours.units + hours <= Int.max_value()
}

// Returns none if the total is too large to hold.
pub fn Wear.plus(self, more: Wear) -> Wear? {
  claim (result is not none) == @has_room_for(more.km.units, more.hours.units)
  claim if result is some(total) {
    total.km.units == @km.units + more.km.units
      and total.hours.units == @hours.units + more.hours.units
  }

  Wear {
    km: try @km.checked_add(more.km),
    hours: try @hours.checked_add(more.hours),
    unexplained_km: @unexplained_km + more.unexplained_km,
    km_without_hours: @km_without_hours + more.km_without_hours,
  }
}
