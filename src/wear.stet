// Trips, and how much they wear a part. Nothing here is rounded.

import time { Date }

pub type Hundredths = Decimal(2)

// The upper bounds are far beyond any vehicle, and keep the arithmetic within an Int.
pub type Amount = Hundredths where 0 <= it <= 10_000_000
pub type Factor = Hundredths where 1 <= it <= 1000
pub type Crossings = Int where 0 <= it <= 10_000

// Kilometres or hours as a part feels them. An Amount times a Factor has four decimal places.
pub type Worn = Decimal(4)

// A stretch of driving on one kind of terrain, which was made or is planned.
pub data Trip {
  date: Date,  // the day on which it ends
  place: Text = "",
  km: Amount,
  hours: Amount,
  dusty: Bool = false,
  corrugated: Bool = false,
  crossings: Crossings = 0,
}

// How much harder than good road the terrain is on a part.
pub data Factors {
  dust: Factor = 1,
  corrugation: Factor = 1,
  crossing_km: Amount = 0,  // what each river crossing adds to the distance
}

pub data Wear { km: Worn = 0, hours: Worn = 0 } where km >= 0 and hours >= 0

pub fn Factors.wear_from(self, trip: Trip) -> Wear {
  // Rough terrain never counts for less than good road, which counts for just what was driven.
  claim result.km.units >= 100 * trip.km.units and result.hours.units >= 100 * trip.hours.units
  claim if not trip.dusty and not trip.corrugated and trip.crossings == 0 {
    result.km.units == 100 * trip.km.units and result.hours.units == 100 * trip.hours.units
  }

  var percent = 100
  if trip.dusty { percent += @dust.units - 100 }
  if trip.corrugated { percent += @corrugation.units - 100 }

  Wear {
    km: Worn.units(trip.km.units * percent + @crossing_km.units * 100 * trip.crossings),
    hours: Worn.units(trip.hours.units * percent),
  }
}

// Returns none if the total is too large to hold.
pub fn Wear.plus(self, more: Wear) -> Wear? {
  Wear { km: try @km.checked_add(more.km), hours: try @hours.checked_add(more.hours) }
}
