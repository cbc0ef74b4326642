// The distance that a vehicle has covered, from its logged trips and its odometers.

pub module

import ./wear { Amount, Hundredths }

pub type Distance = Hundredths where it >= 0

pub type Odometer {
  pub readonly distance: Distance,          // in all, whichever odometers were fitted
  pub readonly reading: Amount,             // the last that was taken from the present one
  pub readonly logged_since: Distance = 0,  // the km of the trips since that reading
}

pub fn Odometer.new(reading: Amount) -> Odometer { Odometer { distance: reading, reading } }

// Returns none if the distance is too large to hold.
pub fn Odometer.after_trip(self, km: Amount) -> Odometer? {
  Odometer {
    distance: try Hundredths.checked_add(@distance, km),
    reading: @reading,
    logged_since: try Hundredths.checked_add(@logged_since, km),
  }
}

// The km that a reading shows and no trip explains. An odometer that shows less than the trips
// may be slow or dead, so the trips stand.
pub fn Odometer.unexplained_km(self, reading: Amount) -> Amount {
  shown = reading - @reading
  if shown > @logged_since { shown - @logged_since } else { 0 }
}

// Adds the km that no trip explains, and counts on from this reading. Returns none if the distance
// is too large to hold.
internal fn Odometer.after_reading(self, reading: Amount) -> Odometer? {
  Odometer { distance: try Hundredths.checked_add(@distance, @unexplained_km(reading)), reading }
}

// Counts on from this reading, and adds nothing. It's for a new odometer, whatever that shows.
pub fn Odometer.restarted_at(self, reading: Amount) -> Odometer {
  Odometer { distance: @distance, reading }
}
