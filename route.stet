// A planned route, its form in JSON, and the wear that its legs add to a task.

import format
import json { Json }
import time { Date }
import ./task { Progress, Task }
import ./wear { Trip, Wear }

pub type Stop = camp | garage

// A planned trip, and any stop at its end where work can be done.
pub data Leg { trip: Trip, stop: Stop? = none }

internal fn Leg.can_do(self, task: Task) -> Bool {
  match @stop {
    none => false
    some(:camp) => task.in_camp
    some(:garage) => true
  }
}

// In a file, the stop is written among the trip's own fields.
data WrittenLeg { trip: format.Flat<Trip>, stop: Stop? = none }

pub Leg is StandIn {
  fn stand_in(self) -> WrittenLeg { WrittenLeg { trip: format.Flat(@trip), stop: @stop } }

  fn from_stand_in(take written: WrittenLeg) -> Leg? {
    Leg { trip: written.trip.value, stop: written.stop }
  }
}

// The last leg ends back at the workshop.
pub data Route { departs: Date, legs: List<Leg> }
  where not legs.is_empty(), "a route needs at least one leg",
    is_in_order(departs, legs), "the legs have to be in order of date, from the departure on"

pub Route is Json

fn is_in_order(departs: Date, legs: [Leg]) -> Bool {
  every i in 0..legs.size {
    legs[i].trip.date >= if i == 0 { departs } else { legs[i - 1].trip.date }
  }
}

// How a task stands at departure if it's done that day. The code and its claims both call this, so
// its own claim says what it has to be.
internal fn Route.fresh_start(self) -> Progress {
  claim result.done_on == @departs and result.wear == Wear {} and result.worn_out_on is none

  Progress { done_on: @departs }
}

// The wear that these legs add to the task, in ten-thousandths.
internal spec fn km_on(task: Task, legs: [Leg]) -> Int {
  legs.sum(leg => task.factors.wear_from(leg.trip).km.units)
}

internal spec fn hours_on(task: Task, legs: [Leg]) -> Int {
  legs.sum(leg => task.factors.wear_from(leg.trip).hours.units)
}

// Whether the task's wear can still be counted at the end of these legs.
internal spec fn has_room_for(task: Task, progress: Progress?, legs: [Leg]) -> Bool {
  (progress?.wear else Wear {}).has_room_for(km_on(task, legs), hours_on(task, legs))
}
