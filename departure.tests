import ./helpers { day, drive, flood, job, nearly_full, serviced, small_schedule }
import ./schedule { Item, Schedule, Service }
import ./spares { Spare }
import ./task { Limits }
import ./wear { Amount }

fn route(departs: Int, trips: List<Trip>) -> Route {
  Route { departs: day(departs), legs: trips.map(trip => Leg { trip }) }
}

fn Plan.outline(self) -> (Verdict, List<(Text, Cause, Size?)>) {
  (@verdict, @work.map(item => (item.task.name, item.cause, item.overdue_anyway_on)))
}

test "a route that uses up an interval exactly is cleared, and a longer one isn't" {
  vehicle = serviced([:trip(drive(1, 1000, dusty: true))])
  expect plan(vehicle, route(2, [drive(3, 1000), drive(4, 1000)])).outline() == (:cleared, [])
  expect plan(vehicle, route(2, [drive(3, 1000), drive(4, 1000.01), drive(5, 1)])).outline()
    == (:work_needed, [("filter", :overdue_on(1), none)])
}

test "the terrain on the route counts" {
  vehicle = serviced([:trip(drive(1, 3000))])
  expect plan(vehicle, route(2, [drive(3, 700)])).verdict == :cleared
  expect plan(vehicle, route(2, [drive(3, 700, dusty: true)])).verdict == :work_needed
}

test "the days on the route count, and so do those before it" {
  expect plan(serviced([]), route(160, [drive(180, 1)])).verdict == :cleared
  expect plan(serviced([]), route(160, [drive(170, 1), drive(181, 1)])).outline()
    == (:work_needed, [("oil", :overdue_on(1), none), ("filter", :overdue_on(1), none)])
  expect plan(serviced([]), route(181, [drive(181, 0)])).outline()
    == (:work_needed, [("oil", :overdue_already, none), ("filter", :overdue_already, none)])
}

test "a task that isn't mandatory is listed, but doesn't stop the vehicle" {
  vehicle = serviced([job(360, ["major"], ["seats"])])
  expect plan(vehicle, route(360, [drive(380, 100)])).outline()
    == (:cleared, [("seats", :overdue_on(0), none)])
}

test "a task that was never done has to be done" {
  var vehicle = Vehicle.new(small_schedule(), 0)
  vehicle.record(job(0, ["major"], ["coolant"]))
  expect plan(vehicle, route(0, [drive(0, 1)])).outline()
    == (:work_needed, [("coolant", :no_record, none)])
}

test "no work clears a route that's longer than a task's whole interval" {
  legs = [drive(3, 1000, dusty: true), drive(4, 1000, dusty: true)]
  expect plan(serviced([:trip(drive(1, 2500))]), route(2, copy legs)).outline()
    == (:route_too_long, [("filter", :overdue_on(0), 1)])
}

test "work counts from the day of departure" {
  expect plan(serviced([]), route(10, [drive(190, 1)])).verdict == :work_needed
  expect plan(serviced([]), route(10, [drive(191, 1)])).verdict == :route_too_long
}

test "a job that's dated after the departure can't clear it" {
  expect plan(serviced([job(200, ["major"])]), route(190, [drive(210, 1)])) fails :out_of_order(
    day(190),
    day(200),
  )
}

test "a route whose wear is too large to count is refused" {
  expect plan(nearly_full(), route(1, [flood(1)])) fails :too_large
}

test "the listed work clears the vehicle, with or without more" {
  vehicle = serviced([:trip(drive(1, 1500, dusty: true))])
  circuit = route(2, [drive(3, 1000)])
  expect plan(vehicle, circuit).verdict == :work_needed
  expect listed_work_is_enough(vehicle, circuit, each([], ["seats"], ["major"]))
}

// A vehicle whose one task lasts 1,000 km and 30 days, and has used this many km since day 0.
fn greased(km: Amount, in_camp: Bool = true, is_mandatory: Bool = true) -> Vehicle {
  spares = [Spare { name: "rag", count: 1000 }, Spare { name: "rag", count: 1 }]
  grease = Item { name: "grease", in_camp, is_mandatory, since: day(100), spares }
  check = Service { name: "check", limits: Limits { km: 1000, days: 30 }, tasks: [grease] }
  var vehicle = Vehicle.new(Schedule.new([check]), 0)
  vehicle.record(job(0, ["grease"]))
  vehicle.record(:trip(drive(0, km)))
  vehicle
}

// Leaves on day 0, and drives one leg a day.
fn circuit_of(legs: [(Amount, Stop?)]) -> Route {
  Route {
    departs: day(0),
    legs: List.filled_by(legs.size, i => Leg { trip: drive(i + 1, legs[i].0), stop: legs[i].1 }),
  }
}

fn Plan.job_legs(self) -> List<Size> { @on_the_road.map(job => job.leg) }

test "a task is done at the last stop before it would be overdue, as often as needed" {
  planned = plan(greased(0), circuit_of(List<(Amount, Stop?)>.filled(7, (500, :camp))))
  expect planned.outline() == (:cleared_with_road_work, [])
  expect planned.job_legs() == [1, 3, 5]
}

test "a garage can do any task, and a camp only its own" {
  circuit = circuit_of([(400, :garage), (400, :camp), (100, none), (400, none)])
  expect plan(greased(0), circuit).job_legs() == [1]
  expect plan(greased(0, in_camp: false), circuit).job_legs() == [0]
}

test "a job on the road restarts the days from its leg's date" {
  stop = Leg { trip: drive(30, 1), stop: :camp }
  expect plan(greased(0), Route { departs: day(0), legs: [stop, Leg { trip: drive(60, 1) }] })
      .job_legs()
    == [0]
  expect plan(greased(0), Route { departs: day(0), legs: [stop, Leg { trip: drive(61, 1) }] })
      .outline()
    == (:route_too_long, [("grease", :overdue_on(1), 1)])
}

test "a task is listed if it would arrive overdue at its first stop, but not if it arrives due" {
  circuit = circuit_of([(600, :camp), (600, none)])
  expect plan(greased(400), circuit).outline() == (:cleared_with_road_work, [])
  expect plan(greased(400.01), circuit).outline()
    == (:work_needed, [("grease", :overdue_on(0), none)])
  expect plan(greased(each<Amount>(400, 400.01)), circuit).job_legs() == [0]
}

test "a task is listed if that saves a job on the road" {
  short = plan(greased(1), circuit_of([(500, :camp), (500, none)]))
  expect short.outline() == (:work_needed, [("grease", :overdue_on(1), none)])
  expect short.job_legs() == []

  long = plan(greased(1), circuit_of(List<(Amount, Stop?)>.filled(4, (500, :camp))))
  expect long.outline() == short.outline()
  expect long.job_legs() == [1]
}

test "a task that's overdue at departure is listed, even with a stop at the gate" {
  expect plan(greased(1000.01), circuit_of([(0, :garage), (1000, :camp), (1, none)])).outline()
    == (:work_needed, [("grease", :overdue_already, none)])
}

test "a task that can't get round gets no jobs, and names the leg that no work saves" {
  planned = plan(greased(0), circuit_of([(600, :camp), (600, :camp), (600, none), (600, :camp)]))
  expect planned.outline() == (:route_too_long, [("grease", :overdue_on(1), 3)])
  expect planned.job_legs() == []
}

test "an optional task's jobs don't change the verdict" {
  planned = plan(greased(0, is_mandatory: false), circuit_of([(600, :camp), (600, none)]))
  expect planned.verdict == :cleared and planned.job_legs() == [0]
}

test "a spare counts each time that it's listed, for each job on the road and no other" {
  expect plan(greased(1), circuit_of([(1000, :camp)])).spares().is_empty()
  expect plan(greased(1), circuit_of([(1000, :camp), (1000, :camp), (1000, :camp)])).spares()
    == Map.of_pairs([("rag", 2002)])
}

test "the job to log has the required work, and none that's advised" {
  expect plan(Vehicle.new(small_schedule(), 0), route(3, [drive(4, 1)])).job_to_log
    == Job { date: day(3), done: ["minor", "coolant"] }
}

test "the other three verdicts have no job to log" {
  (verdict, legs) = each<(Verdict, List<(Amount, Stop?)>)>(
    (:cleared, [(1000, none)]),
    (:cleared_with_road_work, [(1000, :camp), (1000, none)]),
    (:route_too_long, [(1000.01, none)]),
  )

  planned = plan(greased(0), circuit_of(legs))
  expect planned.verdict == verdict and planned.job_to_log is none
}

test "the job to log clears the vehicle, even before a task's since" {
  var vehicle = greased(1)
  circuit = circuit_of([(1000, none)])
  entry = plan(vehicle, circuit).job_to_log else panic("the grease wouldn't last")
  expect entry.done == ["check", "grease"]
  expect job_to_log_is_right(vehicle, circuit)
  vehicle.record(:job(entry))
  expect plan(vehicle, circuit).verdict == :cleared
}
