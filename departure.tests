import ./helpers { day, drive, flood, job, nearly_full, serviced, small_schedule }

fn route(departs: Int, trips: List<Trip>) -> Route {
  Route { departs: day(departs), legs: trips.map(trip => Leg { trip }) }
}

fn Plan.outline(self) -> (Verdict, List<(Text, Cause, Size?)>) {
  (@verdict, @work.map(item => (item.task.name, item.cause, item.overdue_anyway_on)))
}

test "a route that uses up an interval exactly is cleared, and a longer one isn't" {
  vehicle = serviced([:trip(drive(1, 1000, dusty: true))])
  expect plan(vehicle, route(2, [drive(3, 1000), drive(4, 1000)])).outline() == (:cleared, [])
  expect plan(vehicle, route(2, [drive(3, 1000), drive(4, 1000.01), drive(5, 1)])).outline()
    == (:work_needed, [("filter", :overdue_on(1), none)])
}

test "the terrain on the route counts" {
  vehicle = serviced([:trip(drive(1, 3000))])
  expect plan(vehicle, route(2, [drive(3, 700)])).verdict == :cleared
  expect plan(vehicle, route(2, [drive(3, 700, dusty: true)])).verdict == :work_needed
}

test "the days on the route count, and so do those before it" {
  expect plan(serviced([]), route(160, [drive(180, 1)])).verdict == :cleared
  expect plan(serviced([]), route(160, [drive(170, 1), drive(181, 1)])).outline()
    == (:work_needed, [("oil", :overdue_on(1), none), ("filter", :overdue_on(1), none)])
  expect plan(serviced([]), route(181, [drive(181, 0)])).outline()
    == (:work_needed, [("oil", :overdue_already, none), ("filter", :overdue_already, none)])
}

test "a task that isn't mandatory is listed, but doesn't stop the vehicle" {
  vehicle = serviced([job(360, ["major"], ["seats"])])
  expect plan(vehicle, route(360, [drive(380, 100)])).outline()
    == (:cleared, [("seats", :overdue_on(0), none)])
}

test "a task that was never done has to be done" {
  var vehicle = Vehicle.new(small_schedule(), 0)
  vehicle.record(job(0, ["major"], ["coolant"]))
  expect plan(vehicle, route(0, [drive(0, 1)])).outline()
    == (:work_needed, [("coolant", :no_record, none)])
}

test "no work clears a route that's longer than a task's whole interval" {
  legs = [drive(3, 1000, dusty: true), drive(4, 1000, dusty: true)]
  expect plan(serviced([:trip(drive(1, 2500))]), route(2, copy legs)).outline()
    == (:route_too_long, [("filter", :overdue_on(0), 1)])
}

test "work counts from the day of departure" {
  expect plan(serviced([]), route(10, [drive(190, 1)])).verdict == :work_needed
  expect plan(serviced([]), route(10, [drive(191, 1)])).verdict == :route_too_long
}

test "a job that's dated after the departure can't clear it" {
  expect plan(serviced([job(200, ["major"])]), route(190, [drive(210, 1)])) fails :out_of_order(
    day(190),
    day(200),
  )
}

test "a route whose wear is too large to count is refused" {
  expect plan(nearly_full(), route(1, [flood(1)])) fails :too_large
}

test "the listed work clears the vehicle, with or without more" {
  vehicle = serviced([:trip(drive(1, 1500, dusty: true))])
  circuit = route(2, [drive(3, 1000)])
  expect plan(vehicle, circuit).verdict == :work_needed
  expect listed_work_is_enough(vehicle, circuit, each([], ["seats"], ["major"]))
}
