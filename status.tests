import ./helpers { day, drive, job, serviced, small_schedule }

fn outline(vehicle: Vehicle, on: Int) -> List<(Text, Standing, Date?)> {
  of_services(vehicle, day(on)).map(service => (service.name, service.standing, service.due_on))
}

test "a service that has just been done is due by the calendar" {
  expect outline(serviced([]), 0) == [("minor", :ok, day(180)), ("major", :ok, day(365))]
  expect outline(serviced([]), 180) == [("minor", :due, day(180)), ("major", :ok, day(365))]
}

test "a service is due with the first of its own tasks" {
  vehicle = serviced([:trip(drive(12, 2000, dusty: true))])
  expect outline(vehicle, 20) == [("minor", :overdue, day(12)), ("major", :ok, day(365))]

  filter = of_tasks(vehicle, day(20))[1]
  expect filter.done_on == day(0) and filter.margin == Margin { km: -1000, hours: 197, days: 160 }
}

test "a service that was left half done keeps its due date" {
  vehicle = serviced([job(100, ["major"], ["seats"])])
  expect outline(vehicle, 100) == [("minor", :ok, day(280)), ("major", :ok, day(365))]
}

test "a service has no due date while one of its mandatory tasks has no record" {
  var vehicle = Vehicle.new(small_schedule(), 0)
  vehicle.record(job(0, ["major"], ["coolant"]))
  expect outline(vehicle, 0) == [("minor", :ok, day(180)), ("major", :no_record, none)]
}

test "a service has no record while a mandatory task has none, whatever its optional ones say" {
  var vehicle = Vehicle.new(small_schedule(), 0)
  vehicle.record(job(0, ["major"], each(["coolant"], ["coolant", "seats"])))
  expect outline(vehicle, 400)[1] == ("major", :no_record, none)
}

test "a day before the last entry is refused" {
  expect of_services(serviced([job(9, ["oil"])]), day(8)) fails :out_of_order(day(8), day(9))
}
