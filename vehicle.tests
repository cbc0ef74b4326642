import ./helpers { day, drive, flood, job, nearly_full, serviced, small_schedule }
import ./schedule { Item, Service }
import ./task { Limits }

// The whole km of wear on oil, filter, coolant and seats.
fn Vehicle.worn_km(self) -> List<Int?> {
  @progress.map(progress => progress.map(known => known.wear.km.to_int(:down)))
}

fn after_dusty_trip(entry: Entry) -> List<Int?> {
  serviced([:trip(drive(1, 100, dusty: true)), entry]).worn_km()
}

test "a trip wears each task by its own factors" {
  expect after_dusty_trip(:trip(drive(2, 10))) == [110, 310, 110, 110]
}

test "a major service resets the minor one, but not the other way around" {
  expect after_dusty_trip(job(2, ["major"])) == [0, 0, 0, 0]
  expect after_dusty_trip(job(2, ["minor"])) == [0, 0, 100, 100]
}

test "a job that's left half done resets only what was completed" {
  expect after_dusty_trip(job(2, ["major"], ["filter"])) == [0, 300, 0, 0]
  expect after_dusty_trip(job(2, ["major"], ["minor", "seats"])) == [100, 300, 0, 100]
  expect after_dusty_trip(job(2, ["oil", "coolant"])) == [0, 300, 0, 100]
  expect after_dusty_trip(job(2, ["oil"], ["oil"])) == [100, 300, 100, 100]
  expect serviced([job(9, ["minor"], ["filter"])]).progress.map(progress => progress?.done_on)
    == [day(9), day(0), day(0), day(0)]
}

test "a task has no record until it's first done" {
  var vehicle = Vehicle.new(small_schedule(), 1000)
  vehicle.record(job(0, ["oil"]))
  vehicle.record(:trip(drive(1, 100)))
  expect vehicle.worn_km() == [100, none, none, none]
}

// The day that this job gives to a winch, which the refit has covered since day 10.
fn winch_done_by(entry: Entry) -> Date? {
  winch = Item { name: "winch", since: day(10) }
  refit = Service { name: "refit", limits: Limits { days: 365 }, tasks: [winch] }
  var vehicle = Vehicle.new(Schedule.new([refit]), 0)
  vehicle.record(entry)
  vehicle.progress[0]?.done_on
}

test "before a task's since, only its own name does it" {
  expect winch_done_by(job(9, ["refit"])) is none
  expect winch_done_by(job(10, ["refit"])) == day(10)
  expect winch_done_by(job(9, each(["winch"], ["refit", "winch"]))) == day(9)
}

test "a task or its service can be left undone on either side of its since" {
  done: List<Text> = each(["refit"], ["refit", "winch"])
  expect winch_done_by(job(each(9, 10), done, each(["winch"], ["refit"]))) is none
}

test "entries on one day count in the order that they're given" {
  expect serviced([:trip(drive(1, 100)), job(1, ["oil"])]).worn_km()[0] == 0
  expect serviced([job(1, ["oil"]), :trip(drive(1, 100))]).worn_km()[0] == 100
}

test "an entry that makes no sense is refused" {
  var vehicle = serviced([:trip(drive(5, 100))])
  expect vehicle.record(job(4, ["oil"])) fails :out_of_order(day(4), day(5))
  expect vehicle.record(job(6, ["oil", "olive oil"])) fails :unknown_name("olive oil")
  expect vehicle.record(job(6, ["minor"], ["fliter"])) fails :unknown_name("fliter")
  expect vehicle.record(job(6, ["minor"], ["coolant"])) fails :not_in_job("coolant")
  expect vehicle.worn_km() == [100, 100, 100, 100] and vehicle.latest == day(5)
}

fn reading(on: Int, odometer: Amount) -> Entry { :reading(Reading { date: day(on), odometer }) }

fn replaced(on: Int, old_reading: Amount, new_reading: Amount) -> Entry {
  :odometer_replaced(Replacement { date: day(on), old_reading, new_reading })
}

test "a reading adds only the km that no trip explains" {
  vehicle = serviced([:trip(drive(1, 100, dusty: true)), reading(2, 1130), reading(3, 1130)])
  expect vehicle.odometer.distance == 1130
  expect vehicle.worn_km() == [130, 330, 130, 130]
}

test "distance carries on across a new odometer, whatever it shows" {
  fitted: Amount = each(0, 1400, 250_000)
  vehicle = serviced([:trip(drive(1, 300)), replaced(2, 1400, fitted), reading(3, fitted + 50)])
  expect vehicle.odometer.distance == 1450
  expect vehicle.worn_km() == [450, 450, 450, 450]
}

test "trips that were made with a dead odometer still count" {
  vehicle = serviced([:trip(drive(1, 900)), replaced(2, 1200, 0), reading(3, 50)])
  expect vehicle.odometer.distance == 1950
  expect vehicle.worn_km() == [950, 950, 950, 950]
}

test "an odometer can't run backward" {
  var vehicle = serviced([reading(1, 1500)])
  expect vehicle.record(reading(2, 1499)) fails :ran_backward(1499, 1500)
  expect vehicle.record(replaced(2, 1499, 0)) fails :ran_backward(1499, 1500)
}

test "km that no trip explains wear a task out on the day of the reading" {
  entry = each(reading(7, 6000), replaced(7, 6000, 0))
  oil = serviced([:trip(drive(1, 100)), entry, :trip(drive(9, 1))]).progress[0]
  expect oil?.worn_out_on == day(7) and oil?.wear.hours == 198  // 2 logged, and 4,900 km at 25
}

test "wear that's too large to count is refused, and changes nothing" {
  var vehicle = nearly_full()
  expect vehicle.record(:trip(flood(1))) fails :too_large
  expect vehicle.odometer.distance == 9223 and vehicle.latest == day(0)
  expect vehicle.worn_km() == [922_300_000_009_223]
}
