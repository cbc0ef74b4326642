#!/bin/sh
# Adds the library to a new project, as its users would, and asks it about the example files.
set -eu

library=$(cd "$(dirname "$0")/.." && pwd)
stet new caller tool empty
cd caller
stet add "$library" safari/service_due
cp "$library"/examples/*.json src/

cat > src/main.stet <<'END'
import safari/service_due
import safari/service_due/departure
import safari/service_due/status
import safari/service_due/vehicle { Job }
import safari/service_due/warnings

const schedule_json: [u8] = embed "schedule.json"
const logbook_json: [u8] = embed "logbook.json"
const route_json: [u8] = embed "route.json"
const circuit_json: [u8] = embed "route_with_stops.json"

fn main() {
  schedule = service_due.read_schedule(schedule_json)
  route = service_due.read_route(route_json)
  var cruiser = service_due.read_logbook(logbook_json).replay(schedule)
  for service in status.of_services(cruiser, route.departs) {
    Console.print("{service.name} is due on {service.due_on else panic("each has a record")}")
  }

  Console.print("{warnings.of_vehicle(cruiser).unexplained_km} km are unexplained")

  plan = departure.plan(cruiser, route)
  Console.print("{plan.warnings}")
  done = plan.work.filter(work => work.task.is_mandatory).map(work => work.task.name)
  Console.print("{plan.verdict.name}: {done.join(", ")}")

  entry = plan.job_to_log else panic("work is needed")
  Console.print("log on {entry.date}: {entry.done.join(", ")}")
  cruiser.record(:job(entry))
  Console.print(departure.plan(cruiser, route).verdict.name)

  circuit = service_due.read_route(circuit_json)
  cruiser.record(:job(Job { date: circuit.departs, done: ["major"] }))
  long_plan = departure.plan(cruiser, circuit)
  Console.print("{long_plan.verdict.name}: {long_plan.verdict.is_cleared()}")
  for job in long_plan.on_the_road {
    Console.print("{job.task.name} at {circuit.legs[job.leg].trip.place}")
  }

  for name, total in long_plan.spares() { Console.print("load {total} {name}") }

  leg = departure.Leg { trip: circuit.legs[0].trip, stop: departure.Stop.camp }
  short = departure.Route { departs: circuit.departs, legs: [leg] }
  Console.print("to the first camp: {departure.plan(cruiser, short).verdict.name}")
}
END

stet build --dev -o tmp/caller
tmp/caller > out
diff - out <<'END'
bush check is due on 2027-01-15
minor is due on 2027-05-30
major is due on 2027-01-20
4560.00 km are unexplained
Warnings { unexplained_km: 4560.00, trip_km_without_hours: 0.00, route_km_without_hours: 0.00 }
work_needed: grease driveline, torque suspension, air filter, axle oil
log on 2027-01-09: bush check, air filter, axle oil
cleared
cleared_with_road_work: true
grease driveline at Seronera
torque suspension at Kogatende
air filter at Kogatende
load 2 grease cartridge
load 1 filter element
to the first camp: cleared
END
