# Safari Vehicle Service Due

A library, with a small command, that replays a vehicle's trips and workshop jobs into due dates for
nested services, and says what must be done before it leaves on a long circuit.

## Running it

`stet build` writes the command to tmp/main. To see where each service and task stands (today, if
`--on` is left out), and what a route needs:

    tmp/main status examples/schedule.json examples/logbook.json --on 2027-01-07
    tmp/main plan examples/schedule.json examples/logbook.json examples/route.json

The second prints:

    Land Cruiser T 412 DKS, 2027-01-09 to 2027-01-30, 1,650 km
    NOT CLEARED until the required work is done and logged

    Required before departure:
      grease driveline   bush check  overdue by Mara River, 2027-01-24
      torque suspension  bush check  overdue by Mara River, 2027-01-24
      air filter         minor       overdue by Mara River, 2027-01-24
      axle oil           major       overdue by Mara River, 2027-01-24

    Advised:
      roof seals  major  overdue by Mara River, 2027-01-24

Add the job to the logbook, and run `plan` again to clear the vehicle. The command exits with 1 if
the vehicle isn't cleared, 2 for bad input, 3 if output was lost, and otherwise 0. It writes no files.

## The files

They're JSON, and examples/ has one of each. A field that isn't known is refused.

**A schedule** lists `services`, smallest first. Each has a `name`, its limits in `every` (any of
`km`, `hours` and `days`), the earlier services that it `includes`, and its own `tasks`. A task has
a `name`, and may have:
- `every`, to add to its service's limits or replace some of them
- `wear`, with factors for `dust` and `corrugation`, and the `crossing_km` that a river crossing adds
- `"mandatory": false`, so that it's advised but never holds the vehicle back

**A logbook** has the `vehicle`, its first `odometer` reading, and `entries` in order of `date`:

| `type` | Fields |
|-|-|
| `trip` | `km` and `hours`, and if they apply `place`, `dusty`, `corrugated` and `crossings`. Log each kind of terrain as its own trip, dated the day that it ends |
| `job` | `done`, and any part of that which was `left_undone`. Both list services or tasks |
| `reading` | `odometer`. Log it after the trips that it covers |
| `odometer_replaced` | `old_reading` and `new_reading` |

**A route** has the day that it `departs`, and `legs` with a trip's fields, ending at the workshop.

## The library

Only src/main.stet touches files or the clock. From another module in src/:

    schedule = files.read_schedule(schedule_json)                // or Schedule.new(services)
    vehicle = files.read_logbook(logbook_json).replay(schedule)  // or Vehicle.new, then record
    services = status.of_services(vehicle, today)
    plan = departure.plan(vehicle, files.read_route(route_json))

## What's proved, and what's tested

These are proved for all input that the library accepts:
- A task is due once any of its limits is reached, and overdue once any is passed.
- A job resets the tasks that it names, or that are inside the services that it names, except those
  left undone. It changes no other task, and nothing but a job takes wear off a task.
- No entry lowers the vehicle's distance, and what a new odometer shows makes no difference to it.
  Every km that the vehicle gains counts against every task that has a record.
- Rough terrain never counts for less than good road.
- A vehicle is cleared if and only if every mandatory task has a record and wouldn't be overdue at
  the end of any leg. The plan lists just the tasks that fail that test. Each mandatory one would
  last the route if it were done on the day of departure, unless the verdict says otherwise.
- An entry that's refused changes nothing.

These are only tested, by examples, and most also against a model that rereads the whole logbook:
the exact weight of each terrain, the due dates, a service's standing, turning a schedule's services
into tasks, the reason and the leg that a plan gives, and which input is accepted or refused. So are
reading the files and printing the reports. Ranges of numbers, and the order of a route's legs, are
checked at run time. A logbook of 220,000 entries with 200 tasks takes about half a second.
