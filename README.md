# Safari Vehicle Service Due

A library, with a small command, that replays a vehicle's trips and workshop jobs into due dates for
nested services, and says what must be done before it leaves on a long circuit.

## Running it

`stet build` writes the command to tmp/main. To see where each service and task stands (today, if
`--on` is left out), and what a route needs:

    tmp/main status examples/schedule.json examples/logbook.json --on 2027-01-07
    tmp/main plan examples/schedule.json examples/logbook.json examples/route.json

The second prints:

    Land Cruiser T 412 DKS, 2027-01-09 to 2027-01-30, 1,650 km
    NOT CLEARED until the required work is done and logged

    Required before departure:
      grease driveline   bush check  overdue by Mara River, 2027-01-24
      torque suspension  bush check  overdue by Mara River, 2027-01-24
      air filter         minor       overdue by Mara River, 2027-01-24
      axle oil           major       overdue by Mara River, 2027-01-24

    Advised:
      roof seals  major  overdue by Mara River, 2027-01-24

Add the job to the logbook, and run `plan` again to clear the vehicle. The command exits with 1 if
the vehicle isn't cleared, 2 for bad input, 3 if output was lost, and otherwise 0. It writes no files.

A plan ignores today's date. It answers for the dates in its route, which it prints, so an old route
file can clear a vehicle that's overdue today.

## The files

They're JSON, and examples/ has one of each. A field that isn't known is refused.

**A schedule** lists `services`, smallest first. Each has a `name`, its limits in `every` (any of
`km`, `hours` and `days`), the earlier services that it `includes`, and its own `tasks`. A task has
a `name`, and may have:
- `every`, to add to its service's limits or replace some of them
- `wear`, with factors for `dust` and `corrugation`, and the `crossing_km` that a river crossing adds
- `"mandatory": false`, so that it's advised but never holds the vehicle back
- `since`, the first day on which a service covers it, such as `"2027-01-07"`. A job before that day
  only does the task if it names the task itself. It's reported, and counts for clearance, on every
  day, even an earlier one

Old jobs are read against the schedule as it is now, and the program can't see a change that it
isn't told of. So give a task a `since` when you add it, or move it to another service. When you
make a service include another, put that one in `left_undone` of the earlier jobs that would now
cover it. Otherwise the work counts as done in them.

**A logbook** has the `vehicle`, its first `odometer` reading, and `entries` in order of `date`:

| `type` | Fields |
|-|-|
| `trip` | `km` and `hours`, and if they apply `place`, `dusty`, `corrugated` and `crossings`. Log each kind of terrain as its own trip, dated the day that it ends |
| `job` | `done`, and any part of that which was `left_undone`. Both list services or tasks |
| `reading` | `odometer`. Log it after the trips that it covers |
| `odometer_replaced` | `old_reading` and `new_reading` |

Km that a reading or an `old_reading` shows, and no trip explains, count on that entry's day as good
road, with one engine hour for each 25 km. That's a guess, and any dust, corrugation and crossings on
those km are still missed, so log the trips. Trips and legs keep the hours that they give, even 0.

**A route** has the day that it `departs`, and `legs` with a trip's fields, ending at the workshop.

## The library

It's the modules at the top of this folder, and touches no files and no clock. The command is in
src/. In your own Stet project, run `stet add DIR safari/service_due`, where DIR is this folder.
Then:

    import safari/service_due
    import safari/service_due/departure
    import safari/service_due/status

    schedule = service_due.read_schedule(schedule_json)                // or Schedule.new(services)
    vehicle = service_due.read_logbook(logbook_json).replay(schedule)  // or Vehicle.new and record
    services = status.of_services(vehicle, today)
    plan = departure.plan(vehicle, service_due.read_route(route_json))

test/library.sh has a whole program.

## What's proved, and what's tested

These are proved for all input, from the values that the files were read into up to the library's
answers:
- **The schedule.** Its tasks are just those that the foreman wrote, with their own factors, whether
  they're mandatory, their `since`, and their own limits or else their service's. A schedule is
  accepted if and only if it meets the rules in NOTES.md and each service includes only earlier ones.
- **Terrain.** Dust, corrugation and crossings add exactly the wear that NOTES.md gives. Rough
  terrain never counts for less than good road, or for less than the factor that was set for it.
- **Replay.** Every entry is recorded, once and in order, or else the first that's refused is named.
  An entry is refused only, and always, if it's out of order, has a name that's unknown or was left
  undone outside its job, runs the odometer backward, or makes a total too large to count. A refused
  entry changes nothing.
- **Jobs.** A job resets the tasks that it names, and from their `since` on, those that today's
  schedule puts inside the services that it names, except those left undone. It changes no other
  task, and nothing but a job takes wear off a task. No task is shown as done before its `since`,
  unless a job on the day that's shown names the task itself.
- **Odometers.** No entry lowers the vehicle's distance, no trip is lost from it, and what a new
  odometer shows makes no difference to it. Km that only an odometer shows count exactly once, as
  good road with exactly one engine hour for each 25 km, against every task that has a record.
- **Due dates.** A task is due once any of its limits is reached, and overdue once any is passed.
  Its due date is the day that its days run out, or that of the entry which took it to a limit in km
  or hours, whichever is first. The km, hours and days that are left are exact.
- **Services.** Each is reported with its own tasks, the worst of their standings and the earliest
  of their dates, or with no date if a mandatory one has no record. An optional task with no record
  is left out of both, and if that leaves no task, the service has no record and no date. A task or
  a service that has a record is shown as due or overdue if and only if its due date has come.
- **Clearance.** A vehicle is cleared if and only if every mandatory task has a record and wouldn't
  be overdue at the end of any leg. The plan lists just the tasks that fail that test, mandatory or
  not, each with the right reason and leg. If a cleared vehicle's legs are then logged as they were
  planned, no mandatory task is shown as overdue on the day that any of them ends.
- **The work is enough.** If the required work is logged by its tasks' names on the day of
  departure, with or without more, that job is accepted and the vehicle is cleared, unless the route
  was called too long.
- **Answers.** Any day from the last entry on gets a status, and any route that leaves then gets a
  plan. That, and the rule about the work, hold while each task's wear to the end of the route is
  under 900 trillion km and hours. Checking a schedule, replaying, status and plan never panic.

The proofs stop at the library's edge. In the command, one thing is proved: a plan's exit code is
chosen to be 0 if and only if the verdict is cleared. These are only tested:
- reading JSON into those values, including the names of the fields and their defaults
- that the command passes on the right files and day, and ends with the code that was chosen
- the printed reports, and which reason a refusal gives

These are checked at run time, as each value is made or read: the ranges of numbers, that a name
isn't blank and has no control characters, and that a route has legs, in order of date.

A claim can share the code's mistakes, so model.tests also compares statuses and plans with a
separate model that rereads the whole logbook. A logbook of 220,000 entries with 200 tasks takes
about half a second.
