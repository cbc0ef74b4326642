# Safari Vehicle Service Due

This program tells a workshop's foreman what must be done to a vehicle before it leaves on a long
circuit, what the driver must do at stops on the way, and which spares to load. It works that out
from three files, which are the service schedule, the vehicle's logbook and the planned route. It's
a small command, and a library that other Stet programs can use.

## Clearing a vehicle

Run `stet build` once, which writes the command to tmp/main. Then plan the route:

    $ tmp/main plan examples/schedule.json examples/logbook.json examples/route.json
    Land Cruiser T 412 DKS, 2027-01-09 to 2027-01-30, 1,650 km
    NOT CLEARED until the required work is done and logged

    Warnings:
      km that no trip explains, counted as good road: 4,560

    Required before departure:
      grease driveline   bush check  overdue by Mara River, 2027-01-24
      torque suspension  bush check  overdue by Mara River, 2027-01-24
      air filter         minor       overdue by Mara River, 2027-01-24
      axle oil           major       overdue by Mara River, 2027-01-24

    Advised:
      roof seals  major  overdue by Mara River, 2027-01-24

    Log when done, changing the date if the work was done earlier:
      {"type": "job", "date": "2027-01-09", "done": ["bush check", "air filter", "axle oil"]}

When the work is done, paste that last line at the end of the logbook's `entries`, after a comma. If
the work was done before the day of departure, give its true date and put it in order of date, since
a task's days count from then. examples/logbook_with_job.json has the line pasted in. Always plan
again, because only that clears the vehicle:

    $ tmp/main plan examples/schedule.json examples/logbook_with_job.json examples/route.json
    Land Cruiser T 412 DKS, 2027-01-09 to 2027-01-30, 1,650 km
    CLEARED

    Warnings:
      km that no trip explains, counted as good road: 4,560

    Advised:
      roof seals  major  overdue by Mara River, 2027-01-24

If the route has stops at camps or garages, the plan also says what the driver does at each:

    $ tmp/main plan examples/schedule.json examples/logbook_with_job.json examples/route_with_stops.json
    Land Cruiser T 412 DKS, 2027-01-09 to 2027-01-30, 2,510 km
    CLEARED, provided that the work on the road is done

    Warnings:
      km that no trip explains, counted as good road: 4,560

    Advised:
      roof seals  major  overdue by Kogatende, 2027-01-25

    On the road:
      Seronera, 2027-01-19   grease driveline
      Kogatende, 2027-01-25  torque suspension
      Kogatende, 2027-01-25  air filter

    Spares to load:
      grease cartridge  2
      filter element    1

Those jobs assume that all the work listed before departure is done that day, even what's only
advised. Planned work isn't a record, so log each job after its leg, by the task's own name.

To see where each service and task stands, ask for a status. Without `--on`, it's for today.

    tmp/main status examples/schedule.json examples/logbook.json --on 2027-01-07

## The files

They're JSON, and examples/ has each kind. A field that isn't known is refused. NOTES.md has the
finer rules, such as the range of each number.

**A schedule** lists `services`, smallest first. Each has a `name`, its limits in `every` (any of
`km`, `hours` and `days`), the earlier services that it `includes`, and its own `tasks`. A task has
a `name`, and may have these fields:

| Field | What it means |
|-|-|
| `every` | These limits add to its service's, or replace some of them. |
| `wear` | Its factors for `dust` and `corrugation` multiply km and hours, and each river crossing adds its `crossing_km`. |
| `mandatory` | If it's `false`, the task is only advised, and never holds the vehicle back. |
| `since` | This date is the first on which a service covers the task. An earlier job only does the task if it names the task itself. |
| `in_camp` | If it's `true`, a camp can do the task. A garage can do any task. |
| `spares` | These are used each time it's done, as in `[{"name": "grease cartridge", "count": 2}]`. |

**A logbook** has the `vehicle`, its first `odometer` reading, and `entries` in order of `date`:

| `type` | Fields |
|-|-|
| `trip` | `km` and `hours`, and if they apply `place`, `dusty`, `corrugated` and `crossings`. Log each kind of terrain as its own trip, dated the day that it ends |
| `job` | `done`, and any part of that which was `left_undone`. Both list services or tasks |
| `reading` | `odometer`. Log it after the trips that it covers |
| `odometer_replaced` | `old_reading` and `new_reading` |

A mandatory task that the logbook never shows as done is required before departure, so begin a new
vehicle's logbook with a job that covers everything.

Km that a reading or an `old_reading` shows, and no trip explains, are *unexplained*. They count on
that entry's day as good road, with one engine hour for each 25 km. To keep them off a task that's
about to be done, log a reading before the job.

**A route** has the day that it `departs`, and `legs` with a trip's fields, ending at the workshop.
A leg may also have a `stop` at its end, which is `"camp"` or `"garage"`.

## Reading the reports

A task is *due* at the first of its limits and *overdue* past it, so a route that uses up an
interval exactly is cleared. A service goes by its own tasks, so an oil change that falls due makes
the minor service due, and not the major one that includes it. The km and hours that a status shows
as left are on good road, and are negative past the limit.

A plan's verdict is the first of these that applies. Optional tasks never change it.

| When | The report | The library | Exit |
|-|-|-|-|
| A mandatory task can't get round, even if it's done first and at every stop that can do it | `NOT CLEARED, and no work beforehand is enough for this route` | `route_too_long` | 1 |
| Work is required before departure | `NOT CLEARED until the required work is done and logged` | `work_needed` | 1 |
| A mandatory task has a job on the road | `CLEARED, provided that the work on the road is done` | `cleared_with_road_work` | 0 |
| Otherwise | `CLEARED` | `cleared` | 0 |

A status exits with 0. Bad input gives 2, and lost output 3. The command writes no files.

Only the second verdict has a job to log. That job has just the required work, and names a service
in place of its tasks if all of them are required. A task whose `since` is after the day of
departure is named as well. If you change the job's date to before a task's `since`, name that task
too.

A leg that has the same place and date as any other is named with its number, in jobs and in
reasons, as in `Ndutu (leg 2), 2027-01-14`. Places match exactly, so spell each one the same way
throughout. A leg with no place is `leg 2, 2027-01-14`.

When what a task has left rests on a guess, a status ends with warnings, and a plan begins with
them. They never change a verdict or an exit code. Their km ignore terrain, and a figure of 0 is
left out.

| The warning | Its figure |
|-|-|
| `km that no trip explains, counted as good road` | The most unexplained km of any one task with a limit in km or hours, since it was last done. Log the missing trips above the reading. |
| `km of trips with no engine hours` | The most km of trips with exactly 0 hours, of any one task with a limit in hours, since it was last done. They used none of its hours, so fill those in. |
| `km of this route with no engine hours` | The km of all the legs with exactly 0 hours. It's only in a plan, and only if some task has a limit in hours. |

For the first two, optional tasks count and tasks with no record don't. A plan has the same figures
as a status, whatever work it lists.

## Limits to know about

- **A plan ignores today's date.** It answers for the dates in its route, which it prints, so an old
  route file can clear a vehicle that's overdue today.
- **Old jobs are read against today's schedule.** So give a task a `since` when you add it, or move
  it to another service. When you make a service include another, put that one in `left_undone` of
  the earlier jobs that would now cover it. Otherwise the work counts as done in them.
- **A task counts for clearance before its `since`.** It's reported on every day, so a mandatory
  task that's added for next year holds the vehicle back now, until a job names it.
- **Unexplained km are a guess, and too few hours go unseen.** If those km were rough or slow, a
  task has less left than is shown. A trip keeps the hours that it gives, and only 0 gets a warning,
  so 1 hour for 3,000 km doesn't.
- **A trip that's logged below its reading counts twice, and can hide later km.** As many
  unexplained km then go unseen at the next reading, even after a job. Trips on a dead odometer hide
  km in the same way if it's mended with no reading, so log one then.
- **The workshop comes first where that saves a job on the road.** So a short route can be held back
  where a longer one is cleared. Say that a task lasts 1,000 km, has used 500, and can be done at a
  camp 400 km out. With 400 km more to go, it's required before departure, which saves the job in
  camp. With 700 km more, that job is needed anyway, so the vehicle is cleared.

## The library

The library is the modules at the top of this folder, with their parts in departure/. It touches no
files and no clock. The command is in src/. In your own Stet project, run
`stet add DIR safari/service_due`, where DIR is this folder. Then you can write:

    import safari/service_due
    import safari/service_due/departure
    import safari/service_due/status
    import safari/service_due/warnings

    schedule = service_due.read_schedule(schedule_json)                // or Schedule.new(services)
    vehicle = service_due.read_logbook(logbook_json).replay(schedule)  // or Vehicle.new and record
    services = status.of_services(vehicle, today)
    guesses = warnings.of_vehicle(vehicle)
    plan = departure.plan(vehicle, service_due.read_route(route_json))

A plan has its `verdict`, the `work` before departure, the jobs `on_the_road` and their `spares()`.
Its `job_to_log` is a `Job` to pass to `vehicle.record(:job(job))`, or none unless the verdict is
`work_needed`. `plan.verdict.is_cleared()` is true for both verdicts that let the vehicle leave.
Each of a route's legs is a `Leg { trip, stop }`. test/library.sh has a whole program.

`warnings.of_vehicle` and a plan's `warnings` give the three figures, as `unexplained_km`,
`trip_km_without_hours` and `route_km_without_hours`. The last is 0 except in a plan.

## What's proved, and what's tested

The compiler proves the rules below of the library, for all input, once the files have been read.
They take the logbook at its word, so a wrong date or a missing trip can still clear a vehicle that
should stay. `stet prove` checks the proofs, and `stet test --scripts` runs the tests.
- **The schedule.** Its tasks are just those that the foreman wrote, with their own factors, whether
  they're mandatory, their `since`, `in_camp` and `spares`, and their own limits or else their
  service's. A schedule is accepted if and only if it meets the rules in NOTES.md and each service
  includes only earlier ones.
- **Terrain.** Dust, corrugation and crossings add exactly the wear that NOTES.md gives. Rough
  terrain never counts for less than good road, or for less than the factor that was set for it.
- **Replay.** Every entry is recorded, once and in order, or else the first that's refused is named.
  An entry is refused if and only if it's out of order, has an unknown name, leaves undone something
  that isn't in its job, runs the odometer backward, or makes a total too large to count. A refused
  entry changes nothing.
- **Jobs.** A job resets the tasks that it names, and from their `since` on, those that today's
  schedule puts inside the services that it names, except those left undone. It changes no other
  task, and nothing but a job takes wear off a task. No task is shown as done before its `since`,
  unless a job on the day that's shown names the task itself.
- **Odometers.** No entry lowers the vehicle's distance, no trip is lost from it, and a new
  odometer's first reading makes no difference to it. If a reading has risen by more than the trips
  logged since the last one, the extra km count once against every task that has a record, as good
  road with one engine hour for each 25 km. Only those totals are compared.
- **Due dates.** A task is due once any of its limits is reached, and overdue once any is passed.
  Its due date is the day that its days run out, or that of the entry which took it to a limit in km
  or hours, whichever is first. The km, hours and days that are left are exact.
- **Services.** Each is reported with its own tasks, the worst of their standings and the earliest
  of their dates, or with no date if a mandatory one has no record. An optional task with no record
  is left out of both, and if that leaves no task, the service has no record and no date. A task or
  a service that has a record is shown as due or overdue if and only if its due date has come.
- **Work before departure.** The plan lists a task, mandatory or not, if and only if it has no
  record, is overdue, can't be kept from going overdue by stops alone, or would need fewer jobs on
  the road if done that day. The reason that's given, and any leg in it, are right.
- **Clearance.** The vehicle is *cleared*, perhaps with work on the road, if and only if no
  mandatory task is listed before departure. It gets a plain `CLEARED` if and only if every
  mandatory task has a record and, with no work at all, wouldn't be overdue at the end of any leg.
  The route is called too long if and only if a mandatory task *can't get round*, which means that
  it would be overdue even if done before departure and at every stop that can do it.
- **Jobs on the road.** Each task's jobs are at the last stop that can do it before it would be
  overdue, and one that can't get round has none. The plan has just those jobs, in order of leg. No
  job is planned where it can't be done, and no other choice of stops gets a task round with fewer,
  whether or not it's done before departure. Each spare's total is just what those jobs use.
- **No stops.** A route with no stops has no jobs on the road, and its plan lists just the tasks
  that have no record or would be overdue at the end of a leg.
- **The work is enough,** unless the route is called too long. A job on the day of departure that
  names each required task is accepted and clears the vehicle, even if it does more. Log just the
  required work, and then each leg and its jobs as planned, by the tasks' own names, and no
  mandatory task is shown as overdue on arriving at the end of any leg.
- **The job to log.** A plan has one if and only if its verdict is `work_needed`. It's dated the day
  of departure, and is accepted as the next entry. It resets every required task, whatever its
  `since`, leaves every other task as it was, and clears the vehicle.
- **Warnings.** Each task with a record keeps count of just the km that no trip explains, and just
  those of trips with 0 hours, since it was last done. The first two figures are the most of those
  among the tasks described above, and a plan has the same two. Its third is exactly as described.
- **Answers.** Any day from the last entry on gets a status, and any route that leaves on such a day
  gets a plan. Checking a schedule, replaying, status and plan never panic.

Two limits are far beyond any vehicle. A route may be refused if it takes a task's wear past 900
trillion km or hours, and adding up the spares would overflow past 9 quintillion of one kind.

The proofs stop at the library's edge. In the command, one thing is proved: a plan's exit code is
chosen to be 0 if and only if the verdict is one of the two that clear. These are only tested:
- reading JSON into those values, including the names of the fields and their defaults
- that the command passes on the right files and day, and ends with the code that was chosen
- that the work before departure lists each task once, in the schedule's order
- the order of the jobs at one stop, and of the spares
- which services the job to log names in place of their tasks, and that its names come once each, in
  the schedule's order
- the printed reports, including their warnings and the names that tell legs apart
- that the job to log reads back as it's printed, and which reason a refusal gives
- that the plans above are what their commands print

These are checked at run time, as each value is made or read: the ranges of numbers, that a name
isn't blank and has no control characters, and that a route has legs, in order of date.

A claim can share the code's mistakes, so model.tests also compares statuses and plans with a
separate model that rereads the whole logbook, and tries every choice of stops. A logbook of 220,000
entries with 200 tasks takes about half a second, and a plan with 1,200,000 jobs on the road takes
under a second.
