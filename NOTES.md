# Notes

## Rules that must always hold
1. A task falls due when the first of its limits is reached, and no later.
2. A job resets only the tasks that were actually completed, and what was left undone keeps all its
   wear. A major service includes the smaller ones, but before a task's `since` only a job that
   names the task itself does it.
3. Replacing an odometer never erases distance, from the vehicle or from any task. Every km that no
   trip explains adds its engine hours exactly once, to every task that has a record.
4. Rough terrain never counts for less than good road.
5. An entry that makes no sense is refused, and changes nothing.
6. A vehicle is cleared only if no mandatory task would become overdue anywhere along the route. If
   that depends on work on the road, the verdict says so.
7. The list of work is complete, unless a mandatory task can't get round. The logbook accepts the
   job to log just as it's printed, as its last entry. That job does every required task and no
   other, and clears the vehicle. If each leg and its jobs are then logged as planned, no mandatory
   task is ever overdue, even on arriving at a stop.
8. A job is planned only where it can be done, and no task could get round with fewer jobs on the
   road.
9. An optional task with no record never changes what the row of a service with other tasks says.
10. Where two legs share a place and date, the plan always says which it means.
11. While a task's km or hours left rest on unexplained km or missing hours, both reports say so.

## Other rules

### The files
- Names match exactly, and no two services or tasks share one. They can't be blank or have control
  characters. Nor can a spare's name, which also matches exactly, but may repeat anywhere.
- A limit, a `since` or a `stop` that's `null` is the same as one left out, so a task can't drop one
  of its service's limits. `in_camp` and `spares` can't be `null`.
- A schedule is refused if it has no services, a service with no tasks of its own, a task with no
  limit, or a wear factor with no limit in km or hours to count against (km, for crossings).
- Limits are whole numbers from 1 to 10,000,000. Distances, hours and readings are 0 to 10,000,000
  and factors 1 to 1,000, with up to two decimal places. A trip has up to 10,000 crossings. A
  spare's count is a whole number from 1 to 1,000.

### The logbook
- Entries on the same day count in the order that they're written, and one that's written twice
  counts twice.
- A status or a departure that's dated before the last entry is refused. A job that's logged ahead
  of its day counts as done from that day on.
- Dust and corrugation multiply a trip's distance and engine hours. Where both apply their extras
  add up, so factors of 2 and 1.5 give 2.5, and not 3. A river crossing adds a fixed distance.
  Terrain never changes a limit in days.
- An odometer that rolls over has to be logged as replaced.
- A task can be left undone in a job for its service even before its `since`.
- Before a task's `since`, not even a service that it was moved from does it. To keep a moved task's
  record, name it in `done` of the last job that did it. An old job that lists it in `left_undone`
  is refused if the task is no longer part of that job, so take it out there.

### The reports
- A status never turns a limit in km or hours into a future date. It gives the km and hours that are
  left.
- Km that no trip explains are warned of for the tasks that they count against, so a job above the
  reading doesn't end the warning.
- Work at a stop is done at that leg's end, on its date, and resets only that task's km, hours and
  days, whatever its `since`.
- A route's stops are ignored in the reason that's given for work before departure, and in judging
  whether its wear is too large to count.
- Only a task that can't get round has "even if done, overdue by", with the first leg on which it's
  overdue despite all the work that could be done.
- The jobs at one stop go in the schedule's order. Spares are totalled by name over the jobs on the
  road only, optional ones included, in order of first need.
- A service is *whole* if all its tasks are required, and so are all those of the services that it
  includes at any depth. The job to log names each whole service that no other whole one includes,
  and each required task that those don't do. That includes a task whose `since` is after the day
  of departure, as in `["check", "winch"]`. Names go once each in the schedule's order, with a
  service before its own tasks.
- The job to log is the report's last section, and is printed on one line. In a name, `"` and `\`
  get a backslash before them, and every other character is printed as it is.
