# Notes

## Open questions
None.

## Rules that must always hold
1. A task falls due when the first of its limits is reached, and no later.
2. A job resets only the tasks that were actually completed. A major service includes the smaller
   ones, and what was left undone keeps all its wear.
3. Replacing an odometer never erases distance, from the vehicle or from any task.
4. A vehicle is cleared only if no mandatory task would become overdue anywhere along the route. If
   that depends on work on the road, the verdict says so.
5. The list of work is complete. Unless a mandatory task can't get round, logging the required work
   on the day of departure clears the vehicle. If each leg and its jobs are then logged as planned,
   no mandatory task is ever overdue, even on arriving at a stop.
6. Rough terrain never counts for less than good road.
7. An entry that makes no sense is refused, and changes nothing.
8. A task is never shown as done by a job dated before its `since`, unless that job names the task
   itself.
9. Every km that only an odometer shows adds its engine hours exactly once, to every task that has a
   record.
10. An optional task with no record never changes what the row of a service with other tasks says.
11. A job is planned only where it can be done, and no task could get round with fewer jobs on the
    road.
12. A route with no stops has no work on the road. Its plan lists just the tasks that wouldn't last
    it, and calls it too long just if a mandatory one wouldn't last even when done before departure.
13. The logbook accepts a plan's job to log just as it's printed, as its last entry. That job does
    every task that's required before departure, and never marks any other as done.
14. Where two legs share a place and date, the plan always says which it means.
15. While a task's km or hours left rest on unexplained km or missing hours, both reports say so.

## Other rules
- A task is *due* at its limit and *overdue* past it, so a route that uses up an interval exactly is
  cleared.
- A mandatory task that the logbook never shows as done has to be done before departure. A new
  vehicle's logbook should begin with a job that covers everything.
- Work at a stop is done at that leg's end, on its date, and resets only that task's km, hours and
  days, whatever its `since`. A task may arrive due, but never overdue. Planned work isn't a record.
- Each task is planned alone, at the last stop that can do it before it would be overdue, and again
  as often as needed.
- A task *can't get round* if it would be overdue somewhere even when done before departure and at
  every stop that can do it. It gets no jobs on the road, and so no spares. Only such a task has
  "even if done, overdue by", with the first leg on which it's overdue despite all that work.
- A task is listed before departure just if it has no record, is overdue at departure, can't be kept
  from going overdue by stops alone, or would need fewer jobs on the road if done that day. Its
  reason ignores stops. Its jobs on the road assume that it's done that day, even if it's optional.
- Jobs on the road go by leg, then in the schedule's order. Spares are totalled by name over those
  jobs only, optional ones included, in order of first need.
- A plan has a job to log just if its verdict is that the required work has to be done and logged.
  The job is dated the day of departure, and is the report's last section.
- A service is *whole* if all its tasks are required, and so are all those of the services that it
  includes at any depth. The job to log names each whole service that no other whole one includes,
  and each required task that those don't do. That includes a task whose `since` is after the day
  of departure, as in `["check", "winch"]`. Names go once each in the schedule's order, with a
  service before its own tasks.
- The job to log is printed on one line. In a name, `"` and `\` get a backslash before them, and
  every other character is printed as it is.
- Dust and corrugation multiply a trip's distance and engine hours. Where both apply their extras
  add up, so factors of 2 and 1.5 give 2.5, and not 3. A river crossing adds a fixed distance.
  Terrain never changes a limit in days.
- A service is due when the first of its own tasks is. An oil change that falls due makes the minor
  service due, and not the major one that includes it.
- A limit in km or hours is turned into a future date only along a planned route. Without one, the
  report gives the km and hours that are left.
- A job that's logged ahead of its day counts as done, in a plan that departs on or after that day.
- Entries on the same day count in the order that they're written. One that's dated before the entry
  above it is refused, and so is a report or a departure that's dated before the last entry.
- Between two readings, the distance is the greater of what the odometer shows and what the trips
  add up to. So trips on a dead odometer still count.
- Km that the odometer shows and no trip explains count on the day of the reading, and so do their
  hours. To keep them off a task that's about to be done, log a reading before the job. Log one too
  when a dead odometer is mended, or the trips that it missed will hide as many unlogged km.
- A trip that's logged twice, or after the reading that covers it, counts twice.
- A reading below the last one is refused. Log an odometer that rolls over as replaced.
- If a task is both done and left undone in one job, it's left undone. Leaving undone something
  that isn't in the job is refused, and so is a name that isn't in the schedule. A task
  can be left undone in a job for its service even before its `since`.
- Before a task's `since`, no service does it, not even one that it was moved from. To keep a moved
  task's record, name it in `done` of the last job that did it. An old job that lists it in
  `left_undone` is refused if the task is no longer part of that job, so take it out there.
- A `since` of `null` is the same as none. Anything else that isn't a date is refused.
- A plan takes the work to be done on the day of departure. Work that's done earlier has used some
  of its days, so the vehicle is only cleared by planning again once the job is logged with its true
  date. The heading of the job to log says to change it.
- Names match exactly, and no two services or tasks share one. They can't be blank or have control
  characters. Nor can a spare's name, which also matches exactly, but may repeat anywhere.
- A `stop` of `null` is the same as none, but `in_camp` and `spares` can't be `null`. A logbook's
  trip can't have a `stop`.
- A task can't drop one of its service's limits. A limit that's `null` is the same as one left out.
- A schedule is refused if it has no services, a service with no tasks of its own, a task with no
  limit, or a wear factor with no limit in km or hours to count against (km, for crossings).
- Limits are whole numbers from 1 to 10,000,000. Distances, hours and readings are 0 to 10,000,000
  and factors 1 to 1,000, with up to two decimal places. A trip has up to 10,000 crossings. A
  spare's count is a whole number from 1 to 1,000.
- An entry or a route is refused if it would take a task's wear past what can be counted, which is
  about 900 trillion km or hours. For this, a route's stops are ignored.
- Km that no trip explains are warned of for the tasks that they count against, so a job above the
  reading doesn't end the warning.
- The km and hours that a report shows as left are on good road, and are negative past the limit.
