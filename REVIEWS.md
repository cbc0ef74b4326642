# Reviews

## 2027-01-07, of 68d8301

**No bug found.**

### What was tried
- 12,000 random schedules, logbooks and routes through the built command, with many ties at limits,
  nested services, `since`, optional tasks, replaced odometers and stops. Every status and plan
  matched a separate model, written for this review, that tries every choice of stops. Each of the
  6,390 jobs to log was pasted back. It cleared the vehicle, with the same jobs on the road.
- Odd files: repeated, misspelled and null fields, exponents, numbers out of range, a byte-order
  mark, and files that were cut short, doubled, swapped, linked or piped. Each was read rightly or
  refused with 2. A full disk gave 3.
- Names with quotes, backslashes, emoji and invisible characters, which paste back or are refused
  in the schedule. Places with control characters, the years 0000 and 9999, and several time zones.
- The library from another project: a refused job, the same job twice, and routes and logbooks
  written to JSON and read back.
- Size: 100,000 nested services, 100,000 entries with 200 tasks, and 300,000 legs each took under a
  second. Wear just under what can be counted is reported, and just over it is refused. One job
  that names 100,000 tasks took 25 s (0.13 s for 10,000), but no workshop has such a schedule.

### For the owner to decide
These all follow the ticket, README.md or NOTES.md, so they aren't counted as bugs. The first five
can clear a vehicle that should stay. In each, `check` is a service with one task.

1. **The pasted job says that the work was done on the day of departure, even if it was earlier.**
   `check` lasts 21 days, and a route runs from 2027-01-09 to 2027-01-30. Do the work on the 7th,
   paste the line and plan again: `CLEARED`, though the task is overdue for the last two days. With
   the true date it's `NOT CLEARED`. NOTES.md relies on planning again to catch early work, which
   it can't if the date is left as printed. Until the 9th, `status` for today is also refused, and
   so is a trip on the 8th that's added after the job. Should the report say to correct the date?
2. **Trips that an odometer hasn't shown hide as many unlogged km, even after a later job.** `check`
   lasts 1,000 km, and the odometer starts at 0. Log a reading of 600, then the 600 km trip that it
   covered, a `check`, and a reading of 1,200. A 900 km route is `CLEARED`, though it ends 1,500 km
   after the job. With the trip above its reading it's `NOT CLEARED`. NOTES.md says that such a trip
   counts twice, which sounds safe. A dead odometer that's mended with no reading does the same.
   Should a reading that's well short of the trips be pointed out?
3. **A task that's added without a `since` counts as done in old jobs.** Add `winch` to `check` after
   a `check` was logged. The plan is `CLEARED`, though nobody has done the winch.
4. **An old route clears a vehicle that's overdue today.** `check` lasts 21 days and was last done on
   2026-06-01. On 2027-01-07, a route for 2026-06-02 to 2026-06-10 gives `CLEARED` and exit 0. Only
   the dates in the heading show it.
5. **Unlogged km count as good road, and no report says that there were any.** `check` lasts 1,000 km
   with a dust factor of 2. After 600 km that only a reading shows, a 100 km route is `CLEARED`. If
   those km were dusty, the task is overdue already.
6. **A task holds the vehicle back long before its `since`.** A mandatory `winch` with a `since` of
   2028-01-01 is required for a route in January 2027. The job to log is then `["check", "winch"]`
   if the rest of `check` is required too, which is the open question in NOTES.md.
