# Reviews

## 2027-01-07, of 68d8301

**No bug found.**

### What was tried
- 12,000 random schedules, logbooks and routes through the built command, with many ties at limits,
  nested services, `since`, optional tasks, replaced odometers and stops. Every status and plan
  matched a separate model, written for this review, that tries every choice of stops. Each of the
  6,390 jobs to log was pasted back. It cleared the vehicle, with the same jobs on the road.
- Odd files: repeated, misspelled and null fields, exponents, numbers out of range, a byte-order
  mark, and files that were cut short, doubled, swapped, linked or piped. Each was read rightly or
  refused with 2. A full disk gave 3.
- Names with quotes, backslashes, emoji and invisible characters, which paste back or are refused
  in the schedule. Places with control characters, the years 0000 and 9999, and several time zones.
- The library from another project: a refused job, the same job twice, and routes and logbooks
  written to JSON and read back.
- Size: 100,000 nested services, 100,000 entries with 200 tasks, and 300,000 legs each took under a
  second. Wear just under what can be counted is reported, and just over it is refused. One job
  that names 100,000 tasks took 25 s (0.13 s for 10,000), but no workshop has such a schedule.

### For the owner to decide
These all follow the ticket, README.md or NOTES.md, so they aren't counted as bugs. The first five
can clear a vehicle that should stay. In each, `check` is a service with one task.

1. **The pasted job says that the work was done on the day of departure, even if it was earlier.**
   `check` lasts 21 days, and a route runs from 2027-01-09 to 2027-01-30. Do the work on the 7th,
   paste the line and plan again: `CLEARED`, though the task is overdue for the last two days. With
   the true date it's `NOT CLEARED`. NOTES.md relies on planning again to catch early work, which
   it can't if the date is left as printed. Until the 9th, `status` for today is also refused, and
   so is a trip on the 8th that's added after the job. Should the report say to correct the date?
2. **Trips that an odometer hasn't shown hide as many unlogged km, even after a later job.** `check`
   lasts 1,000 km, and the odometer starts at 0. Log a reading of 600, then the 600 km trip that it
   covered, a `check`, and a reading of 1,200. A 900 km route is `CLEARED`, though it ends 1,500 km
   after the job. With the trip above its reading it's `NOT CLEARED`. NOTES.md says that such a trip
   counts twice, which sounds safe. A dead odometer that's mended with no reading does the same.
   Should a reading that's well short of the trips be pointed out?
3. **A task that's added without a `since` counts as done in old jobs.** Add `winch` to `check` after
   a `check` was logged. The plan is `CLEARED`, though nobody has done the winch.
4. **An old route clears a vehicle that's overdue today.** `check` lasts 21 days and was last done on
   2026-06-01. On 2027-01-07, a route for 2026-06-02 to 2026-06-10 gives `CLEARED` and exit 0. Only
   the dates in the heading show it.
5. **Unlogged km count as good road, and no report says that there were any.** `check` lasts 1,000 km
   with a dust factor of 2. After 600 km that only a reading shows, a 100 km route is `CLEARED`. If
   those km were dusty, the task is overdue already.
6. **A task holds the vehicle back long before its `since`.** A mandatory `winch` with a `since` of
   2028-01-01 is required for a route in January 2027. The job to log is then `["check", "winch"]`
   if the rest of `check` is required too, which is the open question in NOTES.md.

## 2027-01-07, second review, of 1c3fbb8

**No bug found.** This review looked where the one above didn't.

### What was tried
- 1,000 vehicles, each with six routes planned in turn, going by the printed reports alone. On the
  4,619 routes that weren't too long, the job to log was pasted, and each leg and its jobs were
  logged. No mandatory task was overdue on arrival, and the spares used were those that were listed.
- The same 6,000 plans with one thing changed. Moving every date, splitting trips in two, adding
  true readings and new odometers, and shuffling a service's tasks made no other difference. An
  extra trip in the logbook never cleared a vehicle.
- About 120 odd values, most in a route's legs and a logbook's entries: escaped and repeated field
  names, `type` written last, numbers in quotes or with too many places, impossible dates, and lists
  200,000 deep. Each was read rightly or refused with 2. So were UTF-16, Latin-1 and CRLF files.
- Odd arguments and file names, a closed output, and a terminal, which gets just what a pipe does.
- The two tickets before this one, read against the code, and all the given cases. Only the three
  old cases that this ticket replaces differ, by their job to log.
- The library from another project: a schedule written to JSON and read back, a copied vehicle, and
  a limit of 10,000,000 days.
- Size: 20,000 jobs that each name 300 tasks took 3 s. 2,000 services that each include all the
  earlier ones took 0.3 s, and so did 2,000 stops with 300 tasks and 6,000 kinds of spare.

### For the owner to decide
These follow a ticket, README.md or NOTES.md, so they aren't counted as bugs. The numbers go on from
the list above. 7 and 8 are new, and 9 and 10 are gaps that README.md names and an earlier ticket
accepted. In each, `check` is a service with one task.

7. **The plan doesn't say which stop it means, if two have the same place and date.** That happens
   when a vehicle reaches camp and goes out again that day. `check` lasts 1,000 km, can be done in
   camp, and was done on the day of departure. The legs are 900 km to a camp at Ndutu on 2027-01-10,
   90 km back to that camp on the same day, and 950 km home. The plan is cleared, with one job at
   `Ndutu, 2027-01-10`, and means the second stop. Swap the 900 and the 950, and the report is the
   same to the letter, but means the first. A driver who picks the wrong one goes 40 km overdue.
   Should such a row give the leg's number too, as it does for a leg with no place?
8. **A longer route can be cleared where a shorter one isn't.** `check` lasts 1,000 km, can be done
   in camp, and has used 500. A route of 400 km to a camp and 400 km home is `NOT CLEARED`, since
   doing it first saves the job in camp. Make the second leg 700 km, and it's `CLEARED, provided
   that the work on the road is done`. Adding a garage can likewise hold back a vehicle that was
   cleared. Nothing goes overdue, but the reason that's given, `overdue by leg 2`, doesn't tell the
   foreman that the camp would have been enough. Should it?
9. **Too few engine hours clear a vehicle, with no warning.** `check` lasts 100 hours. After 3,000 km
   that only a reading shows, it's overdue. Log those km as a trip with `"hours": 0`, as someone who
   doesn't know the hours might, and it's `CLEARED`. So is a 3,000 km route with 0 hours. The guess
   of 25 km an hour can be short too: after 1,500 unlogged km, a 4 hour route is `CLEARED`, though
   at a game drive's 12 km an hour the task is overdue already. Should km in no hours be pointed out?
10. **Rearranging the schedule rewrites old jobs,** as in 3. `check` lasts 1,000 km. Log it, a 900 km
    trip, and a `major` that doesn't include it. A 500 km route is `NOT CLEARED`. Make `major`
    include `check`, and the same logbook and route are `CLEARED`. Moving a task into `major`
    with no `since` does the same.

## What the owner decided

The reports now point out 1, 5, 7 and the 0 hours in 9, as README.md describes. The other gaps stay
as they are, and the job to log in 6 stays `["check", "winch"]`.
