# Notes

## Open questions
SPEC.md is a short brief, so each of these is a guess that the foreman should confirm.

- **Is a task that lands exactly on its limit overdue?** No. It's *due* at its limit and *overdue*
  past it, so a route that uses up an interval exactly is cleared.
- **What of a task that the logbook never shows as done?** Nothing is known about it, so it has to
  be done before departure. A new vehicle's logbook should begin with a job that covers everything.
- **What if a route is longer than a task's whole interval?** The vehicle can't be cleared for it,
  since work in the bush isn't planned. Split the route at a workshop.
- **How does terrain count?** Dust and corrugation multiply a trip's distance and engine hours.
  Where both apply their extras add up, so factors of 2 and 1.5 give 2.5, and not 3. A river
  crossing adds a fixed distance. Terrain never changes a limit in days.
- **When is a major service due?** When the first of its own tasks is. An oil change that falls due
  makes the minor service due, and not the major one that includes it.
- **Should a limit in km or hours be turned into a future date?** Only along a planned route.
  Without one there's nothing to go on, so the report gives the km and hours that are left.

## Rules that must always hold
1. A task falls due when the first of its limits is reached, and no later.
2. A job resets only the tasks that were actually completed. A major service includes the smaller
   ones, and what was left undone keeps all its wear.
3. Replacing an odometer never erases distance, from the vehicle or from any task.
4. A vehicle is cleared only if no mandatory task would become overdue anywhere along the route.
5. The list of work is complete: once it's done the vehicle is cleared, unless the plan said that
   the route is too long.
6. Rough terrain never counts for less than good road.
7. An entry that makes no sense is refused, and changes nothing.
