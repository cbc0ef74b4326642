// The reports that the foreman reads.

import time { Date }
import unicode
import service_due/departure { Plan, RoadJob, Route, Verdict, Work }
import service_due/odometer { Distance }
import service_due/status { ServiceStatus, TaskStatus }
import service_due/task { Standing, Task }
import service_due/vehicle { Job }
import service_due/warnings { Warnings }
import service_due/wear { Hundredths, Trip }

table label(standing: Standing) -> Str {
  :ok        => "ok"
  :due       => "DUE"
  :overdue   => "OVERDUE"
  :no_record => "NO RECORD"
}

pub fn status_of(
  name: Str,
  distance: Distance,
  on: Date,
  services: [ServiceStatus],
  warnings: Warnings,
) -> Text {
  var rows: List<List<Text>> = [
    ["", "standing", "due on", "last done", "km left", "hours left", "days left"],
  ]
  for service in services {
    rows.push([service.name, label(service.standing), date_cell(service.due_on)])
    for task in service.tasks { rows.push(task_row(task)) }
  }

  "{name} on {on}, with {number<Hundredths>(distance)} km in all\n\n"
    + unicode.format_table(rows, [:left, :left, :left, :left, :right, :right, :right])
    + warning_section(warnings)
}

fn warning_section(warnings: Warnings) -> Text {
  figures = [
    ("km that no trip explains, counted as good road", warnings.unexplained_km),
    ("km of trips with no engine hours", warnings.trip_km_without_hours),
    ("km of this route with no engine hours", warnings.route_km_without_hours),
  ]
  shown = figures.filter(((_, km)) => km > 0)
  section("Warnings", shown.map(((what, km)) => ["  {what}: {number<Hundredths>(km)}"]))
}

fn task_row(line: TaskStatus) -> List<Text> {
  [
    "  {task_name(line.task)}",
    label(line.standing),
    date_cell(line.due_on),
    date_cell(line.done_on),
    line.margin?.km.map(km => number(km)) else "-",
    line.margin?.hours.map(hours => number(hours)) else "-",
    line.margin?.days.map(days => days.with_commas()) else "-",
  ]
}

fn task_name(task: Task) -> Text {
  if task.is_mandatory { task.name } else { "{task.name} (optional)" }
}

table verdict_line(verdict: Verdict) -> Str {
  :cleared                => "CLEARED"
  :cleared_with_road_work => "CLEARED, provided that the work on the road is done"
  :work_needed            => "NOT CLEARED until the required work is done and logged"
  :route_too_long         => "NOT CLEARED, and no work beforehand is enough for this route"
}

pub fn plan_for(name: Str, route: Route, plan: Plan) -> Text {
  km = route.legs.sum(leg => Hundredths(leg.trip.km))
  back = route.legs[route.legs.size - 1].trip.date
  required = plan.work.filter(work => work.task.is_mandatory)
  advised = plan.work.filter(work => not work.task.is_mandatory)
  legs = leg_names(route)
  "{name}, {route.departs} to {back}, {number(km)} km\n{verdict_line(plan.verdict)}\n"
    + warning_section(plan.warnings)
    + section("Required before departure", required.map(work => work_row(work, legs)))
    + section("Advised", advised.map(work => work_row(work, legs)))
    + section("On the road", plan.on_the_road.map(job => job_row(job, legs)))
    + section("Spares to load", plan.spares().map((spare, total) => spare_row(spare, total)))
    + (plan.job_to_log.map(job => log_section(job)) else "")
}

// The job is dated the day of departure, which would give earlier work days that it doesn't have.
fn log_section(job: Job) -> Text {
  "\nLog when done, changing the date if the work was done earlier:\n  {entry_line(job)}\n"
}

fn entry_line(job: Job) -> Text {
  done = job.done.map(name => quoted(name)).join(", ")
  `{"type": "job", "date": ` + quoted("{job.date}") + `, "done": [` + done + "]}"
}

// A name has no control characters, so these are the only two that JSON needs escaped.
fn quoted(text: Str) -> Text { `"` + text.replace(`\`, `\\`).replace(`"`, `\"`) + `"` }

fn section(title: Str, rows: [List<Text>]) -> Text {
  if rows.is_empty() { "" } else { "\n{title}:\n" + unicode.format_table(rows, []) }
}

fn work_row(work: Work, legs: [Text]) -> List<Text> {
  ["  {work.task.name}", work.task.service, reason(work, legs)]
}

fn job_row(job: RoadJob, legs: [Text]) -> List<Text> { ["  {legs[job.leg]}", task_name(job.task)] }

fn spare_row(name: Str, total: Int) -> List<Text> { ["  {name}", total.with_commas()] }

fn reason(work: Work, legs: [Text]) -> Text {
  cause: Text = match work.cause {
    :no_record => "no record of it being done"
    :overdue_already => "overdue at departure"
    :overdue_on(leg) => "overdue by {legs[leg]}"
  }

  leg = work.overdue_anyway_on else return cause
  "{cause}; even if done, overdue by {legs[leg]}"
}

// What the report calls each leg, with its number if the place and date don't single it out.
fn leg_names(route: Route) -> List<Text> {
  var arrivals = Map<(Text, Date), Int>()
  for leg in route.legs { arrivals.increment((leg.trip.place, leg.trip.date)) }

  List.filled_by(route.legs.size, i => {
    Trip { place, date, .. } = route.legs[i].trip
    if place.is_empty() { return "leg {i + 1}, {date}" }
    if arrivals.get((place, date)) == 1 {
      "{place}, {date}"
    } else {
      "{place} (leg {i + 1}), {date}"
    }
  })
}

fn date_cell(date: Date?) -> Text { date.map(known => "{known}") else "-" }

fn number<D: Decimal>(value: D) -> Text { value.text().without_trailing_zeros().with_commas() }
