// The reports that the foreman reads.

import time { Date }
import unicode
import ./odometer { Distance }
import ./status { ServiceStatus, TaskStatus }
import ./task { Standing }
import ./wear { Hundredths }

table label(standing: Standing) -> Str {
  :ok        => "ok"
  :due       => "DUE"
  :overdue   => "OVERDUE"
  :no_record => "NO RECORD"
}

pub fn status_of(name: Str, distance: Distance, on: Date, services: [ServiceStatus]) -> Text {
  var rows: List<List<Text>> = [
    ["", "standing", "due on", "last done", "km left", "hours left", "days left"],
  ]
  for service in services {
    rows.push([service.name, label(service.standing), date_cell(service.due_on)])
    for task in service.tasks { rows.push(task_row(task)) }
  }

  "{name} on {on}, with {number<Hundredths>(distance)} km in all\n\n"
    + unicode.format_table(rows, [:left, :left, :left, :left, :right, :right, :right])
}

fn task_row(line: TaskStatus) -> List<Text> {
  [
    "  {line.task.name}{if line.task.is_mandatory { "" } else { " (optional)" }}",
    label(line.standing),
    date_cell(line.due_on),
    date_cell(line.done_on),
    line.margin?.km.map(km => number(km)) else "-",
    line.margin?.hours.map(hours => number(hours)) else "-",
    line.margin?.days.map(days => days.with_commas()) else "-",
  ]
}

fn date_cell(date: Date?) -> Text { date.map(known => "{known}") else "-" }

fn number<D: Decimal>(value: D) -> Text { value.text().without_trailing_zeros().with_commas() }
