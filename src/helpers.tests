// What the tests of the reports share. A schedule is given as a whole file, and each task, entry or
// leg as a whole JSON object. None is written from the library's types, since a field that was
// misnamed there would still read back.

import json
import server/scenarios { CommandResult, run_command }
import ./main { with_files }

// Four mandatory tasks that have only a limit in km.
pub const minor_and_major = `
  {"services": [
    {"name": "minor", "every": {"km": 5000}, "tasks": [
      {"name": "engine oil"},
      {"name": "air filter"}]},
    {"name": "major", "every": {"km": 20000}, "includes": ["minor"], "tasks": [
      {"name": "axle oil"},
      {"name": "brake fluid"}]}]}
  `

pub fn run_status(schedule: Str, entries: [Text], on: Str) -> CommandResult {
  logbook = logbook_of(entries)
  files = [("schedule", schedule.bytes), ("logbook", logbook.bytes)]
  run_once("status schedule logbook --on {on}", files)
}

pub fn run_plan(
  schedule: Str,
  entries: [Text],
  legs: [Text],
  departs: Str = "2027-07-05",
) -> CommandResult {
  logbook = logbook_of(entries)
  route = json.object().text("departs", departs).raw_list("legs", legs).finish()
  files = [("schedule", schedule.bytes), ("logbook", logbook.bytes), ("route", route.bytes)]
  run_once("plan schedule logbook route", files)
}

// A schedule whose only service is called "check", and has these limits and tasks.
pub fn check_schedule(limits: Str, tasks: [Text]) -> Text {
  check = json.object().text("name", "check").raw("every", limits).raw_list("tasks", tasks)
  json.object().raw_list("services", [check.finish()]).finish()
}

// What the command does with bad input.
pub fn refusal(message: Str) -> CommandResult {
  CommandResult { exit_code: 2, stderr: "service-due: {message}\n" }
}

pub fn log_section(job: Str) -> Text {
  "\nLog when done, changing the date if the work was done earlier:\n  {job}\n"
}

// The warnings of a report whose only guess is these unexplained km.
pub fn unexplained_section(km: Str) -> Text {
  "\nWarnings:\n  km that no trip explains, counted as good road: {km}\n"
}

fn run_once(command: Str, files: [(Str, [u8])]) -> CommandResult {
  var result = CommandResult {}
  with_files(files, () => result = run_command(command))
  result
}

// A JSON writer would respace the entries, and a job to log has to go in just as it was printed.
fn logbook_of(entries: [Text]) -> Text {
  `{"vehicle": "T 412 DKS", "odometer": 1000, "entries": [` + entries.join(", ") + "]}"
}
