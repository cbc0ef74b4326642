// The command, which reads the files, asks the library and prints its answer. It imports the
// library by name, so it can only use what other projects can.

import cli
import io
import service_due
import system
import time { Date }
import zone
import service_due/departure
import service_due/status
import service_due/vehicle { Vehicle }
import service_due/warnings
import ./report

const exit_not_cleared: u8 = 1
const exit_bad_input: u8 = 2
const exit_output_lost: u8 = 3

// Says when a safari vehicle's services are due, and what it needs before a circuit.
data Options { command: Command }

type Command =
  | status(schedule: cli.File, logbook: cli.File, StatusOptions)  // show when each service is due
  // list the work needed before a route
  | plan(schedule: cli.File, logbook: cli.File, route: cli.File)

data StatusOptions {
  on: Date?,  // the day to report on, if it isn't today
}

Options is cli.Cli { command as "COMMAND" }
StatusOptions is cli.Cli { on as "--on DATE" }

data Answer { text: Text, exit_code: u8 = 0 }
data BadInput { message: Text }

// Reads a file and passes it to `parse`, so that any failure names the file.
fn load<T: Owned, E: Shown>(file: cli.File, parse: fn([u8]) -> T fails E) -> T {
  source = io.read(file.path()) catch e { fail BadInput { message: "{e.unquoted()}" } }
  parse(source) catch e { fail BadInput { message: "{file.path()}: {e}" } }
}

fn load_vehicle(schedule_file: cli.File, logbook_file: cli.File) -> (Text, Vehicle) {
  schedule = load(schedule_file, source => service_due.read_schedule(source))
  load(logbook_file, source => {
    logbook = service_due.read_logbook(source)
    (logbook.vehicle, logbook.replay(schedule))
  })
}

fn today() -> Date {
  here = zone.local(system.time_zone()) catch e { fail BadInput { message: "{e}" } }
  here.to_local(Clock.now()).date
}

fn answer(command: Command) -> Answer {
  // A script can rely on the exit code: a plan gives 0 just if the vehicle was cleared.
  claim if succeeds and command is :plan(_, _, _) {
    last departure.plan returned plan
      and (result.exit_code == 0) == (plan.verdict is :cleared | :cleared_with_road_work)
  }

  match command {
    :status(schedule, logbook, options) => {
      (name, vehicle) = load_vehicle(schedule, logbook)
      on = options.on else today()
      services = status.of_services(vehicle, on) catch e { fail BadInput { message: "{e}" } }
      distance = vehicle.odometer.distance
      Answer { text: report.status_of(name, distance, on, services, warnings.of_vehicle(vehicle)) }
    }
    :plan(schedule, logbook, route_file) => {
      (name, vehicle) = load_vehicle(schedule, logbook)
      route = load(route_file, source => service_due.read_route(source))
      plan = departure.plan(vehicle, route) catch e {
        fail BadInput { message: "{route_file.path()}: {e}" }
      }

      exit_code: u8 = if plan.verdict.is_cleared() { 0 } else { exit_not_cleared }
      Answer { text: report.plan_for(name, route, plan), exit_code }
    }
  }
}

fn complain(exit_code: u8, message: Str) -> u8 {
  io.report(exit_code, "service-due: {system.unquoted_line(message)}")
}

fn main() -> u8 {
  options = cli.read<Options>("service-due") catch e { return cli.report(e) }
  given = answer(options.command) catch e { return complain(exit_bad_input, e.message) }
  io.with_stdout(add => add(given.text)) catch e {
    return complain(exit_output_lost, "the output is incomplete: {e.text()}")
  }

  given.exit_code
}
