// barchart: reads a schedule that's drawn as bars in a text document.
import cli
import io
import system
import ./chart
import ./report
import ./schedule
import ./source

// Reads a schedule that's drawn as bars and dependency lines in a text document.
type Command =
  | dates(file: cli.File)  // list each task's dates, and what it waits for

Command is cli.Cli

const exit_missed_pin: u8 = 1
const exit_refused: u8 = 2

data Outcome { report: Text, misses_pin: Bool }

fn list_dates(document: Str) -> Outcome {
  drawn = chart.read(document)
  slots = drawn.plan.settle(none)
  misses_pin = not schedule.missed_pins(drawn.plan.tasks, slots).is_empty()
  Outcome { report: report.dates(drawn, slots), misses_pin }
}

fn refuse(message: Str) -> u8 {
  io.report(exit_refused, "barchart: {system.unquoted_line(message)}")
}

fn main() -> u8 {
  :dates(file) = cli.read<Command>("barchart") catch e { return cli.report(e) }
  outcome = list_dates(io.read_text(file.path())) catch e {
    return match e {
      source.Problem(problem) => refuse("{file.text()}: {problem}")
      io.Error(error) => refuse(error.unquoted())
    }
  }

  Console.print(outcome.report.trim_end())
  if outcome.misses_pin { exit_missed_pin } else { 0 }
}
