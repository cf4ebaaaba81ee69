// barchart: pushes a delay through a schedule that's drawn as bars in a text document.
import cli
import io
import system
import ./calendar
import ./commands { Outcome }
import ./requests { Notice, Request, Weeks }
import ./source

// Reads a schedule that's drawn as bars and dependency lines, and pushes a delay through it.
// Exits with 1 if a pinned milestone is missed, and with 2 if it can't do what was asked.
type Command =
  | dates(file: cli.File)  // list each task's dates, and what it waits for
  | delay(file: cli.File, task: Text, weeks: Weeks, Saving)  // start a task some weeks late
  | advance(file: cli.File, task: Text, weeks: Weeks, Saving)  // start a task some weeks early
  // apply REPORTS, each a TASK and its WEEKS, and keep the weeks before DATE's as they are
  | update(file: cli.File, date: Text, reports: List<Text>, Saving)
  | redraw(file: cli.File, Saving)  // move what's drawn against a dependency or a closed season

data Saving {
  write: Bool,  // save the redrawn chart in FILE
}

Command is cli.Cli
Saving is cli.Cli { write as "-w --write" }

const exit_missed_pin: u8 = 1
const exit_refused: u8 = 2

fn Command.file_name(self) -> Text {
  match self {
    :dates(file) | :redraw(file, _) => file.text()
    :delay(file, _, _, _) | :advance(file, _, _, _) | :update(file, _, _, _) => file.text()
  }
}

fn reschedule_file(path: Path, request: Request, should_save: Bool) -> Outcome {
  claim never uses files except [files.read, io.update]
  claim if not should_save { io.update never called }
  claim if succeeds {
    last commands.reschedule(_, applied) returned outcome
      and applied == request
      and outcome == result
  }

  if not should_save { return commands.reschedule(io.read_text(path), request) }

  // Two people may save delays at once, and io.update keeps both.
  var saved: Outcome? = none
  io.update(path, contents => {
    claim if succeeds {
      any commands.reschedule(text, _) returned redrawn {
        contents == text.bytes and result == redrawn.document.bytes
      }
    }

    bytes = contents else fail io.error(path, :missing)
    outcome = commands.reschedule(bytes.utf8() else fail io.error(path, :not_utf8), request)
    saved = outcome
    copy outcome.document.bytes
  })

  saved else panic("an update that succeeds has called its function")
}

fn run(command: Command) -> Outcome {
  claim before commands.list_dates(_) { command is :dates(_) }
  claim before reschedule_file(_, request, should_save) {
    match command {
      :dates(_) => false
      :delay(_, task, weeks, saving) =>
        request == :delay(Notice { task, weeks }) and should_save == saving.write
      :advance(_, task, weeks, saving) =>
        request == :advance(Notice { task, weeks }) and should_save == saving.write
      :update(_, typed, words, saving) => request
          == :update(requests.read_date(typed), requests.read_notices(words))
        and should_save == saving.write
      :redraw(_, saving) => request == :redraw and should_save == saving.write
    }
  }

  claim if succeeds {
    (any commands.list_dates(_) returned outcome { outcome == result })
      or any reschedule_file(_, _, _) returned outcome { outcome == result }
  }

  match command {
    :dates(file) => commands.list_dates(io.read_text(file.path()))
    :delay(file, task, weeks, saving) =>
      reschedule_file(file.path(), :delay(Notice { task, weeks }), saving.write)
    :advance(file, task, weeks, saving) =>
      reschedule_file(file.path(), :advance(Notice { task, weeks }), saving.write)
    :update(file, typed, words, saving) => {
      date = requests.read_date(typed)
      reschedule_file(file.path(), :update(date, requests.read_notices(words)), saving.write)
    }
    :redraw(file, saving) => reschedule_file(file.path(), :redraw, saving.write)
  }
}

fn main() -> u8 {
  claim after cli.read<Command>(_, _, _, _, _) returned _ { run called }
  claim every run(_) returned done { io.printed() == "{done.report.join("\n")}\n".bytes }
  claim every run(_) returned done {
    result == if done.misses_pin { 1 } else { 0 }
  }

  claim if run failed { result == 2 }

  command = cli.read<Command>("barchart") catch e { return cli.report(e) }
  outcome = run(command) catch e {
    message = match e {
      source.Problem(problem) => "{command.file_name()}: {problem}"
      requests.Refusal(refusal) => "{refusal}"
      calendar.PastLastYear(_) => "the schedule would run past the year 9999"
      io.Error(error) => "{error.unquoted()}"
    }

    return io.report(exit_refused, "barchart: {system.unquoted_line(message)}")
  }

  Console.print(outcome.report.join("\n"))

  // A reader that has seen enough, or is just slow, isn't a failure.
  if Stdout.flush() is :failed(reason) and reason is not :closed | :busy {
    Log.line("barchart: the report was cut short. Any --write has been saved, so don't repeat it")
  }

  if outcome.misses_pin { exit_missed_pin } else { 0 }
}
