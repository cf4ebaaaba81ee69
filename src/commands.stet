// What each command does to a document. Nothing here reads or writes a file.
import unicode
import ./chart as charts { Chart }
import ./redraw
import ./report
import ./schedule { Delay }

// No calendar of four-digit years is longer than this.
pub type Weeks = Int where 1 <= it <= 522_000, "has to be a number of weeks, from 1 to 522,000"

pub data ReportedDelay { task: Text, weeks: Weeks }

pub data Outcome { document: Text, report: List<Text>, misses_pin: Bool }

pub type Refusal = unknown_task(Text) | pinned(Text)

pub Refusal is Shown {
  fn text(self) -> Text {
    match self {
      :unknown_task(name) => "no task is called {name}. The dates command lists their names"
      :pinned(name) => "{name} is a pinned milestone, which never moves"
    }
  }
}

pub fn list_dates(document: Str) -> Outcome {
  chart = charts.read(document)
  slots = chart.plan.settle(none)
  misses_pin = not schedule.missed_pins(chart.plan.tasks, slots).is_empty()
  Outcome { document, report: report.dates(chart, slots), misses_pin }
}

// With no delay, it moves only what's drawn against a dependency or a closed season.
pub fn reschedule(document: Str, reported: ReportedDelay?) -> Outcome {
  chart = charts.read(document)
  delay: Delay? = if reported is some(late) { find_delay(chart, late) } else { none }
  slots = chart.plan.settle(delay)
  redrawn = redraw.redraw(document, chart, slots)
  changes = report.changes(chart, redrawn.calendar, slots, delay)
  Outcome {
    document: redrawn.document,
    report: redrawn.lines + [""] + changes,
    misses_pin: not schedule.missed_pins(chart.plan.tasks, slots).is_empty(),
  }
}

fn find_delay(chart: Chart, reported: ReportedDelay) -> Delay {
  tasks = chart.plan.tasks
  key = unicode.name_key(unicode.words(reported.task).join(" "))
  task = tasks.find_where(task => unicode.name_key(task.name) == key)
    else fail Refusal.unknown_task(reported.task)
  if tasks[task].kind == :pinned { fail Refusal.pinned(tasks[task].name) }
  Delay { task, weeks: reported.weeks }
}
