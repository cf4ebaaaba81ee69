// What each command does to a document. Nothing here reads or writes a file.
import unicode
import ./chart as charts { Chart }
import ./redraw
import ./report
import ./schedule { Delay, Slot, Task }

// No calendar of four-digit years is longer than this.
pub type Weeks = Int where 1 <= it <= 522_000, "has to be a number of weeks, from 1 to 522,000"

pub data ReportedDelay { task: Text, weeks: Weeks }

pub data Outcome { document: Text, report: List<Text>, misses_pin: Bool }

pub type Refusal = unknown_task(Text) | pinned(Text)

pub Refusal is Shown {
  fn text(self) -> Text {
    match self {
      :unknown_task(name) => "no task is called {name}. The dates command lists their names"
      :pinned(name) => "{name} is a pinned milestone, which never moves"
    }
  }
}

// The report names each pin that's missed, and `misses_pin` says whether there are any.
spec fn tells_of_pins(outcome: Outcome, tasks: [Task], slots: [Slot]) -> Bool {
  outcome.misses_pin == report.misses_a_pin(tasks, slots)
    and report.reports_missed_pins(outcome.report, tasks, slots)
}

pub fn list_dates(document: Str) -> Outcome {
  claim if charts.read(document) returns chart {
    succeeds and tells_of_pins(result, chart.plan.tasks, chart.plan.settle(none))
  }

  chart = charts.read(document)
  slots = chart.plan.settle(none)
  misses_pin = has_missed_pin(chart.plan.tasks, slots)
  Outcome { document, report: report.dates(chart, slots), misses_pin }
}

// With no delay, it moves only what's drawn against a dependency or a closed season.
pub fn reschedule(document: Str, reported: ReportedDelay?) -> Outcome {
  claim if succeeds {
    drawn = charts.read(document)
    applied = find_delay(drawn, reported)
    (tasks, settled) = (drawn.plan.tasks, drawn.plan.settle(applied))
    tells_of_pins(result, tasks, settled)
      and report.tells_chain(result.report, tasks, report.finish_chain(drawn, settled, applied))
      and redraw.shows_schedule(charts.read(result.document).plan, drawn.plan, settled)
  }

  chart = charts.read(document)
  delay = find_delay(chart, reported)
  slots = chart.plan.settle(delay)

  // The report gives the day by which a missed pin could be met, which may be off the chart.
  for slot in slots { chart.calendar.check_day(7 * slot.ready) }

  redrawn = redraw.redraw(chart, slots)
  changes = report.changes(chart, redrawn.calendar, slots, delay)
  spec links = report.finish_chain(chart, slots, delay)
  proof report.chain_is_still_told(redrawn.lines + [""], changes, [], chart.plan.tasks, links)
  Outcome {
    document: redrawn.document,
    report: redrawn.lines + [""] + changes,
    misses_pin: has_missed_pin(chart.plan.tasks, slots),
  }
}

fn has_missed_pin(tasks: [Task], slots: [Slot]) -> Bool {
  claim result == report.misses_a_pin(tasks, slots)

  missed = schedule.missed_pins(tasks, slots)
  not missed.is_empty()
}

spec fn is_called(task: Task, typed: Str) -> Bool { unicode.name_key(task.name) == key_of(typed) }

fn key_of(typed: Str) -> Text { unicode.name_key(unicode.words(typed).join(" ")) }

fn find_delay(chart: Chart, reported: ReportedDelay?) -> Delay? {
  claim if succeeds { (result is none) == (reported is none) }
  claim if succeeds and result is some(delay) and reported is some(given) {
    delay.weeks == given.weeks
      and chart.plan.tasks[delay.task].kind != :pinned
      and is_called(chart.plan.tasks[delay.task], given.task)
  }

  late = try reported
  tasks = chart.plan.tasks
  key = key_of(late.task)
  task = tasks.find_where(task => unicode.name_key(task.name) == key)
    else fail Refusal.unknown_task(late.task)
  if tasks[task].kind == :pinned { fail Refusal.pinned(tasks[task].name) }
  Delay { task, weeks: late.weeks }
}
