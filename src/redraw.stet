// Puts a redrawn chart back in its document.
import ./calendar { Calendar }
import ./chart as charts { Chart }
import ./drawing
import ./headings as chart_headings
import ./layout
import ./schedule { Plan, Slot, Task }
import ./source { Problem }

// `lines` are the chart's own, and `calendar` covers every week that it now has.
pub data Redrawn { document: Text, lines: List<Text>, calendar: Calendar }

// The plan that's shown has the slots' weeks, and is otherwise the original.
pub spec fn shows_schedule(shown: Plan, original: Plan, slots: [Slot]) -> Bool {
  shown.tasks.size == original.tasks.size
    and slots.size == original.tasks.size
    and (every at, task in shown.tasks {
      schedule.shows_moved(task, original.tasks[at], original.closed, slots[at].span)
    })
    and every week: Int {
      (shown.closed.get(week) == true) == (original.closed.get(week) == true)
    }
}

// `slots` has one for each of the chart's tasks.
pub fn redraw(chart: Chart, slots: [Slot]) -> Redrawn {
  require slots.size == chart.plan.tasks.size

  claim if succeeds {
    shows_schedule(charts.read(result.document).plan, chart.plan, slots)
  }

  arranged = if slots.map(slot => slot.span) == chart.plan.tasks.map(task => task.drawn) {
    layout.Layout { calendar: chart.calendar, bars: chart.bars, connectors: chart.connectors }
  } else {
    layout.arrange(chart, slots)
  }

  settled = moved_tasks(chart.plan, slots)
  lines = drawing.draw(chart, arranged)
  redrawn = replace_lines(chart.document, chart.months.index, 2 + chart.rows.size, lines)
  if not reads_as(redrawn, chart, settled) {
    check_one_chart(redrawn)
    panic("the redrawn chart doesn't match the schedule")
  }

  Redrawn { document: redrawn, lines, calendar: arranged.calendar }
}

fn moved_tasks(plan: Plan, slots: [Slot]) -> List<Task> {
  claim result.size == plan.tasks.size
  claim every at, task in result {
    schedule.shows_moved(task, plan.tasks[at], plan.closed, slots[at].span)
  }

  List.filled_by(plan.tasks.size, at => plan.tasks[at].moved_to(slots[at].span, plan.closed))
}

// A bar or shading may have been painted beneath two rows whose names look like headings.
fn check_one_chart(redrawn: Str) {
  _ = chart_headings.find_days(source.lines_of(redrawn)) catch problem {
    message = "once redrawn, this line would pass for a second chart's days, so reword it"
    fail Problem { ..problem, message }
  }
}

// Returns true if the document has these tasks, with the original's first day and closed weeks.
fn reads_as(document: Str, original: Chart, tasks: [Task]) -> Bool {
  again = charts.read(document) catch _ { return false }
  var closed = original.plan.closed
  closed.grow_to(again.plan.closed.size, false)
  again.plan.tasks == tasks
    and again.plan.closed == closed
    and again.calendar.start_of(0) == original.calendar.start_of(0)
}

// Puts `lines` in place of `count` lines from `first` on. There may be more of them than that.
// Each line keeps its own ending, and the document keeps any byte order mark.
fn replace_lines(document: Str, first: Int, count: Int, lines: [Text]) -> Text {
  require 0 < count <= lines.size

  body = document.trim_prefix("\u{feff}")
  var parts: List<Text> = body.split('\n').map(part => part)
  newline = if parts[first].ends_with("\r") { "\r\n" } else { "\n" }
  for at in 0..count {
    text = if at < count - 1 { lines[at] } else { lines[at..].join(newline) }
    parts[first + at] = if parts[first + at].ends_with("\r") { text + "\r" } else { text }
  }

  document[..document.size - body.size] + parts.join("\n")
}
