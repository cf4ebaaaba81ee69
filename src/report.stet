// Puts a schedule into words and dates.
import time { Date }
import unicode
import ./calendar { Calendar }
import ./chart { Chart }
import ./schedule { Plan, Slot, Span, Task }

// Returns a task's last day, or a milestone's date.
fn end_date(calendar: Calendar, span: Span) -> Date {
  if span.start == span.end { calendar.start_of(span.start) } else { calendar.day_before(span.end) }
}

fn date_range(calendar: Calendar, span: Span) -> Text {
  start = calendar.start_of(span.start)
  if span.start == span.end { "{start}" } else { "{start} to {end_date(calendar, span)}" }
}

fn weeks(count: Int) -> Text { count.with_noun("week", "weeks") }

// Returns each unbroken run of closed weeks.
fn closed_seasons(closed: [Bool]) -> List<Span> {
  var seasons = List<Span>()
  for week, is_closed in closed {
    if not is_closed { continue }
    if edit seasons.last() is some(season) and season.end == week {
      season.end += 1
    } else {
      seasons.push(Span { start: week, end: week + 1 })
    }
  }

  seasons
}

// Returns the positions of the plan's tasks, from the top of the chart down.
fn top_down(chart: Chart) -> List<Int> {
  List.filled_by(chart.task_rows.size, at => Int(at)).sorted_by(at => chart.task_rows[at])
}

// Returns the task that ends last, if there's one that can move. `spans` has one for each task.
fn last_to_end(chart: Chart, calendar: Calendar, spans: [Span]) -> Int? {
  top_down(chart)
    .filter(at => chart.plan.tasks[at].kind != :pinned)
    .max_by(at => end_date(calendar, spans[at]))
}

// Says whether a pinned milestone is met.
fn pin_status(calendar: Calendar, pin: Task, slot: Slot, is_missed: Bool) -> Text {
  subject = "{pin.name}, pinned to {calendar.start_of(pin.drawn.start)},"
  spare = pin.drawn.start - slot.ready
  if is_missed {
    "MISSED: {subject} is missed by {weeks(-spare)}"
  } else if pin.waits_for.is_empty() {
    "{subject} waits for nothing"
  } else {
    "{subject} is met with {if spare == 0 { "no time" } else { weeks(spare) }} to spare"
  }
}

// Lists the dates as they're drawn. `slots` is the plan once it's settled, with no delay.
pub fn dates(chart: Chart, slots: [Slot]) -> Text {
  (calendar, tasks) = (chart.calendar, chart.plan.tasks)
  var listing: List<List<Text>> = [["Task", "Kind", "Weeks", "Dates", "Waits for"]]
  for at in top_down(chart) {
    task = tasks[at]
    listing.push([
      task.name,
      task.kind.label,
      if task.kind.is_work { "{task.working_weeks}" } else { "" },
      date_range(calendar, task.drawn),
      task.waits_for.map(other => tasks[other].name).join(", "),
    ])
  }

  var text = unicode.format_table(listing, [:left, :left, :right]) + "\n"
  for season in closed_seasons(chart.plan.closed) {
    text.add("The water is closed from {date_range(calendar, season)}.\n")
  }

  if last_to_end(chart, calendar, tasks.map(task => task.drawn)) is some(last) {
    text.add("The finish is {end_date(calendar, tasks[last].drawn)}.\n")
  }

  misdrawn = top_down(chart).filter(at => slots[at].span != tasks[at].drawn)
  if not misdrawn.is_empty() {
    names = misdrawn.map(at => tasks[at].name).join(", ")
    text.add("The chart needs redrawing, as a dependency or a closed season moves: {names}.\n")
  }

  missed = schedule.missed_pins(tasks, slots)
  for at in top_down(chart).filter(at => tasks[at].kind == :pinned) {
    text.add("{pin_status(calendar, tasks[at], slots[at], missed.has(at))}.\n")
  }

  text
}
