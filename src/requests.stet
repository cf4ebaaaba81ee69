// Turns what a command asks for into changes to a chart's tasks, or says why it can't. The weeks
// before `this_week` are past.
part requests_rules

import time { Date }
import unicode
import ./calendar { Calendar }
import ./chart { Chart }
import ./rows
import ./schedule { Change, Plan, Slot, Span, Task }

// No calendar of four-digit years is longer than this.
pub type Weeks = Int where 1 <= it <= 522_000, "has to be a number of weeks, from 1 to 522,000"

// The team's news that a task is so many weeks late, or in an advance so many weeks early.
pub data Notice { task: Text, weeks: Weeks }

// Every request also moves what's drawn against a dependency or a closed season.
pub type Request =
  | redraw
  | delay(Notice)
  | advance(Notice)
  | update(date: Date, notices: List<Notice>)  // The weeks before the date's own stay as they are.

fn Request.notices(self) -> List<Notice> {
  claim result == notices_in(self)

  match self {
    :redraw => []
    :delay(notice) | :advance(notice) => [notice]
    :update(_, notices) => notices
  }
}

pub type Refusal =
  | not_a_date(Text)
  | off_the_chart(Date)
  | no_notices
  | no_weeks(Text)
  | unknown_task(Text)
  | pinned(Text)
  | named_twice(Text)
  | wholly_past(Text)
  | moves_past(Text)
  | before_chart(name: Text, first_day: Date)
  | still_waiting(name: Text, others: List<Text>, ready: Date)
  | closed_start(name: Text, start: Date)
  | several(List<Refusal>)

pub Refusal is Shown {
  fn text(self) -> Text {
    match self {
      :not_a_date(typed) => "{typed} isn't a date. Write one such as 2027-04-14"
      :off_the_chart(date) => "{date} isn't a day of the chart"
      :no_notices => "an update needs at least one TASK and its WEEKS"
      :no_weeks(name) =>
        "{name} has to be followed by its WEEKS, a number of weeks from 1 to 522,000"
      :unknown_task(name) => "no task is called {name}. The dates command lists their names"
      :pinned(name) => "{name} is a pinned milestone, which never moves"
      :named_twice(name) => "{name} is named twice"
      :wholly_past(name) => "{name} is wholly past, so it can't be delayed"
      :moves_past(name) =>
        "{name} is drawn against a dependency or a closed season, and what's past can't move"
      :before_chart(name, first_day) =>
        "{name} would start before the chart's first week, which begins on {first_day}"
      :still_waiting(name, others, ready) =>
        "{name} can't start before {ready}, since it waits for {others.join(", ")}"
      :closed_start(name, start) => "{name} would start on {start}, when the water is closed"

      // These are sorted so that the order of the notices doesn't show.
      :several(refusals) =>
        Set.of(refusals.map(refusal => refusal.text())).keys().sorted().join("; ")
    }
  }
}

pub fn read_date(typed: Str) -> Date { Date.parse(typed) else fail Refusal.not_a_date(typed) }

// Reads TASK WEEKS [TASK WEEKS ...]. If no number follows a task, the next word is taken for a
// task.
pub fn read_notices(words: [Text]) -> List<Notice> {
  if words.is_empty() { fail Refusal.no_notices }

  var notices = List<Notice>(), refusals = List<Refusal>(), at = 0
  while at < words.size {
    number: Int? = if at + 1 < words.size { words[at + 1].to_int() } else { none }
    if number is some(count) and Weeks.of(count) is some(weeks) {
      notices.push(Notice { task: words[at], weeks })
    } else {
      refusals.push(:no_weeks(words[at]))
    }

    at += if number is none { 1 } else { 2 }
  }

  if not refusals.is_empty() { fail Refusal.several(refusals) }
  notices
}

// Only an update has past weeks.
pub fn week_of(calendar: Calendar, request: Request) -> Int {
  claim if request is not :update(_, _) { succeeds and result == 0 }

  :update(today, _) = request else return 0
  week = time.days_between(calendar.start_of(0), today).floor_div(7)
  if week < 0 or week >= calendar.week_count { fail Refusal.off_the_chart(today) }
  week
}

// Returns the chart's plan, with a change on each task that has a notice.
pub fn apply(chart: Chart, request: Request, this_week: Int) -> Plan {
  claim if succeeds {
    every notice in notices_in(request) {
      has_notice(result, chart, this_week, notice, request is :advance(_))
    }
  }

  // This follows from the first claim, but callers' proofs need it said of the one notice.
  claim if succeeds and request is :advance(early) {
    has_notice(result, chart, this_week, early, true)
  }

  claim if succeeds { has_only_notices(result, chart.plan, notices_in(request)) }

  (notices, is_early) = (request.notices(), request is :advance(_))
  keys = chart.plan.tasks.map(task => unicode.name_key(task.name))
  var plan = chart.plan, refusals = List<Refusal>()
  for done, notice in notices {
    invariant if refusals.is_empty() {
      every earlier in notices[..done] { has_notice(plan, chart, this_week, earlier, is_early) }
    }

    (at, change) = find_change(chart, keys, notice, is_early, this_week) catch refusal {
      refusals.push(refusal)
      continue
    }

    if plan.tasks[at].change is not none { refusals.push(:named_twice(plan.tasks[at].name)) }
    plan.tasks[at].change = change
  }

  if not refusals.is_empty() { fail Refusal.several(refusals) }
  plan
}

fn key_of(typed: Str) -> Text { unicode.name_key(unicode.words(typed).join(" ")) }

// Returns the named task's position and its change. `keys` has one for each task's name.
fn find_change(
  chart: Chart,
  keys: [Text],
  notice: Notice,
  is_early: Bool,
  this_week: Int,
) -> (Int, Change) {
  claim if succeeds { keys.find(key_of(notice.task)) == result.0 }
  claim if succeeds {
    is_change_for(chart, result.0, this_week, notice, is_early, result.1)
  }

  at = keys.find(key_of(notice.task)) else fail Refusal.unknown_task(notice.task)
  task = chart.plan.tasks[at]
  if task.kind == :pinned { fail Refusal.pinned(task.name) }
  if is_early { return (at, :advanced(notice.weeks)) }
  if task.drawn.start >= this_week { return (at, :postponed(notice.weeks)) }

  for week in this_week..task.drawn.end {
    if chart.has_mark(at, week) {
      return (at, :stopped(Span { start: week, end: week + notice.weeks }))
    }
  }

  fail Refusal.wholly_past(task.name)
}

// Refuses a schedule that doesn't start an advanced task in the very week that was asked for.
pub fn check_advances(chart: Chart, slots: [Slot]) {
  proved require schedule.is_settled(chart.plan, slots)

  claim if succeeds {
    every at, task in chart.plan.tasks {
      if task.change is some(:advanced(weeks)) { slots[at].span.start == task.drawn.start - weeks }
    }
  }

  // Good news is never turned away without a reason.
  claim if fails {
    any at, task in chart.plan.tasks {
      task.change is some(:advanced(weeks))
        and not can_start(task, chart.plan.closed, slots[at], task.drawn.start - weeks)
    }
  }

  (calendar, tasks) = (chart.calendar, chart.plan.tasks)
  for at, task in tasks {
    (due, slot) = (task.due(), slots[at])
    if task.change is not some(:advanced(_)) or slot.span.start == due { continue }
    if due < 0 { fail Refusal.before_chart(task.name, calendar.start_of(0)) }
    if due < slot.ready {
      others = task.waits_for.filter(other => slots[other].done() > due)
      names = others.map(other => tasks[other].name)
      fail Refusal.still_waiting(task.name, names, calendar.start_of(slot.ready))
    }

    // No pause comes before a bar's drawn start, so only a closure is left.
    fail Refusal.closed_start(task.name, calendar.start_of(due))
  }
}

// Refuses a schedule that would move past work or a past milestone.
pub fn check_past(chart: Chart, slots: [Slot], this_week: Int) {
  require slots.size == chart.plan.tasks.size

  claim succeeds == every at, slot in slots { keeps_past(chart, at, slot.span, this_week) }

  var refusals = List<Refusal>()
  for at, task in chart.plan.tasks {
    if moves_past(chart, at, slots[at].span, this_week) { refusals.push(:moves_past(task.name)) }
  }

  if not refusals.is_empty() { fail Refusal.several(refusals) }
}

fn moves_past(chart: Chart, at: Int, span: Span, this_week: Int) -> Bool {
  claim result == not keeps_past(chart, at, span, this_week)

  task = chart.plan.tasks[at]
  for week in 0..min(this_week, max(task.drawn.end, span.end)) {
    was_working = task.drawn.start <= week < task.drawn.end and chart.has_mark(at, week)
    will_work =
      span.start <= week < span.end and not schedule.must_pause(task, chart.plan.closed, week)
    if will_work != was_working { return true }
  }

  task.drawn.start < this_week and span.start != task.drawn.start
}
