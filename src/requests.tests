import random
import ./chart as charts
import ./commands
import ./pictures { Picture }

const headings = "  Mar 2027       Apr\n  1  8  15 22 29 5  12 19\n"

// Returns the rows as the request leaves them, or else the refusal.
fn rows_after(rows: Str, request: Request) -> Text {
  outcome = commands.reschedule(headings + rows, request) catch Refusal(refusal) {
    return "{refusal}"
  }

  outcome.document.trim_prefix(headings)
}

fn updated(rows: Str, date: Str, notices: [(Str, Weeks)]) -> Text {
  today = Date.parse(date) else panic("the test's date is mistyped")
  rows_after(rows, :update(today, notices.map(((task, weeks)) => Notice { task, weeks })))
}

fn advanced(rows: Str, task: Str, weeks: Weeks) -> Text {
  rows_after(rows, :advance(Notice { task, weeks }))
}

test "a task is postponed until a week of it is past, then stopped, and at last refused" {
  (date, answer) = each(
    ("2027-03-01", "A       ######"),
    ("2027-03-14", "A       ######"),
    ("2027-03-15", "A    ###...###"),
    ("2027-03-21", "A    ###...###"),
    ("2027-03-22", "A is wholly past, so it can't be delayed"),
  )
  expect updated("A    ######", date, [("A", 1)]) == answer
}

test "a milestone isn't past until its week is" {
  expect updated("M    *", "2027-03-14", [("M", 1)]) == "M       *"
  expect updated("M    *", "2027-03-15", [("M", 1)]) == "M is wholly past, so it can't be delayed"
}

test "the date has to be a day of the chart" {
  date = each("2027-02-28", "2027-04-26", "0001-01-01", "9999-12-31")
  expect updated("A ###", date, [("A", 1)]) == "{date} isn't a day of the chart"
  expect updated("A " + "#".repeat(24), "2027-04-25", [("A", 1)]).ends_with("###...###")
}

test "a task can be stopped again, from its next working week" {
  row = "A ######...######"
  expect updated(row, "2027-03-08", [("A", each(1, 2))]) == "A ###......#########"
  expect updated(row, each("2027-03-15", "2027-03-22"), [("A", 1)]) == "A ######......######"
  expect updated(row, "2027-03-29", [("A", 1)]) == "A ######...###...###"
}

test "a stop runs on through closed weeks" {
  expect updated("A ~~~~~~:::~~~", "2027-03-08", [("A", 3)]) == "A ~~~...:::...~~~~~~"
  expect updated("A ######:::", "2027-03-08", [("A", 3)]) == "A ###.........###\n        :::"
}

test "each notice counts from the chart as it's drawn" {
  expect updated("A #####+\nB      +>##", "2027-03-08", [("A", 2), ("B", each(1, 2))])
    == "A ###......##+\nB            +>##"
}

test "a mistake in the drawing is refused once it's past, and mended until then" {
  rows = each(
    "A #####+\nB    ##<",
    "A #####+\nB    *-<",
    "B ~~~~~~~~~\n     :::",
    "B ~~~~~~\n     :::",
    "B    ~~~\n     :::",
  ) + "\nZ             ###"
  expect updated(rows, "2027-03-14", [("Z", 1)]).ends_with("Z                ###")
  expect updated(rows, "2027-03-15", [("Z", 1)])
    == "B is drawn against a dependency or a closed season, and what's past can't move"
}

test "a pin that was missed in the past doesn't block an update" {
  expect updated("A ########+\nP @-------<", "2027-03-15", [("A", 1)])
    == "A ######...##+\nP @----------<"
}

test "every notice at fault is named, whatever their order" {
  rows = "A ###\nB    ###\nP    @"
  var notices: List<(Str, Weeks)> = [("B", 1), ("x", 1), (" b ", 2), ("p", 1), ("a", 1), ("b", 1)]
  notices.swap(each(0..6), each(0..6))
  expect updated(rows, "2027-03-08", notices)
    == "A is wholly past, so it can't be delayed; B is named twice; "
      + "P is a pinned milestone, which never moves; "
      + "no task is called x. The dates command lists their names"
}

test "an advance may reach the chart's first week, and no further" {
  mark = each("###", "~~~", "*")
  expect advanced("A       {mark}", "A", 2) == "A {mark}"
  expect advanced("A       {mark}", "A", each(3, 522_000))
    == "A would start before the chart's first week, which begins on 2027-03-01"
}

test "a row that's advanced right up to its name isn't lost as text" {
  mark = each("###", "~~~", "*")
  expect advanced("A ###\n\nB    {mark}", "B", 1) == "A ###\n\nB {mark}"
}

test "an advance stops at the end of what its task waits for" {
  rows = "A ##---+\nB #####+\nC      +--->##"
  expect advanced(rows, "C", 1) == "A ##---+\nB #####+\nC      +>##"
  expect advanced(rows, "C", 2) == "C can't start before 2027-03-15, since it waits for B"
  expect advanced(rows, "C", 3) == "C can't start before 2027-03-15, since it waits for A, B"
}

test "an advance waits for work that's redrawn later, or that misses a pin" {
  expect advanced("A ~~~~~+\nB      +--->##\n     :::", "B", 1)
    == "B can't start before 2027-03-22, since it waits for A"
  expect advanced("A ########+\nP @+------<\nB  +------->##", "B", 1)
    == "B can't start before 2027-03-22, since it waits for P"
}

test "only water work is kept from starting in a closed week" {
  expect advanced("A    :::~~~", "A", 1) == "A would start on 2027-03-08, when the water is closed"
  expect advanced("A    :::~~~", "A", 2) == "A ~~~:::"
  expect advanced("A    :::###", "A", 1) == "A    ###\n     :::"
  expect advanced("A    ::: *", "A", 1) == "A    :*:"
}

test "advanced water work is split by a closed season, or closes up before one" {
  expect advanced("A    ::::::~~~~~~", "A", 3) == "A ~~~::::::~~~"
  expect advanced("A    ~~~::::::~~~", "A", 1) == "A ~~~~~~::::::"
}

test "a pause keeps its dates, and isn't drawn after its advanced bar's end" {
  row = "A       ###......######"
  expect advanced(row, "A", 1) == "A    ######......###"
  expect advanced(row, "A", 2) == "A #########"
}

test "an advance can mend an overlap, so that what follows needn't move" {
  expect advanced("A    #####+\nB       ##<", "A", 1) == "A #####+\nB      +>#"
}

// A slow model of an update and of an advance, from the tickets' words. `marked` has a task's
// working weeks, or a milestone's one week.
data Pattern { marked: List<Int>, dotted: List<Int> }

fn weeks_with(chart: Chart, row: Int, glyphs: Str) -> List<Int> {
  var weeks = List<Int>()
  for column, glyph in chart.rows[row].cells {
    if glyphs.contains("{glyph}") { weeks.push_unique(column / chart.calendar.week_width) }
  }

  weeks
}

fn patterns_in(chart: Chart) -> List<Pattern> {
  chart.task_rows.map(row => Pattern {
    marked: weeks_with(chart, row, "#~*@"),
    dotted: weeks_with(chart, row, "."),
  })
}

fn modeled(
  plan: Plan,
  drawn: [Pattern],
  notices: [Notice],
  now: Int,
  is_early: Bool = false,
) -> List<Pattern> {
  var patterns = List<Pattern>(), done = List<Int>()
  for at, task in plan.tasks {
    marked = drawn[at].marked
    own = notices.filter(notice => notice.task == task.name)
    lost = own.sum(notice => if is_early { -notice.weeks } else { Int(notice.weeks) })
    ready = task.waits_for.map(other => done[other]).max() else 0
    var week = marked[0], paused = Set.of(drawn[at].dotted)
    if week >= now {
      week += lost
    } else if marked.first_where(next => next >= now) is some(next) {
      for stopped in next..next + lost { paused.add(stopped) }
    }

    if task.kind != :pinned { week = max(week, ready) }

    var pattern = Pattern { marked: [], dotted: [] }
    while pattern.marked.size < marked.size {
      is_open = task.kind != :water or plan.closed.get(week) != true
      if is_open and not paused.has(week) {
        pattern.marked.push(week)
      } else if is_open and not pattern.marked.is_empty() {
        pattern.dotted.push(week)
      }

      week += 1
    }

    patterns.push(pattern)
    done.push(max(ready, if task.kind.is_work { week } else { week - 1 }))
  }

  patterns
}

fn modeled_finish(chart: Chart, patterns: [Pattern]) -> Date {
  var day = 0
  for at, task in chart.plan.tasks {
    if task.kind == :pinned { continue }
    for week in patterns[at].marked { day = max(day, 7 * week + 6 * Int(task.kind.is_work)) }
  }

  chart.calendar.day(day)
}

fn modeled_alone(chart: Chart, drawn: [Pattern], notice: Notice, now: Int) -> Text {
  finish = modeled_finish(chart, modeled(chart.plan, drawn, [notice], now))
  if finish == modeled_finish(chart, modeled(chart.plan, drawn, [], now)) {
    "Alone, {notice.task} wouldn't move the finish."
  } else {
    "Alone, {notice.task} would move the finish to {finish}."
  }
}

fn past_of(patterns: [Pattern], now: Int) -> List<List<Int>> {
  patterns.map(pattern => pattern.marked.filter(week => week < now))
}

// Gives notices for some of the tasks that aren't wholly past, from the top of the chart down.
fn some_notices(chart: Chart, drawn: [Pattern], now: Int, edit rng: random.Rng) -> List<Notice> {
  var notices = List<Notice>()
  for row in 0..chart.rows.size {
    at = chart.task_rows.find(row) else continue
    task = chart.plan.tasks[at]
    if task.kind == :pinned or drawn[at].marked.all(week => week < now) { continue }
    if drawn[at].marked[0] < now or rng.below(3) == 0 {
      notices.push(Notice { task: task.name, weeks: 1 + rng.below(9) })
    }
  }

  notices
}

// Holds a meeting in some week that has a mark, and returns the document as it's left.
fn expect_meeting(document: Str, edit rng: random.Rng) -> Text {
  chart = charts.read(document)
  drawn = patterns_in(chart)
  busy = drawn.flat_map(pattern => pattern.marked)
  now = busy[rng.below(busy.size)]
  date = chart.calendar.day(7 * now + rng.below(7))
  var notices = some_notices(chart, drawn, now, edit rng)
  expected = modeled(chart.plan, drawn, notices, now)
  if past_of(expected, now) != past_of(drawn, now) {
    expect commands.reschedule(document, :update(date, notices)) fails Refusal.several([
      :moves_past(_),
      ..,
    ])

    // Only a mistake in the drawing can cause that.
    redrawn = commands.reschedule(document, :redraw).document
    expect redrawn != document
    return redrawn
  }

  outcome = commands.reschedule(document, :update(date, notices))
  expect patterns_in(charts.read(outcome.document)) == expected

  alone = notices.map(notice => modeled_alone(chart, drawn, notice, now))
  expect outcome.report.filter(line => line.starts_with("Alone"))
    == if notices.size >= 2 { alone } else { [] }

  rng.shuffle(edit notices)
  expect commands.reschedule(document, :update(date, notices)) == outcome
  outcome.document
}

fn modeled_heading(was: Date, now: Date) -> Text {
  days = time.days_between(was, now).abs()
  if days == 0 { return "The finish stays on {was}." }
  gap = if days % 7 == 0 {
    (days / 7).with_noun("week", "weeks")
  } else {
    days.with_noun("day", "days")
  }

  "The finish moves from {was} to {now}, {gap} {if now < was { "earlier." } else { "later:" }}"
}

// Advances some task, often as far as it can go or a week too far, and returns the document as it's
// left.
fn expect_advance(document: Str, edit rng: random.Rng) -> Text {
  chart = charts.read(document)
  (drawn, at) = (patterns_in(chart), rng.below(chart.plan.tasks.size))
  (task, start) = (chart.plan.tasks[at], drawn[at].marked[0])
  furthest = Notice { task: task.name, weeks: 1 + start }
  room = max(start - modeled(chart.plan, drawn, [furthest], 0, is_early: true)[at].marked[0], 1)
  early = Notice { ..furthest, weeks: [room, room + 1, 1 + rng.below(room)][rng.below(3)] }
  expected = modeled(chart.plan, drawn, [early], 0, is_early: true)
  if task.kind == :pinned or expected[at].marked[0] != start - early.weeks {
    expect commands.reschedule(document, :advance(early)) fails Refusal(refusal)
      and "{refusal}".starts_with("{task.name} ")
    return document
  }

  outcome = commands.reschedule(document, :advance(early))
  shown = patterns_in(charts.read(outcome.document))
  expect shown == expected

  // Not one week of another crew's work comes sooner than it was booked.
  for other, pattern in shown {
    for nth, week in pattern.marked { expect other == at or week >= drawn[other].marked[nth] }
  }

  (was, now) = (modeled_finish(chart, drawn), modeled_finish(chart, shown))
  heading = outcome.report.find(modeled_heading(was, now)) else panic("the finish is misreported")
  expect outcome.report[heading + 1..].first_items(1).any(line => line.starts_with("  - "))
    == (now > was)
  outcome.document
}

// The meetings leave pauses, missed pins and tight lines for the advances to undo.
fn expect_advances(picture: Picture, edit rng: random.Rng) {
  var document = pictures.draw_loosely(picture).document
  for _ in 0..3 {
    for _ in 0..5 { document = expect_advance(document, edit rng) }
    document = expect_meeting(document, edit rng)
  }
}

// The dates jump back as well as forward, so that paused bars get pushed.
fn expect_meetings(picture: Picture, edit rng: random.Rng) {
  var document = pictures.draw_loosely(picture).document
  for _ in 0..6 { document = expect_meeting(document, edit rng) }
}

test "a series of updates agrees with the model" (picture: Picture, seed: u32) {
  set_time_limit(120s)
  var rng = random.new(seed)
  expect_meetings(picture, edit rng)
}

test "a series of updates to a crowded chart agrees with the model" (seed: u32) {
  set_time_limit(120s)
  var rng = random.new(seed)
  picture = pictures.crowded(edit rng)
  expect_meetings(picture, edit rng)
}

test "a series of advances agrees with the model" (picture: Picture, seed: u32) {
  set_time_limit(120s)
  var rng = random.new(seed)
  expect_advances(picture, edit rng)
}

test "a series of advances on a crowded chart agrees with the model" (seed: u32) {
  set_time_limit(120s)
  var rng = random.new(seed)
  picture = pictures.crowded(edit rng)
  expect_advances(picture, edit rng)
}
