import random
import ./calendar { PastLastYear }
import ./pictures { Picture, Small, date }
import ./requests { Notice }

// Both charts are crowded, so that a slip of the hand often lands on something.
const typed = """
       Mar 2027       Apr
  Week 1  8  15 22 29 5  12 19
  --------------------------------
  A    ##+-+ ::::::
  B    ##|#|#::::::
  C      +-|>~~~:::~~~+
  D        +>*+::::   |
  E           +-->@-+-<
  F          :::::: +---->== =
  G    ###......#...##
  """

const boxed = """
    Mar 2027            Apr
    1   8   15  22  29  5   12
  A ███┬┐   ░░░░
  B ▓▓▓▓▓▓▓┐░░░░
  C    └│──┴▶≈≈≈≈≈≈┐
  D     └▶◇─╮░░░   │
  E         ╰▶████─┤
  F       ◆─┬──────◀
  G         ╰──────┴▶◆
  """

// Retypes a few characters, or shifts the end of a line.
fn mistyped(document: Str, seed: u32) -> Text {
  var rng = random.new(seed), lines = document.lines().map(line => line.char_list())
  keys = "    ..·##~~::--||++><*@=1█≈░─│┐┘└├▶◀◇◆桟\u{301}".char_list()
  for _ in 0..1 + rng.below(3) {
    edit line = lines[rng.below(lines.size)]
    (at, key) = (rng.below(line.size), keys[rng.below(keys.size)])
    match rng.below(4) {
      0 => line.insert(at, key)
      1 => _ = line.remove(at)
      else => line[at] = key
    }
  }

  lines.map(line => line.map(glyph => "{glyph}").join("")).join("\n")
}

test "the charts that get mistyped start out readable" {
  expect list_dates(each(typed, boxed)) succeeds
}

// Mistypes the two charts 20 times in all, and returns those that aren't refused.
fn readable_mistypings(seed: u32) -> List<Chart> {
  var readable = List<Chart>()
  for variant in 0..20 {
    document = mistyped(if variant % 2 == 0 { typed } else { boxed }, seed +% u32(variant))
    chart = charts.read(document) catch _ { continue }
    readable.push(chart)
  }

  readable
}

fn expect_nothing_to_redraw(outcome: Outcome) {
  again = reschedule(outcome.document, :redraw)
  expect again.document == outcome.document and again.misses_pin == outcome.misses_pin
}

test "a mistyped chart is refused, or else redrawn so that it needs no more" (
  seed: u32,
  weeks: u8,
) {
  for chart in readable_mistypings(seed) {
    _ = list_dates(chart.document)
    for task in chart.plan.tasks.filter(task => task.kind != :pinned) {
      late = Notice { task: task.name, weeks: 1 + weeks % 5 }
      delayed = reschedule(chart.document, :delay(late))
      expect_nothing_to_redraw(delayed)
      expect delayed.report.join("\n").contains("MISSED") == delayed.misses_pin
    }
  }
}

test "a mistyped chart's update is refused, or else leaves nothing to redraw" (
  seed: u32,
  weeks: u8,
) {
  for chart in readable_mistypings(seed) {
    for task in chart.plan.tasks.filter(task => task.working_weeks >= 2) {
      late = Notice { task: task.name, weeks: 1 + weeks % 5 }
      today = chart.calendar.start_of(task.drawn.start + 1)
      stopped = reschedule(chart.document, :update(today, [late])) catch requests.Refusal(refusal) {
        expect refusal is :several([:moves_past(_), ..])
        continue
      }

      expect_nothing_to_redraw(stopped)
    }
  }
}

test "a mistyped chart's advance is refused, or else leaves nothing to redraw" (
  seed: u32,
  weeks: u8,
) {
  for chart in readable_mistypings(seed) {
    for task in chart.plan.tasks.filter(task => task.kind != :pinned) {
      early = Notice { task: task.name, weeks: 1 + weeks % 3 }
      advanced = reschedule(chart.document, :advance(early)) catch requests.Refusal(refusal) {
        expect refusal is :before_chart(_, _) | :still_waiting(_, _, _) | :closed_start(_, _)
        continue
      }

      expect_nothing_to_redraw(advanced)
    }
  }
}

// Each of these means something elsewhere in a document.
const name_pieces: List<Text> = [
  "Key", "Legend", "The key", "May", "3  10", "  17", " ", "#", "## ", "*", "**", "_", ":", "~~~",
  "@", "=", "-", "+", ">", "|", ".", "```",
]

// The named row is moved, and lines and bars are moved across it, from before the shading to after.
fn expect_name_makes_no_difference(name: Str) {
  for gap in 1..=2 {
    for drawing in ["###   :::", "~~~~~~:::", "*     :::", "      :::###", "  |   :::", "  |"] {
      for divider in ["", "\n"] {
        // A blank line would break the line that passes through a section.
        is_section = drawing.has('|')
        margin = name.size + gap
        chart = [
          ("", "Mar 2027       Apr"),
          ("", "1  8  15 22 29 5  12"),
          ("A", if is_section { "##+   :::" } else { "###   :::{divider}" }),
          ("N".repeat(name.size), drawing),
          ("B", if is_section { "  +>##:::" } else { "" }),
        ]
        plain = chart.map(((label, plot)) => label.pad_end(margin) + plot).join("\n")
        expect_same_redraws(plain, "N".repeat(name.size), name, is_section)
      }
    }
  }
}

fn move_by(task: Str, weeks: Int) -> Request {
  notice = Notice { task, weeks: weeks.abs() }
  if weeks < 0 { :advance(notice) } else { :delay(notice) }
}

// The document with `name` in place of `stand_in` is refused, or else is redrawn just as it is.
fn expect_same_redraws(plain: Str, stand_in: Str, name: Str, is_section: Bool) {
  named = plain.replace(stand_in, name)
  chart = charts.read(named) catch _ { return }
  caption = name.cut(':').0.trim_chars(ascii_set("#*_ "))
  is_key = name.has(':') and ["Key", "Legend", "The key"].has(caption)
  if is_key or name.starts_with("```") { return }  // It's a key or a fence, and no row.

  (typed_name, plain_name) = if is_section { ("A", "A") } else { (name, stand_in) }
  expect (named, chart.plan.tasks.size) == (named, charts.read(plain).plan.tasks.size)
  for weeks in [-3, 1, 2, 3] {
    expected = reschedule(plain, move_by(plain_name, weeks)) catch requests.Refusal(_) { continue }
    expect reschedule(named, move_by(typed_name, weeks)).document
      == expected.document.replace(stand_in, name)
  }
}

test "a row that's named like a key is refused, or moves as under any other name" {
  expect_name_makes_no_difference(
    each("Key", "legend", "The key", "**Key**", "## Key", "Key:", "## Key:")
  )
}

test "a row with any name is refused, or moves as under any other" (first: u8, rest: List<u8>) {
  keys = [first] + rest.first_items(3)
  name = keys.map(key => name_pieces[key % name_pieces.size]).join("").trim()
  if not name.is_empty() { expect_name_makes_no_difference(name) }
}

// These work out a report's figures from a picture's tasks alone.
fn last_day(task: Task) -> Int { 7 * task.drawn.end - Int(task.kind.is_work) }

fn finish_day(tasks: [Task]) -> Int {
  tasks.filter(task => task.kind != :pinned).map(last_day).max() else panic("a task was delayed")
}

fn done_week(tasks: [Task], at: Int) -> Int {
  max(tasks[at].drawn.end, tasks[at].waits_for.map(other => done_week(tasks, other)).max() else 0)
}

// Returns the lines that lead from the delayed task to the one at `at`.
fn expected_chain(before: [Task], after: [Task], late: Notice, at: Int) -> List<Text> {
  task = after[at]
  later = (task.drawn.end - before[at].drawn.end).with_noun("week", "weeks")
  ending = match task.kind {
    :land | :water => "It ends on {date(last_day(task))}, {later} later."
    :milestone => "It falls on {date(last_day(task))}, {later} later."
    :pinned => "It stays put, but can't be met before {date(7 * done_week(after, at))}."
  }

  if task.name == late.task {
    return ["  - {task.name} is reported {late.weeks.with_noun("week", "weeks")} late. {ending}"]
  }

  pusher = task.waits_for.max_by(other => done_week(after, other)) else panic("nothing pushed it")
  link = "  - {task.name} waits for {after[pusher].name}. {ending}"
  expected_chain(before, after, late, pusher) + [link]
}

// `before` has to need no redrawing and miss no pin, so that the delay is the only cause.
fn expected_story(before: [Task], after: Chart, late: Notice) -> List<Text> {
  tasks = after.plan.tasks
  top_down = List.filled_by(tasks.size, at => Int(at)).sorted_by(at => after.task_rows[at])
  (was, now) = (finish_day(before), finish_day(tasks))
  var lines: List<Text> = ["The finish stays on {date(was)}."]
  if now != was {
    days = now - was
    later = if days % 7 == 0 {
      (days / 7).with_noun("week", "weeks")
    } else {
      days.with_noun("day", "days")
    }

    last = top_down.first_where(at => tasks[at].kind != :pinned and last_day(tasks[at]) == now)
    lines = ["The finish moves from {date(was)} to {date(now)}, {later} later:"]
    lines.append(expected_chain(before, tasks, late, last else panic("a task ends then")))
  }

  for at in top_down.filter(at => tasks[at].kind == :pinned) {
    (pin, missed_by) = (tasks[at], done_week(tasks, at) - tasks[at].drawn.start)
    if missed_by == 0 { continue }

    subject = "{pin.name}, pinned to {date(last_day(pin))},"
    lines.push("MISSED: {subject} is missed by {missed_by.with_noun("week", "weeks")}:")
    links = expected_chain(before, tasks, late, at)
    lines.append(links.filter(link => not lines.has(link) or link == links.last()))
  }

  lines
}

// Returns the lines about the finish and the missed pins, without their closed seasons.
fn story_in(outcome: Outcome) -> List<Text> {
  outcome.report.filter_map(line => {
    if line.cut_text(". ") is (cause, some(ending)) and line.starts_with("  - ") {
      return some("{cause.cut(',').0}. {ending}")
    }

    if line.starts_with("The finish") or line.starts_with("MISSED") { some(line) } else { none }
  })
}

test "the report tells what the pictures before and after a delay show" (seed: u32) {
  var rng = random.new(seed)
  loose = pictures.draw_loosely(pictures.crowded(edit rng))
  settled = reschedule(loose.document, :redraw)
  if settled.misses_pin { return }

  before = charts.read(settled.document).plan.tasks
  for task in before.filter(task => task.kind != :pinned).first_items(3) {
    late = Notice { task: task.name, weeks: 1 + rng.below(50) }
    outcome = reschedule(settled.document, :delay(late))
    expected = expected_story(before, charts.read(outcome.document), late)
    expect story_in(outcome) == expected
    expect outcome.misses_pin == expected.any(line => line.starts_with("MISSED"))
  }
}

test "a chart of pins alone has no finish" {
  outcome = reschedule("  Mar 2027\n  1  8\nA @", :redraw)
  expect outcome.report[4..]
    == ["No task moves.", "", "A, pinned to 2027-03-01, waits for nothing."]
}

test "a pin that can't be met before the year 10000 is refused" {
  document = "  Dec 9999\n  4   11  18  25\nA ###+\nP    +>@"
  expect reschedule(document, :delay(Notice { task: "A", weeks: 3 })) fails PastLastYear {}
}

test "a delay is refused just when it needs a date after the year 9999" {
  // Each row needs this many days after the end of the week that it waits for.
  (row, days) = each(("+>@", 1), ("+>*", 7), ("+>###", 7), ("+>~~~", 7))
  for first in 1..=10 {
    document = "  Dec 9999\n  {"{first}".pad_end(4)}{first + 7}\nA ###+\nB    {row}"
    for weeks in 1..=5 {
      late = Notice { task: "A", weeks }
      if first + 7 * weeks + 6 + days <= 31 {
        expect reschedule(document, :delay(late)) succeeds
      } else {
        expect reschedule(document, :delay(late)) fails PastLastYear {}
      }
    }
  }
}

test "any text around a fenced chart is kept, and has no effect on it" (
  picture: Picture,
  weeks: Small,
  above: Text,
  below: Text,
  has_crlf: Bool,
) {
  if picture.sketches[0].kind == :pinned { return }

  late = Notice { task: "T0", weeks: 1 + 7 * weeks }
  bare = pictures.draw_loosely(picture).document
  alone = reschedule(bare, :delay(late))
  newline = if has_crlf { "\r\n" } else { "\n" }
  outcome = reschedule(above + fenced(bare, newline) + below, :delay(late))
  expect outcome == Outcome { ..alone, document: above + fenced(alone.document, newline) + below }
}

fn fenced(chart: Str, newline: Str) -> Text { "\n```\n{chart}\n```\n".replace("\n", newline) }

test "each notice alone is compared with a redraw, at the very end of the output" {
  document = "  Mar 2027\n  1  8  15\nC ###\nB ###\nA ~~~~~~~~~\n     ::::::"
  notices = [Notice { task: "B", weeks: 5 }, Notice { task: "C", weeks: 4 }]
  expect reschedule(document, :update(date(0), notices)).report.last_items(3) == [
    "Check for closed seasons after 2027-03-21. "
      + "The chart had no weeks there, so they were taken as open for: A.",
    "Alone, C wouldn't move the finish.",
    "Alone, B would move the finish to 2027-04-11.",
  ]
}
