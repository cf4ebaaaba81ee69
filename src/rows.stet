// One line of a chart: its name, and the bar or milestone that's drawn on it.
import unicode
import ./calendar { Calendar }
import ./glyphs
import ./keys
import ./prose
import ./schedule { Kind, Span }
import ./source { Line, Problem }

// `left` and `right` are the columns of the first and last marks.
pub data Bar { kind: Kind, glyph: Char, span: Span, working_weeks: Size, left: Int, right: Int }

pub data Row {
  line: Line,
  margin: Int,
  label: Text,  // This is all that comes before the first week, with its spaces.
  cells: List<Char>,
  rule: Char?,  // A rule's own characters are blank in `cells`.
}

// A line that can't be read as a row, and so may have been meant as text. `advice` says how to keep
// it out of the chart, where that differs from the usual.
pub data Unreadable { problem: Problem, advice: Text? = none }

pub fn Row.cell(self, column: Int) -> Char { @cells.get(column) else ' ' }

pub fn Row.name(self) -> Text { unicode.words(@label).join(" ") }

// Returns the spaces and any drawing that come between the name's last word and the first week.
fn Row.after_name(self) -> List<Char> {
  chars = @label.char_list()
  last_letter = chars.find_last_where(char => glyphs.role(char) is none) else -1
  copy chars[last_letter + 1..]
}

pub fn Row.unreadable(self, column: Int, message: Str) -> Unreadable {
  Unreadable { problem: @line.problem(@margin + column, message) }
}

fn Row.wholly_unreadable(self, message: Str) -> Unreadable {
  Unreadable { problem: @line.problem(0, message) }
}

pub fn read(line: Line, calendar: Calendar) -> Row {
  claim if succeeds { result.line == line }
  claim if succeeds and result.rule is none {
    result.cells == line.split_at(calendar.margin).1.trim_end().char_list()
  }

  claim if succeeds and result.rule is none and prose.may_be_row(line, calendar.margin) {
    any glyph in result.cells { glyphs.role(glyph) is some(:mark(_) | :shade) }
  }

  // A line with several faults is refused for the first of these.
  check_not_key(line, calendar.margin)
  line.check_columns() catch problem { fail Unreadable { problem } }
  row = row_of(line, calendar.margin)
  row.check_name_ends_in_margin()
  row.check_cells(calendar)
  row.check_dots()
  row.check_marks_reach_weeks()
  row.check_name_has_text()
  row
}

fn row_of(line: Line, margin: Int) -> Row {
  (label, plot) = line.split_at(margin)
  var cells = plot.trim_end().char_list()
  rule = if cells.is_empty() { none } else { rule_in(label) }
  if rule is some(repeated) {
    cells = cells.map(glyph => if glyph == repeated { ' ' } else { glyph })
  }

  Row { line, margin, label, cells, rule }
}

// A rule has just its own character in the margin, right up to the first week.
fn rule_in(label: Str) -> Char? {
  last = try label.chars.last()
  if glyphs.is_rule(last) and label.trim().chars.all(glyph => glyph == last) { last } else { none }
}

fn check_not_key(line: Line, margin: Int) {
  if keys.judge(line, margin) is not :not_a_key {
    advice = "Put it on one line after a blank line, or below a line of ```"
    fail Unreadable { problem: line.problem(0, "a key can't be among the rows"), advice }
  }
}

fn Row.check_name_ends_in_margin(self) {
  if @rule is not none or @cells.is_empty() { return }
  if not @label.is_empty() and not @label.ends_with(" ") {
    advice = "If this is text, end the chart with a blank line, or failing that a line of ```"
    fail Unreadable { ..@unreadable(-1, "a name has to end before the first week"), advice }
  }
}

fn Row.check_cells(self, calendar: Calendar) {
  for column, glyph in @cells {
    if glyph == '┼' {
      fail @unreadable(column, "'┼' could cross or join, so draw │ or ├ instead")
    }

    if glyphs.role(glyph) is none {
      fail @unreadable(column, "'{glyph}' means nothing in a chart")
    }

    if glyph != ' ' and calendar.week_at(column) >= calendar.week_count {
      fail @unreadable(column, "this is past the last week of the heading")
    }
  }
}

fn Row.check_dots(self) {
  first = @cells.find_where(glyphs.is_dot) else return
  last = @cells.find_last_where(glyphs.is_dot) else first
  message = "a dot has to be between two marks of a bar"
  if not @cells[..first].any(glyphs.is_mark) { fail @unreadable(first, message) }
  if not @cells[last..].any(glyphs.is_mark) { fail @unreadable(last, message) }
}

// A row whose marks are all in the margin would pass for the name of a section, or of a closed
// season.
fn Row.check_marks_reach_weeks(self) {
  if @rule is not none or @cells.any(glyphs.is_mark) { return }
  if prose.may_be_row(Line { ..@line, text: @label }, @margin)
      or (not @cells.any(glyphs.is_shade) and prose.may_be_row(@line, @margin)) {
    fail @wholly_unreadable("this row's marks come before the first week")
  }
}

// A divider such as * * * would pass for a task, if its last mark were under the weeks.
fn Row.check_name_has_text(self) {
  is_named_by_marks = @label.chars.any(glyphs.is_mark) and not @label.chars.any(glyphs.is_text)
  if is_named_by_marks and @rule is none and @cells.any(glyphs.is_mark) {
    fail @wholly_unreadable("a task's name can't be only marks")
  }
}

// Each of the row's marks is of this kind, and is in one of the span's weeks.
pub spec fn has_every_mark(row: Row, calendar: Calendar, kind: Kind, span: Span) -> Bool {
  every column, glyph in row.cells {
    if glyphs.role(glyph) is some(:mark(marked)) {
      week = column.floor_div(calendar.week_width)
      marked == kind and (week == span.start or span.start < week < span.end)
    }
  }
}

// The span begins and ends with a mark, and there's a working week for each week that has one.
pub spec fn has_just_its_weeks(row: Row, calendar: Calendar, span: Span, working: Int) -> Bool {
  is_marked(row, calendar, span.start)
    and (span.end == span.start or is_marked(row, calendar, span.end - 1))
    and working == marked_weeks(row, calendar, span.start, span.end)
}

// Counts the weeks from `start` up to `end` in which the row has a mark.
spec fn marked_weeks(row: Row, calendar: Calendar, start: Int, end: Int) -> Int {
  decreases max(end - start, 0)

  if end <= start { return 0 }
  marked_weeks(row, calendar, start, end - 1)
    + if is_marked(row, calendar, end - 1) { 1 } else { 0 }
}

pub spec fn is_marked(row: Row, calendar: Calendar, week: Int) -> Bool {
  any column, glyph in row.cells {
    glyphs.role(glyph) is some(:mark(_)) and column.floor_div(calendar.week_width) == week
  }
}

spec fn is_dotted(row: Row, calendar: Calendar, week: Int) -> Bool {
  any column, glyph in row.cells {
    glyphs.role(glyph) is some(:dot) and column.floor_div(calendar.week_width) == week
  }
}

// The paused weeks are those of the span that have a dot and no mark, and aren't closed to the
// task.
pub spec fn has_just_its_pauses(
  row: Row,
  calendar: Calendar,
  closed: [Bool],
  kind: Kind,
  span: Span,
  paused: [Bool],
) -> Bool {
  every week: Int {
    (paused.get(week) == true)
      == (span.start <= week < span.end
        and is_dotted(row, calendar, week)
        and not is_marked(row, calendar, week)
        and not (kind == :water and closed.get(week) == true))
  }
}

pub fn Row.has_mark_in(self, calendar: Calendar, week: Int) -> Bool {
  claim result == is_marked(self, calendar, week)

  for column in calendar.column(week)..calendar.column(week + 1) {
    if glyphs.is_mark(@cell(column)) { return true }
  }

  false
}

fn Row.has_dot_in(self, calendar: Calendar, week: Int) -> Bool {
  claim result == is_dotted(self, calendar, week)

  for column in calendar.column(week)..calendar.column(week + 1) {
    if glyphs.is_dot(@cell(column)) { return true }
  }

  false
}

// A task works in each week that has at least one of its marks. `closed` says which weeks are
// shaded.
pub fn Row.read_bar(self, calendar: Calendar, closed: [Bool]) -> Bar? {
  claim if succeeds { (result is not none) == @cells.any(glyphs.is_mark) }
  claim if succeeds and result is some(bar) { has_every_mark(self, calendar, bar.kind, bar.span) }
  claim if succeeds and result is some(bar) {
    has_just_its_weeks(self, calendar, bar.span, bar.working_weeks)
  }

  left = try @cells.find_where(glyphs.is_mark)
  glyph = @cells[left]
  some(:mark(kind)) = glyphs.role(glyph) else panic("it was found as a mark")
  if @rule is not none or @name().is_empty() { fail @unreadable(left, "this task needs a name") }
  if kind.is_work and @after_name().has(glyph) and not @name().ends_with("{glyph}.") {
    fail @wholly_unreadable("this task begins before the first week")
  }

  start = calendar.week_at(left)
  var right = left, working_weeks = 1
  for column in left + 1..@cells.size {
    invariant left <= right < column and glyphs.is_mark(@cells[right])
    invariant every between in right + 1..column { not glyphs.is_mark(@cells[between]) }
    invariant every seen in 0..column { not glyphs.is_mark(@cells[seen]) or @cells[seen] == glyph }
    invariant working_weeks == marked_weeks(self, calendar, start, calendar.week_at(right) + 1)

    if not glyphs.is_mark(@cells[column]) { continue }
    if not kind.is_work {
      fail @unreadable(column, "a milestone is one mark, alone on its row")
    }

    if @cells[column] != glyph {
      fail @unreadable(column, "a row has one bar, drawn with one mark")
    }

    for week in calendar.week_at(right) + 1..calendar.week_at(column) {
      invariant working_weeks == marked_weeks(self, calendar, start, week)

      if not schedule.is_closed_to(kind, closed, week) and not @has_dot_in(calendar, week) {
        rule = "only water work may pause, and only in shaded weeks"
        fail @unreadable(calendar.column(week), "{rule}, unless the gap is filled with dots")
      }
    }

    if calendar.week_at(column) > calendar.week_at(right) { working_weeks += 1 }
    right = column
  }

  if not kind.is_work {
    return Bar { kind, glyph, span: Span { start, end: start }, working_weeks: 0, left, right }
  }

  span = Span { start, end: calendar.week_at(right) + 1 }
  Bar { kind, glyph, span, working_weeks, left, right }
}

// A week of the bar is paused if it has a dot and no mark, unless it's closed to the task anyway.
pub fn Row.paused_weeks(self, bar: Bar, calendar: Calendar, closed: [Bool]) -> List<Bool> {
  require bar.span.start >= 0

  claim has_just_its_pauses(self, calendar, closed, bar.kind, bar.span, result)

  var paused = List<Bool>()
  for week in bar.span.start..bar.span.end {
    invariant paused.size <= week

    is_pause = not @has_mark_in(calendar, week) and @has_dot_in(calendar, week)
    if is_pause and not schedule.is_closed_to(bar.kind, closed, week) {
      paused.grow_to(week, false)
      paused.push(true)
    }
  }

  paused
}
