// Draws a layout in the style of the chart that it came from.
import ./chart { Chart }
import ./connectors { Connector }
import ./glyphs
import ./headings
import ./layout { Layout }
import ./rows { Bar, Row }
import ./schedule
import ./style { Arms, Style }

// Returns the chart's lines. One that nothing has moved on stays just as it was typed.
pub fn draw(chart: Chart, layout: Layout) -> List<Text> {
  (before, after) = (chart.calendar, layout.calendar)
  var lines: List<Text> = if after == before {
    [chart.months.text, chart.weeks.text]
  } else {
    [
      chart.months.split_at(before.margin).0 + after.month_heading(),
      chart.weeks.split_at(before.margin).0 + after.week_heading(),
    ]
  }

  painter = Painter.new(chart, layout)
  var hidden_weeks = chart.plan.closed
  for at, needs_paint in changed_rows(chart, layout) {
    row = chart.rows[at]
    cells = if needs_paint { painter.paint(at) } else { row.cells }
    lines.push(if needs_paint { row.label + text_of(cells) } else { row.line.text })
    for column, glyph in cells {
      if glyphs.is_shade(glyph) { hidden_weeks[after.week_at(column)] = false }
    }
  }

  // If bars and lines now cover all of a closed week's shading, the closure would be forgotten.
  if hidden_weeks.has(true) {
    lines.insert(2 + band_row(chart.rows), " ".repeat(after.margin) + text_of(painter.band()))
  }

  lines
}

// An added row of shading goes last, unless that would draw it beneath a note that looks like
// headings.
fn band_row(chart_rows: [Row]) -> Int {
  last_drawn = chart_rows.find_last_where(row => row.cells.any(glyph => glyph != ' '))
    else panic("a chart has a task")
  has_note = not headings.days_in(chart_rows[last_drawn..].map(row => row.line)).is_empty()
  if has_note { last_drawn + 1 } else { chart_rows.size }
}

fn changed_rows(chart: Chart, layout: Layout) -> List<Bool> {
  is_wider = layout.calendar.week_width != chart.calendar.week_width
  is_longer = layout.calendar.week_count != chart.calendar.week_count
  var changed = List.filled_by(chart.rows.size, at => {
    is_wider or layout.bars[at] != chart.bars[at] or (is_longer and chart.rows[at].rule is not none)
  })

  for at, connector in layout.connectors {
    if connector.column == chart.connectors[at].column { continue }
    for row in connector.top()..=connector.bottom() { changed[row] = true }
  }

  changed
}

fn text_of(cells: [Char]) -> Text {
  var text = ""
  for glyph in cells { text.push_char(glyph) }
  text.trim_end()
}

type Painter { chart: read Chart, layout: read Layout, style: Style, shades_task_rows: Bool }

fn Painter.new(chart: Chart, layout: Layout) -> Painter {
  shades_task_rows = chart.task_rows.any(at => chart.rows[at].cells.any(glyphs.is_shade))
  Painter { chart, layout, style: Style.of(chart.rows), shades_task_rows }
}

// Paints a row from the back to the front, so that upright lines pass behind its bar.
fn Painter.paint(self, at: Int) -> List<Char> {
  row = @chart.rows[at]
  var cells = @empty_row(row.rule else ' ')
  for week, is_closed in @chart.plan.closed {
    if is_closed and @was_shaded(row, week) { @fill_week(edit cells, week, @style.shade) }
  }

  passing = @layout.connectors.filter(connector => connector.top() <= at <= connector.bottom())
  for connector in passing { cells[connector.column] = @style.upright }
  if @layout.bars[at] is some(bar) {
    @paint_bar(edit cells, bar, at)
    @paint_leads(edit cells, bar, at, passing)
  }

  cells
}

// Returns a row that has only the closed weeks' shading.
fn Painter.band(self) -> List<Char> {
  var cells = @empty_row(' ')
  for week, is_closed in @chart.plan.closed {
    if is_closed { @fill_week(edit cells, week, @style.shade) }
  }

  cells
}

fn Painter.empty_row(self, glyph: Char) -> List<Char> {
  List.filled(@layout.calendar.column(@layout.calendar.week_count), glyph)
}

fn Painter.fill_week(self, edit cells: List<Char>, week: Int, glyph: Char) {
  for column in @layout.calendar.columns(week) { cells[column] = glyph }
}

// Where a bar or a line hid a closed week, the other tasks' rows tell whether shading was behind
// it.
fn Painter.was_shaded(self, row: Row, week: Int) -> Bool {
  shown = @chart.calendar.columns(week).map(column => row.cell(column))
  shown.any(glyphs.is_shade) or (@shades_task_rows and not shown.has(' '))
}

// A bar that hasn't moved keeps any spaces that were typed in it, and one that has keeps the gaps
// between its weeks.
fn Painter.paint_bar(self, edit cells: List<Char>, bar: Bar, at: Int) {
  is_in_place = bar == @chart.bars[at] and @layout.calendar.week_width == @chart.calendar.week_width
  typed = @chart.bars[at] else panic("a bar stays on its row")
  gap = style.week_gap(@chart.rows[at], typed, @chart.calendar)
  task = @chart.plan.tasks[@chart.task_rows.find(at) else panic("each bar is a task")]
  for column in bar.left..=bar.right {
    if is_in_place and @chart.rows[at].cell(column) == ' ' { continue }
    week = @layout.calendar.week_at(column)
    if not schedule.must_pause(task, @chart.plan.closed, week) {
      // An arrowhead may have pushed the first mark into the gap.
      is_gap = column >= @layout.calendar.column(week + 1) - gap and column != bar.left
      if not is_gap { cells[column] = bar.glyph }
    } else if not schedule.is_closed_to(bar.kind, @chart.plan.closed, week) {
      cells[column] = glyphs.dot_for(bar.glyph)
    } else if cells[column] != @style.upright {
      cells[column] = @style.shade
    }
  }
}

// Paints the row's joints, and the lines that tie them to its bar.
fn Painter.paint_leads(self, edit cells: List<Char>, bar: Bar, at: Int, passing: [Connector]) {
  joined = passing.filter(connector => connector.sources.has(at) or connector.targets.has(at))
  var first = bar.left, last = bar.right
  for connector in joined {
    first = min(first, connector.column)
    last = max(last, connector.column)
  }

  for column in first..=last {
    is_lead = column < bar.left or column > bar.right
    if is_lead and cells[column] != @style.upright { cells[column] = @style.across }
  }

  if first < bar.left { cells[bar.left - 1] = @style.arrowhead }
  for connector in joined {
    column = connector.column
    is_late = column > bar.right and connector.targets.has(at)
    arms = Arms {
      up: connector.top() < at,
      down: at < connector.bottom(),
      left: first < column,
      right: column < last,
    }

    cells[column] = if is_late { @style.late_joint } else { @style.joint(arms) }
  }
}
