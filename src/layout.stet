// Chooses the columns of the bars and connectors, once the tasks have their weeks.
//
// A connector keeps its rows, so all that it needs is a column between its sources and its targets
// where it won't run into another. To make room, a bar gives up part of its first or last week. If
// that isn't enough, every week gets another column.
import ./calendar { Calendar }
import ./chart { Chart }
import ./connectors { Connector }
import ./rows { Bar, Row }
import ./schedule { Slot, Span }
import ./style { Style }

// The bars and connectors are in the same order as the chart's.
pub data Layout { calendar: Calendar, bars: List<Bar?>, connectors: List<Connector> }

// A joint and an arrowhead come before a bar that a line reaches.
const lead_in = 2

pub fn arrange(chart: Chart, slots: [Slot]) -> Layout {
  // Checking the dates first keeps a delay of thousands of years from being laid out.
  weeks = slots.map(slot => max(slot.span.end, slot.span.start + 1)).max() else 0
  var calendar = chart.calendar.extended(weeks)
  order = flow_order(chart)
  has_corners = Style.of(chart.rows).joints is not :plain
  loop {
    var router = Router.new(chart, slots, calendar, has_corners)
    if router.route(order) { return router.layout() }
    calendar = calendar.widened(calendar.week_width + 1)
  }
}

// Orders the connectors so that those that reach a task come before those that leave it.
fn flow_order(chart: Chart) -> List<Int> {
  var positions = List.filled(chart.rows.size, 0)
  for position, row in chart.task_rows { positions[row] = position }
  List
    .filled_by(chart.connectors.size, at => Int(at))
    .sorted_by(at => chart.connectors[at].sources.map(row => positions[row]).max() else 0)
}

fn bar_at(bars: [Bar?], row: Int) -> Bar { bars[row] else panic("this row has a task") }

// Returns the week by which all of a connector's sources have ended.
fn sources_end(bars: [Bar?], connector: Connector) -> Int {
  connector.sources.map(row => bar_at(bars, row).span.end).max() else panic("it has a source")
}

fn moved_bar(row: Row, bar: Bar, span: Span, before: Calendar, after: Calendar) -> Bar {
  if bar.kind.is_work {
    right = after.column(span.end) - 1 - style.week_gap(row, bar, before)
    return Bar { ..bar, span, left: after.column(span.start), right }
  }

  column = after.column(span.start) + bar.left - before.column(bar.span.start)
  Bar { ..bar, span, left: column, right: column }
}

// One attempt at a layout, with one width of week.
type Router {
  chart: read Chart,
  calendar: Calendar,
  has_corners: Bool,
  bars: List<Bar?>,
  latest_left: List<Int>,  // Each row's first mark has to be at or before this column.
  columns: List<Int>,  // There's one for each connector.
  occupants: Map<Int, List<Int>> = Map(),  // These are the connectors in each column.
}

fn Router.new(chart: Chart, slots: [Slot], calendar: Calendar, has_corners: Bool) -> Router {
  is_wider = calendar.week_width != chart.calendar.week_width
  var bars = chart.bars, latest_left = List.filled(chart.rows.size, 0)
  for at, row in chart.task_rows {
    (bar, span) = (bar_at(chart.bars, row), slots[at].span)
    if is_wider or span != bar.span {
      bars[row] = moved_bar(chart.rows[row], bar, span, chart.calendar, calendar)
    }

    latest_left[row] = calendar.column(span.start + 1) - 1
  }

  columns = chart.connectors.map(connector => connector.column)
  Router { chart, calendar, has_corners, bars, latest_left, columns }
}

// Returns false if the weeks are too narrow.
fn Router.route(edit self, order: [Int]) -> Bool {
  for at in reverse order {
    if not @make_room_after_milestones(@chart.connectors[at]) { return false }
  }

  // A connector that has no reason to move gets the first claim on its column.
  for at, connector in @chart.connectors {
    if @can_stay(connector) { @occupants.get_or_insert(connector.column, []).push(at) }
  }

  for at in order {
    connector = @chart.connectors[at]
    @occupants.get_or_insert(connector.column, []).retain(other => other != at)
    column = @free_column(connector) else return false
    @columns[at] = column
    @occupants.get_or_insert(column, []).push(at)
    @trim_bars(connector, column)
  }

  true
}

fn Router.layout(self) -> Layout {
  var connectors = @chart.connectors
  for at, column in @columns { connectors[at].column = column }
  weeks = @columns.map(column => @calendar.week_at(column) + 1).max() else 0
  Layout { calendar: @calendar.extended(weeks), bars: @bars, connectors }
}

// What waits for a milestone may start in the milestone's own week, so the mark has to come early
// enough in that week for the line to fit after it.
fn Router.make_room_after_milestones(edit self, connector: Connector) -> Bool {
  highest = @highest_column(connector) else return true
  for row in connector.sources {
    bar = bar_at(@bars, row)
    if bar.kind.is_work { continue }
    if highest <= @calendar.column(bar.span.start) { return false }

    @latest_left[row] = min(@latest_left[row], highest - 1)
    column = min(bar.left, @latest_left[row])
    @bars[row] = Bar { ..bar, left: column, right: column }
  }

  true
}

// Returns the targets that come before a source's end, which only pinned milestones can.
fn Router.late_targets(self, connector: Connector) -> List<Int> {
  end = sources_end(@bars, connector)
  connector.targets.filter(row => bar_at(@bars, row).span.start < end)
}

// A connector has to pass a mark in each source's last week, and the week of each late target.
fn Router.lowest_column(self, connector: Connector) -> Int {
  var lowest = 0
  for row in connector.sources {
    bar = bar_at(@bars, row)
    lowest = max(lowest, max(bar.left, @calendar.column(bar.span.end - 1)) + 1)
  }

  for row in @late_targets(connector) {
    lowest = max(lowest, @calendar.column(bar_at(@bars, row).span.start + 1))
  }

  lowest
}

// Returns none if every target is late, since nothing then limits it.
fn Router.highest_column(self, connector: Connector) -> Int? {
  late = @late_targets(connector)
  connector.targets.filter(row => not late.has(row)).map(row => @latest_left[row] - lead_in).min()
}

fn Router.can_stay(self, connector: Connector) -> Bool {
  @calendar.week_width == @chart.calendar.week_width
    and sources_end(@bars, connector) == sources_end(@chart.bars, connector)
}

// A connector that moves keeps its place in its source's last week, or else takes that week's last
// column.
fn Router.wanted_column(self, connector: Connector) -> Int {
  if @can_stay(connector) { return connector.column }
  offset = connector.column - @chart.calendar.column(sources_end(@chart.bars, connector))
  @calendar.column(sources_end(@bars, connector)) + if offset <= 0 { offset } else { -1 }
}

// Returns the usable column that's nearest to the wanted one.
fn Router.free_column(self, connector: Connector) -> Int? {
  lowest = @lowest_column(connector)
  highest = @highest_column(connector) else Int.max_value()
  if lowest > highest { return none }

  wanted = @wanted_column(connector).clamp(lowest, highest)
  var distance = 0
  while wanted - distance >= lowest or wanted + distance <= highest {
    for column in [wanted - distance, wanted + distance] {
      if lowest <= column <= highest and @is_free(connector, column) { return column }
    }

    distance += 1
  }

  none
}

fn Router.is_free(self, connector: Connector, column: Int) -> Bool {
  others = @occupants.get(column) else return true
  others.all(other => @read_as_two(connector, @chart.connectors[other], column))
}

// Two connectors in one column would read as one if they overlapped, or if nothing showed where one
// ends and the other begins. Box corners show that, but a + or a late joint needs a gap.
fn Router.read_as_two(self, one: Connector, other: Connector, column: Int) -> Bool {
  (above, below) = (min(one.bottom(), other.bottom()), max(one.top(), other.top()))
  if above >= below { return false }
  if @has_corners and @late_targets(one).is_empty() and @late_targets(other).is_empty() {
    return true
  }

  for row in above + 1..below {
    if not @may_cover(row, column) { return true }
  }

  false
}

// Allows for the bar's arrowhead, and for its first mark being pushed to the end of its week.
fn Router.may_cover(self, row: Int, column: Int) -> Bool {
  @bars[row] is some(bar) and bar.left - 1 <= column <= max(bar.right, @latest_left[row])
}

fn Router.trim_bars(edit self, connector: Connector, column: Int) {
  late = @late_targets(connector)
  for row in connector.sources {
    bar = bar_at(@bars, row)
    @bars[row] = Bar { ..bar, right: min(bar.right, column - 1) }
  }

  for row in connector.targets.filter(target => not late.has(target)) {
    bar = bar_at(@bars, row)
    left = max(bar.left, column + lead_in)
    @bars[row] = Bar { ..bar, left, right: max(bar.right, left) }
  }
}
