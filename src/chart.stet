// Finds the chart in a document, and turns the picture into a plan.
part chart_rules

import graph
import unicode
import ./calendar as calendars { Calendar }
import ./connectors { Connector }
import ./fences
import ./glyphs
import ./headings as chart_headings { Parts }
import ./prose
import ./rows { Bar, Row, Unreadable }
import ./schedule { Plan, Task }
import ./source { Line, Problem }

pub data Chart {
  document: Text,  // This has the text around the chart too.
  months: Line,
  weeks: Line,
  calendar: Calendar,
  rows: List<Row>,
  bars: List<Bar?>,  // There's one for each row.
  connectors: List<Connector>,
  plan: Plan,
  task_rows: List<Int>,  // There's one for each of the plan's tasks.
}

// Returns true if the plan's task at this position is drawn with a mark in the week.
pub fn Chart.has_mark(self, at: Int, week: Int) -> Bool {
  @rows[@task_rows[at]].has_mark_in(@calendar, week)
}

pub fn read(document: Str) -> Chart {
  claim if succeeds { reads_every_row(result, source.lines_of(document)) }
  claim if succeeds {
    every row in 0..result.rows.size { has_task_for(result, row) }
  }

  claim if succeeds {
    are_shaded_weeks(result.plan.closed, result.rows, result.calendar)
  }

  claim if succeeds {
    waits_as_connected(result.plan.tasks, result.task_rows, result.connectors)
  }

  claim if succeeds { pauses_as_dotted(result) }
  claim if succeeds {
    every task in result.plan.tasks { task.change is none }
  }

  lines = source.lines_of(document)
  parts = chart_headings.divide(lines)
  calendar = calendars.read(parts.months, parts.weeks)
  (chart_rows, closed, bars, links) = read_picture(parts, calendar) catch Unreadable(unreadable) {
    fail with_advice(unreadable, parts.below)
  }

  waits = waits_by_row(chart_rows.size, links)
  task_rows = dependency_order(chart_rows, bars, waits)
  if task_rows.is_empty() {
    fail parts.weeks.problem(0, "there are no bars or milestones below this heading")
  }

  plan = Plan { tasks: tasks_of(task_rows, chart_rows, bars, waits, calendar, closed), closed }
  Chart {
    document,
    months: parts.months,
    weeks: parts.weeks,
    calendar,
    rows: chart_rows,
    bars,
    connectors: links,
    plan,
    task_rows,
  }
}

// Returns the rows, the closed weeks, each row's bar and the connectors.
fn read_picture(
  parts: Parts,
  calendar: Calendar,
) -> (List<Row>, List<Bool>, List<Bar?>, List<Connector>) {
  chart_rows = read_rows(parts.above, parts.below, calendar)
  closed = shaded_weeks(chart_rows, calendar)
  bars = chart_rows.map(row => row.read_bar(calendar, closed))
  check_names(chart_rows, bars)
  links = connectors.read(chart_rows, bars)
  (chart_rows, closed, bars, links)
}

// A line with no advice of its own is told of the fence, if a blank line parts it from the
// headings.
fn with_advice(unreadable: Unreadable, below: [Line]) -> Problem {
  problem = unreadable.problem
  follows_blank = below.any(line => line.index < problem.line and line.text.is_blank())
  if unreadable.advice is none and not follows_blank { return problem }

  advice = unreadable.advice else "If this is text, end the chart with a line of ```"
  Problem { ..problem, message: "{problem.message}. {advice}" }
}

// Returns a task for each of `task_rows`. The other lists have an item for every row.
fn tasks_of(
  task_rows: [Int],
  chart_rows: [Row],
  bars: [Bar?],
  waits: [List<Int>],
  calendar: Calendar,
  closed: [Bool],
) -> List<Task> {
  claim result.size == task_rows.size
  claim every task in result { task.change is none }
  claim every at, row in task_rows {
    bars[row] is some(bar)
      and result[at].kind == bar.kind
      and result[at].drawn == bar.span
      and result[at].working_weeks == bar.working_weeks
      and rows.has_just_its_pauses(
        chart_rows[row],
        calendar,
        closed,
        bar.kind,
        bar.span,
        result[at].paused,
      )
  }

  claim every at, row in task_rows { are_at_rows(result[at].waits_for, task_rows, waits[row]) }

  var tasks = List<Task>(), positions = Map<Int, Int>()
  for row in task_rows {
    invariant every other, at in positions { 0 <= at < task_rows.size and task_rows[at] == other }

    bar = bars[row] else panic("only rows with bars are put in order")
    positions[row] = tasks.size
    tasks.push(Task {
      name: chart_rows[row].name(),
      kind: bar.kind,
      drawn: bar.span,
      working_weeks: bar.working_weeks,
      waits_for: waits[row].map(other => positions.get(other) else panic("it came earlier")),
      paused: chart_rows[row].paused_weeks(bar, calendar, closed),
    })
  }

  tasks
}

// Reads the rows, given the lines that are above the headings and those that are below them.
fn read_rows(above: [Line], below: [Line], calendar: Calendar) -> List<Row> {
  claim if succeeds { are_all_the_rows(result, above, below, calendar.margin) }

  for line in reverse above {
    if line.text.is_blank() or fences.has_backticks(line) or fences.has_tildes(line) { break }
    if prose.may_be_row(line, calendar.margin) {
      fail line.problem(0, "rows go below the headings. If this is text, put a blank line after it")
    }
  }

  // Tildes that close no fence may be a wavy rule, with more rows below it.
  has_tilde_fence = fences.open_after(above) == :tildes
  fence = below.find_where(line => {
    fences.has_backticks(line) or (has_tilde_fence and fences.closes(line, :tildes))
  })

  body = below[..fence else below.size]
  body[..row_count(body, calendar.margin)].map(line => rows.read(line, calendar))
}

// A chart ends at a blank line that has no more drawing after it. Stopping at every blank line
// would silently leave out the tasks below one.
fn row_count(body: [Line], margin: Int) -> Int {
  claim 0 <= result <= body.size
  claim every at in result..body.size { not prose.may_be_row(body[at], margin) }

  var count = 0
  for at, line in body {
    if (at == count and not line.text.is_blank()) or prose.may_be_row(line, margin) {
      count = at + 1
    }
  }

  count
}

// A week is closed if it's shaded in any row.
fn shaded_weeks(chart_rows: [Row], calendar: Calendar) -> List<Bool> {
  claim are_shaded_weeks(result, chart_rows, calendar)

  var closed = List.filled(calendar.week_count, false)
  for row in chart_rows {
    for column, glyph in row.cells {
      if glyphs.is_shade(glyph) { closed[calendar.week_at(column)] = true }
    }
  }

  closed
}

fn check_names(chart_rows: [Row], bars: [Bar?]) {
  var names = Set<Text>()
  for at, row in chart_rows {
    if bars[at] is not none and not names.add(unicode.name_key(row.name())) {
      fail row.line.problem(0, "another task is already called {row.name()}")
    }
  }
}

// Returns the rows that each row waits for, from the top down.
fn waits_by_row(size: Size, links: [Connector]) -> List<List<Int>> {
  claim result.size == size
  claim every target, sources in result {
    every row: Int { sources.has(row) == is_connected(links, row, target) }
  }

  var waits = List.filled(size, List<Int>())
  for done, link in links {
    for at, target in link.targets {
      invariant every to, sources in waits {
        every row: Int {
          is_added = link.sources.has(row) and link.targets[..at].has(to)
          sources.has(row) == (is_added or is_connected(links[..done], row, to))
        }
      }

      waits[target].extend(link.sources)
    }
  }

  waits.map(sorted_without_repeats)
}

fn sorted_without_repeats(numbers: [Int]) -> List<Int> {
  claim every number: Int { result.has(number) == numbers.has(number) }

  var sorted = numbers.sorted()
  sorted.dedup()
  sorted
}

// Returns the rows that have tasks, each after those that it waits for.
fn dependency_order(chart_rows: [Row], bars: [Bar?], waits: [List<Int>]) -> List<Int> {
  require waits.size == bars.size

  claim if succeeds {
    every row, bar in bars { result.has(row) == (bar is not none) }
  }

  order = graph.Graph.of_lists(waits).reverse_toposort() catch cycle {
    circle = cycle.nodes + [cycle.nodes[0]]
    names = circle.map(row => chart_rows[row].name()).join(", which waits for ")
    fail chart_rows[circle[0]].line.problem(0, "the lines go in a circle: {names}")
  }

  order.map(row => Int(row)).filter(row => bars[row] is not none)
}
