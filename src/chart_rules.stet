// What it means for nothing that's drawn to be lost on the way to the plan. Only proofs use these.
part of chart

spec fn reads_every_row(chart: Chart, lines: [Line]) -> Bool {
  at = chart.weeks.index
  1 <= at < lines.size
    and are_all_the_rows(chart.rows, lines[..at - 1], lines[at + 1..], chart.calendar.margin)
}

// The rows are the first of the lines below the headings, and no other line before a fence may be
// a row.
spec fn are_all_the_rows(chart_rows: [Row], above: [Line], below: [Line], margin: Int) -> Bool {
  chart_rows.size <= below.size
    and (every at, row in chart_rows { is_reading_of(row, below[at], margin) })
    and every at in chart_rows.size..below.size {
      not prose.may_be_row(below[at], margin) or any up in 0..=at { is_fence(below[up], above) }
    }
}

// Apart from a rule, a row has all that's under the weeks, and one that may be drawn doesn't pass
// for the name of a section.
spec fn is_reading_of(row: Row, line: Line, margin: Int) -> Bool {
  row.line == line
    and if row.rule is none {
      row.cells == line.split_at(margin).1.trim_end().char_list()
        and if prose.may_be_row(line, margin) {
          any glyph in row.cells { glyphs.role(glyph) is some(:mark(_) | :shade) }
        }
    }
}

spec fn is_fence(line: Line, above: [Line]) -> Bool {
  line.text.trim_start().starts_with("```")
    or (line.text.starts_with("~~~") and fences.open_after(above) == :tildes)
}

// If the row has any marks, the plan has a task of their kind that spans them all, with a working
// week for each week that has one.
spec fn has_task_for(chart: Chart, row: Int) -> Bool {
  if chart.rows[row].cells.any(glyphs.is_mark) {
    any at, task in chart.plan.tasks {
      chart.task_rows.get(at) == row
        and rows.has_every_mark(chart.rows[row], chart.calendar, task.kind, task.drawn)
        and rows.has_just_its_weeks(chart.rows[row], chart.calendar, task.drawn, task.working_weeks)
    }
  }
}

spec fn pauses_as_dotted(chart: Chart) -> Bool {
  every at, task in chart.plan.tasks {
    chart.task_rows.get(at) is some(position)
      and chart.rows.get(position) is some(row)
      and rows.has_just_its_pauses(
        row, chart.calendar, chart.plan.closed, task.kind, task.drawn, task.paused,
      )
  }
}

// Each week that's shaded is closed, and no other is.
spec fn are_shaded_weeks(closed: [Bool], chart_rows: [Row], calendar: Calendar) -> Bool {
  every week: Int {
    (0 <= week < closed.size and closed[week])
      == any row in chart_rows { shades(row, calendar, week) }
  }
}

spec fn shades(row: Row, calendar: Calendar, week: Int) -> Bool {
  any column, glyph in row.cells {
    glyphs.role(glyph) is some(:shade) and column.floor_div(calendar.week_width) == week
  }
}

// A task waits for the task on a row exactly when a connector leads from that row to its own.
spec fn waits_as_connected(tasks: [Task], task_rows: [Int], links: [Connector]) -> Bool {
  tasks.size == task_rows.size and every at, task in tasks {
    every row: Int {
      is_connected(links, row, task_rows[at])
        == any other in task.waits_for { task_rows.get(other) == row }
    }
  }
}

spec fn is_connected(links: [Connector], from: Int, to: Int) -> Bool {
  any link in links { link.sources.has(from) and link.targets.has(to) }
}

// The tasks at these positions in the plan are on these rows.
spec fn are_at_rows(positions: [Int], task_rows: [Int], wanted: [Int]) -> Bool {
  positions.size == wanted.size
    and every at, position in positions { task_rows.get(position) == wanted[at] }
}
