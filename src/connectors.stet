// Follows the dependency lines. A connector is one upright line, with a joint on each row that it
// ties in. It leaves a task by a joint on the task's right, and reaches one by a joint on its left.
import ./glyphs { Arm }
import ./rows { Bar, Row }

// Each of the targets waits for all of the sources. Both are rows, from the top down.
pub data Connector { column: Int, sources: List<Int>, targets: List<Int> }

pub fn Connector.top(self) -> Int { min(@sources[0], @targets[0]) }

pub fn Connector.bottom(self) -> Int {
  max(@sources[@sources.size - 1], @targets[@targets.size - 1])
}

pub fn read(chart_rows: [Row], bars: [Bar?]) -> List<Connector> {
  for at, row in chart_rows { check_leads(row, bars[at]) }

  var connectors = List<Connector>()
  for column in 0..(chart_rows.map(row => row.cells.size).max() else 0) {
    for run in runs_in(chart_rows, column) {
      connectors.push(connector_of(run, column, chart_rows, bars))
    }
  }

  connectors
}

// Checks that an unbroken line ties each of the row's joints to its bar, and that no line is loose.
fn check_leads(row: Row, bar: Bar?) {
  first_joint = row.cells.find_where(glyphs.is_joint) else row.cells.size
  last_joint = row.cells.find_last_where(glyphs.is_joint) else -1
  for column, glyph in row.cells {
    role = glyphs.role(glyph) else panic("a row has only known characters")
    leads_in = bar is some(own) and first_joint <= column < own.left
    leads_out = bar is some(own) and own.right < column <= last_joint
    if leads_in and glyphs.is_mark(row.cell(column + 1)) {
      if role is not :arrowhead or column == first_joint {
        fail row.unreadable(column, "a line has to reach its task with an arrowhead, as in +>###")
      }
    } else if role is :late_joint and not leads_out {
      fail row.unreadable(column, "'{glyph}' belongs on a line to the right of a task")
    } else if leads_in or leads_out {
      if role is :blank | :shade | :arrowhead {
        fail row.unreadable(column, "the line between this row's task and its joint is broken")
      }
    } else if role is :across | :arrowhead | :joint(_, _) {
      fail row.unreadable(column, "this line doesn't run between a joint and an end of a task")
    }
  }
}

// A piece of an upright line.
data Piece { row: Int, up: Arm, down: Arm }

// Returns the upright lines in a column. They pass behind marks, dots and arrowheads.
fn runs_in(chart_rows: [Row], column: Int) -> List<List<Piece>> {
  var runs = List<List<Piece>>(), is_open = false
  for at, row in chart_rows {
    (up, down): (Arm, Arm) = match glyphs.role(row.cell(column)) {
      some(:upright) => (:present, :present)
      some(:joint(above, below)) => (above, below)
      some(:late_joint) => (:optional, :optional)
      some(:mark(_) | :dot | :arrowhead) => continue
      some(:blank | :shade | :across) | none => {
        is_open = false
        continue
      }
    }

    if not is_open or up is :absent { runs.push([]) }
    runs[runs.size - 1].push(Piece { row: at, up, down })
    is_open = down is not :absent
  }

  runs
}

fn connector_of(run: [Piece], column: Int, chart_rows: [Row], bars: [Bar?]) -> Connector {
  (first, last) = (run[0], run[run.size - 1])
  if first.up is :present {
    fail chart_rows[first.row].unreadable(column, "this line has a loose top")
  }

  if last.down is :present {
    fail chart_rows[last.row].unreadable(column, "this line has a loose end")
  }

  var sources = List<Int>(), targets = List<Int>()
  for piece in run {
    glyph = chart_rows[piece.row].cell(column)
    if not glyphs.is_joint(glyph) { continue }
    bar = bars[piece.row] else panic("a joint on a row with no task was refused")
    is_waiting = column < bar.left or glyphs.role(glyph) is some(:late_joint)
    if is_waiting { targets.push(piece.row) } else { sources.push(piece.row) }
  }

  if sources.is_empty() {
    fail chart_rows[first.row].unreadable(column, "this line comes from no task")
  }

  if targets.is_empty() {
    fail chart_rows[first.row].unreadable(column, "this line leads to no task")
  }

  Connector { column, sources, targets }
}
