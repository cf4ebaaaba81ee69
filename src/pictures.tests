// Draws generated schedules loosely, for the tests of other modules.
import random
import time { Date }
import ./schedule { Kind }

pub type Small = Int where 0 <= it <= 7

// A task, and up to two lines that reach it. `height` decides which row it's on.
pub data Sketch { kind: Kind, extra_weeks: Small, height: Small, lines: Lines }
pub type Lines = List<SketchedLine> where it.size <= 2
pub type Sketches = List<Sketch> where 1 <= it.size <= 12

// The sources count back from the task, and the other targets count on from it.
pub data SketchedLine { source: Small, other_source: Small?, other_target: Small? }

pub data Picture { sketches: Sketches, closed: List<Small>, is_boxed: Bool, is_wide: Bool }

// `waits` has each task's name with the name of one that it waits for.
pub data Drawn { document: Text, waits: Set<(Text, Text)> }

// Returns a day of a chart that begins on 2027-03-01, as most of the tests' charts do.
pub fn date(day: Int) -> Date {
  Date.of(2027, 3, 1)?.plus_days(day) else panic("it's before the year 10000")
}

pub fn weeks_of(sketch: Sketch) -> Int {
  if sketch.kind.is_work { 1 + sketch.extra_weeks % 3 } else { 0 }
}

table mark_of(kind: Kind) -> Char {
  :land      => '#'
  :water     => '~'
  :milestone => '*'
  :pinned    => '@'
}

// Each task has four weeks to itself, the first of which is for the lines that reach it.
pub fn draw_loosely(picture: Picture) -> Drawn {
  (sketches, width) = (picture.sketches, if picture.is_wide { 4 } else { 3 })
  count = sketches.size
  tasks_by_row = List.filled_by(count, at => Int(at)).sorted_by(at => sketches[at].height)
  row_of = List.filled_by(count, at => tasks_by_row.find(at) else panic("each task has a row"))
  var grid = List.filled(count, List.filled(4 * count * width, Char(u8(' '))))
  var waits = Set<(Text, Text)>()
  for at, sketch in sketches {
    for offset in 0..max(1, weeks_of(sketch) * width) {
      grid[row_of[at]][(4 * at + 1) * width + offset] = mark_of(sketch.kind)
    }
  }

  for at in 1..count {
    for lane, line in sketches[at].lines {
      sources = [line.source, line.other_source else line.source].map(back => at - 1 - back % at)
      targets = [at, at + (line.other_target else 0) % (count - at)]
      draw_line(
        edit grid,
        4 * at * width + lane,
        (sources + targets).map(task => row_of[task]),
        picture.is_boxed,
      )
      for target in targets {
        grid[row_of[target]][(4 * target + 1) * width - 1] = '>'
        for source in sources { waits.add(("T{target}", "T{source}")) }
      }
    }
  }

  var document = "    Mar 2027\n    "
  for week in 0..4 * count { document.add("{date(7 * week).day}".pad_end(width)) }

  document.add("\n    ")
  for week in 0..4 * count {
    is_closed = picture.closed.any(closed => closed == week % 11)
    document.add((if is_closed { ":" } else { " " }).repeat(width))
  }

  for row, cells in grid {
    document.add("\nT{tasks_by_row[row]}".pad_end(5))
    for glyph in cells { document.push_char(glyph) }
  }

  Drawn { document, waits }
}

fn draw_line(edit grid: List<List<Char>>, column: Int, joined: [Int], is_boxed: Bool) {
  (top, bottom) = (joined.min() else 0, joined.max() else 0)
  for row in top..=bottom {
    edit cells = grid[row]
    if not joined.has(row) {
      if cells[column] is ' ' | '-' { cells[column] = '|' }
      continue
    }

    cells[column] = if not is_boxed {
      '+'
    } else if row == top {
      '┐'
    } else if row == bottom {
      '┘'
    } else {
      '┤'
    }

    mark = cells.find_where(glyph => glyph is '#' | '~' | '*' | '@') else panic("it has a task")
    for between in min(mark, column)..max(mark, column) {
      if cells[between] == ' ' { cells[between] = '-' }
    }
  }
}

pub fn small(edit rng: random.Rng) -> Small { rng.below(8) }

// Generated pictures tend to be small, so these ones are all full.
pub fn crowded(edit rng: random.Rng) -> Picture {
  var sketches = List<Sketch>()
  for _ in 0..12 {
    var lines = List<SketchedLine>()
    for _ in 0..1 + rng.below(2) {
      other_source: Small? = if rng.below(4) == 0 { small(edit rng) } else { none }
      other_target: Small? = if rng.below(4) == 0 { small(edit rng) } else { none }
      lines.push(SketchedLine { source: small(edit rng), other_source, other_target })
    }

    kind = Kind.all[rng.below(4)]
    sketches.push(Sketch { kind, extra_weeks: small(edit rng), height: small(edit rng), lines })
  }

  closed: List<Small> = [small(edit rng), small(edit rng)]
  Picture { sketches, closed, is_boxed: rng.below(2) == 0, is_wide: rng.below(2) == 0 }
}
