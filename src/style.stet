// The characters that a chart is drawn with, so that a redrawn row matches the others.
import ./calendar { Calendar }
import ./glyphs
import ./rows { Bar, Row }

// `corners` turn down from the left, up from the left, down to the right and up to the right.
pub table Joints | corners: Str | tees: Str {
  plain          | "++++"       | "++++"
  square         | "┐┘┌└"       | "┬┴┤├"
  rounded        | "╮╯╭╰"       | "┬┴┤├"
}

pub data Style {
  joints: Joints,
  across: Char,
  upright: Char,
  arrowhead: Char,
  late_joint: Char,
  shade: Char,
}

pub fn Style.of(chart_rows: [Row]) -> Style {
  var used = Set<Char>()
  for row in chart_rows { used.extend(row.cells) }

  is_rounded = used.any(glyph => Joints.rounded.corners.char_list().has(glyph))
  joints: Joints = if used.has('+') { :plain } else if is_rounded { :rounded } else { :square }
  arrowhead = first_in_role(used, :arrowhead) else '>'
  Style {
    joints,
    across: first_in_role(used, :across) else (if joints is :plain { '-' } else { '─' }),
    upright: first_in_role(used, :upright) else (if joints is :plain { '|' } else { '│' }),
    arrowhead,
    late_joint: first_in_role(used, :late_joint) else mirrored(arrowhead),
    shade: first_in_role(used, :shade) else ':',
  }
}

fn first_in_role(used: Set<Char>, role: glyphs.Role) -> Char? {
  used.keys().first_where(glyph => glyphs.role(glyph) == role)
}

table mirrored(arrowhead: Char) -> Char {
  '▶'  => '◀'
  '►'  => '◄'
  '→'  => '←'
  else => '<'
}

// The directions in which line leaves a joint.
pub data Arms { up: Bool, down: Bool, left: Bool, right: Bool }

// A joint with all four arms would look like a crossing, so it gives up its left one.
pub fn Style.joint(self, arms: Arms) -> Char {
  (corners, tees) = (@joints.corners.char_list(), @joints.tees.char_list())
  if arms.up and arms.down { return tees[2 + Int(arms.right)] }
  if arms.left and arms.right { return tees[Int(arms.up)] }
  corners[2 * Int(arms.right) + Int(arms.up)]
}

// Returns how many columns a bar leaves empty at the end of each week, which is 1 for == == ==.
pub fn week_gap(row: Row, bar: Bar, calendar: Calendar) -> Int {
  first_week_ending = glyphs.role(row.cell(calendar.column(bar.span.start + 1) - 1))
  if bar.working_weeks < 2 or first_week_ending is not some(:blank | :shade) { return 0 }

  var gap = calendar.week_width
  for column in bar.left..=bar.right {
    if glyphs.is_mark(row.cell(column)) {
      gap = min(gap, calendar.column(calendar.week_at(column) + 1) - 1 - column)
    }
  }

  gap
}
