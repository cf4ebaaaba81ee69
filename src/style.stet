// The characters that a chart is drawn with, so that a redrawn row matches the others.
import ./glyphs
import ./rows { Row }

// `corners` turn down from the left, up from the left, down to the right and up to the right.
pub table Joints | corners: Str | tees: Str {
  plain          | "++++"       | "++++"
  square         | "┐┘┌└"       | "┬┴┤├"
  rounded        | "╮╯╭╰"       | "┬┴┤├"
}

pub data Style {
  joints: Joints,
  across: Char,
  upright: Char,
  arrowhead: Char,
  late_joint: Char,
  shade: Char,
}

pub fn Style.of(chart_rows: [Row]) -> Style {
  var used = Set<Char>()
  for row in chart_rows { used.extend(row.cells) }

  is_rounded = used.any(glyph => Joints.rounded.corners.char_list().has(glyph))
  joints: Joints = if used.has('+') { :plain } else if is_rounded { :rounded } else { :square }
  arrowhead = first_in_role(used, :arrowhead) else '>'
  Style {
    joints,
    across: first_in_role(used, :across) else (if joints is :plain { '-' } else { '─' }),
    upright: first_in_role(used, :upright) else (if joints is :plain { '|' } else { '│' }),
    arrowhead,
    late_joint: first_in_role(used, :late_joint) else mirrored(arrowhead),
    shade: first_in_role(used, :shade) else ':',
  }
}

fn first_in_role(used: Set<Char>, role: glyphs.Role) -> Char? {
  used.keys().first_where(glyph => glyphs.role(glyph) == role)
}

table mirrored(arrowhead: Char) -> Char {
  '▶'  => '◀'
  '►'  => '◄'
  '→'  => '←'
  else => '<'
}

// The directions in which line leaves a joint.
pub data Arms { up: Bool, down: Bool, left: Bool, right: Bool }

// A joint with all four arms would look like a crossing, so it gives up its left one.
pub fn Style.joint(self, arms: Arms) -> Char {
  (corners, tees) = (@joints.corners.char_list(), @joints.tees.char_list())
  if arms.up and arms.down { return tees[2 + Int(arms.right)] }
  if arms.left and arms.right { return tees[Int(arms.up)] }
  corners[2 * Int(arms.right) + Int(arms.up)]
}
