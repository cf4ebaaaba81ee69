// What each character of a chart means.
import ./schedule { Kind }

// Whether a piece of line goes on in some direction. A + only does if there's more line to meet.
pub type Arm = absent | optional | present

pub type Role =
  | blank
  | shade
  | mark(Kind)
  | dot
  | arrowhead
  | across
  | upright
  | joint(up: Arm, down: Arm)
  | late_joint  // The row waits for this line, though its own mark comes first.

pub table role(glyph: Char) -> Role? {
  ' '                             => :blank
  ':' or '░' or '▒'               => :shade
  '#' or '=' or '█' or '▓' or '■' => :mark(:land)
  '~' or '≈'                      => :mark(:water)
  '*' or '◇'                      => :mark(:milestone)
  '@' or '◆'                      => :mark(:pinned)
  '.' or '·'                      => :dot
  '>' or '▶' or '►' or '→'        => :arrowhead
  '<' or '◀' or '◄' or '←'        => :late_joint
  '-' or '─'                      => :across
  '|' or '│'                      => :upright
  '+'                             => :joint(:optional, :optional)
  '┐' or '┌' or '┬' or '╮' or '╭' => :joint(:absent, :present)
  '┘' or '└' or '┴' or '╯' or '╰' => :joint(:present, :absent)
  '├' or '┤'                      => :joint(:present, :present)
  else                            => none
}

pub fn is_shade(glyph: Char) -> Bool { role(glyph) is some(:shade) }

pub fn is_mark(glyph: Char) -> Bool { role(glyph) is some(:mark(_)) }

pub fn is_work_mark(glyph: Char) -> Bool { role(glyph) is some(:mark(:land | :water)) }

pub fn is_mark_or_shade(glyph: Char) -> Bool { is_mark(glyph) or is_shade(glyph) }

pub fn is_dot(glyph: Char) -> Bool { role(glyph) is some(:dot) }

// Returns the dot that a bar of this mark is paused with.
pub fn dot_for(mark: Char) -> Char {
  if mark.utf8_size() == 1 { '.' } else { '·' }
}

// Outside a bar, a dot is just part of a name or a sentence.
pub fn is_text(glyph: Char) -> Bool { role(glyph) is none | some(:dot) }

pub fn is_joint(glyph: Char) -> Bool { role(glyph) is some(:joint(_, _) | :late_joint) }

pub fn is_line(glyph: Char) -> Bool {
  is_joint(glyph) or role(glyph) is some(:across | :upright | :arrowhead)
}

// A line right across the chart, names included, may be made of one of these.
pub fn is_rule(glyph: Char) -> Bool { glyph is '-' | '=' | '─' | '═' }
