// What each character of a chart means.
import ./schedule { Kind }

pub type Role = blank | shade | mark(Kind)

pub table role(glyph: Char) -> Role? {
  ' '                             => :blank
  ':' or '░' or '▒'               => :shade
  '#' or '=' or '█' or '▓' or '■' => :mark(:land)
  '~' or '≈'                      => :mark(:water)
  '*' or '◇'                      => :mark(:milestone)
  '@' or '◆'                      => :mark(:pinned)
  else                            => none
}

pub fn is_shade(glyph: Char) -> Bool { role(glyph) is some(:shade) }

pub fn is_mark(glyph: Char) -> Bool { role(glyph) is some(:mark(_)) }

// A line right across the chart, names included, may be made of one of these.
pub fn is_rule(glyph: Char) -> Bool { glyph is '-' | '=' | '─' | '═' }
