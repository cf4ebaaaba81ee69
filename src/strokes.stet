// Tells a stroke, which is a mark or shading that's drawn, from the same character as punctuation.
import ./glyphs

// A mark or shading in a line. `end` is just after it, or after the line that leaves it.
type Sign { chars: [Char], glyph: Char, at: Int, end: Int }

pub fn is_stroke(chars: [Char], at: Int, is_first_in_plot: Bool) -> Bool {
  if not glyphs.is_mark_or_shade(chars[at]) { return false }

  sign = Sign { chars, glyph: chars[at], at, end: end_of_lead(chars, at) }
  if sign.follows_two_spaces() or sign.is_alone_with_joint() { return true }
  if sign.is_colon_after_word() or sign.is_emphasis() or sign.is_banner() { return false }
  sign.is_shape()
    or sign.is_repeated()
    or sign.follows_arrowhead()
    or sign.stands_apart(is_first_in_plot)
}

// As in "Opening  @ noon".
fn Sign.follows_two_spaces(self) -> Bool {
  is_blank_at(@chars, @at - 2) and is_blank_at(@chars, @at - 1)
}

// As in "Award @-+".
fn Sign.is_alone_with_joint(self) -> Bool { @is_alone() and glyphs.is_joint(@chars[@end - 1]) }

// As in "These are the steps:", which would otherwise stand apart.
fn Sign.is_colon_after_word(self) -> Bool {
  @glyph == ':' and not @is_repeated() and not is_blank_at(@chars, @at - 1)
}

// As in "This is **urgent**".
fn Sign.is_emphasis(self) -> Bool {
  @glyph == '*' and not @is_alone() and (@chars[..@at].has('*') or @chars[@at + 1..].has('*'))
}

// The glyph only decorates the line, as in "## Notes ##", "= Notes =" or "* * *". A name may begin
// with a single mark, as "#4 berth" does.
fn Sign.is_banner(self) -> Bool {
  start = @chars.find_where(char => not char.is_space()) else return false
  is_doubled = @chars.get(start + 1) == @glyph and @glyph != '*'
  @chars[start] == @glyph
    and (@glyph == '=' or is_doubled or @chars.all(char => char == @glyph or char.is_space()))
}

// Sentences have no use for the glyph, as in "Grand opening ◆ noon".
fn Sign.is_shape(self) -> Bool { @glyph is not ':' | '#' | '=' | '~' | '≈' | '*' | '@' }

// As in "Dredging ~~ tbc" or "Dredging ~ ~ tbc".
fn Sign.is_repeated(self) -> Bool {
  @chars.get(@at + 1) == @glyph or (@is_alone() and @chars.get(@at + 2) == @glyph)
}

// As in "Opening +>@ tbc".
fn Sign.follows_arrowhead(self) -> Bool {
  @at > 0 and glyphs.role(@chars[@at - 1]) is some(:arrowhead)
}

// It ends the line or has two spaces after it, as in "Grand opening @". One space is enough for the
// first thing under the weeks, as in "Opening @ noon".
fn Sign.stands_apart(self, is_first_in_plot: Bool) -> Bool {
  is_blank_at(@chars, @end) and (is_first_in_plot or is_blank_at(@chars, @end + 1))
}

fn Sign.is_alone(self) -> Bool { is_blank_at(@chars, @at - 1) and is_blank_at(@chars, @end) }

// Returns the position after a glyph, and after any line that leaves it if it's a mark. A line
// needs a joint if its mark ends a word, as in C#-.
fn end_of_lead(chars: [Char], at: Int) -> Int {
  rest = chars[at + 1..]
  lead = rest[..rest.find_where(char => not glyphs.is_line(char)) else rest.size]
  is_loose = is_blank_at(chars, at - 1) and lead.any(char => glyphs.role(char) is some(:across))
  is_lead = glyphs.is_mark(chars[at]) and (is_loose or lead.any(glyphs.is_joint))
  at + 1 + if is_lead { lead.size } else { 0 }
}

fn is_blank_at(chars: [Char], at: Int) -> Bool { (chars.get(at) else ' ').is_space() }
