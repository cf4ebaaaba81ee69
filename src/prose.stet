// Tells the rows of a chart from the text around it. Where a line could be either, it counts as a
// row, since a sentence that's taken for a row is refused, but a row that's taken for text is lost.
//
// `may_be_row` is the test for a line below the chart's own headings. The other two ask for more,
// and are for deciding whether what looks like headings has a chart beneath it.
import ./glyphs
import ./keys
import ./source { Line }
import ./strokes

const tab_width = 8
const past_any_line = Int.max_value()  // With this margin, nothing is under the weeks.

// Returns true if the line may be meant as a row with a bar or shading, even if it has mistakes.
pub fn may_be_row(line: Line, margin: Int) -> Bool {
  claim if has_name_and_mark(without_tabs(line).text.char_list()) {
    result or keys.judge(line, margin) is :key | :key_or_task
  }

  match keys.judge(line, margin) {
    :key => false
    :key_or_task => has_shape_of_row(line, margin)
    :key_once_redrawn | :not_a_key => has_shape_of_row(line, margin) or has_stroke(line, margin)
  }
}

// Returns true if the line is drawn even beneath what may be only a note. A note's numbers can
// begin in any column, so a bullet, a lone mark or a table's ticks don't count just for being under
// them.
pub fn is_likely_row(line: Line, margin: Int) -> Bool {
  may_be_row(line, margin)
    and (may_be_row(line, past_any_line)
      or is_only_shading(line)
      or has_marks_in_place(line, margin))
}

// Returns true if there's a mark or shading under the weeks, and no text, whatever the name is.
pub fn has_only_drawing_under_weeks(line: Line, margin: Int) -> Bool {
  (label, plot) = line.split_at(margin)
  label.ends_with(" ") and is_mostly_drawing(plot) and not ink_in(plot).any(glyphs.is_text)
}

// Judges the line as a whole, where `has_stroke` looks for a single mark.
fn has_shape_of_row(line: Line, margin: Int) -> Bool {
  (label, plot) = line.split_at(margin)
  (label.ends_with(" ") and (is_mostly_drawing(plot) or has_unknown_bar(line, plot)))
    or is_shaded_rule(line)
}

fn is_only_shading(line: Line) -> Bool {
  line.text.chars.all(char => char == ' ' or glyphs.is_shade(char))
}

// The line has a name or nothing in the margin, and then a drawing or a run such as XXX.
fn has_marks_in_place(line: Line, margin: Int) -> Bool {
  (label, plot) = line.split_at(margin)
  first_word = plot.trim_start().cut(' ').0.char_list()
  is_run = first_word is [first, _, _, ..] and first_word.all(glyph => glyph == first)
  label.ends_with(" ")
    and (label.is_blank() or label.char_list().any(char => glyphs.is_text(char)))
    and (is_run or is_mostly_drawing(plot))
}

// There's a name, then two spaces, then a mark or shading. The name may be of any length, and
// anything may follow.
spec fn has_name_and_mark(chars: [Char]) -> Bool {
  any at in 2..chars.size {
    glyphs.role(chars[at]) is some(:mark(_) | :shade)
      and chars[at - 2] == ' '
      and chars[at - 1] == ' '
      and any letter in 0..at { glyphs.role(chars[letter]) is none | some(:dot) }
  }
}

fn without_tabs(line: Line) -> Line {
  Line { ..line, text: line.text.replace("\t", " ".repeat(tab_width)) }
}

fn is_mostly_drawing(plot: Str) -> Bool {
  ink = ink_in(plot)
  ink.any(glyphs.is_mark_or_shade) and 2 * ink.count(glyph => not glyphs.is_text(glyph)) > ink.size
}

// Leaves out the spaces, and the dots within a bar that comes before any words, so that a long
// pause doesn't make a row look like text.
fn ink_in(plot: Str) -> List<Char> {
  ink = plot.char_list().filter(glyph => glyph != ' ')
  drawing = ink[..ink.find_where(glyph => glyphs.role(glyph) is none) else ink.size]
  left = drawing.find_where(glyphs.is_work_mark) else return ink
  right = drawing.find_last_where(glyph => glyph == ink[left]) else left
  ink[..left] + ink[left..right].filter(glyph => not glyphs.is_dot(glyph)) + ink[right..]
}

// One character is repeated under the weeks, as in XXXXXX or //////. Numbers, blanks to fill in,
// dots, upright lines and underlines don't count.
fn has_unknown_bar(line: Line, plot: Str) -> Bool {
  ink = plot.char_list().filter(glyph => not glyph.is_space())
  [first, _, _, ..] = ink else return false
  ink.all(glyph => glyph == first)
    and not (first.is_digit() or first == '_' or glyphs.role(first) is some(:dot | :upright))
    and line.text.char_list().any(char => glyphs.is_text(char) and not glyphs.is_rule(char))
}

fn is_shaded_rule(line: Line) -> Bool {
  chars = line.text.trim().char_list()
  chars.any(glyphs.is_rule)
    and chars.any(glyphs.is_shade)
    and chars.all(char => glyphs.is_rule(char) or glyphs.is_shade(char) or char == ' ')
}

// A stroke may be anywhere after a name, and not just under the weeks.
fn has_stroke(line: Line, margin: Int) -> Bool {
  claim if has_name_and_mark(without_tabs(line).text.char_list()) { result }

  spaced = without_tabs(line)
  (chars, plot_start) = (spaced.text.char_list(), spaced.split_at(margin).0.char_count())
  first_in_plot = plot_start + (chars[plot_start..].find_where(char => not char.is_space()) else 0)

  // This skips a bullet, an underline or the marks that begin a Markdown heading.
  first_word = chars.find_where(char => glyphs.is_text(char)) else chars.size
  for at in min(first_word, plot_start)..chars.size {
    if strokes.is_stroke(chars, at, at == first_in_plot) { return true }
  }

  false
}
