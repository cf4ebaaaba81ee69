// The lines of a document, measured in the columns that they take on screen.
import unicode

// Lines and columns count from 0 here, and from 1 in the message.
pub data Problem { line: Int, column: Int, message: Text }

pub Problem is Shown {
  fn text(self) -> Text { "line {@line + 1}, column {@column + 1}: {@message}" }
}

// `text` has no line ending.
pub data Line { index: Int, text: Text }

pub fn lines_of(document: Str) -> List<Line> {
  claim result.size == document.lines().size
  claim every at, line in result { line.index == at and line.text == document.lines()[at] }

  var lines = List<Line>()
  for index, text in document.lines() { lines.push(Line { index, text }) }
  lines
}

pub data Word { column: Int, text: Text }

pub fn Line.problem(self, column: Int, message: Str) -> Problem {
  Problem { line: @index, column, message }
}

pub fn Line.words(self) -> List<Word> {
  var words = List<Word>(), column = 0
  for text in @text.split(' ') {
    if not text.is_empty() { words.push(Word { column, text }) }
    column += unicode.display_width(text) + 1
  }

  words
}

// Splits the line at a column. A wide character that straddles it goes in the first part.
pub fn Line.split_at(self, column: Int) -> (Str, Str) {
  var at = 0, width = 0
  for grapheme in unicode.graphemes(@text) {
    if width >= column { break }
    at += grapheme.size
    width += unicode.display_width(grapheme)
  }

  (@text[..at], @text[at..])
}

// Fails if the line has a tab or a control character, since nothing after one has a sure column.
pub fn Line.check_columns(self) {
  for (at, char) in unicode.char_indices(@text) {
    if char.is_unsafe_to_print() {
      column = unicode.display_width(@text[..at])
      fail @problem(column, "a chart can't have tabs or control characters, so use spaces")
    }
  }
}

test "columns are counted as they appear on screen" {
  line = Line { index: 0, text: "桟橋 cafe\u{301}  ##" }
  expect line.words().map(word => word.column) == [0, 5, 11]
  expect line.split_at(11) == ("桟橋 cafe\u{301}  ", "##")
  expect line.split_at(99).1 == ""
}
