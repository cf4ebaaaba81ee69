// Returns the characters of the line that are strokes, if none is the first under the weeks.
fn strokes_in(line: Str) -> Text {
  chars = line.char_list()
  var found = ""
  for at, char in chars {
    if is_stroke(chars, at, false) { found.push_char(char) }
  }

  found
}

test strokes_in {
  "Opening  @ noon"      => "@"
  "Award @-+ tbc"        => "@"
  "These are the steps:" => ""
  "This is **urgent**"   => ""
  "Grand opening ◆ noon" => "◆"
  "Dredging ~~ tbc"      => "~"
  "Dredging ~ ~ tbc"     => "~"
  "Opening +>@ tbc"      => "@"
  "Grand opening @"      => "@"
  "Grand opening @ noon" => ""
}

test "the marks that close a banner aren't strokes" {
  chars = each("## Notes ##", "= Notes =", "* * *").char_list()
  expect not is_stroke(chars, chars.size - 1, false)
}

test "one space sets a mark apart if it's the first thing under the weeks" {
  chars = "Opening @ noon".char_list()
  expect is_stroke(chars, 8, true) and not is_stroke(chars, 8, false)
}
