// Finds the chart's headings among any notes that resemble them. A pair of lines that look like
// headings is known by its top, which is the index of its line of months.
import ./calendar
import ./fences
import ./prose
import ./source { Line, Problem }

// Of several pairs, only those with something drawn beneath them count.
pub fn find(lines: [Line]) -> Int {
  claim if succeeds { 0 <= result < lines.size and is_top(lines, result) }

  // No drawn chart is passed over.
  claim if succeeds {
    every other in 0..lines.size { other == result or not counts(lines, other) }
  }

  // No number of notes keeps the only drawn chart from being found.
  claim every chart in 0..lines.size {
    if every other in 0..lines.size { counts(lines, other) == (other == chart) } { succeeds }
  }

  tops = tops_in(lines)
  if tops.is_empty() {
    fail no_chart("It begins with a line of months above a line of day numbers")
  }

  if tops is [only] { return only }

  is_fence = fences.flags(lines)
  match tops.filter(top => has_drawing_beneath(lines, is_fence, top)) {
    [] => fail no_chart("There are no bars or milestones below any months and day numbers")
    [top] => top
    [_, second, ..] => fail lines[second + 1].problem(0, "a document can have only one chart")
  }
}

spec fn counts(lines: [Line], top: Int) -> Bool {
  is_top(lines, top) and has_drawing_beneath(lines, fences.flags(lines), top)
}

fn no_chart(reason: Str) -> Problem {
  Problem { line: 0, column: 0, message: "no chart was found. {reason}" }
}

pub fn tops_in(lines: [Line]) -> List<Int> {
  claim every top in result { 0 <= top < lines.size and is_top(lines, top) }
  claim every top in 0..lines.size {
    if is_top(lines, top) { result.has(top) }
  }

  claim every later in 0..result.size {
    every earlier in 0..later { result[earlier] < result[later] }
  }

  var tops = List<Int>()
  for at in 0..lines.size {
    if is_top(lines, at) { tops.push(at) }
  }

  tops
}

fn is_top(lines: [Line], at: Int) -> Bool {
  at + 1 < lines.size and calendar.are_headings(lines[at], lines[at + 1])
}

// Looks as far as a fence, the next pair or the document's end. That pair may itself be drawn,
// since rows called May works and Berths 3 10 look like headings.
fn has_drawing_beneath(lines: [Line], is_fence: [Bool], top: Int) -> Bool {
  margin = calendar.likely_margin(lines[top + 1])
  if is_top(lines, top + 1) { return prose.is_plain_row(lines[top + 2], margin) }

  for at in top + 2..lines.size {
    if is_fence[at] { return false }
    if is_top(lines, at) {
      return lines[at..at + 2].any(line => prose.is_plain_row(line, margin))
    }

    if prose.shows_drawing(lines[at], margin) { return true }
  }

  false
}
