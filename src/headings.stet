// Finds the chart's headings among any notes that resemble them. What looks like headings is known
// by the index of its line of days, since its months may be misspelled or missing.
import ./calendar
import ./fences
import ./prose
import ./source { Line, Problem }

// Of several that look like headings, only those with something drawn beneath them count.
pub fn find(lines: [Line]) -> Int {
  claim if succeeds { 0 <= result < lines.size and looks_like_days(lines, result) }

  // No drawn chart is passed over.
  claim if succeeds {
    every other in 0..lines.size { other == result or not counts(lines, other) }
  }

  // No number of notes keeps the only drawn chart from being found.
  claim every chart in 0..lines.size {
    if every other in 0..lines.size { counts(lines, other) == (other == chart) } { succeeds }
  }

  found = days_in(lines)
  is_fence = fences.flags(lines)
  match found.filter(days => has_drawing_beneath(lines, is_fence, days)) {
    [] => {}
    [days] => return days
    [_, second, ..] => fail lines[second].problem(0, "a document can have only one chart")
  }

  match found.filter(days => ends_pair(lines, days)) {
    [] => fail no_chart("It begins with a line of months above a line of day numbers")
    [only] => only
    else => fail no_chart("There are no bars or milestones below any months and day numbers")
  }
}

spec fn counts(lines: [Line], days: Int) -> Bool {
  looks_like_days(lines, days) and has_drawing_beneath(lines, fences.flags(lines), days)
}

fn no_chart(reason: Str) -> Problem {
  Problem { line: 0, column: 0, message: "no chart was found. {reason}" }
}

pub fn days_in(lines: [Line]) -> List<Int> {
  claim every days in result { 0 <= days < lines.size and looks_like_days(lines, days) }
  claim every days in 0..lines.size {
    if looks_like_days(lines, days) { result.has(days) }
  }

  claim every later in 0..result.size {
    every earlier in 0..later { result[earlier] < result[later] }
  }

  var found = List<Int>()
  for at in 0..lines.size {
    if looks_like_days(lines, at) { found.push(at) }
  }

  found
}

fn looks_like_days(lines: [Line], at: Int) -> Bool {
  ends_pair(lines, at) or calendar.is_line_of_days(lines[at])
}

// A pair is a line with a month above a line with days.
fn ends_pair(lines: [Line], at: Int) -> Bool {
  0 < at < lines.size and calendar.are_headings(lines[at - 1], lines[at])
}

// Looks as far as a fence, the next headings or the document's end. Those may themselves be drawn,
// since rows called May works and Berths 3 10 look like headings.
fn has_drawing_beneath(lines: [Line], is_fence: [Bool], days: Int) -> Bool {
  margin = calendar.likely_margin(lines[days])
  if ends_pair(lines, days + 1) {
    return prose.has_only_drawing_under_weeks(lines[days + 1], margin)
  }

  for at in days + 1..lines.size {
    if is_fence[at] { return false }
    if ends_pair(lines, at + 1) {
      return lines[at..at + 2].any(line => prose.has_only_drawing_under_weeks(line, margin))
    }

    if prose.is_likely_row(lines[at], margin) { return true }
    if calendar.is_line_of_days(lines[at]) { return false }
  }

  false
}
