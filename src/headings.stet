// Finds the chart's headings among any notes that resemble them. What looks like headings is known
// by the index of its line of days, since its months may be misspelled or missing.
import ./calendar
import ./fences
import ./prose
import ./source { Line, Problem }

// A document, divided at its chart's headings.
pub data Parts { above: [Line], months: Line, weeks: Line, below: [Line] }

pub fn divide(lines: [Line]) -> Parts {
  days = find_days(lines)
  if days == 0 {
    fail lines[0].problem(0, "a line of months has to be above the day numbers")
  }

  (above, below) = (lines[..days - 1], lines[days + 1..])
  Parts { above, months: lines[days - 1], weeks: lines[days], below }
}

// Of several that look like headings, only those with something drawn beneath them count.
pub fn find_days(lines: [Line]) -> Int {
  claim if succeeds { 0 <= result < lines.size and looks_like_days(lines, result) }

  // No drawn chart is passed over.
  claim if succeeds {
    every other in 0..lines.size { other == result or not counts(lines, other) }
  }

  // No number of notes keeps the only drawn chart from being found.
  claim every chart in 0..lines.size {
    if every other in 0..lines.size { counts(lines, other) == (other == chart) } { succeeds }
  }

  found = days_in(lines)
  is_fence = fences.flags(lines)
  match found.filter(days => has_drawing_beneath(lines, is_fence, days)) {
    [] => {}
    [days] => return days
    [_, second, ..] => fail lines[second].problem(0, "a document can have only one chart")
  }

  match found.filter(days => ends_pair(lines, days)) {
    [] => fail no_chart("It begins with a line of months above a line of day numbers")
    [only] => only
    else => fail no_chart("There are no bars or milestones below any months and day numbers")
  }
}

spec fn counts(lines: [Line], days: Int) -> Bool {
  looks_like_days(lines, days) and has_drawing_beneath(lines, fences.flags(lines), days)
}

fn no_chart(reason: Str) -> Problem {
  Problem { line: 0, column: 0, message: "no chart was found. {reason}" }
}

pub fn days_in(lines: [Line]) -> List<Int> {
  claim every days in result { 0 <= days < lines.size and looks_like_days(lines, days) }
  claim every days in 0..lines.size {
    if looks_like_days(lines, days) { result.has(days) }
  }

  claim every later in 0..result.size {
    every earlier in 0..later { result[earlier] < result[later] }
  }

  var found = List<Int>()
  for at in 0..lines.size {
    if looks_like_days(lines, at) { found.push(at) }
  }

  found
}

fn looks_like_days(lines: [Line], at: Int) -> Bool {
  ends_pair(lines, at) or is_line_of_days(lines[at])
}

// A pair is a line with a month above a line with days.
fn ends_pair(lines: [Line], at: Int) -> Bool {
  0 < at < lines.size and are_headings(lines[at - 1], lines[at])
}

// Returns true if these two lines are meant as a chart's headings, even if they have mistakes.
fn are_headings(months: Line, weeks: Line) -> Bool {
  var before: Str = ""
  for day in weeks.text.words() {
    if are_a_week_apart(before, day) {
      return months.text.words().any(word => calendar.month_number(word) is not none)
    }

    before = day
  }

  false
}

// Returns true if the line has any caption, and then only three or more days that are a week apart
// and evenly spaced. It's meant as a chart's heading, whatever is above it.
fn is_line_of_days(line: Line) -> Bool {
  // This saves measuring the words of most lines.
  if line.text.trim_end().bytes.last() is not some('0'..='9') { return false }

  // Unlike in `calendar.margin_of`, the caption may hold a number, as Pier 2 does. Such a chart
  // can't be read, but it has to be noticed, or another could be changed in its place.
  words = line.words()
  var first = 0
  while first + 1 < words.size and not are_a_week_apart(words[first].text, words[first + 1].text) {
    first += 1
  }

  days = words[first..]
  if days.size < 3 { return false }
  width = days[1].column - days[0].column
  for week in 1..days.size {
    (before, day) = (days[week - 1], days[week])
    if day.column != before.column + width or not are_a_week_apart(before.text, day.text) {
      return false
    }
  }

  width >= calendar.min_week_width
}

fn are_a_week_apart(first: Str, second: Str) -> Bool {
  calendar.day_number(first) is some(before)
    and calendar.day_number(second) is some(after)
    and (after == before + 7 or 28 <= before + 7 - after <= 31)
}

// What a line is, in the search for something drawn beneath headings.
type Role = months_of_pair | days_of_pair | lone_days | fence | other

fn role_at(lines: [Line], is_fence: [Bool], at: Int) -> Role {
  if ends_pair(lines, at) { return :days_of_pair }
  if is_fence[at] { return :fence }
  if ends_pair(lines, at + 1) { return :months_of_pair }
  if is_line_of_days(lines[at]) { :lone_days } else { :other }
}

// Looks as far as a fence, the next line of days or the document's end.
fn has_drawing_beneath(lines: [Line], is_fence: [Bool], days: Int) -> Bool {
  margin = calendar.margin_of(lines[days])
  for at in days + 1..lines.size {
    role = role_at(lines, is_fence, at)
    is_drawn = match role {
      :fence => false

      // A pair may itself be drawn, since rows called May works and Berths 3 10 look like one.
      :months_of_pair | :days_of_pair => prose.has_only_drawing_under_weeks(lines[at], margin)
      :lone_days | :other => prose.is_likely_row(lines[at], margin)
    }

    if is_drawn { return true }
    if role is :fence | :days_of_pair | :lone_days { return false }
  }

  false
}
