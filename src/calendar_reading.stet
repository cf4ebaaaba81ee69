// Reads a calendar from the month and week headings, or says what's wrong with them.
part of calendar

// A year follows its month's name after at most this many spaces.
const max_year_gap = 2

pub fn day_number(word: Str) -> Int? {
  number = try word.parse_digits(10)
  if word.size <= 2 and 1 <= number <= 31 { Int(number) } else { none }
}

fn year_number(word: Str) -> Int? {
  if word.size == 4 { Int(try word.parse_digits(10)) } else { none }
}

pub fn month_number(word: Str) -> Int? {
  if word.size < 3 { return none }
  1 + try time.month_names.find_where(
    name => name.first_bytes(word.size).equals_no_case_ascii(word)
  )
}

// Returns the width of the caption, which ends at the first day number. It answers even for a line
// that will be refused, such as one with tabs.
pub fn margin_of(weeks: Line) -> Int {
  var margin = 0
  for word in weeks.text.replace("\t", " ").split(' ') {
    if day_number(word) is not none { break }
    margin += unicode.display_width(word) + 1
  }

  margin
}

fn after_caption(weeks: Line) -> List<Word> {
  margin = margin_of(weeks)
  var words = weeks.words()
  words.retain(word => word.column >= margin)
  words
}

// A number in the caption is taken for the first day, which shows as an odd first gap.
fn problem_with_day(weeks: Line, day: Word, message: Str) -> Problem {
  numbers = after_caption(weeks).filter(word => word.text.parse_digits(10) is not none)
  is_uneven = numbers is [first, second, third, ..]
    and second.column - first.column != third.column - second.column
  advice = if is_uneven { ". Note that a caption can't hold a number from 1 to 31" } else { "" }
  weeks.problem(day.column, message + advice)
}

// Returns the day numbers, which follow any caption, and which have to be evenly spaced.
fn read_days(weeks: Line) -> List<Word> {
  days = after_caption(weeks)
  if days.size < 2 {
    fail weeks.problem(0, "the week heading needs at least two day numbers")
  }

  width = days[1].column - days[0].column
  if width < min_week_width {
    fail problem_with_day(weeks, days[1], "a week needs at least {min_week_width} columns")
  }

  for week, day in days {
    if day.column != days[0].column + week * width {
      fail problem_with_day(
        weeks,
        day,
        "each week's day has to begin {width} columns after the last",
      )
    }
  }

  days
}

// A year belongs to the month that it's straight after. If no month has one, a year that's alone in
// the margin is the first's. Among other words, it could be a job's number or the date of a
// revision.
fn read_labels(months: Line, margin: Int) -> List<MonthLabel> {
  var labels = List<MonthLabel>()
  for word in months.words() {
    if word.column + unicode.display_width(word.text) <= margin { continue }

    year = year_number(word.text)
    if word.column < margin {
      fail months.problem(word.column, "{word.text} has to be before the first week or above one")
    } else if month_number(word.text) is some(month) {
      column = word.column - margin
      labels.push(MonthLabel { column, text: word.text, month, year: none })
    } else if year is none {
      fail months.problem(word.column, "expected a month, as in Mar or March 2027")
    } else if edit labels.last() is some(label)
        and label.year is none
        and word.column - margin <= label.column + label.text.size + max_year_gap {
      label.text = label.text.pad_end(word.column - margin - label.column) + word.text
      label.year = year
    } else {
      fail months.problem(word.column, "a year goes straight after its month, as in Mar 2027")
    }
  }

  if labels.all(label => label.year is none) and edit labels.first() is some(first) {
    if unicode.words(months.split_at(margin).0) is [only] { first.year = year_number(only) }
  }

  labels
}

pub fn read(months: Line, weeks: Line) -> Calendar {
  months.check_columns()
  weeks.check_columns()
  days = read_days(weeks)
  margin = days[0].column
  week_width = days[1].column - margin
  labels = read_labels(months, margin)

  dated = labels.first_where(label => label.year is not none)
    else fail months.problem(margin, "a month above the weeks needs its year, as in Mar 2027")
  first_day = first_day_by(dated, days, week_width)
    else fail months.problem(margin + dated.column, "{dated.text} isn't above one of its days")
  if first_day.plus_days(7 * days.size - 1) is none {
    fail weeks.problem(margin, "the weeks run past the year 9999")
  }

  has_leading_zeros = days.any(day => day.text.starts_with("0"))
  week_count = days.size
  calendar = Calendar { margin, week_width, week_count, first_day, labels, has_leading_zeros }
  for week, day in days {
    date = calendar.start_of(week)
    if day_number(day.text) != date.day {
      fail problem_with_day(weeks, day, "expected {date.day}, since this week begins on {date}")
    }
  }

  for label in labels {
    if not calendar.agrees_with(label) {
      fail months.problem(
        margin + label.column,
        "{label.text} isn't above a week that begins in it",
      )
    }
  }

  calendar
}

// Counts back from the day that's below a month with a year.
fn first_day_by(label: MonthLabel, days: [Word], week_width: Int) -> Date? {
  week = label.column / week_width
  day = try day_number((try days.get(week)).text)
  (try Date.of(try label.year, label.month, day)).plus_days(-7 * week)
}

fn Calendar.agrees_with(self, label: MonthLabel) -> Bool {
  week = @week_at(label.column)
  if week >= @week_count { return false }
  date = @start_of(week)
  date.month == label.month and (label.year is none or label.year == date.year)
}
