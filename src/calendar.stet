// The month and week headings, which give each column of the chart its date.
import time { Date }
import unicode
import ./source { Line, Problem, Word }

// A day number and the space after it need this many columns.
pub const min_week_width = 3

// A year follows its month's name after at most this many spaces.
const max_year_gap = 2

// A month's name, with its year if it shows one. `column` counts from the first week's.
data MonthLabel { column: Int, text: Text, month: Int, year: Int? }

pub type Calendar {
  pub readonly margin: Int,  // The first week begins at this column of the document.
  pub readonly week_width: Int,
  pub readonly week_count: Int,
  first_day: Date,
  labels: List<MonthLabel>,
  has_leading_zeros: Bool,
} where week_width >= min_week_width

// Returns the first column of a week. From here on, columns count from the margin.
pub fn Calendar.column(self, week: Int) -> Int { week * @week_width }

pub fn Calendar.columns(self, week: Int) -> List<Int> {
  List.filled_by(@week_width, offset => @column(week) + offset)
}

pub fn Calendar.week_at(self, column: Int) -> Int { column.floor_div(@week_width) }

pub fn Calendar.start_of(self, week: Int) -> Date { @day(7 * week) }

pub fn Calendar.day_before(self, week: Int) -> Date { @day(7 * week - 1) }

pub fn Calendar.day(self, offset: Int) -> Date {
  @first_day.plus_days(offset) else panic("every week of a chart has its dates")
}

pub fn day_number(word: Str) -> Int? {
  number = try word.parse_digits(10)
  if word.size <= 2 and 1 <= number <= 31 { Int(number) } else { none }
}

fn year_number(word: Str) -> Int? {
  if word.size == 4 { Int(try word.parse_digits(10)) } else { none }
}

pub fn month_number(word: Str) -> Int? {
  if word.size < 3 { return none }
  1 + try time.month_names.find_where(name => name.lower_ascii().starts_with(word.lower_ascii()))
}

// Returns the width of the caption, which ends at the first day number. It answers even for a line
// that will be refused, such as one with tabs.
pub fn margin_of(weeks: Line) -> Int {
  var margin = 0
  for word in weeks.text.replace("\t", " ").split(' ') {
    if day_number(word) is not none { break }
    margin += unicode.display_width(word) + 1
  }

  margin
}

fn after_caption(weeks: Line) -> List<Word> {
  margin = margin_of(weeks)
  var words = weeks.words()
  words.retain(word => word.column >= margin)
  words
}

// A number in the caption is taken for the first day, which shows as an odd first gap.
fn problem_with_day(weeks: Line, day: Word, message: Str) -> Problem {
  numbers = after_caption(weeks).filter(word => word.text.parse_digits(10) is not none)
  is_uneven = numbers is [first, second, third, ..]
    and second.column - first.column != third.column - second.column
  advice = if is_uneven { ". Note that a caption can't hold a number from 1 to 31" } else { "" }
  weeks.problem(day.column, message + advice)
}

// Returns the day numbers, which follow any caption, and which have to be evenly spaced.
fn read_days(weeks: Line) -> List<Word> {
  days = after_caption(weeks)
  if days.size < 2 {
    fail weeks.problem(0, "the week heading needs at least two day numbers")
  }

  width = days[1].column - days[0].column
  if width < min_week_width {
    fail problem_with_day(weeks, days[1], "a week needs at least {min_week_width} columns")
  }

  for week, day in days {
    if day.column != days[0].column + week * width {
      fail problem_with_day(
        weeks,
        day,
        "each week's day has to begin {width} columns after the last",
      )
    }
  }

  days
}

// A year belongs to the month that it's straight after. If no month has one, a year that's alone in
// the margin is the first's. Among other words, it could be a job's number or the date of a
// revision.
fn read_labels(months: Line, margin: Int) -> List<MonthLabel> {
  var labels = List<MonthLabel>()
  for word in months.words() {
    if word.column + unicode.display_width(word.text) <= margin { continue }

    year = year_number(word.text)
    if word.column < margin {
      fail months.problem(word.column, "{word.text} has to be before the first week or above one")
    } else if month_number(word.text) is some(month) {
      column = word.column - margin
      labels.push(MonthLabel { column, text: word.text, month, year: none })
    } else if year is none {
      fail months.problem(word.column, "expected a month, as in Mar or March 2027")
    } else if edit labels.last() is some(label)
        and label.year is none
        and word.column - margin <= label.column + label.text.size + max_year_gap {
      label.text = label.text.pad_end(word.column - margin - label.column) + word.text
      label.year = year
    } else {
      fail months.problem(word.column, "a year goes straight after its month, as in Mar 2027")
    }
  }

  if labels.all(label => label.year is none) and edit labels.first() is some(first) {
    if unicode.words(months.split_at(margin).0) is [only] { first.year = year_number(only) }
  }

  labels
}

pub fn read(months: Line, weeks: Line) -> Calendar {
  months.check_columns()
  weeks.check_columns()
  days = read_days(weeks)
  margin = days[0].column
  week_width = days[1].column - margin
  labels = read_labels(months, margin)

  dated = labels.first_where(label => label.year is not none)
    else fail months.problem(margin, "a month above the weeks needs its year, as in Mar 2027")
  first_day = first_day_by(dated, days, week_width)
    else fail months.problem(margin + dated.column, "{dated.text} isn't above one of its days")
  if first_day.plus_days(7 * days.size - 1) is none {
    fail weeks.problem(margin, "the weeks run past the year 9999")
  }

  has_leading_zeros = days.any(day => day.text.starts_with("0"))
  week_count = days.size
  calendar = Calendar { margin, week_width, week_count, first_day, labels, has_leading_zeros }
  for week, day in days {
    date = calendar.start_of(week)
    if day_number(day.text) != date.day {
      fail problem_with_day(weeks, day, "expected {date.day}, since this week begins on {date}")
    }
  }

  for label in labels {
    if not calendar.agrees_with(label) {
      fail months.problem(
        margin + label.column,
        "{label.text} isn't above a week that begins in it",
      )
    }
  }

  calendar
}

// Counts back from the day that's below a month with a year.
fn first_day_by(label: MonthLabel, days: [Word], week_width: Int) -> Date? {
  week = label.column / week_width
  day = try day_number((try days.get(week)).text)
  (try Date.of(try label.year, label.month, day)).plus_days(-7 * week)
}

fn Calendar.agrees_with(self, label: MonthLabel) -> Bool {
  week = @week_at(label.column)
  if week >= @week_count { return false }
  date = @start_of(week)
  date.month == label.month and (label.year is none or label.year == date.year)
}

// Returns this calendar with more columns for each week.
pub fn Calendar.widened(self, week_width: Int) -> Calendar {
  require week_width >= @week_width

  added = week_width - @week_width
  labels = @labels.map(label => MonthLabel {
    ..label,
    column: label.column + added * @week_at(label.column),
  })

  Calendar { ..self, week_width, labels }
}

pub data PastLastYear {}

pub fn Calendar.check_day(self, offset: Int) {
  if @first_day.plus_days(offset) is none { fail PastLastYear {} }
}

// Returns this calendar with at least so many weeks, and with labels for the months that it adds.
pub fn Calendar.extended(self, week_count: Int) -> Calendar {
  if week_count <= @week_count { return self }
  @check_day(7 * week_count - 1)

  var labels = @labels
  for week in @week_at(labels[labels.size - 1].column) + 1..week_count {
    last = labels[labels.size - 1]
    (date, labeled) = (@start_of(week), @start_of(@week_at(last.column)))
    has_room = @column(week) > last.column + last.text.size
    if date.year_month() == labeled.year_month() or not has_room { continue }

    year: Int? = if date.year == labeled.year { none } else { date.year }
    var text = @month_name(date.month)
    if year is some(shown) { text.add(" {shown.zero_pad(4)}") }
    labels.push(MonthLabel { column: @column(week), text, month: date.month, year })
  }

  Calendar { ..self, week_count, labels }
}

// Spells a month as the heading spells the others.
fn Calendar.month_name(self, month: time.Month) -> Text {
  spelled =
    @labels.map(label => (label.text.cut(' ').0.size, time.month_names[label.month - 1].size))
  is_full = spelled.all(((size, full)) => size == full) and spelled.any(((size, _)) => size > 3)
  name = time.month_names[month - 1].first_bytes(if is_full { 9 } else { 3 })
  if @labels.all(label => label.text == label.text.upper_ascii()) {
    name.upper_ascii()
  } else if @labels.all(label => label.text == label.text.lower_ascii()) {
    name.lower_ascii()
  } else {
    name
  }
}

// Draws the month heading, from the margin on.
pub fn Calendar.month_heading(self) -> Text {
  var text = ""
  for label in @labels { text.add(" ".repeat(label.column - text.size) + label.text) }
  text
}

// Draws the week heading, from the margin on.
pub fn Calendar.week_heading(self) -> Text {
  var text = ""
  for week in 0..@week_count {
    text.add(" ".repeat(@column(week) - text.size))
    text.add(@start_of(week).day.zero_pad(if @has_leading_zeros { 2 } else { 1 }))
  }

  text
}
