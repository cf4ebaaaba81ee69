// Gives each column of the chart its week, and each week its dates.
part calendar_drawing, calendar_reading

import time { Date }
import unicode
import ./source { Line, Problem, Word }

// A day number and the space after it need this many columns.
pub const min_week_width = 3

// A month's name, with its year if it shows one. `column` counts from the first week's.
data MonthLabel { column: Int, text: Text, month: Int, year: Int? }

pub type Calendar {
  pub readonly margin: Int,  // The first week begins at this column of the document.
  pub readonly week_width: Int,
  pub readonly week_count: Int,
  first_day: Date,
  labels: List<MonthLabel>,
  has_leading_zeros: Bool,
} where week_width >= min_week_width

// Returns the first column of a week. From here on, columns count from the margin.
pub fn Calendar.column(self, week: Int) -> Int { week * @week_width }

pub fn Calendar.columns(self, week: Int) -> List<Int> {
  List.filled_by(@week_width, offset => @column(week) + offset)
}

pub fn Calendar.week_at(self, column: Int) -> Int { column.floor_div(@week_width) }

pub fn Calendar.start_of(self, week: Int) -> Date { @day(7 * week) }

pub fn Calendar.day_before(self, week: Int) -> Date { @day(7 * week - 1) }

pub fn Calendar.day(self, offset: Int) -> Date {
  @first_day.plus_days(offset) else panic("every week of a chart has its dates")
}

pub data PastLastYear {}

pub fn Calendar.check_day(self, offset: Int) {
  if @first_day.plus_days(offset) is none { fail PastLastYear {} }
}
