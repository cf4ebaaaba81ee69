// Draws the headings of a calendar that has grown, in the style of those that were typed.
part of calendar

// Returns this calendar with more columns for each week.
pub fn Calendar.widened(self, week_width: Int) -> Calendar {
  require week_width >= @week_width

  added = week_width - @week_width
  labels = @labels.map(label => MonthLabel {
    ..label,
    column: label.column + added * @week_at(label.column),
  })

  Calendar { ..self, week_width, labels }
}

// Returns this calendar with at least so many weeks, and with labels for the months that it adds.
pub fn Calendar.extended(self, week_count: Int) -> Calendar {
  if week_count <= @week_count { return self }
  @check_day(7 * week_count - 1)

  var labels = @labels
  for week in @week_at(labels[labels.size - 1].column) + 1..week_count {
    last = labels[labels.size - 1]
    (date, labeled) = (@start_of(week), @start_of(@week_at(last.column)))
    has_room = @column(week) > last.column + last.text.size
    if date.year_month() == labeled.year_month() or not has_room { continue }

    year: Int? = if date.year == labeled.year { none } else { date.year }
    var text = @month_name(date.month)
    if year is some(shown) { text.add(" {shown.zero_pad(4)}") }
    labels.push(MonthLabel { column: @column(week), text, month: date.month, year })
  }

  Calendar { ..self, week_count, labels }
}

// Spells a month as the heading spells the others.
fn Calendar.month_name(self, month: time.Month) -> Text {
  spelled =
    @labels.map(label => (label.text.cut(' ').0.size, time.month_names[label.month - 1].size))
  is_full = spelled.all(((size, full)) => size == full) and spelled.any(((size, _)) => size > 3)
  name = time.month_names[month - 1].first_bytes(if is_full { 9 } else { 3 })
  if @labels.all(label => label.text == label.text.upper_ascii()) {
    name.upper_ascii()
  } else if @labels.all(label => label.text == label.text.lower_ascii()) {
    name.lower_ascii()
  } else {
    name
  }
}

// Draws the month heading, from the margin on.
pub fn Calendar.month_heading(self) -> Text {
  var text = ""
  for label in @labels { text.add(" ".repeat(label.column - text.size) + label.text) }
  text
}

// Draws the week heading, from the margin on.
pub fn Calendar.week_heading(self) -> Text {
  var text = ""
  for week in 0..@week_count {
    text.add(" ".repeat(@column(week) - text.size))
    text.add(@start_of(week).day.zero_pad(if @has_leading_zeros { 2 } else { 1 }))
  }

  text
}
