fn headings(months: Str, weeks: Str) -> Calendar {
  read(Line { index: 0, text: months }, Line { index: 1, text: weeks })
}

// Returns the first day, or else the problem.
fn first_day_of(months: Str, weeks: Str) -> Text {
  calendar = headings(months, weeks) catch problem { return "{problem}" }
  "{calendar.start_of(0)}"
}

test "the headings give each column its week and its dates" {
  calendar = headings("         Dec 2027    Jan", "Week of  13  20  27  3   10")
  expect (calendar.margin, calendar.week_width, calendar.week_count) == (9, 4, 5)
  expect calendar.week_at(11) == 2 and calendar.week_at(12) == 3
  expect "{calendar.start_of(3)} {calendar.day_before(5)}" == "2028-01-03 2028-01-16"
}

test "the year may be in the margin or beside any month" {
  expect first_day_of("2027 MARCH", "     01 08 15") == "2027-03-01"
  expect first_day_of("2026 plan Mar 2027", "          1  8") == "2027-03-01"
  expect first_day_of(" Dec   January 2028", " 20 27 3  10") == "2027-12-20"
  expect first_day_of("    Mar 2028", " 28 6  13") == "2028-02-28"
}

test "a range of years in the margin doesn't date the chart a year late" {
  expect first_day_of("2026 - 2027 Dec      Jan", "            14 21 28 4")
    == "line 1, column 13: a month above the weeks needs its year, as in Mar 2027"
}

test "a revision date or a job number in the margin isn't the chart's year" {
  expected = "line 1, column 14: a month above the weeks needs its year, as in Mar 2027"
  expect first_day_of("Rev Dec 2026 Jan         Feb", "Week of      4  11 18 25 1  8  15")
    == expected
  expect first_day_of("Job 4410     Mar            Apr", "Week of      1  8  15 22 29 5  12")
    == expected
}

table MarginWord | text: Str {
  this_year      | "2027"
  last_year      | "2026"
  title          | "Job"
  month          | "Dec"
  number         | "7"
  dash           | "-"
  year_and_comma | "2026,"
}

test "the margin gives the year only if it holds nothing else" (words: List<MarginWord>, gap: u8) {
  spaces = " ".repeat(gap % 3)
  margin = words.map(word => "{spaces}{word.text} ").join("")
  weeks = " ".repeat(margin.size) + "1  8"
  expect first_day_of(margin + "Mar 2030", weeks) == "2030-03-01"
  expect first_day_of(margin + "Mar", weeks) == match words {
    [:this_year] => "2027-03-01"
    [:last_year] => "2026-03-01"
    else =>
      "line 1, column {margin.size + 1}: a month above the weeks needs its year, as in Mar 2027"
  }
}

test "a year above the weeks dates the month that it's just after, or is refused" {
  (margin, december) = (each("     ", "2027 ", "Oct  "), each("Dec", "December", "Dec 2030"))
  months = margin + "     Nov".pad_end(25) + december.pad_end(20) + "Jan"
  weeks = "     1    8    15   22   29   6    13   20   27   3    10   17"
  for column in margin.size..weeks.size {
    padded = months.pad_end(column + 5)
    if not padded[column - 1..column + 5].is_blank() { continue }

    heading = padded[..column] + "2030" + padded[column + 4..]
    neighbor = heading[..column].trim_suffix(" ").trim_suffix(" ")
    expected = if neighbor.ends_with("Nov")
        or neighbor.ends_with("Dec")
        or neighbor.ends_with("ber") {
      "2030-11-01"
    } else if neighbor.ends_with("Jan") and december != "Dec 2030" {
      "2029-11-01"
    } else if neighbor.ends_with("Jan") {
      "line 1, column 51: {heading[50..].trim()} isn't above a week that begins in it"
    } else {
      "line 1, column {column + 1}: a year goes straight after its month, as in Mar 2027"
    }

    expect (heading, first_day_of(heading, weeks)) == (heading, expected)
  }
}

test "headings that aren't a true calendar are refused" {
  expect first_day_of(" Mar", " 1  8")
    == "line 1, column 2: a month above the weeks needs its year, as in Mar 2027"
  expect first_day_of(" Feb 2027", " 21 28 6")
    == "line 2, column 8: expected 7, since this week begins on 2027-03-07"
  expect first_day_of(" Feb 2027", " 30 6")
    == "line 1, column 2: Feb 2027 isn't above one of its days"
  expect first_day_of(" Mar 2027 Apr", " 1  8  15 22")
    == "line 1, column 11: Apr isn't above a week that begins in it"
  expect first_day_of(" Mar 2027 Apr", " 1  8").contains("Apr isn't above")
  expect first_day_of(" Dec 2027 Jan 2027", " 13 20 27 3").contains("Jan 2027 isn't above")
  expect first_day_of("Waterfront Mar 2027", "     1  8  15")
    .contains("Waterfront has to be before")
  expect first_day_of(" Mar 2027 Q2", " 1  8").contains("expected a month")
  expect first_day_of(" Mar 2027", " 1  8   15").contains("begin 3 columns after the last")
  expect first_day_of(" Mar 2027", " 1 8 15").contains("at least 3 columns")
  expect first_day_of(" Mar 2027", " 1").contains("at least two")
  expect first_day_of(" Mar 2027", " 1\t8").contains("tabs")
  expect first_day_of(" Dec 9999", " 20 27").contains("past the year 9999")
}

const caption_advice = ". Note that a caption can't hold a number from 1 to 31"

test "a caption with a number is refused, with the reason" {
  expect first_day_of("             Mar 2027       Apr", "Pier 7       1  8  15 22 29 5  12")
    == "line 2, column 17: each week's day has to begin 8 columns after the last{caption_advice}"
  expect first_day_of("           Mar 2027", "Pier 17 of 1  8  15")
    == "line 2, column 6: expected 15, since this week begins on 2027-02-15{caption_advice}"
}

test "any number in a caption that upsets the spacing is explained" (number: u8, spaces: u8) {
  caption = "Pier {1 + number % 31}{each("", " east")}" + " ".repeat(1 + spaces % 9)
  message = first_day_of(" ".repeat(caption.size) + "Mar 2027", caption + "1   8   15")
  expect message.ends_with(caption_advice) == (caption.size - "Pier ".size != 4)
}

test "the caption is blamed just when the first two gaps differ" {
  (first, second, third) = (each(2..6), each(2..6), each(3..6))
  days = "1".pad_end(first) + "8".pad_end(second) + "15".pad_end(third) + "22"
  expect first_day_of("Mar 2027", days).ends_with(caption_advice) == (first != second)
}

test "added weeks are headed in the same style" {
  short = headings(" Nov 2027", " 15 22 29").extended(9)
  expect short.month_heading() == "Nov 2027 Dec         Jan 2028"
  expect short.week_heading() == "15 22 29 6  13 20 27 3  10"

  full = headings("2027 MARCH", "     01  08  15").extended(7)
  expect full.month_heading() == "MARCH               APRIL"
  expect full.week_heading() == "01  08  15  22  29  05  12"
}

test "an added month is spelled like the others" {
  (march, april) = each(("Mar", "Apr"), ("MAR", "APR"), ("mar", "apr"), ("march", "april"))
  expect headings("2027 {march}", "     1  8").extended(6).month_heading().ends_with(april)
}

test "a month's label waits for room" {
  calendar = headings(" September 2027", " 20 27").extended(8)
  expect calendar.month_heading() == "September 2027 October"
  expect calendar.week_heading() == "20 27 4  11 18 25 1  8"
}

test "the calendar ends with the year 9999" {
  expect headings(" Dec 9999", " 4  11").extended(4).week_heading() == "4  11 18 25"
  expect headings(" Dec 9999", " 4  11").extended(5) fails PastLastYear {}
}

test "longer and wider headings read back" (
  days: u16,
  added_weeks: u8,
  added_width: u8,
  is_full: Bool,
) {
  first = Date.from_day_number(days)
  name = time.month_names[first.month - 1].first_bytes(if is_full { 9 } else { 3 })
  second = first.plus_days(7) else panic("it's far from the year 9999")
  small = headings("{name} {first.year}", "{"{first.day}".pad_end(3)}{second.day}")
  large = small.widened(3 + added_width % 4).extended(2 + Int(added_weeks))
  expect headings(large.month_heading(), large.week_heading()) == large
}
