import ./commands

const headings = "  Mar 2027       Apr\n  1  8  15 22 29 5  12 19\n"

// Returns the rows after an update on the date, or else the refusal.
fn updated(rows: Str, date: Str, reports: [(Str, Weeks)]) -> Text {
  today = Date.parse(date) else panic("the test's date is mistyped")
  named = reports.map(((task, weeks)) => ReportedDelay { task, weeks })
  outcome = commands.reschedule(headings + rows, named, today) catch Refusal(refusal) {
    return "{refusal}"
  }

  outcome.document.trim_prefix(headings)
}

test "a task is postponed until a week of it is past, then stopped, and at last refused" {
  (date, answer) = each(
    ("2027-03-01", "A       ######"),
    ("2027-03-14", "A       ######"),
    ("2027-03-15", "A    ###...###"),
    ("2027-03-21", "A    ###...###"),
    ("2027-03-22", "A is wholly past, so it can't be delayed"),
  )
  expect updated("A    ######", date, [("A", 1)]) == answer
}

test "a milestone isn't past until its week is" {
  expect updated("M    *", "2027-03-14", [("M", 1)]) == "M       *"
  expect updated("M    *", "2027-03-15", [("M", 1)]) == "M is wholly past, so it can't be delayed"
}

test "the date has to be a day of the chart" {
  date = each("2027-02-28", "2027-04-26", "0001-01-01", "9999-12-31")
  expect updated("A ###", date, [("A", 1)]) == "{date} isn't a day of the chart"
  expect updated("A " + "#".repeat(24), "2027-04-25", [("A", 1)]).ends_with("###...###")
}

test "a task can be stopped again, from its next working week" {
  row = "A ######...######"
  expect updated(row, "2027-03-08", [("A", each(1, 2))]) == "A ###......#########"
  expect updated(row, each("2027-03-15", "2027-03-22"), [("A", 1)]) == "A ######......######"
  expect updated(row, "2027-03-29", [("A", 1)]) == "A ######...###...###"
}

test "a stop runs on through closed weeks" {
  expect updated("A ~~~~~~:::~~~", "2027-03-08", [("A", 3)]) == "A ~~~...:::...~~~~~~"
  expect updated("A ######:::", "2027-03-08", [("A", 3)]) == "A ###.........###\n        :::"
}

test "each report counts from the chart as it's drawn" {
  expect updated("A #####+\nB      +>##", "2027-03-08", [("A", 2), ("B", each(1, 2))])
    == "A ###......##+\nB            +>##"
}

test "a mistake in the drawing is refused once it's past, and mended until then" {
  rows = each(
    "A #####+\nB    ##<",
    "A #####+\nB    *-<",
    "B ~~~~~~~~~\n     :::",
    "B ~~~~~~\n     :::",
    "B    ~~~\n     :::",
  ) + "\nZ             ###"
  expect updated(rows, "2027-03-14", [("Z", 1)]).ends_with("Z                ###")
  expect updated(rows, "2027-03-15", [("Z", 1)])
    == "B is drawn against a dependency or a closed season, and what's past can't move"
}

test "a pin that was missed in the past doesn't block an update" {
  expect updated("A ########+\nP @-------<", "2027-03-15", [("A", 1)])
    == "A ######...##+\nP @----------<"
}

test "every report at fault is named, whatever their order" {
  rows = "A ###\nB    ###\nP    @"
  var reports: List<(Str, Weeks)> = [("B", 1), ("x", 1), (" b ", 2), ("p", 1), ("a", 1), ("b", 1)]
  reports.swap(each(0..6), each(0..6))
  expect updated(rows, "2027-03-08", reports)
    == "A is wholly past, so it can't be delayed; B is named twice; "
      + "P is a pinned milestone, which never moves; "
      + "no task is called x. The dates command lists their names"
}
