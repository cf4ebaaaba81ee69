import ./chart as charts

// Returns the lines that follow the list of moves, after a change to the task called A.
fn explanation_of(body: Str, change: schedule.Change) -> Text {
  var chart = charts.read("  Mar 2027            Apr\n  1   8   15  22  29  5\n" + body)
  task = chart.plan.tasks.find_where(task => task.name == "A") else panic("there's no task A")
  chart.plan.tasks[task].change = change
  text = changes(chart, chart.calendar.extended(20), chart.plan.settle()).join("\n")
  (text.cut_text("\n\n").1 else panic("a blank line follows the moves")).trim_end()
}

fn explanation(body: Str, weeks_late: Size) -> Text { explanation_of(body, :postponed(weeks_late)) }

test "the chain follows the task that pushed, and not one with slack" {
  body = """
    B ###----+
    A #######+
    C        +>##+
    D            +---->###
    """
  expect explanation(body, 1) == "The finish stays on 2027-04-04."
  expect explanation(body, 3) == """
    The finish moves from 2027-04-04 to 2027-04-18, 2 weeks later:
      - A is reported 3 weeks late. It ends on 2027-04-04, 3 weeks later.
      - C waits for A. It ends on 2027-04-11, 3 weeks later.
      - D waits for C. It ends on 2027-04-18, 2 weeks later.
    """
}

test "of two tasks that push another equally far, the chain follows the higher" {
  body = """
    C    +>##+
    A ###+   |
    B    +>##+
    D        +>###
    """
  expect explanation(body, 1) == """
    The finish moves from 2027-03-21 to 2027-03-28, 1 week later:
      - A is reported 1 week late. It ends on 2027-03-14, 1 week later.
      - C waits for A. It ends on 2027-03-21, 1 week later.
      - D waits for C. It ends on 2027-03-28, 1 week later.
    """
}

test "each closed season that holds a task up is named" {
  expect explanation("A ~~~~~~~~::::    ::::", 2) == """
    The finish moves from 2027-03-14 to 2027-04-11, 4 weeks later:
      - A is reported 2 weeks late, and waits out the closed season of 2027-03-15 to 2027-03-21, and pauses for the closed season of 2027-03-29 to 2027-04-04. It ends on 2027-04-11, 4 weeks later.
    """
}

test "a stop is followed by just the closed seasons that are left when it ends" {
  body = "A ~~~~::::~~~~::::::::~~~~"
  season = ", and pauses for the closed season of 2027-03-22 to 2027-04-04"
  (end, rest) = each(
    (3, "1 week from 2027-03-15{season}. It ends on 2027-04-18, 1 week later."),
    (4, "2 weeks from 2027-03-15{season}. It ends on 2027-04-18, 1 week later."),
    (5, "3 weeks from 2027-03-15. It ends on 2027-04-18, 1 week later."),
    (6, "4 weeks from 2027-03-15. It ends on 2027-04-25, 2 weeks later."),
  )
  expect explanation_of(body, :stopped(Span { start: 2, end })).lines()[1]
    == "  - A is stopped for {rest}"
}

test "older pauses aren't mentioned" {
  expect explanation_of("A ####....####....####", :stopped(Span { start: 2, end: 3 })).lines()[1]
    == "  - A is stopped for 1 week from 2027-03-15. It ends on 2027-04-11, 1 week later."
}

test "a mistake in the drawing is told apart from a delay" {
  expect explanation("A ~~~~~~~~\n      ::::", 0) == """
    The finish moves from 2027-03-14 to 2027-03-21, 1 week later:
      - A was drawn working in closed weeks, and pauses for the closed season of 2027-03-08 to 2027-03-14. It ends on 2027-03-21, 1 week later.
    """
  expect explanation("A #######+\nM *------<", 0) == """
    The finish moves from 2027-03-14 to 2027-03-15, 1 day later:
      - M was drawn too early for A, which it waits for. It falls on 2027-03-15, 2 weeks later.
    """
}

test "an earlier finish has no chain, and is in days if it isn't whole weeks" {
  (body, weeks, moved) = each(
    ("A         ########", 1, "2027-03-28 to 2027-03-21, 1 week"),
    ("A         ########\nB ############", 2, "2027-03-28 to 2027-03-21, 1 week"),
    ("A         *", 2, "2027-03-15 to 2027-03-01, 2 weeks"),
    ("A         *\nB ########", 2, "2027-03-15 to 2027-03-14, 1 day"),
    ("A         ####\nM         *", 1, "2027-03-21 to 2027-03-15, 6 days"),
  )
  expect explanation_of(body, :advanced(weeks)) == "The finish moves from {moved} earlier."
}

test "an advance isn't blamed for a later finish" {
  expect explanation_of("A     ~~~~~~~~\n      ::::::::", :advanced(1)) == """
    The finish moves from 2027-03-21 to 2027-03-28, 1 week later:
      - A was drawn working in closed weeks, and pauses for the closed season of 2027-03-08 to 2027-03-21. It ends on 2027-03-28, 1 week later.
    """
}

test "a pin that's still missed keeps its chain beneath an earlier finish" {
  expect explanation_of("A         #######+\nP     @----------<", :advanced(1)) == """
    The finish moves from 2027-03-28 to 2027-03-21, 1 week earlier.
    MISSED: P, pinned to 2027-03-08, is missed by 2 weeks:
      - P was drawn too early for A, which it waits for. It stays put, but can't be met before 2027-03-22.
    """
}

test "a late task isn't blamed for a start that a closed season set by itself" {
  body = """
    A ###+
    B    +>~~~
          ::::::::::::
    """
  expect explanation(body, each(0, 1, 3)) == """
    The finish moves from 2027-03-14 to 2027-04-04, 3 weeks later:
      - B was drawn working in closed weeks, and waits out the closed season of 2027-03-08 to 2027-03-28. It ends on 2027-04-04, 3 weeks later.
    """
  expect explanation(body, 4).ends_with("B waits for A. It ends on 2027-04-11, 4 weeks later.")
}

test "a missed pin is explained even if the finish stays" {
  body = """
    A ###+
    P    +>@
    Q    +----->@
    R @
    Z                     ####
    """
  expect explanation(body, 1) == """
    The finish stays on 2027-04-11.
    MISSED: P, pinned to 2027-03-08, is missed by 1 week:
      - A is reported 1 week late. It ends on 2027-03-14, 1 week later.
      - P waits for A. It stays put, but can't be met before 2027-03-15.
    Q, pinned to 2027-03-15, is met with no time to spare.
    R, pinned to 2027-03-01, waits for nothing.
    """
}

test "water work past the drawn weeks gets a warning" {
  warning = "Check for closed seasons after 2027-04-11. "
    + "The chart had no weeks there, so they were taken as open for: A."
  expect explanation("A ~~~~", 6).ends_with(warning)
  expect not explanation("A ~~~~", 5).contains("Check")
  expect not explanation("A ####", 6).contains("Check")
}

test "dates lists each unbroken pause, from the top down and then by date" {
  chart = charts.read("""
      Mar 2027       Apr
      1  8  15 22 29 5  12 19 26
    B               +>##......###
    A ~~~...:::...~~+
    """)
  expect dates(chart, chart.plan.settle())[4..] == [
    "The water is closed from 2027-03-15 to 2027-03-21.",
    "B is paused from 2027-04-12 to 2027-04-25.",
    "A is paused from 2027-03-08 to 2027-03-14.",
    "A is paused from 2027-03-22 to 2027-03-28.",
    "The finish is 2027-05-02.",
  ]
}
