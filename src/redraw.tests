import ./pictures { Small, date }

fn delayed(document: Str, name: Str, weeks: Size) -> Text {
  var chart = charts.read(document)
  task = chart.plan.tasks.find_where(task => task.name == name) else panic("no such task")
  chart.plan.tasks[task].change = :postponed(weeks)
  redraw(chart, chart.plan.settle()).document
}

test "a closed season splits a bar, and the chart grows to hold what follows" {
  before = """
           Mar 2027
           1   8   15  22  29
    ---------------------------
    Dredge ~~~~~~~+::::::::
    Fence  ##  ## |::::::::
    Pave          +>=======
    """
  after = """
           Mar 2027            Apr
           1   8   15  22  29  5   12
    -----------------------------------
    Dredge     ~~~~::::::::~~~+
    Fence  ##  ##  ::::::::   |
    Pave           ::::::::   +>=======
    """
  expect delayed(before, "Dredge", 1) == after
}

test "a pause keeps its dates, and isn't drawn before its bar's start" {
  (weeks, row) = each(
    (1, "A    ###......######"),
    (2, "A             #########"),
    (3, "A             #########"),
  )
  expect delayed("  Mar 2027\n  1  8  15 22 29\nA ######......###", "A", weeks).lines()[2] == row
}

test "a pause is filled with the dots that suit its bar, apart from the water's closed weeks" {
  (before, after) = each(
    ("A █████████ .  .  . ███", "A    ██████·········██████"),
    ("A ~~~~~~~~~·········~~~", "A    ~~~~~~...:::...~~~~~~"),
    ("A == == == .. .. .. ==", "A    == == .........== =="),
  )
  document = "  Mar 2027\n  1  8  15 22 29 5  12\n{before}\n              :::"
  expect delayed(document, "A", 1).lines()[2] == after
}

test "a line that moves passes behind dots" {
  before = """
      Mar 2027
      1  8  15 22
    A ##+
    B ###......###
    C   +>##
    """
  after = """
      Mar 2027
      1  8  15 22
    A    ##+
    B ###......###
    C      +>##
    """
  expect delayed(before, "A", 1) == after
}

test "a missed pin stays, and its line comes back to it" {
  before = """
         Mar 2027
         1   8   15  22
    Pier ███┐
    Open    └────▶◆┐
    Fair           └─▶██
    """
  after = """
         Mar 2027
         1   8   15  22  29
    Pier             ███┐
    Open          ◆┬────◀
    Fair           └────▶████
    """
  expect delayed(before, "Pier", 3) == after
}

test "a bar that's drawn week by week keeps its gaps" {
  before = """
           mar 2027
           1  8  15 22 29
    Dredge ~~ ~~+:::
    Pave        +>= == ==
    """
  after = """
           mar 2027       apr
           1  8  15 22 29 5  12
    Dredge    ~~ :::~~+
    Pave              +>= == ==
    """
  expect delayed(before, "Dredge", 1) == after
}

test "a delay just slides a bar whose weeks are all drawn alike" (
  marks: Small,
  spaces: Small,
  weeks: Small,
  late_by: Small,
) {
  week = "=".repeat(1 + marks).pad_end(max(3, 1 + marks + spaces))
  days = List.filled_by(9, at => "{date(7 * at).day}".pad_end(week.size))
  bar = week.repeat(2 + weeks)
  redrawn = delayed("  Mar 2027\n  {days.join("")}\nA {bar}", "A", 1 + late_by)
  expect redrawn.lines()[2] == "A " + " ".repeat(week.size * (1 + late_by)) + bar.trim_end()
}

test "weeks get wider when the lines need the room" {
  before = """
      Mar 2027
      1  8  15 22
    A ##+
    M   +>*+
    B      +>###
    """
  after = """
      Mar 2027
      1   8   15  22
    A     ##+
    M       +>*+
    B          +>#####
    """
  expect delayed(before, "A", 1) == after
}

test "a closed week that's covered up gets a row of its own" {
  before = "  Mar 2027\n  1  8  15\nA ###:::"
  expect delayed(before, "A", 1) == "  Mar 2027\n  1  8  15\nA    ###\n     :::"
}

test "an added row of shading doesn't make a second chart of a note" {
  (headings, note) = ("        Mar 2027\n        1  8  15\n", "\nIn May\n3 10")
  expect delayed("{headings}A       ###:::{note}", "A", 1)
    == "{headings}A          ###\n           :::{note}"
  expect delayed("{headings}A       ###:::\nPhase 2", "A", 1)
    == "{headings}A          ###\nPhase 2\n           :::"
}

test "a chart that would read back as two is refused" {
  headings = "        Mar 2027\n        1  8  15\n"

  // The first would get a row of shading below it, and the second's mark would become a whole bar.
  body = each("A       ###:::\nIn May\nB 3 10  ###", "B       ###\nIn May\n3 10\n      A #:")
  answer = delayed(headings + body, "A", 1) catch source.Problem(problem) { "{problem}" }
  expect answer
    == "line 5, column 1: once redrawn, this line would pass for a second chart's days, so reword it"
}

test "the rest of the document and its line endings are kept" {
  before = "\u{feff}  Mar 2027\r\n  1  8\r\nA ###\nB  #  \r\n\r\nSee\tme \r\n"
  after = "\u{feff}  Mar 2027\r\n  1  8  15\r\nA       ###\nB  #  \r\n\r\nSee\tme \r\n"
  expect delayed(before, "A", 2) == after
  expect delayed(before, "A", 0) == before
}

test "a picture that says something else doesn't pass for the schedule" {
  document = "  Mar 2027\n  1  8  15\nA ##+ :::\nB   +>##"
  chart = charts.read(document)
  expect reads_as(document, chart, chart.plan.tasks)
  (from, to) = each(("+>##", "+>###"), (":::", ""), ("+", "x"), ("2027", "2021"), ("B", "C"))
  expect not reads_as(document.replace(from, to), chart, chart.plan.tasks)
}
