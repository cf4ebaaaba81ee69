import time { Date }
import unicode
import ./chart as charts
import ./commands { Outcome }
import ./requests { Notice, Request }
import ./pictures { Picture, Small }

const march = "        Mar 2027\nWeek of 1  8  15\n"
const may = "        May 2027\nWeek of 3  10 17\n"
const one_chart = "a document can have only one chart"

// Lists the tasks' names, or else gives the problem.
fn names_in(document: Str) -> Text {
  chart = charts.read(document) catch problem { return problem.message }
  chart.plan.tasks.map(task => task.name).sorted().join(", ")
}

// Each of these looks like a chart's headings.
table Opening   | text: Str {
  meetings      | "Site meetings in May\n3 10 17 24"
  list          | "- Meetings in May\n- 3 10 17"
  weekday       | "Tides in June\nSat 5 12 19"
  sentence      | "The crew may need\nberths 3 10"
  divers        | "          Mar  Apr  May\nDivers    2    9    4"
  true_calendar | "Low tides, June 2027\nDays       4  11 18"
  overlapping   | "May 3 10\nJune 7 14\nJuly 5 12"
  tabs          | "\tMar\tApr\nDivers\t2\t9"
  no_month      | "Low tides\nDays       4  11 18"
  only_days     | "23  30  7   14"
}

// None of these has anything drawn in it, unless that's beyond a fence.
table Ending   | text: Str {
  nothing      | ""
  punctuation  | "Berth #4 opens at 10:30, in ~3 weeks. This is **urgent**:"
  lone_marks   | "Divers = 4\nWe'll meet @ noon"
  bullets      | "* one\n  * two"
  titles       | "## Notes\n\n### More\n\nTitle\n=====\n\nTitle\n~~~~~"
  dividers     | "* * *\n\n------------"
  ticks        | "Boats      -    -    -\nCranes     x    x    x"
  key          | "Key:   ### land   ~~~ water"
  in_backticks | "```\nSample     ###\n```"
  in_tildes    | "~~~\nSample     ###\n~~~"
}

data Note { opening: Opening, ending: Ending }
type Notes = List<Note> where it.size <= 4

fn text_of(notes: [Note]) -> Text {
  notes.map(note => "{note.opening.text}\n{note.ending.text}\n\n").join("")
}

test "prose isn't taken for headings" {
  months = Line { index: 0, text: "Revised in May 2027" }
  expect not are_headings(months, Line { index: 1, text: "See sheets 3 4 and 11" })
  expect are_headings(months, Line { index: 1, text: "Week of 31  7" })
}

test "no note is a second chart" {
  note = text_of([Note { opening: each(Opening.all), ending: each(Ending.all) }])
  expect names_in("{note}{march}A       ###") == "A"
  expect names_in("```\n{march}A       ###\n```\n{note}") == "A"
}

test "notes around a chart change no answer, and aren't changed" (
  picture: Picture,
  above: Notes,
  below: Notes,
  weeks: Small,
) {
  chart = pictures.draw_loosely(picture).document
  is_pinned = picture.sketches[0].kind == :pinned
  request: Request = if is_pinned {
    :redraw
  } else {
    :delay(Notice { task: "T0", weeks: 1 + weeks })
  }

  (dates, alone) = (commands.list_dates(chart), commands.reschedule(chart, request))
  for fence in ["", "```", "~~~"] {
    // These would count as this chart's rows, whatever note they were in, so they need the fence.
    if fence == "" and below.any(note => note.ending is :in_tildes | :dividers) { continue }

    (start, end) = ("{text_of(above)}{fence}\n", "\n{fence}\n{text_of(below)}")
    expect commands.list_dates(start + chart + end).report == dates.report
    expect commands.reschedule(start + chart + end, request)
      == Outcome { ..alone, document: start + alone.document + end }
  }
}

test "a second chart is refused, whatever is drawn in it and however it's mistyped" {
  (from, to) = each(
    ("May", "May"),
    ("17", "18"),
    (" 2027", ""),
    ("Week of", "Pier 7 "),
    ("Week of ", "Week of    "),
    ("3  10 17", "3\t10\t17"),
  )
  row = each(
    "B       ###",
    "B          ~",
    "Opening @",
    "B       *",
    "Salmon     :::",
    "           :::",
    "           :::  salmon run",
    "-----------:---",
    "Phase 2\n\nB       ###",
    "B       #x#  by the road crew",
    "Grand opening  @",
    "B\t###",
    "B          XXX",
    "~~~~~~~~~~~~\nB       ~~~",
  )
  (first, second) = ("{march}A       ###", may.replace(from, to) + row)
  for fence in ["", "```"] {
    for (upper, lower) in [(first, second), (second, first)] {
      notes = "{fence}\n{Opening.meetings.text}\n{fence}"
      expect names_in("{fence}\n{upper}\n{notes}\n{lower}\n{fence}") == one_chart
    }
  }
}

test "a chart of three weeks or more is never passed over, whatever is above its days" (
  above: Text,
  first_day: u16,
  added_weeks: Small,
  added_width: Small,
) {
  caption = each("  ", "Week of ", "Pier 2 east ", "週  ")
  days = List.filled_by(3 + added_weeks, week => {
    "{Date.from_day_number(Int(first_day) + 7 * week).day}".pad_end(3 + added_width)
  })

  row = "B".pad_end(unicode.display_width(caption)) + "###"
  for months in ["", "\n", "```\n", "{above}\n"] {
    (chart, other) = ("{months}{caption}{days.join("")}\n{row}", "{march}A       ###")
    expect names_in("{chart}\n\n{other}") == one_chart
    expect names_in("```\n{other}\n```\n{chart}") == one_chart
  }
}

test "with no month above them, other numbers don't look like headings" {
  numbers = each("4  11", "4 11 18 25", "4  11  18", "4  11 19", "4  11 18 am", "4  11 18 32")
  expect names_in("Tides\nDays    {numbers}\nB       ###\n\n{march}A       ###") == "A"
}

test "a line of days doesn't hide the row that's just above it" {
  chart = "{may}B       ### by the road crew\nDays    4  11 18"
  expect names_in("{chart}\n\n{march}A       ###") == one_chart
}

test "a chart that's alone is refused if it has no months that can be read" {
  (months, message) = each(
    ("        Sept. 2027\n", "expected a month, as in Mar or March 2027"),
    ("\n", "a month above the weeks needs its year, as in Mar 2027"),
    ("", "a line of months has to be above the day numbers"),
  )
  expect names_in("{months}Week of 6  13 20\nA       ###") == message
}

test "a line of days with nothing drawn beneath it doesn't change a refusal" {
  document = each("Some text", "{march}Phase 1", "{march}\n{may}")
  expect names_in("{Opening.no_month.text}\n\n{document}") == names_in(document)
}

test "any pair counts if something is drawn beneath it" {
  (note, row) = (each(Opening.all).text, each("B            ###", "B  @", "             :::"))
  expect names_in("{note}\n{row}\n\n{march}A       ###") == one_chart
}

test "a document is refused if nothing is drawn beneath any pair" {
  ending = each("", "```\nB       ###", "Key:    ### land")
  expect names_in("{march}\n{may}{ending}")
    == "no chart was found. There are no bars or milestones below any months and day numbers"
}

test "headings with no rows yet are text" {
  expect names_in("{march}A       ###\n\n{may}") == "A"
  expect names_in("{may}{march}A       ###") == "A"
}

test "a note among the rows doesn't hide those below it" {
  note = each(Opening.all).text
  row = each("B       ###", "Opening @ noon", "           :", "B          x  x  x")
  expect charts.read("{march}A       ###\n\n{note}\n\n{row}") fails _
}

test "rows whose names look like headings don't hide their chart" {
  chart = "            May 2027\nWeek of     3  10 17\nMay works   ###\nBerths 3 10    ###"
  expect names_in(chart) == "Berths 3 10, May works"
  expect names_in("{chart}\n\n{march}A       ###") == one_chart
  expect names_in("```\n{march}A       ###\n```\n{chart}") == one_chart

  month_in_caption = "            May 2027\nMay weeks   3  10 17\nBerths 3 10 ###"
  expect names_in("{month_in_caption}\n\n{march}A       ###") == one_chart
}

test "tildes that are never closed don't hide a chart" {
  expect names_in("{may}~~~ Sea\nB       ~~~\n\n{march}A       ###") == one_chart
}
