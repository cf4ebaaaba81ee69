const headings = "        Mar 2027       Apr\nWeek of 1  8  15 22 29 5  12\n"
const fence_advice = ". If this is text, end the chart with a line of ```"

// Describes each task below the headings, from the top down, or else the problem.
fn tasks_in(body: Str) -> Text {
  chart = read(headings + body) catch problem { return "{problem}" }
  var described = List<(Int, Text)>()
  for at, task in chart.plan.tasks {
    span = "{task.drawn.start}..{task.drawn.end}"
    described.push(
      (chart.task_rows[at], "{task.name}: {task.kind.name} {task.working_weeks} {span}")
    )
  }

  described.sorted().map(((_, text)) => text).join("; ")
}

// Returns the plan, or none if the document is refused.
fn plan_in(document: Str) -> Plan? {
  read(document).plan catch _ { return none }
}

// Returns the problem, or none if the document is read.
fn refusal_of(document: Str) -> Text? {
  _ = read(document) catch problem { return "{problem}" }
  none
}

// Returns a chart whose first week begins after `margin` columns, with one task called A.
fn chart_with_margin(margin: Int, days: Str = "1  8  15 22 29", bar: Str = "###") -> Text {
  indent = " ".repeat(margin)
  "{indent}Mar 2027\n{indent}{days}\n{"A".pad_end(margin)}{bar}\n"
}

test "a task works in each week that has one of its marks" {
  expect tasks_in("Survey  ######") == "Survey: land 2 0..2"
  expect tasks_in("Survey    ##") == "Survey: land 2 0..2"
  expect tasks_in("A  b       == == ==") == "A b: land 3 1..4"
  expect tasks_in("桟橋       ≈≈≈") == "桟橋: water 1 1..2"
  expect tasks_in("Ok          *\nOpen    @") == "Ok: milestone 0 1..1; Open: pinned 0 0..0"
}

test "water work may pause in weeks that any row shades" {
  expect tasks_in("Dredge  ~~~::::::~~~") == "Dredge: water 2 0..4"
  expect tasks_in("Salmon     ::::::\nDredge  ~~~      ~~~") == "Dredge: water 2 0..4"
  expect read(headings + "Survey  ### :  ░").plan.closed
    == [false, true, true, false, false, false, false]
  expect tasks_in("Dredge  ~~~:::   ~~~")
    == "line 3, column 15: only water work may pause, and only in shaded weeks, "
      + "unless the gap is filled with dots"
  expect tasks_in("Paving  ###:::###").contains("only water work may pause")
}

// Each x in the result is a week in which the first task is paused.
fn pauses_in(body: Str) -> Text {
  read(headings + body).plan.tasks[0].paused
    .map(is_paused => if is_paused { "x" } else { "-" })
    .join("")
}

test "a week of a bar is paused if it has either dot and no mark" {
  row = each(
    "A       ###......###",
    "A       ███······███",
    "A       #   ·  .   #",
    "A       ≈.........≈",
  )
  expect tasks_in(row).ends_with(" 2 0..4")
  expect pauses_in(row) == "-xx"
  expect pauses_in("A       #.#..#") == ""
  expect tasks_in("A       ###...   ###")
    .starts_with("line 3, column 15: only water work may pause")
}

test "a closed week counts as paused only on land" {
  expect pauses_in("A       ~~~.........~~~\nSalmon        :::") == "-x-x"
  expect pauses_in("A       ###.........###\nSalmon        :::") == "-xxx"
}

test "a dot outside a bar is refused" {
  (row, column) = each(
    ("B       .###", 9),
    ("B       ###·", 12),
    ("B       #...#  .", 16),
    ("B       *.", 10),
    ("B       ##.+", 11),
    ("B       ......", 9),
    ("B       :::.:::", 12),
    ("----------.---", 11),
  )
  expect tasks_in("A       ###\n{row}")
    == "line 4, column {column}: a dot has to be between two marks of a bar"
}

test "a name may have dots, but not the start of a paused bar" {
  name = each("St. Ann", "etc...", "A·B", "Lot #.", "...")
  expect tasks_in("{name.pad_end(8)}###") == "{name}: land 1 0..1"
  expect tasks_in(each("B ##... ###", "B =  .  =  ="))
    == "line 3, column 1: this task begins before the first week"
}

test "rules, section names and blank lines may divide the rows" {
  expect tasks_in("-------------\nPhase 1\nA       ###\n\nPhase 2\n\nB          ###\n")
    == "A: land 1 0..1; B: land 1 1..2"
}

test "lines may pass side by side through a section's row" {
  expect tasks_in("A       #+++\nPhase 2  |||\nB        +++>#") == "A: land 1 0..1; B: land 1 1..2"
}

test "the chart ends at a fence, or where the text goes on" {
  expect tasks_in("A       ###\n```\nB       ###") == "A: land 1 0..1"
  expect tasks_in("A       ###\n\nThe key: ### land, ~~~ water\n\nA long title\n============")
    == "A: land 1 0..1"
}

test "a last row with a note or a long name is refused, and not passed over" {
  expect tasks_in("A       ~~~\n\nClosed     ::::::  salmon run")
    == "line 5, column 20: 's' means nothing in a chart{fence_advice}"
  row = each("Dredging~~~", "Dredging   ~~~", "Handover*", "Openings@", "The grand opening @")
  expect tasks_in("A       ###\n\n{row}").starts_with("line 5, column 8: a name has to end")
}

test "a last row isn't taken for a banner, for emphasis or for a plain rule" {
  row = each(
    "#4 berth ######",
    "~40 piles ~~~~~~",
    "* Handover *",
    "Handover* *",
    "Drive piles ~ ~ ~ tbc",
    "Grand opening ◆ noon",
  )
  expect tasks_in("A       ###\n\n{row}").starts_with("line 5, column 8: a name has to end")
  expect read("{headings}A       ~~~\n\n-----------:---").plan.closed[1]
  expect tasks_in("A       ~~~\n\nSalmon     //////")
    .ends_with("'/' means nothing in a chart{fence_advice}")
}

test "a blank line above a row doesn't change whether it's read or refused" {
  names = ["", "B", "Opening", "Dredging", "Salmon:", "Berth #4", "桟橋桟橋", "Grand opening"]
  notes = ["", " salmon run", "  (see the permit for berth #4)", "   by 10:30 @ the pier"]
  (name, note) = (each(names), each(notes))
  for drawing in ["#", "######", "== ==", "~~", "≈≈≈░░░≈", "*", "@", "◆", "::", "░", "+>@"] {
    for column in 8..18 {
      // "Grand opening @ noon" is a sentence. Two spaces on either side of its mark make it a row.
      gap = column - unicode.display_width(name)
      is_sentence = name == "Grand opening" and drawing.char_count() == 1 and note == " salmon run"
      if gap < 0 or (gap < 2 and is_sentence) { continue }

      row = name + " ".repeat(gap) + drawing + note
      after_blank = tasks_in("A       ~~~\n\n{row}").trim_suffix(fence_advice)
      expect (row, after_blank) == (row, tasks_in("A       ~~~\nPhase 2\n{row}"))
      chart = read("{headings}A       ~~~\n\n{row}") catch _ { continue }
      expect chart.plan.tasks.size == 2 or chart.plan.closed.has(true)
    }
  }
}

fn expect_no_row_lost(row: Str) {
  expect (row, plan_in("{headings}A       ~~~\n\n{row}"))
    == (row, plan_in("{headings}A       ~~~\n{row}"))
}

test "no punctuation in a name hides a row" {
  (before, after) =
    (each("", "#4 ", "# of ", "~40 ", "@", "* ", "**", ":"), each("", "*", "**", ":"))
  for drawing in ["#", "###", "~~", "*", "@", "::", "~ ~ tbc", "◆ noon", "░ tbc"] {
    for name in ["B", "Pier", "Dredging", "Grand opening"] {
      expect_no_row_lost("{before}{name}{after} {drawing}")
    }
  }
}

test "a run of any one character under the weeks is read or refused" (glyph: Char, indent: u8) {
  is_text = glyph.is_space() or glyph.is_digit() or glyph is '_' | '|' | '│' | '.' | '·'
  if not is_text {
    expect_no_row_lost("Salmon  " + " ".repeat(indent % 9) + "{glyph}".repeat(3))
  }
}

test "any shading on a rule is read" (is_shaded: List<Bool>) {
  (rule, shade) = (each("-", "=", "─", "═"), each(":", "░"))
  cells = is_shaded.first_items(19).map(shows => if shows { shade } else { rule })
  expect_no_row_lost(rule.repeat(8) + cells.join("") + shade + rule)
}

test "marks that miss the weeks don't pass for a section's name or for text" {
  row = each("Open   @", "B  ###", "Run :::", "B   ##   |")
  (divider, advice) = each(("", fence_advice), ("Phase 2", ""))
  expect tasks_in("A       ###\n{divider}\n{row}")
    == "line 5, column 1: this row's marks come before the first week{advice}"
  expect tasks_in("A       ###\n\nB\t###").contains("line 5, column 2: a chart can't have tabs")
  expect tasks_in("## Land\nPier #4\nWater:\n= B =\n========:::===\nA       ###")
    == "A: land 1 0..1"
}

test "marks in the margin are refused, though the row has more under the weeks" {
  expect tasks_in("A       ###\nOpen  @    :::")
    == "line 4, column 1: this row's marks come before the first week"
  expect tasks_in("Pave == == ==") == "line 3, column 1: this task begins before the first week"
}

test "wherever a task is drawn, it's read whole or refused" {
  (drawing, weeks) =
    each(("@", 0), ("*", 0), ("#", 1), ("= =", 1), ("~  ~", 2), ("== == ==", 3), ("~  :  ~", 2))
  for gap in 1..12 {
    for shading in ["", "  ::"] {
      row = "B" + " ".repeat(gap) + drawing.pad_end(7) + shading
      tasks = plan_in("{headings}A       ###\n{row}")?.tasks else continue
      is_whole = tasks.any(task => task.name == "B" and task.working_weeks >= weeks)
      expect (row, is_whole) == (row, true)
    }
  }
}

test "a row with a line from its mark is never lost, wherever the first week is" (keys: List<u8>) {
  (name, mark) = (each("Award", "* Award", "#4 pier"), each("@", "*", "#", "=", "~", "≈", "◆"))
  pieces = ["-", "─", "|", "│", "+", "┬"]
  lead = keys.first_items(4).map(key => pieces[key % pieces.size]).join("")
  for ending in ["+", "┐", "<", "-", "->", "+ |", "+  :::", "+ tbc"] {
    for margin in [4, 8, 9, 10, 13, 20] {
      chart = chart_with_margin(margin)
      for divider in ["", "\n"] {
        // No other row has a line for this one to join, so it can't be read.
        document = "{chart}{divider}{name} {mark}{lead}{ending}"
        expect (document, plan_in(document)) == (document, none)
      }
    }
  }
}

test "punctuation in a name isn't taken for a mark" {
  name = each("Pier #4", "Pave *", "Pave  :", "* Pave", "#4 pier")
  expect tasks_in("{name.pad_end(8)}###:::").ends_with(": land 1 0..1")
  expect tasks_in("== B == :::\n## C    :::\nA       ###") == "A: land 1 0..1"
}

test "a divider that's made of marks is text or is refused, and never a task" (keys: List<u8>) {
  mark = each("*", "#", "=", "~", "@", "◆", "■")
  pieces = [mark, " ", "  ", "*", "-", "~"]
  divider = mark + keys.first_items(6).map(key => pieces[key % pieces.size]).join("") + " {mark}"
  for margin in 2..=divider.char_count() {
    chart = chart_with_margin(margin)
    plan = plan_in("{chart}\n{divider}") else {
      expect refusal_of("{chart}\n{divider}")?.ends_with("a line of ```") == true
      continue
    }

    expect (divider, some(plan)) == (divider, plan_in(chart))
  }
}

test "a row just above the headings is refused" {
  expect read("Salmon     ::::::\n{headings}A       ~~~") fails Problem { line: 0, .. }
  expect read("Opening    @\nPhase 1\n{headings}A       ~~~") fails Problem { line: 0, .. }
  expect read("Land    ###\n\nThe pier's plan:\n================\n{headings}A       ###") succeeds
}

test "what's above an opening fence is text" {
  expect read("a@\n{each("```", "~~~")}\n{headings}A       ###") succeeds
}

test "tildes end the chart only if they close a fence" {
  body = "A       ###\n~~~~~~~~~~~~\nB       ~~~"
  expect tasks_in(body).starts_with("line 4, column 8: a name has to end")
  expect read("~~~\n{headings}{body}").plan.tasks.size == 1
}

test "a title that's underlined with tildes doesn't hide the rows below a wavy rule" {
  body = "A       ~~~\n~~~~~~~~~~~~\nSalmon     :::"
  expect read("Pier plan\n~~~~~~~~~\n\n{headings}{body}") fails Problem { line: 6, .. }
}

// None of these leaves a fence open.
table Passage  | text: Str {
  underlined   | "Pier plan\n~~~~~~~~~"
  wavy_rule    | "~~~~~~~~~~~~"
  banner       | "~~~ Pier plan ~~~"
  in_tildes    | "~~~text\ncode\n~~~"
  in_backticks | "```\n~~~\n```"
}

test "only a fence that's still open decides where the chart ends" (passages: List<Passage>) {
  above = passages.map(passage => "{passage.text}\n\n").join("")
  for opening in ["", "```\n", "~~~\n"] {
    for divider in ["~~~", "~~~~~~~~~~~~", "~~~ Sea"] {
      chart = "{opening}{headings}A       ###\n{divider}\nB       ~~~"
      is_closed = opening == "~~~\n" and divider != "~~~ Sea"
      expect plan_in(above + chart) == plan_in(chart)
      expect (plan_in(chart)?.tasks.size == 1) == is_closed
    }
  }
}

test "punctuation in the text below a chart isn't taken for a row" {
  text = each(
    "Contacts: ann@pier.example, or https://pier.example/~ann",
    "Berth #4 opens at 10:30, in ~3 weeks. These are the steps:",
    "The crew meets @ noon, and the cost = 3 * 4.",
    "This is **urgent**, and *not optional*",
    "A C#-based tool rates it A*+ or 5*-plus, to ~-5 or ~+/- 2. Late => cost, and a =- b.",
    "The totals are **net**+\n|Item|#|\nSee the **whole plan**->\nThe steps are as follows:-",
    "## Notes\n* one\n  * two\n\n* * *\n************",
    "== Notes =========\n*** Urgent ***\n * * * * * * * * *\n◆ The cost is ≈ 3 million",
    "        Title\n        -----\nSigned  ______\nPiles   111",
    "=== Notes on the piles ===",
    "| Company | Telephone |\n|:--------|----------:|",
    "Legend:  ### work on land   ~~~ work in the water   ::: closed",
  )
  expect tasks_in("A       ###\n\n{text}") == "A: land 1 0..1"
}

test "dots never turn text into a row" {
  text = each(
    "Signed  ......",
    "        . . . . .",
    "..............",
    "Berth   ...#4...",
    "Waiting on...:",
    "Dredger ......... ~40k",
    "Pausing is typed as #...# in a bar.",
    "Totals: a = ... = b",
    "Emphasis *...*",
    "Note    ...~-.#-",
    "Note    |=...*#.",
  ).replace(".", each(".", "·"))
  expect tasks_in("A       ###\n\n{text}") == "A: land 1 0..1"
  expect read("{text}\n{headings}A       ###") succeeds
  expect read("Meetings in May\nMondays 3 10 17\n{text}\n\n{headings}A       ###") succeeds
}

test "a long pause doesn't turn a row into text" {
  expect tasks_in("A       ###\n\nDredger ~.........~:") == "A: land 1 0..1; Dredger: water 2 0..4"
  expect_no_row_lost("Dredger " + each("~.........~+", "~.........~+ x", "#···|·····#-"))
}

test "text that's refused as a row is told about the fence" {
  chart = "             Mar 2027\nWeek of      1  8  15\nSurvey       ###\n\n"
  expect refusal_of(chart + "Dredge cost    ~40k")
    == "line 5, column 17: '4' means nothing in a chart{fence_advice}"
  expect refusal_of(chart + each("Berth   #4", "Actions :", "~ Notes ~"))
    == "line 5, column 1: this row's marks come before the first week{fence_advice}"
}

test "whatever is wrong with a row, a blank line above it adds just the advice" {
  row = each(
    "B\t###",
    "B  ###",
    "B       #x",
    "B       #┼",
    "B       ######################",
    "        ###",
    "Pave == == ==",
    "B       **",
    "B       #~",
    "B       #     #",
    "B       #--",
    "B       # |",
    "Dredging   ~~~",
    "Key\nSea     ~~~",
  )
  between = each("", "C       ###\n")
  plain = tasks_in("A       ###\nPhase 2\n{between}{row}")
  expect plain.starts_with("line ")
  expect tasks_in("A       ###\n\n{between}{row}")
    == if plain.ends_with("a line of ```") { plain } else { plain + fence_advice }
}

test "any line that's refused after a blank one names the fence, which cures it" (keys: List<u8>) {
  pieces = [
    " ", "   ", "        ", "x", "4", "#", "~", "*", "@", ":", "-", "+", ">", "<", "|", "\t",
  ]
  line = keys.map(key => pieces[key % pieces.size]).join("")
  for name in ["", "Note    ", "Note    #"] {
    refusal = refusal_of("{headings}A       ###\n\n{name}{line}") else continue
    expect refusal.count("a line of ```") == 1
    expect tasks_in("A       ###\n```\n{name}{line}") == "A: land 1 0..1"
  }
}

test "a fence isn't suggested above the blank line, or for a row that was read" {
  expect refusal_of("Title\n\n{headings}A       #x\n\nB       ###")
    == "line 5, column 10: 'x' means nothing in a chart"
  expect tasks_in("A       ###\n\nA       ###")
    == "line 5, column 1: another task is already called A"
  expect tasks_in("\nA       ###+----<\nB          +>###+").ends_with("which waits for A")
}

test "a key's samples aren't read as tasks or closed weeks" {
  expect tasks_in("A       ~~~\n\nLegend:\nLand    ###\nClosed  :::")
    .starts_with("line 5, column 1: a key can't be among the rows")
  expect tasks_in("A       ###\n\nKey:    ##### land  ~~~~~ water") == "A: land 1 0..1"
}

test "a key never changes the plan, and on one line it's accepted" {
  (caption, mark) = (each("Key:", "The key:", "LEGEND:"), each("#", "~", ":", "░", "@"))
  chart = "{headings}A       ~~~\n\n"
  for gap in 1..8 {
    for size in 1..8 {
      sample = " ".repeat(gap) + mark.repeat(size)
      expect plan_in("{chart}{caption}{sample} sea") == plan_in(chart)
      for key in [
        caption + sample,
        "{caption} a{sample}",
        "{caption}\nSea{sample}",
        "Key\nSea{sample}",
      ] {
        plan = plan_in(chart + key) else continue
        expect (key, some(plan)) == (key, plan_in(chart))
      }
    }
  }
}

// Each x stands for a caption, which may have its colon straight after it, or else at the ;.
const markdown_forms: List<Text> = [
  "# x;", "## x;", "###### x;", " ## x; ##", "### x; ###", "*x*;", "_x_;", "**x**;", "__x__;",
  "***x***;", "**_x_**;", "## **x**;",
]

test "a key's caption counts the same in Markdown, whatever follows it and whatever the margin" {
  (caption, form) = (each("Key", "The key", "LEGEND"), each(markdown_forms))
  for margin in 2..18 {
    chart = chart_with_margin(margin, days: "1  8  15", bar: "~~~")
    samples = "\n{"L".pad_end(margin)}###\n{"C".pad_end(margin)}:::"
    for (inside, outside) in [("", ""), (":", ""), ("", ":")] {
      marked_up = form.replace("x", caption + inside).replace(";", outside)
      one_line = if inside == outside { "" } else { "  ##### land  ~~~~~ water  ::::: closed" }
      for rest in ["", "\nWater work is drawn with tildes.", samples, "\n{samples}", one_line] {
        for divider in ["", "\n"] {
          key = divider + marked_up + rest
          plain = divider + caption + inside + outside + rest
          expect (key, refusal_of(chart + key)) == (key, refusal_of(chart + plain))
          plan = plan_in(chart + key) else continue
          expect (key, some(plan)) == (key, plan_in(chart))
        }
      }
    }
  }
}

test "samples under any other caption are rows" {
  caption = each("Symbols", "## Keys", "**Map**", "* Key", "Key map")
  expect tasks_in("A       ###\n\n{caption}\nSea     ~~~") == "A: land 1 0..1; Sea: water 1 0..1"
}

test "a task that's named like a key is read wherever its bar lies among the shading" {
  (name, divider) = (each("Key", "Legend", "The key", "**Key**", "## Key"), each("", "\n"))
  for drawing in ["###:::", ":::###", ":  ###", "   ::: @", "~~~:::~~~", ":::*", ":::###  tbc"] {
    body = "A       ###\n{divider}{"Quay".pad_end(8)}{drawing}"
    expect tasks_in(body.replace("Quay".pad_end(8), name.pad_end(8)))
      == tasks_in(body).replace("Quay", name)
  }
}

test "a key's colon may be set apart from its caption" {
  key = each("Key : ###", "Key     : ### land  ~~~ water", "Key     ::: closed  ### land")
  expect tasks_in("A       ###\n\n{key}") == "A: land 1 0..1"
}

test "a drawing that can't be understood is refused" {
  expect tasks_in("A       ##x") == "line 3, column 11: 'x' means nothing in a chart"
  expect tasks_in("A       ###\n\nB       ##x#").contains("line 5, column 11")
  expect tasks_in("A       ###\nSome text straight after").contains("a name has to end")
  expect tasks_in("A      ####").contains("a name has to end")
  expect tasks_in("A\t###").contains("tabs")
  expect tasks_in("        ###").contains("needs a name")
  expect tasks_in("A       ###~~~").contains("one bar")
  expect tasks_in("A       @@").contains("a milestone is one mark")
  expect tasks_in("A       ######################")
    .contains("column 30: this is past the last week")
  expect tasks_in("Pier    ###\npier    ###").contains("already called pier")
  expect tasks_in("Phase 1").contains("no bars")
  expect tasks_in("A       ###\n\n{headings}B       ###").contains("only one chart")
  expect read("Just some text") fails Problem { line: 0, .. }
}
