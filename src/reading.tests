// These tests run the real main on documents that it has to refuse, or to find the chart in.
import server/scenarios { CommandResult, read_file, run_command, write_file }
import ./main { refusal, with_tool }

test "a file that can't be read as a chart is refused" with scenarios {
  with_tool(() => {
    expect run_command("dates x") == refusal("x: no such file or folder")
    expect run_command("dates notes.txt") == refusal(
      "notes.txt: line 1, column 1: no chart was found. "
        + "It begins with a line of months above a line of day numbers"
    )
    expect run_command("").exit_code == 2
  })
}

test "a closed season with a note beside it is refused, and never ignored" with scenarios {
  document = """
             Mar 2027            Apr             May
    Week of  1   8   15  22  29  5   12  19  26  3   10
    Dredge   ~~~~~~~~

    Closed           ::::::::  salmon run
    """
  with_tool(() => {
    write_file("run.txt", document)
    expect run_command("delay run.txt Dredge 2 --write") == refusal(
      "run.txt: line 5, column 28: 's' means nothing in a chart. "
        + "If this is text, end the chart with a line of ```"
    )
    expect read_file("run.txt") == document
  })
}

test "a key with a Markdown caption is refused, and moves no work" with scenarios {
  document = """
             Mar 2027
    Week of  1  8  15 22
    Dredge   ~~~~~~

    {each("## Key", "**Key:**")}
    Land     ###
    Water    ~~~
    Closed   :::

    """
  with_tool(() => {
    write_file("plan.txt", document)
    expect run_command("redraw plan.txt --write") == refusal(
      "plan.txt: line 5, column 1: a key can't be among the rows. "
        + "Put it on one line after a blank line, or below a line of ```"
    )
    expect read_file("plan.txt") == document
  })
}

test "a task called Legend is told from a key below it, and from one after the fence"
    with scenarios {
  document = """
    ~~~
              Mar 2027
    Week of   1  8  15 22
    Phase 1
    Survey    ######
    ----------------------
    Legend       :::###

    Key: ### land  ~~~ water
    ~~~
    Key
    Closed    :::

    """
  stdout = """
    Task    Kind  Weeks  Dates                     Waits for
    Survey  work      2  2027-03-01 to 2027-03-14
    Legend  work      1  2027-03-15 to 2027-03-21

    The water is closed from 2027-03-08 to 2027-03-14.
    The finish is 2027-03-21.

    """
  with_tool(() => {
    write_file("plan.txt", document)
    expect run_command("dates plan.txt") == CommandResult { stdout }
  })
}

test "a row of shading that's called Key is refused" with scenarios {
  document = """
              Mar 2027
    Week of   1  8  15 22
    Key          ░░░
    Dredge    ≈≈≈≈≈≈

    """
  with_tool(() => {
    write_file("plan.txt", document)
    expect run_command("redraw plan.txt --write") == refusal(
      "plan.txt: line 3, column 1: a key can't be among the rows. "
        + "Put it on one line after a blank line, or below a line of ```"
    )
    expect read_file("plan.txt") == document
  })
}

test "a year that's written before January isn't given to December" with scenarios {
  document = """
    2027     Nov            Dec         2028 Jan       Feb
    Week of  1  8  15 22 29 6  13 20 27 3  10 17 24 31 7  14
    Dredge   ~~~~~~~~+
    Opening          +----------------->@

    """
  with_tool(() => {
    write_file("plan.txt", document)
    expect run_command("dates plan.txt") == refusal(
      "plan.txt: line 1, column 37: a year goes straight after its month, as in Mar 2027"
    )
  })
}

test "marks before the first week are refused, though a line leaves them" with scenarios {
  document = """
                 Mar 2027
    Week of      1  8  15 22
    {each("Award @-+", "Award *-+", "Permit #+")}
    Deck    +--> ######

    """
  with_tool(() => {
    write_file("plan.txt", document)
    expect run_command("dates plan.txt")
      == refusal("plan.txt: line 3, column 1: this row's marks come before the first week")
  })
}

test "a divider below a narrow margin isn't a milestone" with scenarios {
  with_tool(() => {
    write_file("plan.txt", "    Mar 2027\n    1  8  15 22 29\nDig ######\n\n* * *\n")
    expect run_command("dates plan.txt") == refusal(
      "plan.txt: line 5, column 1: a task's name can't be only marks. "
        + "If this is text, end the chart with a line of ```"
    )
  })
}

const survey_chart = """
               Mar 2027       Apr
  Week of      1  8  15 22 29 5  12
  Survey       #####+
  Permits           +>#######
  """

test "tables by month and by day aren't a second chart" with scenarios {
  notes = """
    Crew on site
              Mar  Apr  May
    Divers    2    9    4

    Low tides, June 2027
    Days       4  11 18
    """
  stdout = """
    Task     Kind  Weeks  Dates                     Waits for
    Survey   work      2  2027-03-01 to 2027-03-14
    Permits  work      3  2027-03-15 to 2027-04-04  Survey

    The finish is 2027-04-04.

    """
  with_tool(() => {
    write_file("plan.txt", "```\n{survey_chart}\n```\n{notes}\n")
    expect run_command("dates plan.txt") == CommandResult { stdout }
  })
}

test "notes that look like headings are saved unchanged" with scenarios {
  (above, below) = ("Site meetings in May\n3 10 17 24\n\n", "\n\nThe crew may need\nberths 3 10\n")
  redrawn = """
                 Mar 2027       Apr
    Week of      1  8  15 22 29 5  12
    Survey          #####+
    Permits              +>########
    """
  explanation = """
    Moved    Was                       Now
    Survey   2027-03-01 to 2027-03-14  2027-03-08 to 2027-03-21
    Permits  2027-03-15 to 2027-04-04  2027-03-22 to 2027-04-11

    The finish moves from 2027-04-04 to 2027-04-11, 1 week later:
      - Survey is reported 1 week late. It ends on 2027-03-21, 1 week later.
      - Permits waits for Survey. It ends on 2027-04-11, 1 week later.
    """
  with_tool(() => {
    write_file("plan.txt", above + survey_chart + below)
    expect run_command("delay plan.txt Survey 1 --write")
      == CommandResult { stdout: "{redrawn}\n\n{explanation}\n" }
    expect read_file("plan.txt") == above + redrawn + below
    expect run_command("dates plan.txt").stdout.lines() == [
      "Task     Kind  Weeks  Dates                     Waits for",
      "Survey   work      2  2027-03-08 to 2027-03-21",
      "Permits  work      3  2027-03-22 to 2027-04-11  Survey",
      "",
      "The finish is 2027-04-11.",
    ]
  })
}

test "a second drawn chart is refused, though its headings have a typo" with scenarios {
  second = "             May 2027\nWeek of      3  10 18 24\nPave         ######"
  with_tool(() => {
    write_file("plan.txt", "```\n{survey_chart}\n```\n\nPhase 2\n\n```\n{second}\n```\n")
    expect run_command("dates plan.txt")
      == refusal("plan.txt: line 12, column 1: a document can have only one chart")
  })
}

test "a chart whose months are misspelled isn't passed over for another" with scenarios {
  document = """
    Current

             {each("Sept. 2027  Oct.", "Setp 2027", "Sep-27      Oct-27")}
    Week of  6  13 20 27 4  11
    Deck           ########+
    Opening           @----<

    Baseline

             Sep 2027    Oct
    Week of  6  13 20 27 4  11
    Deck     #####+
    Opening       +-->@

    """
  with_tool(() => {
    write_file("plan.txt", document)
    expect run_command("delay plan.txt Deck 1 --write")
      == refusal("plan.txt: line 11, column 1: a document can have only one chart")
    expect read_file("plan.txt") == document
  })
}

test "a chart with no months and a number in its caption is a second chart" with scenarios {
  document = """
    Pier 2 east  6  13 20 27
    Deck         ######

                 Sep 2027
    Week of      6  13 20 27
    Deck         ###

    """
  with_tool(() => {
    write_file("plan.txt", document)
    expect run_command("dates plan.txt")
      == refusal("plan.txt: line 5, column 1: a document can have only one chart")
  })
}

test "lines of days and a key's title, with nothing drawn, don't block a chart" with scenarios {
  document = """
    Site meetings
    Days     2  9  16 23

    2027     Nov            Dec         Jan  2028      Feb
    Week of  1  8  15 22 29 6  13 20 27 3  10 17 24 31 7  14
    Dredge   ~~~~~~~~+
    Opening          +----------------->@

    ## Key
    Water work is drawn with tildes.

    Low tides
    Days     4  11 18 25

    """
  stdout = """
    Task     Kind              Weeks  Dates                     Waits for
    Dredge   water work            3  2027-11-01 to 2027-11-21
    Opening  pinned milestone         2028-01-03                Dredge

    The finish is 2027-11-21.
    Opening, pinned to 2028-01-03, is met with 6 weeks to spare.

    """
  with_tool(() => {
    write_file("plan.txt", document)
    expect run_command("dates plan.txt") == CommandResult { stdout }
  })
}
