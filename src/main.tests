// These tests run the real main on a simulated machine, for dates, delay, redraw and saving. Those
// in advance.tests, update.tests and reading.tests do the same, with this file's helpers.
import server/scenarios {
  CommandResult, check_all_or_nothing, check_concurrent, read_file, run_command, write_file,
}

pub const pier: [u8] = embed "../examples/pier.txt"
const readme: [u8] = embed "../README.md"
const late_permits: [u8] = embed "../examples/permits-1-week-late.txt"

// The dredging is drawn through a closed week, so it can't end in time for the inspection.
const misdrawn = """
          Mar 2027
  Week of 1   8   15  22
  Herring     ::::
  Dredge  ~~~~~~~+
  Inspect        +>@
  """

pub fn with_tool(scene: fn()) {
  files: List<(Str, [u8])> = [
    ("pier.txt", pier),
    ("misdrawn.txt", misdrawn.bytes),
    ("notes.txt", "No chart here.\n".bytes),
  ]
  scenarios.run(main, autostart: false, files: files, scene)
}

pub fn refusal(message: Str) -> CommandResult {
  CommandResult { exit_code: 2, stderr: "barchart: {message}\n" }
}

test "dates turns the picture into dates" with scenarios {
  stdout = """
    Task         Kind              Weeks  Dates                     Waits for
    Survey       work                  2  2027-03-01 to 2027-03-14
    Permits      work                  3  2027-03-15 to 2027-04-04  Survey
    Order piles  work                  2  2027-03-15 to 2027-03-28  Survey
    Dredge       water work            3  2027-04-05 to 2027-04-25  Permits
    Drive piles  water work            3  2027-04-26 to 2027-05-16  Order piles, Dredge
    Deck         work                  5  2027-05-17 to 2027-06-20  Drive piles
    Lighting     work                  2  2027-05-31 to 2027-06-13  Drive piles
    Handover     milestone                2027-06-21                Deck, Lighting
    Opening      pinned milestone         2027-07-12                Handover

    The water is closed from 2027-05-17 to 2027-06-13.
    The finish is 2027-06-21.
    Opening, pinned to 2027-07-12, is met with 3 weeks to spare.

    """
  with_tool(() => {
    expect run_command("dates pier.txt") == CommandResult { stdout }
  })
}

test "dates reports a pin that only looks as if it's met" with scenarios {
  with_tool(() => {
    result = run_command("dates misdrawn.txt")
    expect result.exit_code == 1
    expect result.stdout.lines().last_items(2) == [
      "The chart needs redrawing, as a dependency or a closed season moves: Dredge.",
      "MISSED: Inspect, pinned to 2027-03-15, is missed by 1 week.",
    ]
  })
}

test "delay shows the new chart and explains it, and leaves the file alone" with scenarios {
  with_tool(() => {
    expect run_command("delay pier.txt permits 1")
      == CommandResult { exit_code: 1, stdout: late_permits.utf8_lossy() }
    expect read_file("pier.txt") == pier.utf8_lossy()
  })
}

test "README.md shows the example's chart and output as they are" {
  expect readme.contains(pier.utf8_lossy().lines()[4..15].join("\n"))
  expect readme.contains("barchart delay examples/pier.txt Permits 1\n")
  expect readme.contains(late_permits)
}

test "a delay that slack absorbs moves one task" with scenarios {
  with_tool(() => {
    result = run_command("delay pier.txt ' order  PILES' 3")
    expect result.exit_code == 0
    expect result.stdout.ends_with("""
      Moved        Was                       Now
      Order piles  2027-03-15 to 2027-03-28  2027-04-05 to 2027-04-18

      The finish stays on 2027-06-21.
      Opening, pinned to 2027-07-12, is met with 3 weeks to spare.

      """)
  })
}

test "a delay pushes a bar past a pause that was typed by hand" with scenarios {
  chart = """
              Mar 2027       Apr
    Week of   1  8  15 22 29 5  12 19 26
    Survey    ##+
    Deck        +>#####......###
    """
  stdout = """
              Mar 2027       Apr
    Week of   1  8  15 22 29 5  12 19 26
    Survey       ##+
    Deck           +>##......######

    Moved   Was                       Now
    Survey  2027-03-01 to 2027-03-07  2027-03-08 to 2027-03-14
    Deck    2027-03-08 to 2027-04-11  2027-03-15 to 2027-04-18

    The finish moves from 2027-04-11 to 2027-04-18, 1 week later:
      - Survey is reported 1 week late. It ends on 2027-03-14, 1 week later.
      - Deck waits for Survey. It ends on 2027-04-18, 1 week later.

    """
  with_tool(() => {
    write_file("deck.txt", chart)
    expect run_command("delay deck.txt Survey 1") == CommandResult { stdout }
  })
}

test "redraw applies a closed season that was added by hand" with scenarios {
  with_tool(() => {
    expect run_command("redraw pier.txt").stdout.contains("No task moves.")
    result = run_command("redraw misdrawn.txt")
    expect result.exit_code == 1
    expect result.stdout.lines()[2..5]
      == ["Herring     ::::", "Dredge  ~~~~::::~~~~+", "Inspect          @--<"]
  })
}

test "dates and redraw tell of each pin, and only redraw says why one is missed" with scenarios {
  chart = """
              Mar 2027            Apr
    Week of   1   8   15  22  29  5   12
    Herring       ::::
    Award     @
    Dredge    ~~~~~~~+
    Inspect          +>@
    Opening          +----------->@

    """
  listed = """
    Task     Kind              Weeks  Dates                     Waits for
    Award    pinned milestone         2027-03-01
    Dredge   water work            2  2027-03-01 to 2027-03-14
    Inspect  pinned milestone         2027-03-15                Dredge
    Opening  pinned milestone         2027-04-05                Dredge

    The water is closed from 2027-03-08 to 2027-03-14.
    The finish is 2027-03-14.
    The chart needs redrawing, as a dependency or a closed season moves: Dredge.
    Award, pinned to 2027-03-01, waits for nothing.
    MISSED: Inspect, pinned to 2027-03-15, is missed by 1 week.
    Opening, pinned to 2027-04-05, is met with 2 weeks to spare.

    """
  redrawn = """
              Mar 2027            Apr
    Week of   1   8   15  22  29  5   12
    Herring       ::::
    Award     @
    Dredge    ~~~~::::~~~~+
    Inspect            @--<
    Opening               +------>@

    Moved   Was                       Now
    Dredge  2027-03-01 to 2027-03-14  2027-03-01 to 2027-03-21

    The finish moves from 2027-03-14 to 2027-03-21, 1 week later:
      - Dredge was drawn working in closed weeks, and pauses for the closed season of 2027-03-08 to 2027-03-14. It ends on 2027-03-21, 1 week later.
    Award, pinned to 2027-03-01, waits for nothing.
    MISSED: Inspect, pinned to 2027-03-15, is missed by 1 week:
      - Inspect waits for Dredge. It stays put, but can't be met before 2027-03-22.
    Opening, pinned to 2027-04-05, is met with 2 weeks to spare.

    """
  with_tool(() => {
    write_file("plan.txt", chart)
    expect run_command("dates plan.txt") == CommandResult { exit_code: 1, stdout: listed }
    expect run_command("redraw plan.txt") == CommandResult { exit_code: 1, stdout: redrawn }
    expect read_file("plan.txt") == chart
  })
}

test "a delay adds weeks in the chart's style, and warns of water work in them" with scenarios {
  chart = """
              NOVEMBER 2027       DECEMBER
    Week of   01  08  15  22  29  06  13
    Survey    ███┐
    Dredge       └▶≈≈≈≈≈≈≈

    """
  stdout = """
              NOVEMBER 2027       DECEMBER        JANUARY 2028
    Week of   01  08  15  22  29  06  13  20  27  03
    Survey                                ███┐
    Dredge                                   └▶≈≈≈≈≈≈≈

    Moved   Was                       Now
    Survey  2027-11-01 to 2027-11-07  2027-12-20 to 2027-12-26
    Dredge  2027-11-08 to 2027-11-21  2027-12-27 to 2028-01-09

    The finish moves from 2027-11-21 to 2028-01-09, 7 weeks later:
      - Survey is reported 7 weeks late. It ends on 2027-12-26, 7 weeks later.
      - Dredge waits for Survey. It ends on 2028-01-09, 7 weeks later.
    Check for closed seasons after 2027-12-19. The chart had no weeks there, so they were taken as open for: Dredge.

    """
  with_tool(() => {
    write_file("plan.txt", chart)
    expect run_command("delay plan.txt Survey 7") == CommandResult { stdout }
  })
}

test "a delay that leaves no room for a line widens the weeks" with scenarios {
  chart = """
            Mar 2027
    Week of 1  8  15 22
    Piles   ##+
    Check     +>*+
    Deck         +>###

    """
  stdout = """
            Mar 2027
    Week of 1   8   15  22
    Piles       ##+
    Check         +>*+
    Deck             +>#####

    Moved  Was                       Now
    Piles  2027-03-01 to 2027-03-07  2027-03-08 to 2027-03-14
    Check  2027-03-08                2027-03-15

    The finish stays on 2027-03-28.

    """
  with_tool(() => {
    write_file("plan.txt", chart)
    expect run_command("delay plan.txt Piles 1") == CommandResult { stdout }
  })
}

test "a delay that can't be applied is refused" with scenarios {
  with_tool(() => {
    expect run_command("delay pier.txt Paint 1")
      == refusal("no task is called Paint. The dates command lists their names")
    expect run_command("delay pier.txt opening 1")
      == refusal("Opening is a pinned milestone, which never moves")
    expect run_command("delay pier.txt Deck 522000")
      == refusal("the schedule would run past the year 9999")
    expect run_command("delay pier.txt Deck {each(-1, 0, 522_001)}")
      == refusal("WEEKS: has to be a number of weeks, from 1 to 522,000 (see --help)")
  })
}

test "a task called Key is delayed past shading, and reads back" with scenarios {
  headings = "         Mar 2027       Apr\nWeek of  1  8  15 22 29 5  12\n"
  redrawn = """
    {headings}Dredge   ~~~   :::
    Key            :::###

    """
  explanation = """
    Moved  Was                       Now
    Key    2027-03-01 to 2027-03-07  2027-03-22 to 2027-03-28

    The finish moves from 2027-03-07 to 2027-03-28, 3 weeks later:
      - Key is reported 3 weeks late. It ends on 2027-03-28, 3 weeks later.

    """
  stdout = """
    Task    Kind        Weeks  Dates                     Waits for
    Dredge  water work      1  2027-03-01 to 2027-03-07
    Key     work            1  2027-03-22 to 2027-03-28

    The water is closed from 2027-03-15 to 2027-03-21.
    The finish is 2027-03-28.

    """
  with_tool(() => {
    write_file("plan.txt", "{headings}Dredge   ~~~   :::\nKey      ###   :::\n")
    expect run_command("delay plan.txt Key 3 --write")
      == CommandResult { stdout: "{redrawn}\n{explanation}" }
    expect read_file("plan.txt") == redrawn
    expect run_command("dates plan.txt") == CommandResult { stdout }
  })
}

test "--write changes the chart and nothing else, even if a pin is missed" with scenarios {
  with_tool(() => {
    expect run_command("delay pier.txt permits 1 --write")
      == CommandResult { exit_code: 1, stdout: late_permits.utf8_lossy() }
    (old_text, shown) = (pier.utf8_lossy(), late_permits.utf8_lossy())
    old_lines = old_text.lines()
    expected = old_lines[..4] + shown.lines()[..11] + old_lines[15..]
    expect read_file("pier.txt") == expected.join("\n") + "\n"
    expect run_command("dates pier.txt").stdout.contains("The finish is 2027-07-26.")
  })
}

test "--write leaves a file alone if it's refused" with scenarios {
  with_tool(() => {
    expect run_command("delay pier.txt Opening 1 -w").exit_code == 2
    expect read_file("pier.txt") == pier.utf8_lossy()
    expect run_command("redraw x -w") == refusal("x: no such file or folder")
    expect read_file("x") is none

    write_file("latin1.txt", [0xe9, '\n'])
    expect run_command("redraw latin1.txt -w") == run_command("redraw latin1.txt")
    expect run_command("redraw latin1.txt -w").exit_code == 2
  })
}

table Concurrent | arguments: Str {
  dates          | "dates pier.txt"
  late_piles     | "delay pier.txt 'Order piles' 1 --write"
  late_deck      | "delay pier.txt Deck 1 --write"
  early_lighting | "advance pier.txt Lighting 1 --write"
  meeting        | "update pier.txt 2027-04-14 Dredge 1 Lighting 1 --write"
}

test "two commands at once act as if one ran after the other" (
  first: Concurrent,
  second: Concurrent,
) with scenarios {
  with_tool(() => check_concurrent(first.arguments, second.arguments))
}

test "whatever fails, the file has the old chart or the new one" with scenarios {
  with_tool(() => check_all_or_nothing("delay pier.txt Deck 1 --write"))
}
