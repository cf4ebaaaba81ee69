// These tests run the advance command through the real main.
import server/scenarios { CommandResult, read_file, run_command, write_file }
import ./main { pier, refusal, with_tool }

const early_lighting: [u8] = embed "../examples/lighting-1-week-early.txt"

test "advance saves one task's earlier start, and leaves what follows it" with scenarios {
  stdout = """
    Task         Kind              Weeks  Dates                     Waits for
    Survey       work                  2  2027-03-01 to 2027-03-14
    Permits      work                  3  2027-03-15 to 2027-04-04  Survey
    Order piles  work                  2  2027-03-15 to 2027-03-28  Survey
    Dredge       water work            3  2027-04-05 to 2027-04-25  Permits
    Drive piles  water work            3  2027-04-26 to 2027-05-16  Order piles, Dredge
    Deck         work                  5  2027-05-17 to 2027-06-20  Drive piles
    Lighting     work                  2  2027-05-24 to 2027-06-06  Drive piles
    Handover     milestone                2027-06-21                Deck, Lighting
    Opening      pinned milestone         2027-07-12                Handover

    The water is closed from 2027-05-17 to 2027-06-13.
    The finish is 2027-06-21.
    Opening, pinned to 2027-07-12, is met with 3 weeks to spare.

    """
  with_tool(() => {
    expect run_command("advance pier.txt lighting 1 --write")
      == CommandResult { stdout: early_lighting.utf8_lossy() }
    expect run_command("dates pier.txt") == CommandResult { stdout }
  })
}

test "an advance meets a pin that was missed" with scenarios {
  chart = """
                 Mar 2027       Apr
    Week of      1  8  15 22 29 5  12 19
    Survey       #####+
    Paving            +-------->########+
    Opening                          @--<
    """
  stdout = """
                 Mar 2027       Apr
    Week of      1  8  15 22 29 5  12 19
    Survey       #####+
    Paving            +-->########+
    Opening                       +->@

    Moved   Was                       Now
    Paving  2027-04-05 to 2027-04-25  2027-03-22 to 2027-04-11

    The finish moves from 2027-04-25 to 2027-04-11, 2 weeks earlier.
    Opening, pinned to 2027-04-12, is met with no time to spare.

    """
  with_tool(() => {
    write_file("quay.txt", chart)
    expect run_command("advance quay.txt Paving 2") == CommandResult { stdout }
    expect read_file("quay.txt") == chart
  })
}

test "advance splits water work afresh" with scenarios {
  chart = """
                 Mar 2027       Apr
    Week of      1  8  15 22 29 5  12 19 26
    Dredge             ~~~::::::~~~~~+
    Paving                ::::::     +>#####
    """
  stdout = """
                 Mar 2027       Apr
    Week of      1  8  15 22 29 5  12 19 26
    Dredge          ~~~~~~::::::~~+
    Paving                ::::::  +--->#####

    Moved   Was                       Now
    Dredge  2027-03-15 to 2027-04-18  2027-03-08 to 2027-04-11

    The finish stays on 2027-05-02.

    """
  with_tool(() => {
    write_file("basin.txt", chart)
    expect run_command("advance basin.txt Dredge 1") == CommandResult { stdout }
    expect read_file("basin.txt") == chart
  })
}

test "advance drops the pause that's left after the bar" with scenarios {
  chart = """
                 Mar 2027       Apr
    Week of      1  8  15 22 29 5  12 19
    Deck               ██████···███···███
    """
  stdout = """
                 Mar 2027       Apr
    Week of      1  8  15 22 29 5  12 19
    Deck            █████████···███

    Moved  Was                       Now
    Deck   2027-03-15 to 2027-04-25  2027-03-08 to 2027-04-11

    The finish moves from 2027-04-25 to 2027-04-11, 2 weeks earlier.

    """
  with_tool(() => {
    write_file("deck.txt", chart)
    expect run_command("advance deck.txt Deck 1") == CommandResult { stdout }
    expect read_file("deck.txt") == chart
  })
}

test "advance brings a milestone forward" with scenarios {
  chart = """
                 Mar 2027       Apr
    Week of      1  8  15 22 29 5  12 19
    Railings        ############
    Inspection                     *
    """
  stdout = """
                 Mar 2027       Apr
    Week of      1  8  15 22 29 5  12 19
    Railings        ############
    Inspection            *

    Moved       Was         Now
    Inspection  2027-04-12  2027-03-22

    The finish moves from 2027-04-12 to 2027-04-04, 8 days earlier.

    """
  with_tool(() => {
    write_file("slip.txt", chart)
    expect run_command("advance slip.txt Inspection 3") == CommandResult { stdout }
    expect read_file("slip.txt") == chart
  })
}

test "an advance that still misses a pin is saved, and exits with 1" with scenarios {
  headings = "  Mar 2027\n  1  8  15 22\n"
  with_tool(() => {
    write_file("plan.txt", headings + "A       #####+\nP    @-------<")
    expect run_command("advance plan.txt A 1 -w").exit_code == 1
    expect read_file("plan.txt") == headings + "A    #####+\nP    @----<"
  })
}

test "an advance that's refused names the task, and saves nothing" with scenarios {
  slip = """
                 Mar 2027       Apr
    Week of      1  8  15 22 29 5  12 19
    Railings        ############
    Inspection                     *
    """
  piles = """
                 Mar 2027       Apr
    Week of      1  8  15 22 29 5  12 19
    Piles              ::::::~~~~~~
    """
  bad_weeks = "WEEKS: has to be a number of weeks, from 1 to 522,000 (see --help)"
  cases: List<(Text, Text)> = [
    (
      "slip.txt Railings 2",
      "Railings would start before the chart's first week, which begins on 2027-03-01",
    ),
    ("piles.txt Piles 1", "Piles would start on 2027-03-22, when the water is closed"),
    (
      "pier.txt lighting 3",
      "Lighting can't start before 2027-05-17, since it waits for Drive piles",
    ),
    ("pier.txt opening 1", "Opening is a pinned milestone, which never moves"),
    ("pier.txt Paint 1", "no task is called Paint. The dates command lists their names"),
    ("pier.txt Lighting 0", bad_weeks),
    ("pier.txt Lighting -1", bad_weeks),
    ("pier.txt Lighting 522001", bad_weeks),
  ]
  with_tool(() => {
    write_file("slip.txt", slip)
    write_file("piles.txt", piles)
    for (arguments, message) in cases {
      expect run_command("advance {arguments} --write") == refusal(message)
    }

    expect read_file("slip.txt") == slip and read_file("piles.txt") == piles
    expect read_file("pier.txt") == pier.utf8_lossy()
    expect run_command("advance notes.txt A 1") == run_command("delay notes.txt A 1")
  })
}

test "an advance that's a week too far is refused, and not made in part" with scenarios {
  chart = """
              Mar 2027       Apr
    Week of   1  8  15 22 29 5
    Piles     #####+
    Deck           +-->######

    """
  with_tool(() => {
    write_file("plan.txt", chart)
    expect run_command("advance plan.txt Deck 2 --write")
      == refusal("Deck can't start before 2027-03-15, since it waits for Piles")
    expect read_file("plan.txt") == chart
  })
}
