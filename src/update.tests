// These tests run the update command through the real main.
import server/scenarios { CommandResult, read_file, run_command, write_file }
import ./main { pier, refusal, with_tool }

const meeting: [u8] = embed "../examples/meeting-of-14-april.txt"

test "a meeting's reports are applied together, in either order" with scenarios {
  stdout = """
    Task         Kind              Weeks  Dates                     Waits for
    Survey       work                  2  2027-03-01 to 2027-03-14
    Permits      work                  3  2027-03-15 to 2027-04-04  Survey
    Order piles  work                  2  2027-03-15 to 2027-03-28  Survey
    Dredge       water work            3  2027-04-05 to 2027-05-09  Permits
    Drive piles  water work            3  2027-05-10 to 2027-06-27  Order piles, Dredge
    Deck         work                  5  2027-06-28 to 2027-08-01  Drive piles
    Lighting     work                  2  2027-06-28 to 2027-07-11  Drive piles
    Handover     milestone                2027-08-02                Deck, Lighting
    Opening      pinned milestone         2027-07-12                Handover

    The water is closed from 2027-05-17 to 2027-06-13.
    Dredge is paused from 2027-04-12 to 2027-04-25.
    The finish is 2027-08-02.
    MISSED: Opening, pinned to 2027-07-12, is missed by 3 weeks.

    """
  reports = each("Lighting 1 Dredge 2", "Dredge 2 Lighting 1")
  with_tool(() => {
    expect run_command("update pier.txt 2027-04-14 {reports} --write")
      == CommandResult { exit_code: 1, stdout: meeting.utf8_lossy() }
    expect run_command("dates pier.txt") == CommandResult { exit_code: 1, stdout }
  })
}

test "update stops a task on the last day of its last week" with scenarios {
  chart = """
              Mar 2027            Apr
    Week of   1   8   15  22  29  5   12  19  26
    Paving    ███████████┐
    Railings             └▶███████
    Salmon                ░░░░░░░░
    """
  stdout = """
              Mar 2027            Apr
    Week of   1   8   15  22  29  5   12  19  26
    Paving    ████████········███┐
    Railings                     └▶███████
    Salmon                ░░░░░░░░

    Moved     Was                       Now
    Paving    2027-03-01 to 2027-03-21  2027-03-01 to 2027-04-04
    Railings  2027-03-22 to 2027-04-04  2027-04-05 to 2027-04-18

    The finish moves from 2027-04-04 to 2027-04-18, 2 weeks later:
      - Paving is stopped for 2 weeks from 2027-03-15. It ends on 2027-04-04, 2 weeks later.
      - Railings waits for Paving. It ends on 2027-04-18, 2 weeks later.

    """
  with_tool(() => {
    write_file("quay.txt", chart)
    expect run_command("update quay.txt 2027-03-21 paving 2") == CommandResult { stdout }
    expect read_file("quay.txt") == chart
  })
}

test "a stop that's reported in a closed season begins after it" with scenarios {
  chart = """
              Mar 2027       Apr
    Week of   1  8  15 22 29 5  12 19 26
    Dredge    ~~~~~~::::::~~~~~~
    """
  stdout = """
              Mar 2027       Apr
    Week of   1  8  15 22 29 5  12 19 26
    Dredge    ~~~~~~::::::...~~~~~~

    Moved   Was                       Now
    Dredge  2027-03-01 to 2027-04-11  2027-03-01 to 2027-04-18

    The finish moves from 2027-04-11 to 2027-04-18, 1 week later:
      - Dredge is stopped for 1 week from 2027-03-29. It ends on 2027-04-18, 1 week later.

    """
  with_tool(() => {
    write_file("basin.txt", chart)
    expect run_command("update basin.txt 2027-03-17 Dredge 1") == CommandResult { stdout }
    expect read_file("basin.txt") == chart
  })
}

test "an update that's refused names what's at fault, and saves nothing" with scenarios {
  needs_weeks = "has to be followed by its WEEKS, a number of weeks from 1 to 522,000"
  cases: List<(Text, Text)> = [
    ("2027-08-02 Deck 1", "2027-08-02 isn't a day of the chart"),
    ("2027-04-31 Deck 1", "2027-04-31 isn't a date. Write one such as 2027-04-14"),
    ("Deck 1", "Deck isn't a date. Write one such as 2027-04-14"),
    ("2027-04-14", "an update needs at least one TASK and its WEEKS"),
    ("2027-04-14 Dredge 1 Deck", "Deck {needs_weeks}"),
    ("2027-04-14 Deck Dredge 1", "Deck {needs_weeks}"),
    ("2027-04-14 Dredge 0 Deck -1", "Deck {needs_weeks}; Dredge {needs_weeks}"),
    ("2027-04-14 Deck 522001", "Deck {needs_weeks}"),
    ("2027-04-14 Dredge 522000", "the schedule would run past the year 9999"),
    ("2027-04-14 Paint 1", "no task is called Paint. The dates command lists their names"),
    ("2027-04-14 opening 1", "Opening is a pinned milestone, which never moves"),
    ("2027-04-14 'Drive piles' 1 'drive  PILES' 2", "Drive piles is named twice"),
    ("2027-04-05 Dredge 1 Permits 1", "Permits is wholly past, so it can't be delayed"),
  ]
  with_tool(() => {
    for (arguments, message) in cases {
      expect run_command("update pier.txt {arguments} --write") == refusal(message)
      expect read_file("pier.txt") == pier.utf8_lossy()
    }
  })
}

test "update refuses past work that's drawn in a closed week" with scenarios {
  chart = """
              Mar 2027       Apr
    Week of   1  8  15 22 29 5  12 19 26
    Dredge    ~~~~~~~~~~~~
    Paving                ######
    Salmon       :::
    """
  with_tool(() => {
    write_file("basin.txt", chart)
    expect run_command("update basin.txt 2027-03-17 Paving 1 --write") == refusal(
      "Dredge is drawn against a dependency or a closed season, and what's past can't move"
    )
    expect read_file("basin.txt") == chart
  })
}
