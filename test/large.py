#!/usr/bin/env python3
"""Runs the built program on a very large chart, many reports, many notes, and very long moves."""
import datetime
import os
import subprocess

FIRST = datetime.date(2027, 3, 1)
MARGIN = 8
TASKS = 2000


def monday(week):
    return FIRST + datetime.timedelta(weeks=week)


def write_chart(name, weeks, rows):
    days = "".join(f"{monday(week).day:<3}" for week in range(weeks))
    with open(name, "w") as file:
        file.write("\n".join([" " * MARGIN + "Mar 2027", " " * MARGIN + days, *rows]) + "\n")


def write_chain(name, tasks):
    """Writes a chain of one-week tasks, each of which waits for the one above it."""
    rows = []
    for task in range(tasks):
        lead = "#" if task == 0 else " " * (3 * task - 1) + "+>"
        rows.append(f"T{task}".ljust(MARGIN) + lead + ("##" if task == tasks - 1 else "#+"))
    write_chart(name, tasks, rows)


def run(*arguments):
    command = [os.environ["PROGRAM"], *arguments]
    return subprocess.run(command, check=True, capture_output=True, text=True).stdout


def expect_finish(name, weeks):
    last_day = monday(weeks) - datetime.timedelta(days=1)
    assert f"The finish is {last_day}." in run("dates", name)


write_chain("large.txt", TASKS)
expect_finish("large.txt", TASKS)
assert run("delay", "large.txt", "T0", "5", "--write").count("\n  - ") == TASKS
expect_finish("large.txt", TASKS + 5)
assert "No task moves." in run("redraw", "large.txt")

# Every task is reported at once, and each would move the finish by itself.
reports = [word for task in range(TASKS) for word in (f"T{task}", "2")]
updated = run("update", "large.txt", str(FIRST), *reports, "--write")
assert updated.count(" would move the finish to ") == TASKS
expect_finish("large.txt", TASKS + 7)

# The chain's head goes back to the first week, and all that follows it stays.
assert "The finish stays on" in run("advance", "large.txt", "T0", "7", "--write")
assert f"{FIRST} to " in run("dates", "large.txt")

write_chain("notes.txt", 3)
with open("notes.txt", "a") as file:
    file.write("\nSite meetings in May\n3 10 17 24\nBring boots\n" * 50_000)
    file.write("\nLow tides\nDays  4  11 18 25\n**Key:** ~~~ high water\n" * 50_000)
run("delay", "notes.txt", "T0", "1", "--write")
expect_finish("notes.txt", 4)

# This is the longest delay that leaves the last week within the year 9999.
all_weeks = ((datetime.date.max - FIRST).days + 1) // 7
write_chain("long.txt", 3)
run("delay", "long.txt", "T0", str(all_weeks - 3), "--write")
expect_finish("long.txt", all_weeks)

# Each task then comes all the way back.
for task in range(3):
    run("advance", "long.txt", f"T{task}", str(all_weeks - 3), "--write")
expect_finish("long.txt", 3)

# A bar with 100,000 pauses is stopped for as long as the calendar allows.
PAUSES = 100_000
write_chart("paused.txt", 2 * PAUSES + 1, ["T0".ljust(MARGIN) + "###..." * PAUSES + "###"])
assert run("dates", "paused.txt").count("T0 is paused from") == PAUSES
run("update", "paused.txt", str(monday(1)), "T0", str(all_weeks - PAUSES - 2), "--write")
expect_finish("paused.txt", all_weeks)

# An advance by all of its working weeks leaves all of a bar's pauses behind.
late_bar = "   " * (PAUSES + 1) + "###..." * PAUSES + "###"
write_chart("early.txt", 3 * PAUSES + 2, ["T0".ljust(MARGIN) + late_bar])
run("advance", "early.txt", "T0", str(PAUSES + 1), "--write")
assert "paused" not in run("dates", "early.txt")
expect_finish("early.txt", PAUSES + 1)
