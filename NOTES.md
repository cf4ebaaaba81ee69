# Notes

## Open questions
None.

## What must always hold
1. Each task keeps its exact number of working weeks, even when a closed season or a pause splits it.
2. No work in the water is planned in a closed week, and no task works in a week that it's paused.
3. No task starts before everything that it waits for is done.
4. A task moves later only when its own delay, a dependency, a closure or a pause forces it, and no
   further than that. Nothing moves earlier, except the one task that `advance` names.
5. A pinned milestone never moves, and any failure to meet it is reported.
6. The redrawn chart says just what was worked out: it reads back with the new dates, and with the
   same tasks, dependencies and closed seasons. A pause keeps its dates, between the bar's ends.
7. The text around the chart is never changed, and a chart that can't be understood is refused.
8. Every drawn row of the chart is read or refused, and a document with two drawn charts is refused.
9. Each link in an explanation is a real dependency that set the next task's start, and the finish's
   chain ends at a task that sets the finish.
10. A year is never given to a month that it doesn't stand beside, unless it's alone in the margin.
11. Notes with nothing drawn in them, above or below the chart, are never taken for a second chart.
12. An update never changes the work in a past week, or a past milestone's date.
13. The order of an update's reports never changes the output or the saved chart.
14. Dots never turn text into a row. A line of only dots below the chart, such as `Signed  ......`,
    is text. Among the rows, it's refused.
15. An advance starts its task exactly WEEKS calendar weeks before its drawn start, or is refused.
16. No task's name makes a command crash.

## Other rules
- The finish is the last day of the last work, or the date of a later milestone that isn't pinned.
- A week has seven days and may begin on any weekday. A task ends on its last week's last day.
- What follows a missed pinned milestone waits for the late work, though the milestone stays put.
- A delay postpones a task, and doesn't lengthen it. A delay of 3 weeks means that the task can't
  start until 3 calendar weeks after its drawn start.
- A delay is a whole number of weeks, at least 1. A pinned milestone can't be given one, and no
  schedule may run past the year 9999. Reporting a delay twice with `--write` applies it twice.
- An advance is refused if the task would start before what it waits for is done. That goes by where
  the other tasks end up once they're redrawn, and by the late work behind a missed pin.
- An advance with several faults is refused for the first of these: the chart's first week, what the
  task waits for, and a closed week.
- An advance also mends what `redraw` would, so the finish can move later, and then has its chain.
  The advanced task begins that chain only if it was drawn working in closed weeks, and that's given
  as its cause.
- Task names are matched without regard to case or spacing, so two that differ only in those are
  refused. So is a circle of dependencies.
- Closed seasons don't repeat. Only shaded weeks are closed, so weeks that are added to the chart are
  open, and the report warns if work in the water reaches them.
- A bar may have a gap only where it has dots, or where water work meets shaded weeks. To lift a
  closure, close up by hand the bars that it split.
- A milestone in DATE's own week isn't past, even if its day is before DATE.
- A stop's weeks run on through closed weeks and older pauses, and aren't added to them. It begins
  with a week that has a mark, even if that's water work drawn in a closed week.
- A stopped task's cause names a closed season only if some of it is left when the stop ends.
- A refusal of an update's reports names all those at fault. But a mistake in DATE is told by
  itself, and so are mistakes in WEEKS.
- Dots fill a paused week from edge to edge, even in a bar like `== == ==`, and hide any shading
  behind work on land. A dot in a working week, or in water work's closed week, means nothing, and
  goes when the row is repainted.
- A chart may be drawn against its own closures or dependencies. `dates` points that out, and the
  other commands move the tasks concerned, though `update` refuses to move what's past.
- A line below the chart that could be either a row or text is a row, so a sentence with `###` in it
  needs a fence above it. A lone `@`, `*`, `#`, `=`, `~`, `≈` or `:` between single spaces is
  punctuation, so `Grand opening @ noon` is text if its name runs on under the weeks. A line with no
  marks is text too, unless it just repeats one character, other than a dot, under the weeks. The
  owner doesn't want this guess sharpened.
- A row is refused if its bar or milestone begins before the first week, whatever line leaves it, or
  if it has neither and its shading does. So a name can't end with its own bar's mark, or with that
  and a pause's dots. A full stop straight after the mark makes it part of the name.
- A task's name counts as only marks even if it has lines or shading among them, as `*-*` does.
- A word that's just a mark and a line that ends in a joint, such as `@-+` or `#+`, is never
  punctuation, even in a sentence.
- A row is refused if it's above the headings with no blank line or fence between.
- When a row's name, marks or lines can't be read, and there's a blank line between it and the
  headings, the refusal suggests a fence. One for a repeated name or a circle doesn't.
- A refusal of a day number mentions the caption if the first two gaps between the numbers differ.
- A key is refused if it's among the rows, or has samples on lines of their own, since those would
  read as tasks and closed weeks. So no section can be called `Key`, `The key` or `Legend`, even if
  it has shading or lines, and no name can begin with one of those and a colon. A task can have such a
  name. A colon under its weeks is then shading, unless it stands alone before samples and words.
- A task called `## Key` can't be drawn with `#` if its name ends one column before the first week,
  since its bar could pass for the end of the title `## Key ##`.
- A line of tildes ends the chart only if it closes a fence that was opened by just three. A longer
  one above the chart is an underline or a rule.
- Beneath lines that look like headings, a line counts as drawn if it would be a row below a chart.
  But a bullet, a title's marks, a lone mark between single spaces or a table's `x  x  x` doesn't
  count just for being under the numbers. Tildes are a fence there only if they're opened and closed.
- In deciding whether a line of days looks like headings by itself, its caption is all that comes
  before the first two numbers that are a week apart, so it may be `Pier 2`.
- Two rows whose names look like headings, as `May works` above `Berths 3 10` do, still count as
  drawn beneath their own chart's. If more is drawn beneath them, they're refused as a second chart.
- If a closure or a pause would have held a task until its dependency was done anyway, the
  explanation doesn't blame that dependency.
- Where two tasks push another equally far, the explanation follows the one that's higher up.
- A row is repainted only if its bar or a line on it has moved. A repainted line passes behind bars.
- A bar that moves fills its weeks, unless it was drawn with a gap after each, as in `== == ==`.
- The chart grows to the right as needed, and never shrinks. If its lines can't all fit between the
  bars, every week is made wider, and every row is repainted.
- A chain of milestones that's pushed into one week widens every week, by 3 columns for each.
- If bars and lines come to cover all of a closed week's shading, a row of shading is added. It goes
  last, or above any closing rows that look like headings.
- A redraw is refused if it would make two rows that look like headings count as a second chart.
