# Notes

## Open questions
None.

## What must always hold
1. Each task keeps its exact number of working weeks. None works in a week that it's paused, and no
   work in the water is planned in a closed week.
2. No task starts before everything that it waits for is done.
3. A task moves later only as far as its own delay, a dependency, a closure or a pause forces it.
   Only the task that `advance` names moves earlier, by exactly WEEKS, or else that's refused.
4. A pinned milestone never moves, and any failure to meet it is reported.
5. An update never changes the work in a past week, or a past milestone's date. The order of its
   delays never changes the output or the saved chart.
6. Each link in an explanation is a real dependency that set the next task's start, and the finish's
   chain ends at a task that sets the finish.
7. The redrawn chart reads back with the new dates, and with the same tasks, dependencies and closed
   seasons. A pause keeps its dates, between the bar's ends. The text around the chart never changes.
8. Every drawn row is read or refused, and a chart that can't be understood is refused. No task's
   name makes a command crash.
9. A document with two drawn charts is refused, and notes with nothing drawn in them are never taken
   for a second.
10. A year is never given to a month that it doesn't stand beside, unless it's alone in the margin.

## Other rules

### Scheduling
- **Dates.** A week may begin on any weekday, and a task ends on its last week's last day. The finish
  is the last day of the last work, or the date of a later milestone that isn't pinned. No schedule
  may run past the year 9999.
- **Delays.** A delay is a whole number of calendar weeks, at least 1, counted from the drawn start.
  It doesn't lengthen the task, and one that's saved twice is applied twice. A pinned milestone can't
  be given one, and what follows a missed pin waits for the late work.
- **Updates.** A milestone in DATE's own week isn't past. A stop begins with a week that has a mark,
  even a closed one, and runs on through closed weeks and older pauses without being added to them. A
  refusal names every task at fault, but a mistake in DATE is told by itself, and so are those in WEEKS.
- **Advances.** What the task waits for is judged once the other tasks are redrawn, and includes the
  late work behind a missed pin. Of several faults, the refusal gives the first that README.md lists.
  The finish can still move later, and the task then begins the chain only if it was drawn working in
  closed weeks. An earlier finish has no chain.
- **Chains.** A dependency isn't blamed if a closure or a pause would have held the task as long. Of
  two tasks that push another equally far, the chain follows the higher. A stopped task's cause names
  a closed season only if some of it is left when the stop ends.
- **Mistakes in the plan.** A chart may be drawn against its closures or dependencies, which `dates`
  points out and the other commands mend. A circle of dependencies is refused.

### Reading
- **Names.** They're matched without regard to case or spacing, so two that differ only in those are
  refused. A task's name can't be only marks, even with lines or shading among them, as in `*-*`.
- **The margin.** A row is refused if its bar or milestone begins before the first week, whatever line
  leaves it, or if it has neither and its shading does. So a name can't end with its own bar's mark,
  or with that and a pause's dots, though a full stop straight after the mark makes it part of the name.
- **Gaps and dots.** A bar may have a gap only where it has dots, or where water work meets shaded
  weeks, so to lift a closure, close up by hand the bars that it split. A dot in a working week, or in
  water work's closed week, means nothing, and one outside a bar is refused. Dots never turn text into
  a row, so `Signed  ......` below the chart is text.
- **Joints.** Two `+` in one column are joined if only bars and their dots are between them.
- **Row or text.** A line that could be either is a row, and is refused if it's just above the headings.
  `berth #4`, `10:30`, `**bold**` and a lone `@`, `*`, `#`, `=`, `~`, `≈` or `:` between single spaces are
  punctuation, but a mark with a line that ends in a joint, such as `@-+`, never is. A line with no marks
  is text, unless it just repeats one character, other than a dot, under the weeks.
- **Fences.** Nothing after one is a row. Tildes end the chart only if they close a fence that was
  opened by just three.
- **Keys.** A caption counts with or without its colon, and as a Markdown title or in bold or italics.
  Before any fence, a key is refused if it's among the rows or has samples on lines of their own. So no
  section can have a caption for its name, and no name can begin with one and a colon. A task can be
  called `Key`, and a colon under its weeks is then shading, unless it stands alone before samples and
  words. But `## Key` can't be drawn with `#` if it ends one column before the first week.
- **Second charts.** A line with a month looks like headings above a line with two days that are a
  week apart. So does any line that, after a caption such as `Pier 2` or none, has only three or more
  days that are a week apart and spaced as a chart's. Of several, one counts only if something is drawn
  beneath it, before the next or a fence, and the document is refused unless just one counts.
  - A line is drawn there if it would be a row below a chart, but a bullet, a title's marks, a lone mark
    or a table's `x  x  x` isn't just for being under the numbers. Tildes are a fence only in pairs.
  - Two rows whose names look like headings count as drawn beneath their own chart's. If more is drawn
    beneath them, or would be after a redraw, they're refused as a second chart.
- **Advice.** If a row's name, marks or lines can't be read, and a blank line parts it from the
  headings, the refusal suggests a fence. One for a repeated name or a circle doesn't. A refusal of a
  day number mentions the caption if the first two gaps between the numbers differ.

### Redrawing
- **Rows.** A row is repainted only if its bar or a line on it has moved, and lines then pass behind
  bars. A bar that moves fills its weeks, unless it was drawn with a gap after each, as in `== == ==`.
  Dots fill a paused week even then, and hide any shading behind work on land. Other dots go.
- **Size.** The chart grows to the right as needed, and never shrinks. If its lines can't all fit, every
  week is made wider, and every row is repainted. A chain of milestones that's pushed into one week
  adds 3 columns for each.
- **Shading.** If bars and lines come to cover all of a closed week's shading, a row of shading is
  added. It goes last, or above any closing rows that look like headings.
