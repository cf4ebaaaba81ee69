# Reviews

## 2027-01-07, at 0ef18d9

### What was tried
- 33,000 generated charts, with pauses, closures, shared and late lines, rules, odd names, fences and
  CR LF. Each took up to seven saved commands, about 228,000 in all, and was compared with a model
  written for this review. The dates, pauses, finish, missed pins, `Alone` lines, exit codes and
  surrounding text agreed, and nothing crashed. The only surprises were the refusals in gap 5, below.
- By hand: the edges of WEEKS and DATE, an advance against pauses and closures, text that resembles a
  row, two charts in one document, a file cut at every byte, links, the output read back in, and 20
  saves at once.
- 2,000 tasks as long bars, as a million dependencies and as 1,999 missed pins. `dates` and `delay`
  took under a second, and the slowest update of every task took 4 seconds.

### Bugs
**1. A chart whose months are misspelled is passed over, and another chart is read and changed.**
Run `barchart delay FILE Deck 1 --write` on this:

```
Current

         Sept. 2027  Oct.
Week of  6  13 20 27 4  11
Deck           ########+
Opening           @----<

Baseline

         Sep 2027    Oct
Week of  6  13 20 27 4  11
Deck     #####+
Opening       +-->@
```

It should be refused with exit code 2, and save nothing. Rule 8 in NOTES.md says that a document with
two drawn charts is refused, and README.md adds "even if one has a typo".

The program rewrites the baseline, says that Opening "is met with no time to spare", and exits with 0.
It never mentions the current chart, which misses that pin by 2 weeks. `dates` also reads just the
baseline if the first months are `Setp 2027` or `Sep-27      Oct-27`. With `Sep 2027    Okt`, the
document is rightly refused.

**2. A milestone before the first week is dropped if a line leaves it.** This is far less likely to be
typed. Run `barchart dates FILE` on this:

```
             Mar 2027
Week of      1  8  15 22
Award @-+
Deck    +--> ######
```

It should be refused, as it is with just `Award @`. NOTES.md says that a row is refused if its bar or
milestone begins before the first week, and rule 8 says that every drawn row is read or refused.

The program exits with 0, and lists one task, called `Deck +-->`, with no Award and no dependency.
`Award *-+` and `Permit #+` are dropped too.

### Gaps for the owner to decide
Each follows a rule in README.md or NOTES.md, but could hurt.

1. **The warning about added weeks comes only in the run that adds them.** On a chart that ends on
   16 May, a saved delay to work on land added June. A second delay then put dredging in June, with no
   "Check for closed seasons", though nobody had looked at those weeks.
2. **An advance doesn't always undo a delay.** `###......###`, delayed 3 weeks, saved and then advanced
   3 weeks, comes back as `######`. It works in a week that was paused, and ends 2 weeks before it first
   did. Neither report says that a pause was dropped.
3. **Rows that are set apart are ignored without a word.** `Salmon   ::::::` closes nothing if it's in a
   second fenced block, or above the headings with a blank line between. A delay moved dredging into
   those weeks, and exited with 0.
4. **A last row with a look-alike mark is text, after a blank line.** `Opening   ♦` or `Opening   ◊`,
   typed for `◆` or `◇`, is left out of the schedule without a word.
5. **Two ordinary names can block a chart.** A task called `May works` just above one called
   `Bents 1 8` gets "a document can have only one chart", with no hint that renaming one would cure it.
6. **Every shade means the same.** Progress drawn as `██████░░░░░░` closes the water for two weeks. If
   two seasons are told apart as `░░░` and `▒▒▒`, a repainted row shows both as `░░░`.

## 2027-01-07, second review, at 297a889

The code hasn't changed since the review above, so its bugs and gaps still stand.

### What was tried
- 30,000 generated charts, many drawn against their own lines or closures. For the 25,841 commands
  that gave a chart, every sentence of the chains agreed with a model written for this review. So did
  the redrawn months and days, through new years, leap years and 2100. Nothing crashed.
- By hand: other ways to write years, months, keys and sections; names with emoji, a leading dash or
  only digits; rounded corners and spaced bars; and UTF-16, Latin-1 and a byte order mark.
- Saving: 100 runs sent a kill at different moments, a write that fails, and a file replaced during a
  run. The file was always whole, and the replacement's edit was kept.
- A chart beside 200,000 lines of prose, an 8 MB line, or 20,000 notes that look like headings. Each
  took under a second.

### Bugs
**1. A year that's written above January is given to December, so every date is a year late.**
Run `barchart dates FILE` on this:

```
2027     Nov            Dec         2028 Jan       Feb
Week of  1  8  15 22 29 6  13 20 27 3  10 17 24 31 7  14
Dredge   ~~~~~~~~+
Opening          +----------------->@
```

Dredge should start on 2027-11-01 and Opening fall on 2028-01-03, or else the heading should be
refused. The margin holds only 2027, and 2028 stands above 3 January, four weeks from `Dec`. Rule 10 in
NOTES.md takes the year from a month's label or from such a margin, and no reader would call this
`Dec 2028`.

The program gives 2028-11-01 and 2029-01-03, and exits with 0 and no warning. It does the same if `Jan`
is blanked out, so that the year stands for it. `update FILE 2027-11-10 Dredge 1` is refused, as that
"isn't a day of the chart". `delay FILE Dredge 16 --write` misses the leap day, and saves a heading whose
new week begins on 7 March, where it should be 6.

**2. A key with a Markdown caption is read as tasks and a closed season, and moves real work.**
Run `barchart redraw FILE --write` on this, with no fence in the file:

```
         Mar 2027
Week of  1  8  15 22
Dredge   ~~~~~~

## Key
Land     ###
Water    ~~~
Closed   :::
```

It should be refused with exit code 2, and save nothing, as it is under a plain `Key`. NOTES.md says that
a key is refused if it "has samples on lines of their own, since those would read as tasks and closed
weeks".

The program closes the water from 1 to 7 March, moves Dredge and the finish a week later, moves the
key's own `~~~`, saves all of that, and exits with 0. So it does under `**Key:**`.

**3. A task called `Key` or `Legend` crashes a delay that takes it past `:::`.** Few charts will have
such a name. Run `barchart delay FILE Key 3` on this:

```
         Mar 2027       Apr
Week of  1  8  15 22 29 5  12
Dredge   ~~~   :::
Key      ###   :::
```

Key should move to the week of 2027-03-22, as it does if it's called `Quay`. NOTES.md rules the name out
only for a section, or with a colon after it, and `dates` lists the task. At worst it should be refused
with exit code 2.

The program panics with "the redrawn chart doesn't match the schedule", and exits with 101. With
`--write`, the file is unchanged.

### Gaps for the owner to decide
None breaks a rule in README.md or NOTES.md, but each could hurt.

1. **A form below an unfenced chart can close the water.** After a blank line, the colon of
   `Prepared by        :` shades the week that it's under. A delay of 1 week to dredging then moved the
   finish by 2, and exited with 0. The guess that such a line is a row is settled, but here it isn't
   refused.
2. **A section's title with a rule of `=` after it is a task.** `=== Phase 1  ==========` works to the
   rule's end, and so can set the finish. A delay to the only real task said "The finish stays".
3. **A lone month above the week that holds its 1st can shift the chart by a month.** `Jan 2027` above
   `28 4  11 18 25`, meant to begin on Monday 28 December, is read from Thursday 28 January.
4. **`--write` parts a file from its hard links.** The other name keeps the old schedule, with no warning.
