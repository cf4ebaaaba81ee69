# Reviews

## 2027-01-07, at 0ef18d9

### What was tried
- 33,000 generated charts, with pauses, closures, shared and late lines, rules, odd names, fences and
  CR LF. Each took up to seven saved commands, about 228,000 in all, and was compared with a model
  written for this review. The dates, pauses, finish, missed pins, `Alone` lines, exit codes and
  surrounding text agreed, and nothing crashed. The only surprises were the refusals in gap 5, below.
- By hand: the edges of WEEKS and DATE, an advance against pauses and closures, text that resembles a
  row, two charts in one document, a file cut at every byte, links, the output read back in, and 20
  saves at once.
- 2,000 tasks as long bars, as a million dependencies and as 1,999 missed pins. `dates` and `delay`
  took under a second, and the slowest update of every task took 4 seconds.

### Bugs
**1. A chart whose months are misspelled is passed over, and another chart is read and changed.**
Run `barchart delay FILE Deck 1 --write` on this:

```
Current

         Sept. 2027  Oct.
Week of  6  13 20 27 4  11
Deck           ########+
Opening           @----<

Baseline

         Sep 2027    Oct
Week of  6  13 20 27 4  11
Deck     #####+
Opening       +-->@
```

It should be refused with exit code 2, and save nothing. Rule 8 in NOTES.md says that a document with
two drawn charts is refused, and README.md adds "even if one has a typo".

The program rewrites the baseline, says that Opening "is met with no time to spare", and exits with 0.
It never mentions the current chart, which misses that pin by 2 weeks. `dates` also reads just the
baseline if the first months are `Setp 2027` or `Sep-27      Oct-27`. With `Sep 2027    Okt`, the
document is rightly refused.

**2. A milestone before the first week is dropped if a line leaves it.** This is far less likely to be
typed. Run `barchart dates FILE` on this:

```
             Mar 2027
Week of      1  8  15 22
Award @-+
Deck    +--> ######
```

It should be refused, as it is with just `Award @`. NOTES.md says that a row is refused if its bar or
milestone begins before the first week, and rule 8 says that every drawn row is read or refused.

The program exits with 0, and lists one task, called `Deck +-->`, with no Award and no dependency.
`Award *-+` and `Permit #+` are dropped too.

### Gaps for the owner to decide
Each follows a rule in README.md or NOTES.md, but could hurt.

1. **The warning about added weeks comes only in the run that adds them.** On a chart that ends on
   16 May, a saved delay to work on land added June. A second delay then put dredging in June, with no
   "Check for closed seasons", though nobody had looked at those weeks.
2. **An advance doesn't always undo a delay.** `###......###`, delayed 3 weeks, saved and then advanced
   3 weeks, comes back as `######`. It works in a week that was paused, and ends 2 weeks before it first
   did. Neither report says that a pause was dropped.
3. **Rows that are set apart are ignored without a word.** `Salmon   ::::::` closes nothing if it's in a
   second fenced block, or above the headings with a blank line between. A delay moved dredging into
   those weeks, and exited with 0.
4. **A last row with a look-alike mark is text, after a blank line.** `Opening   ♦` or `Opening   ◊`,
   typed for `◆` or `◇`, is left out of the schedule without a word.
5. **Two ordinary names can block a chart.** A task called `May works` just above one called
   `Bents 1 8` gets "a document can have only one chart", with no hint that renaming one would cure it.
6. **Every shade means the same.** Progress drawn as `██████░░░░░░` closes the water for two weeks. If
   two seasons are told apart as `░░░` and `▒▒▒`, a repainted row shows both as `░░░`.
