# Notes

## Open questions
- **Does work that follows a missed pinned milestone go ahead on the pinned date?** Here it doesn't.
  The milestone stays where it is and is reported, and what follows it waits for the late work too.
  Otherwise a pin would hide a delay, and paving could be planned before its deck is built.
- **Does a delay make a task longer?** Here it doesn't, since each task keeps its working weeks. A
  delay of 3 weeks means that the task can't start until 3 calendar weeks after its drawn start.
- **Do closed seasons repeat each year?** Here they don't. Only shaded weeks are closed, so weeks
  that are added to the chart are open, and the report warns if work in the water reaches them.

## What must always hold
1. Each task keeps its exact number of working weeks, even when a closed season splits it.
2. No work in the water is planned in a closed week.
3. No task starts before everything that it waits for is done.
4. A task moves only when its own delay, a dependency or a closure forces it, and no further than
   that. Nothing moves earlier.
5. A pinned milestone never moves, and any failure to meet it is reported.
6. The redrawn chart says just what was worked out: it reads back with the new dates, and with the
   same tasks, dependencies and closed seasons.
7. The text around the chart is never changed, and a chart that can't be understood is refused.
