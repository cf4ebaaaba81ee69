// The scheduling rules. Time is counted in whole weeks from the chart's first, which is week 0.
part schedule_rules

pub table Kind | label: Str         | is_work: Bool {
  land         | "work"             | true
  water        | "water work"       | true
  milestone    | "milestone"        | false
  pinned       | "pinned milestone" | false
}

// The weeks from `start` up to, but not including, `end`. A milestone falls as its week begins, so
// its span is empty.
pub data Span { start: Int, end: Int }

// What has become of a task since it was drawn.
pub type Change =
  | postponed(weeks: Size)  // It can't start until this long after its drawn start.
  | stopped(weeks: Span)    // It has begun, and is paused for these weeks.
  | advanced(weeks: Size)   // It can start this long before its drawn start.

pub data Task {
  name: Text,
  kind: Kind,
  drawn: Span,
  working_weeks: Size,
  waits_for: List<Int> = [],  // These are positions in the plan's tasks.
  paused: List<Bool> = [],    // This has an item for each week, as far as the last that's paused.
  change: Change? = none,
}
  where drawn.start >= 0
    and kind.is_work == (working_weeks > 0)
    and (kind.is_work or (paused.is_empty() and change is not some(:stopped(_))))
    and (kind != :pinned or change is not some(:advanced(_)))

// Each task comes after all those that it waits for. `closed` has an item for each drawn week.
pub data Plan { tasks: List<Task>, closed: List<Bool> }
  where every at, task in tasks {
    every earlier in task.waits_for { 0 <= earlier < at }
  }

// Returns the week that the task would start in if nothing held it up.
pub fn Task.due(self) -> Int {
  match @change {
    some(:postponed(weeks)) => @drawn.start + weeks
    some(:advanced(weeks)) => @drawn.start - weeks
    none | some(:stopped(_)) => @drawn.start
  }
}

pub fn Task.stop(self) -> Span? {
  if @change is some(:stopped(weeks)) { weeks } else { none }
}

// Where a task ends up. `ready` is the week by which everything that it waits for is done.
pub data Slot { span: Span, ready: Int }

// Returns the first week in which a task that waits for this one may start. For a missed pinned
// milestone, that's when the late work is done.
pub fn Slot.done(self) -> Int { max(@span.end, @ready) }

fn Task.is_paused(self, week: Int) -> Bool { 0 <= week < @paused.size and @paused[week] }

pub fn is_closed_to(kind: Kind, closed: [Bool], week: Int) -> Bool {
  kind == :water and 0 <= week < closed.size and closed[week]
}

pub fn must_pause(task: Task, closed: [Bool], week: Int) -> Bool {
  is_closed_to(task.kind, closed, week)
    or task.is_paused(week)
    or (task.stop() is some(stop) and stop.start <= week < stop.end)
}

pub fn first_open_week(task: Task, closed: [Bool], earliest: Int) -> Int {
  var week = earliest
  while must_pause(task, closed, week) {
    decreases free_from(task, closed) - week

    week += 1
  }

  week
}

// Returns the first span from `earliest` on that holds all of the task's working weeks.
fn fit(task: Task, closed: [Bool], earliest: Int) -> Span {
  claim keeps_its_weeks(task, closed, result)
  claim result.start >= earliest
  claim every week in earliest..result.start { not may_work(task, closed, week) }

  start = first_open_week(task, closed, earliest)
  var end = start, worked = 0
  while worked < task.working_weeks {
    decreases (task.working_weeks - worked, max(free_from(task, closed) - end, 0))

    if not must_pause(task, closed, end) { worked += 1 }
    end += 1
  }

  Span { start, end }
}

fn place(task: Task, closed: [Bool], slots: [Slot]) -> Slot {
  require every earlier in task.waits_for { 0 <= earlier < slots.size }

  claim keeps_its_weeks(task, closed, result.span)
  claim is_ready_then(task, slots, result.ready)
  claim starts_in_turn(task, result)
  claim is_forced(task, closed, result)

  var ready = 0
  for earlier in task.waits_for { ready = max(ready, slots[earlier].done()) }

  start = task.drawn.start
  if task.kind == :pinned { return Slot { span: Span { start, end: start }, ready } }
  Slot { span: fit(task, closed, max(task.due(), ready)), ready }
}

// Returns a slot for each task, after pushing the changes through the plan.
pub fn Plan.settle(self) -> List<Slot> {
  claim terminates
  claim result.size == @tasks.size
  claim every at, task in @tasks { keeps_its_weeks(task, @closed, result[at].span) }
  claim every at, task in @tasks { is_ready_then(task, result, result[at].ready) }
  claim every at, task in @tasks { starts_in_turn(task, result[at]) }
  claim every at, task in @tasks { is_forced(task, @closed, result[at]) }

  var slots = List<Slot>()
  for at, task in @tasks { slots.push(place(task, @closed, slots)) }

  slots
}

// Returns the task as a chart shows it once it has moved to `span`. A pause isn't drawn outside the
// bar, or in a week that's closed to it anyway.
pub fn Task.moved_to(self, span: Span, closed: [Bool]) -> Task {
  require span.start >= 0

  claim shows_moved(result, self, closed, span)

  var paused = List<Bool>()
  for week in span.start..span.end {
    invariant paused.size <= max(week, 0)

    if must_pause(self, closed, week) and not is_closed_to(@kind, closed, week) {
      paused.grow_to(week, false)
      paused.push(true)
    }
  }

  Task { ..self, drawn: span, paused, change: none }
}

// Returns the positions of the pinned milestones that come before the work that they wait for ends.
pub fn missed_pins(tasks: [Task], slots: [Slot]) -> List<Int> {
  require slots.size == tasks.size

  claim every at in result { 0 <= at < tasks.size }
  claim every at, task in tasks {
    result.has(at) == (task.kind == :pinned and slots[at].ready > task.drawn.start)
  }

  var missed = List<Int>()
  for at, task in tasks {
    if task.kind == :pinned and slots[at].ready > task.drawn.start { missed.push(at) }
  }

  missed
}
