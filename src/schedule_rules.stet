// What it means for a schedule to be right. Only proofs use these, and they share no code with the
// scheduler.
part of schedule

pub spec fn may_work(task: Task, closed: [Bool], week: Int) -> Bool {
  (task.kind != :water or week < 0 or week >= closed.size or not closed[week])
    and (week < 0 or week >= task.paused.size or not task.paused[week])
    and not (task.change is some(:stopped(stop)) and stop.start <= week < stop.end)
}

// From this week on, nothing interrupts the task.
spec fn free_from(task: Task, closed: [Bool]) -> Int {
  stop_end = if task.change is some(:stopped(stop)) { stop.end } else { 0 }
  max(stop_end, max(closed.size, task.paused.size))
}

spec fn weeks_worked(task: Task, closed: [Bool], start: Int, end: Int) -> Int {
  claim result >= 0
  decreases max(end - start, 0)

  if end <= start { return 0 }
  weeks_worked(task, closed, start, end - 1) + if may_work(task, closed, end - 1) { 1 } else { 0 }
}

pub spec fn done_by(slot: Slot) -> Int {
  if slot.ready > slot.span.end { slot.ready } else { slot.span.end }
}

// This is negative for an advance.
pub spec fn late_by(task: Task) -> Int {
  match task.change {
    some(:postponed(weeks)) => weeks
    some(:advanced(weeks)) => -weeks
    else => 0
  }
}

// The span has exactly the task's working weeks, not counting paused weeks, or closed weeks for
// work in the water. It neither begins nor ends with an idle week.
spec fn keeps_its_weeks(task: Task, closed: [Bool], span: Span) -> Bool {
  if task.working_weeks == 0 { return span.end == span.start }
  weeks_worked(task, closed, span.start, span.end) == task.working_weeks
    and may_work(task, closed, span.start)
    and may_work(task, closed, span.end - 1)
}

// `ready` is when the last of the tasks that this one waits for is done, or else the chart's start.
spec fn is_ready_then(task: Task, slots: [Slot], ready: Int) -> Bool {
  ready >= 0
    and (every other in task.waits_for {
      0 <= other < slots.size and done_by(slots[other]) <= ready
    })
    and (ready == 0 or any other in task.waits_for { done_by(slots[other]) == ready })
}

// A pinned milestone stays where it's drawn. Anything else waits for its delay and its
// dependencies.
spec fn starts_in_turn(task: Task, slot: Slot) -> Bool {
  if task.kind == :pinned { return slot.span.start == task.drawn.start }
  slot.span.start >= task.drawn.start + late_by(task) and slot.span.start >= slot.ready
}

// In each week from the one that the task was due in until its start, a dependency, a closure or a
// pause kept it from starting.
spec fn is_forced(task: Task, closed: [Bool], slot: Slot) -> Bool {
  every week in task.drawn.start + late_by(task)..slot.span.start {
    week < slot.ready or not may_work(task, closed, week)
  }
}

// The task that's shown has the span, and is otherwise the original. Its pauses and its stop keep
// their dates, in each week of the span that isn't closed to it.
pub spec fn shows_moved(shown: Task, original: Task, closed: [Bool], span: Span) -> Bool {
  shown.drawn == span
    and shown.name == original.name
    and shown.kind == original.kind
    and shown.working_weeks == original.working_weeks
    and shown.waits_for == original.waits_for
    and every week: Int {
      (shown.paused.get(week) == true)
        == (span.start <= week < span.end
          and not may_work(original, closed, week)
          and not (original.kind == :water and closed.get(week) == true))
    }
}

// The slots break no rule, though they may waste time.
spec fn is_workable(plan: Plan, slots: [Slot]) -> Bool {
  slots.size == plan.tasks.size and every at, task in plan.tasks {
    keeps_its_weeks(task, plan.closed, slots[at].span)
      and is_ready_then(task, slots, slots[at].ready)
      and starts_in_turn(task, slots[at])
  }
}

// The slots break no rule, and waste no time.
pub spec fn is_settled(plan: Plan, slots: [Slot]) -> Bool {
  is_workable(plan, slots)
    and every at, task in plan.tasks { is_forced(task, plan.closed, slots[at]) }
}

spec fn is_no_later(ours: Slot, other: Slot) -> Bool {
  ours.span.start <= other.span.start
    and ours.span.end <= other.span.end
    and ours.ready <= other.ready
}

// The team never loses a week that it could have saved, and is never told that a pin is missed when
// some other schedule would meet it.
pub proof fn no_schedule_is_sooner(plan: Plan, other: [Slot]) {
  require is_workable(plan, other)

  claim every at, slot in plan.settle() { is_no_later(slot, other[at]) }

  first_tasks_are_no_later(plan, plan.settle(), other, plan.tasks.size)
}

proof fn first_tasks_are_no_later(plan: Plan, ours: [Slot], other: [Slot], count: Int) {
  require is_workable(plan, ours), is_workable(plan, other)
  require every at, task in plan.tasks { is_forced(task, plan.closed, ours[at]) }

  require 0 <= count <= plan.tasks.size

  claim every at in 0..count { is_no_later(ours[at], other[at]) }
  decreases count

  if count > 0 {
    at = count - 1
    first_tasks_are_no_later(plan, ours, other, at)
    (mine, theirs) = (ours[at].span, other[at].span)
    if theirs.end < mine.end {
      longer_span_has_more(
        plan.tasks[at],
        plan.closed,
        mine.start,
        mine.end - 1,
        theirs.start,
        theirs.end,
      )
    }
  }
}

proof fn longer_span_has_more(
  task: Task,
  closed: [Bool],
  start: Int,
  end: Int,
  inner_start: Int,
  inner_end: Int,
) {
  require start <= inner_start and inner_end <= end

  claim weeks_worked(task, closed, inner_start, inner_end) <= weeks_worked(task, closed, start, end)
  decreases max(end - start, 0)

  if end > start {
    longer_span_has_more(task, closed, start, end - 1, inner_start, min(inner_end, end - 1))
  }
}

// Each task on the path waits for the one before it.
spec fn is_path(plan: Plan, path: [Int]) -> Bool {
  (every at in path { 0 <= at < plan.tasks.size })
    and every step in 1..path.size { plan.tasks[path[step]].waits_for.has(path[step - 1]) }
}

// No milestone hides late work. However long the chain to a task, if the work at its head ends
// after that task's start, then the task is a pinned milestone and it's listed as missed.
pub proof fn late_work_is_never_hidden(plan: Plan, path: [Int]) {
  require path.size >= 2 and is_path(plan, path)

  spec slots = plan.settle()
  spec last = path[path.size - 1]
  claim slots[path[0]].span.end <= slots[last].span.start
    or missed_pins(plan.tasks, slots).has(last)

  waiting_passes_along(plan, slots, path, path.size - 1)
}

proof fn waiting_passes_along(plan: Plan, slots: [Slot], path: [Int], step: Int) {
  require is_workable(plan, slots), is_path(plan, path), 1 <= step < path.size

  claim slots[path[0]].span.end <= slots[path[step]].ready
  decreases step

  if step > 1 { waiting_passes_along(plan, slots, path, step - 1) }
}
