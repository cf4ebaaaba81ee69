fn task(kind: Kind, start: Int, weeks: Size, waits_for: List<Int> = []) -> Task {
  drawn = Span { start, end: start + weeks }
  Task { name: "task", kind, drawn, working_weeks: weeks, waits_for }
}

// Each x in `shading` is a closed week.
fn plan_of(tasks: List<Task>, shading: Str = "") -> Plan {
  Plan { tasks, closed: shading.bytes.map(week => week == 'x') }
}

// Settles the plan with its first task postponed.
fn settle_late(take plan: Plan, weeks: Size) -> List<Slot> {
  plan.tasks[0].change = :postponed(weeks)
  plan.settle()
}

fn spans(plan: Plan, weeks_late: Size) -> List<(Int, Int)> {
  settle_late(plan, weeks_late).map(slot => (slot.span.start, slot.span.end))
}

test "slack absorbs a delay before the next task moves" {
  plan = plan_of([task(:land, 0, 2), task(:land, 4, 1, [0]), task(:land, 1, 1)])
  expect spans(plan, 2) == [(2, 4), (4, 5), (1, 2)]
  expect spans(plan, 3) == [(3, 5), (5, 6), (1, 2)]
}

test "a closed season splits or holds back water work, but not work on land" {
  expect spans(plan_of([task(:water, 0, 3)], "...xx."), 0) == [(0, 3)]
  expect spans(plan_of([task(:water, 0, 3)], "...xx."), 1) == [(1, 6)]
  expect spans(plan_of([task(:water, 0, 3)], "...xx."), 3) == [(5, 8)]
  expect spans(plan_of([task(:water, 0, 3)], ".x.xx"), 0) == [(0, 6)]
  expect spans(plan_of([task(:land, 0, 3)], "...xx."), 1) == [(1, 4)]
}

test "a pause stays put when its task is pushed" {
  var plan = plan_of([task(:land, 0, 3)])
  plan.tasks[0].paused = [false, false, true, true]
  expect spans(plan, 0) == [(0, 5)]
  expect spans(plan, 1) == [(1, 6)]
  expect spans(plan, each(2, 3, 4)) == [(4, 7)]
}

test "an advance moves its own task, no further than its dependencies allow" {
  var plan = plan_of([task(:land, 0, 2), task(:land, 5, 1, [0]), task(:land, 6, 1, [1])])
  (weeks, start) = each((1, 4), (3, 2), (4, 2), (9, 2))
  plan.tasks[1].change = :advanced(weeks)
  expect spans(plan, 0) == [(0, 2), (start, start + 1), (6, 7)]
}

test "a milestone takes no time" {
  plan = plan_of([task(:land, 0, 2), task(:milestone, 2, 0, [0]), task(:land, 2, 1, [1])])
  expect spans(plan, 1) == [(1, 3), (3, 3), (3, 4)]
}

test "a missed pin stays, and what follows it waits for the late work" {
  plan = plan_of([task(:land, 0, 2), task(:pinned, 3, 0, [0]), task(:land, 3, 1, [1])])
  expect missed_pins(plan.tasks, settle_late(plan, 1)).is_empty()
  expect missed_pins(plan.tasks, settle_late(plan, 2)) == [1]
  expect spans(plan, 2) == [(2, 4), (3, 3), (4, 5)]
}

type Small = Int where 0 <= it <= 7

data Sketch {
  kind: Kind,
  start: Small,
  weeks: Small,
  waits_for: List<Small>,
  weeks_late: Small?,
  weeks_early: Small?,
  paused: List<Bool>,
  stop: (Small, Small)?,
}

// A model that lives through the weeks one at a time, as the crews would. It returns the week in
// which each task started and the one by which it was done.
fn live_through(plan: Plan) -> List<(Int?, Int?)> {
  var lived: List<(Int?, Int?)> = plan.tasks.map(_ => (none, none))
  var left = plan.tasks.map(task => Int(task.working_weeks)), week = 0
  while lived.any(((_, done)) => done is none) {
    for at, task in plan.tasks {
      wait = if task.change is some(:postponed(weeks)) and task.kind != :pinned { weeks } else { 0 }
      gain = if task.change is some(:advanced(weeks)) { weeks } else { 0 }
      is_due = week >= task.drawn.start + wait - gain
      is_free = task.waits_for.all(other => lived[other].1 is some(done) and done <= week)
      is_shut =
        (task.kind == :water and plan.closed.get(week) == true) or task.paused.get(week) == true
      is_stopped = task.change is some(:stopped(stop)) and stop.start <= week < stop.end
      if lived[at].1 is not none or not is_due or not is_free or is_shut or is_stopped { continue }

      if lived[at].0 is none { lived[at].0 = week }
      if left[at] <= 1 { lived[at].1 = week + left[at] }
      left[at] -= 1
    }

    week += 1
  }

  lived
}

test "agrees with living through the weeks" (sketches: List<Sketch>, closed: List<Bool>) {
  var tasks = List<Task>()
  for at, sketch in sketches {
    weeks = if sketch.kind.is_work { sketch.weeks + 1 } else { 0 }
    tasks.push(task(sketch.kind, sketch.start, weeks, sketch.waits_for.filter(other => other < at)))
    if sketch.kind.is_work { tasks[at].paused = sketch.paused }
    if sketch.weeks_late is some(late) {
      tasks[at].change = :postponed(late)
    } else if sketch.kind.is_work and sketch.stop is some((start, length)) {
      tasks[at].change = :stopped(Span { start, end: start + length })
    } else if sketch.kind != :pinned and sketch.weeks_early is some(early) {
      tasks[at].change = :advanced(early)
    }
  }

  plan = Plan { tasks, closed }
  slots = plan.settle()
  missed = missed_pins(tasks, slots)
  for at, (start, done) in live_through(plan) {
    is_pinned = tasks[at].kind == :pinned
    expect slots[at].done() == done
    expect slots[at].span.start == if is_pinned { tasks[at].drawn.start } else { start }
    expect missed.has(at) == (is_pinned and done != tasks[at].drawn.start)
  }
}
