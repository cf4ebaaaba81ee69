// Traces a task's new dates back to their cause.
part chain_rules

import ./schedule { Plan, Slot, Span, Task }

// What set the week that a task could start in. A closed season may then have held it up further.
pub type Cause =
  | drawing  // It could start where it was drawn, or sooner if it was advanced.
  | postponed(weeks: Int)
  | stopped(weeks: Span)      // It started where it was drawn, and has a new pause.
  | pushed(earlier: Int)      // The task that it waits for is done later than it was drawn.
  | overlapped(earlier: Int)  // It was drawn starting before the end of a task that it waits for.

pub data Link { task: Int, cause: Cause, earliest: Int }

// An advance is never to blame. Its task ends later only if it was drawn working in closed weeks.
fn own_cause(task: Task) -> Cause {
  match task.change {
    none | some(:postponed(0) | :advanced(_)) => :drawing
    some(:postponed(weeks)) => :postponed(weeks)
    some(:stopped(weeks)) => :stopped(weeks)
  }
}

fn link_for(plan: Plan, slots: [Slot], at: Int) -> Link {
  proved require schedule.is_settled(plan, slots)

  claim result.task == at and is_true_link(plan, slots, result)

  earliest = plan.tasks[at].due()
  ready = slots[at].ready

  // What it waits for isn't to blame if a closure or a pause lasts until then anyway.
  if ready <= schedule.first_open_week(plan.tasks[at], plan.closed, earliest) {
    return Link { task: at, cause: own_cause(plan.tasks[at]), earliest }
  }

  latest = plan.tasks[at].waits_for.filter(earlier => slots[earlier].done() == ready)
  if latest.first_where(earlier => plan.tasks[earlier].drawn.end < ready) is some(late) {
    return Link { task: at, cause: :pushed(late), earliest: ready }
  }

  Link { task: at, cause: :overlapped(latest[0]), earliest: ready }
}

// Returns the links from the first cause to the task at `last`. Where two tasks push another
// equally far, it follows the one that's higher in the chart.
pub fn trace_back(plan: Plan, slots: [Slot], last: Int) -> List<Link> {
  proved require schedule.is_settled(plan, slots)

  claim terminates
  claim is_chain_to(plan, slots, last, result)

  var links: List<Link> = [link_for(plan, slots, last)]
  while links[links.size - 1].cause is :pushed(earlier) {
    invariant every at in 1..links.size { links[at - 1].cause == :pushed(links[at].task) }
    decreases links[links.size - 1].task

    links.push(link_for(plan, slots, earlier))
  }

  links.reversed()
}
