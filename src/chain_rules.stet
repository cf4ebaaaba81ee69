// What it means for an explanation to be true. Only proofs use these.
part of chain

// The chain begins at a task that nothing pushed, and ends at `last`. Each of the others was pushed
// by the one before it.
pub spec fn is_chain_to(plan: Plan, slots: [Slot], last: Int, links: [Link]) -> Bool {
  links.size > 0
    and links[0].cause is not :pushed(_)
    and links[links.size - 1].task == last
    and (every at in 1..links.size { links[at].cause == :pushed(links[at - 1].task) })
    and every link in links { is_true_link(plan, slots, link) }
}

spec fn is_true_link(plan: Plan, slots: [Slot], link: Link) -> Bool {
  task = plan.tasks.get(link.task) else return false
  if slots.size != plan.tasks.size { return false }

  late_by = schedule.late_by(task)
  undelayed_start = task.drawn.start + min(late_by, 0)
  sets_start(link.earliest, task, plan.closed, slots[link.task]) and match link.cause {
    :drawing =>
      late_by <= 0 and task.change is not some(:stopped(_)) and link.earliest == undelayed_start
    :stopped(weeks) => task.change == some(:stopped(weeks)) and link.earliest == task.drawn.start
    :postponed(weeks) =>
      0 < late_by and weeks == late_by and link.earliest == task.drawn.start + late_by
    :pushed(earlier) =>
      is_to_blame(plan, slots, earlier, link) and plan.tasks[earlier].drawn.end < link.earliest
    :overlapped(earlier) =>
      is_to_blame(plan, slots, earlier, link) and undelayed_start < plan.tasks[earlier].drawn.end
  }
}

// The task starts in the first week from `earliest` on in which it may work. A pinned milestone
// stays put, but could be met by then.
spec fn sets_start(earliest: Int, task: Task, closed: [Bool], slot: Slot) -> Bool {
  if task.kind == :pinned { return slot.ready <= earliest }
  earliest <= slot.span.start
    and every week in earliest..slot.span.start { not schedule.may_work(task, closed, week) }
}

// No crew is blamed unfairly. The link's task does wait for the earlier one, and has lost a week by
// it that neither its own delay nor a closed season would have taken.
spec fn is_to_blame(plan: Plan, slots: [Slot], earlier: Int, link: Link) -> Bool {
  task = plan.tasks.get(link.task) else return false
  slot = slots.get(earlier) else return false
  due = task.drawn.start + schedule.late_by(task)
  task.waits_for.has(earlier)
    and link.earliest == schedule.done_by(slot)
    and any week in due..link.earliest { schedule.may_work(task, plan.closed, week) }
}
