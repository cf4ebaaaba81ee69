// What a report has to say. Only proofs use these.
part of report

spec fn is_missed_pin(task: Task, slot: Slot) -> Bool {
  task.kind == :pinned and slot.ready > task.drawn.start
}

pub spec fn misses_a_pin(tasks: [Task], slots: [Slot]) -> Bool {
  any at, task in tasks { at < slots.size and is_missed_pin(task, slots[at]) }
}

pub spec fn reports_missed_pins(lines: [Text], tasks: [Task], slots: [Slot]) -> Bool {
  slots.size == tasks.size and every at, task in tasks {
    if is_missed_pin(task, slots[at]) { has_missed_line(lines, task) }
  }
}

spec fn has_missed_line(lines: [Text], pin: Task) -> Bool {
  any line in lines { says_missed(line, pin) }
}

spec fn says_missed(line: Str, pin: Task) -> Bool {
  opaque

  line.starts_with("MISSED: {pin.name}, ")
}

// Work ends on the last day of its last week, and a milestone falls on the first day of its own.
spec fn final_day(span: Span) -> Int {
  if span.end == span.start { 7 * span.start } else { 7 * (span.end - 1) + 6 }
}

// Pinned milestones aside, nothing ends after the task at `last`.
spec fn sets_finish(tasks: [Task], spans: [Span], last: Int) -> Bool {
  0 <= last < min(tasks.size, spans.size)
    and tasks[last].kind != :pinned
    and every at, task in tasks {
      task.kind == :pinned or (at < spans.size and final_day(spans[at]) <= final_day(spans[last]))
    }
}

// Pinned milestones aside, some task now ends after all that was drawn.
spec fn moves_finish(tasks: [Task], slots: [Slot]) -> Bool {
  slots.size == tasks.size and any at, task in tasks {
    task.kind != :pinned and every other in tasks {
      other.kind == :pinned or final_day(other.drawn) < final_day(slots[at].span)
    }
  }
}

// The report has a line for each link, one after another and in order.
pub spec fn tells_chain(lines: [Text], tasks: [Task], links: [Link]) -> Bool {
  any first in 0..=lines.size { tells_chain_at(lines, first, tasks, links) }
}

spec fn tells_chain_at(lines: [Text], first: Int, tasks: [Task], links: [Link]) -> Bool {
  0 <= first <= lines.size - links.size
    and every at, link in links { states_link(lines[first + at], tasks, link) }
}

spec fn states_link(line: Str, tasks: [Task], link: Link) -> Bool {
  opaque

  task = tasks.get(link.task) else return false
  match link.cause {
    :drawing => line.starts_with("  - {task.name} was drawn working in closed weeks")
    :postponed(_) => line.starts_with("  - {task.name} is reported ")
    :stopped(_) => line.starts_with("  - {task.name} is stopped for ")
    :pushed(earlier) => tasks.get(earlier) is some(other)
      and line.starts_with("  - {task.name} waits for {other.name}")
    :overlapped(earlier) => tasks.get(earlier) is some(other)
      and line.starts_with("  - {task.name} was drawn too early for {other.name}")
  }
}

pub proof fn chain_is_still_told(
  above: [Text],
  lines: [Text],
  below: [Text],
  tasks: [Task],
  links: [Link],
) {
  require tells_chain(lines, tasks, links)

  claim tells_chain(above + lines + below, tasks, links)
}
