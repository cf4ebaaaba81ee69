// What a report has to say. Only proofs use these.
part of report

spec fn is_missed_pin(task: Task, slot: Slot) -> Bool {
  task.kind == :pinned and slot.ready > task.drawn.start
}

pub spec fn misses_a_pin(tasks: [Task], slots: [Slot]) -> Bool {
  any at, task in tasks { at < slots.size and is_missed_pin(task, slots[at]) }
}

pub spec fn reports_missed_pins(lines: [Text], tasks: [Task], slots: [Slot]) -> Bool {
  slots.size == tasks.size and every at, task in tasks {
    if is_missed_pin(task, slots[at]) { has_missed_line(lines, task) }
  }
}

spec fn has_missed_line(lines: [Text], pin: Task) -> Bool {
  any line in lines { says_missed(line, pin) }
}

spec fn says_missed(line: Str, pin: Task) -> Bool {
  opaque

  line.starts_with("MISSED: {pin.name}, ")
}
