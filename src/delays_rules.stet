// What it means for reports to be applied, and for the past to be kept. Only proofs use these.
part of delays

spec fn is_called(task: Task, typed: Str) -> Bool { unicode.name_key(task.name) == key_of(typed) }

spec fn is_about(report: ReportedDelay, tasks: [Task], at: Int) -> Bool {
  0 <= at < tasks.size
    and is_called(tasks[at], report.task)
    and every earlier in 0..at { not is_called(tasks[earlier], report.task) }
}

spec fn is_drawn_working(chart: Chart, at: Int, week: Int) -> Bool {
  task = chart.plan.tasks.get(at) else return false
  position = chart.task_rows.get(at) else return false
  row = chart.rows.get(position) else return false
  task.drawn.start <= week < task.drawn.end and rows.is_marked(row, chart.calendar, week)
}

// An early task is advanced. A late one with no past week is postponed. Any other is stopped, from
// its first drawn working week that isn't past.
spec fn is_change_for(
  chart: Chart,
  at: Int,
  this_week: Int,
  report: ReportedDelay,
  change: Change?,
) -> Bool {
  task = chart.plan.tasks.get(at) else return false
  task.kind != :pinned and report.is_early == (change is some(:advanced(_))) and match change {
    none => false
    some(:advanced(count)) => count == report.weeks
    some(:postponed(count)) => task.drawn.start >= this_week and count == report.weeks
    some(:stopped(stop)) => task.drawn.start < this_week <= stop.start
      and stop.end == stop.start + report.weeks
      and is_drawn_working(chart, at, stop.start)
      and every week in this_week..stop.start { not is_drawn_working(chart, at, week) }
  }
}

spec fn has_report(plan: Plan, chart: Chart, this_week: Int, report: ReportedDelay) -> Bool {
  any at, task in plan.tasks {
    is_about(report, chart.plan.tasks, at)
      and is_change_for(chart, at, this_week, report, task.change)
  }
}

// The plan is as it's drawn, apart from the changes of tasks that are reported.
spec fn has_only_reports(plan: Plan, drawn: Plan, reports: [ReportedDelay]) -> Bool {
  plan.closed == drawn.closed
    and plan.tasks.size == drawn.tasks.size
    and every at, task in plan.tasks {
      Task { ..task, change: none } == Task { ..drawn.tasks[at], change: none }
        and (task.change == drawn.tasks[at].change
          or any report in reports { is_about(report, drawn.tasks, at) })
    }
}

// The schedule, the report and the saved chart are all worked out from this plan.
pub proof fn order_is_ignored(
  chart: Chart,
  one: [ReportedDelay],
  other: [ReportedDelay],
  this_week: Int,
) {
  require (every report in one { other.has(report) }) and every report in other { one.has(report) }

  claim if apply(chart, one, this_week) returns first
      and apply(chart, other, this_week) returns second {
    first == second
  }
}

// The task could start in this week without breaking a rule.
spec fn can_start(task: Task, closed: [Bool], slot: Slot, week: Int) -> Bool {
  week >= 0 and week >= slot.ready and schedule.may_work(task, closed, week)
}

// Each task that's reported early is shown starting just that many weeks before it was drawn.
pub spec fn shows_advances(shown: [Task], drawn: [Task], reports: [ReportedDelay]) -> Bool {
  shown.size == drawn.size and every report in reports {
    if report.is_early {
      any at, task in drawn {
        is_about(report, drawn, at) and shown[at].drawn.start == task.drawn.start - report.weeks
      }
    }
  }
}

// No crew is told to come sooner than it's booked, unless it was reported early.
pub spec fn keeps_bookings(shown: [Task], drawn: [Task], reports: [ReportedDelay]) -> Bool {
  shown.size == drawn.size and every at, task in drawn {
    shown[at].drawn.start >= task.drawn.start
      or any report in reports { report.is_early and is_about(report, drawn, at) }
  }
}

// If the task began in the past, or is a past milestone, it keeps its start. In each past week, it
// works just if it was drawn working.
pub spec fn keeps_past(chart: Chart, at: Int, span: Span, this_week: Int) -> Bool {
  task = chart.plan.tasks.get(at) else return false
  (task.drawn.start >= this_week or span.start == task.drawn.start) and every week in 0..this_week {
    is_drawn_working(chart, at, week)
      == (span.start <= week < span.end and schedule.may_work(task, chart.plan.closed, week))
  }
}
