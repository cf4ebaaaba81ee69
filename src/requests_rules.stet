// What it means for notices to be applied, and for the past to be kept. Only proofs use these.
part of requests

spec fn notices_in(request: Request) -> List<Notice> {
  match request {
    :redraw => []
    :delay(late) => [late]
    :advance(early) => [early]
    :update(_, notices) => notices
  }
}

spec fn is_called(task: Task, typed: Str) -> Bool { unicode.name_key(task.name) == key_of(typed) }

spec fn is_about(notice: Notice, tasks: [Task], at: Int) -> Bool {
  0 <= at < tasks.size
    and is_called(tasks[at], notice.task)
    and every earlier in 0..at { not is_called(tasks[earlier], notice.task) }
}

spec fn is_drawn_working(chart: Chart, at: Int, week: Int) -> Bool {
  task = chart.plan.tasks.get(at) else return false
  position = chart.task_rows.get(at) else return false
  row = chart.rows.get(position) else return false
  task.drawn.start <= week < task.drawn.end and rows.is_marked(row, chart.calendar, week)
}

// An early task is advanced. A late one with no past week is postponed. Any other is stopped, from
// its first drawn working week that isn't past.
spec fn is_change_for(
  chart: Chart,
  at: Int,
  this_week: Int,
  notice: Notice,
  is_early: Bool,
  change: Change?,
) -> Bool {
  task = chart.plan.tasks.get(at) else return false
  task.kind != :pinned and is_early == (change is some(:advanced(_))) and match change {
    none => false
    some(:advanced(count)) => count == notice.weeks
    some(:postponed(count)) => task.drawn.start >= this_week and count == notice.weeks
    some(:stopped(stop)) => task.drawn.start < this_week <= stop.start
      and stop.end == stop.start + notice.weeks
      and is_drawn_working(chart, at, stop.start)
      and every week in this_week..stop.start { not is_drawn_working(chart, at, week) }
  }
}

spec fn has_notice(
  plan: Plan,
  chart: Chart,
  this_week: Int,
  notice: Notice,
  is_early: Bool,
) -> Bool {
  any at, task in plan.tasks {
    is_about(notice, chart.plan.tasks, at)
      and is_change_for(chart, at, this_week, notice, is_early, task.change)
  }
}

// The plan is as it's drawn, apart from the changes of tasks that have a notice.
spec fn has_only_notices(plan: Plan, drawn: Plan, notices: [Notice]) -> Bool {
  plan.closed == drawn.closed
    and plan.tasks.size == drawn.tasks.size
    and every at, task in plan.tasks {
      Task { ..task, change: none } == Task { ..drawn.tasks[at], change: none }
        and (task.change == drawn.tasks[at].change
          or any notice in notices { is_about(notice, drawn.tasks, at) })
    }
}

// The schedule, the report and the saved chart are all worked out from this plan.
pub proof fn order_is_ignored(
  chart: Chart,
  date: Date,
  one: List<Notice>,
  other: List<Notice>,
  this_week: Int,
) {
  require (every notice in one { other.has(notice) }) and every notice in other { one.has(notice) }

  claim if apply(chart, :update(date, one), this_week) returns first
      and apply(chart, :update(date, other), this_week) returns second {
    first == second
  }
}

// The task could start in this week without breaking a rule.
spec fn can_start(task: Task, closed: [Bool], slot: Slot, week: Int) -> Bool {
  week >= 0 and week >= slot.ready and schedule.may_work(task, closed, week)
}

// An advanced task is shown starting just that many weeks before it was drawn.
pub spec fn shows_advance(shown: [Task], drawn: [Task], request: Request) -> Bool {
  shown.size == drawn.size
    and if request is :advance(notice) {
      any at, task in drawn {
        is_about(notice, drawn, at) and shown[at].drawn.start == task.drawn.start - notice.weeks
      }
    }
}

// No crew is told to come sooner than it's booked, unless its task is the one that's advanced.
pub spec fn keeps_bookings(shown: [Task], drawn: [Task], request: Request) -> Bool {
  shown.size == drawn.size and every at, task in drawn {
    shown[at].drawn.start >= task.drawn.start
      or (request is :advance(notice) and is_about(notice, drawn, at))
  }
}

// If the task began in the past, or is a past milestone, it keeps its start. In each past week, it
// works just if it was drawn working.
pub spec fn keeps_past(chart: Chart, at: Int, span: Span, this_week: Int) -> Bool {
  task = chart.plan.tasks.get(at) else return false
  (task.drawn.start >= this_week or span.start == task.drawn.start) and every week in 0..this_week {
    is_drawn_working(chart, at, week)
      == (span.start <= week < span.end and schedule.may_work(task, chart.plan.closed, week))
  }
}
