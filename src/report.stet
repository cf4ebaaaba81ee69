// Puts a schedule into words and dates. A report is a list of lines.
part report_rules

import time { Date }
import unicode
import ./calendar { Calendar }
import ./chain { Link }
import ./chart { Chart }
import ./schedule { Plan, Slot, Span, Task }

// Returns a task's last day, or a milestone's day, counting from the chart's first.
fn end_day(span: Span) -> Int {
  if span.start == span.end { 7 * span.start } else { 7 * span.end - 1 }
}

fn end_date(calendar: Calendar, span: Span) -> Date { calendar.day(end_day(span)) }

fn date_range(calendar: Calendar, span: Span) -> Text {
  start = calendar.start_of(span.start)
  if span.start == span.end { "{start}" } else { "{start} to {end_date(calendar, span)}" }
}

fn weeks(count: Int) -> Text { count.with_noun("week", "weeks") }

fn table_lines(listing: [List<Text>], alignments: [unicode.Align]) -> List<Text> {
  text = unicode.format_table(listing, alignments)
  text.lines().map(line => line)
}

// Returns each unbroken run of closed or paused weeks.
fn runs_of(idle: [Bool]) -> List<Span> {
  var runs = List<Span>()
  for week, is_idle in idle {
    if not is_idle { continue }
    if edit runs.last() is some(run) and run.end == week {
      run.end += 1
    } else {
      runs.push(Span { start: week, end: week + 1 })
    }
  }

  runs
}

// Returns the positions of the plan's tasks, from the top of the chart down.
fn top_down(chart: Chart) -> List<Int> {
  claim every at: Int { result.has(at) == (0 <= at < chart.plan.tasks.size) }

  List.filled_by(chart.plan.tasks.size, at => Int(at)).sorted_by(at => chart.task_rows[at])
}

fn pins_top_down(chart: Chart) -> List<Int> {
  claim every at in result { 0 <= at < chart.plan.tasks.size }
  claim every at, task in chart.plan.tasks { result.has(at) == (task.kind == :pinned) }

  top_down(chart).filter(at => chart.plan.tasks[at].kind == :pinned)
}

// Returns the day of the finish, counting from the chart's first, if each task has the span that
// `span_of` gives for its position. Pinned milestones alone have no finish.
fn finish_day(tasks: [Task], span_of: fn(Int) -> Span) -> Int? {
  claim match result {
    none => every task in tasks { task.kind == :pinned }
    some(day) => (any at, task in tasks { task.kind != :pinned and final_day(span_of(at)) == day })
      and every at, task in tasks { task.kind == :pinned or final_day(span_of(at)) <= day }
  }

  var finish: Int? = none
  for at, task in tasks {
    if task.kind == :pinned { continue }
    day = end_day(span_of(at))
    finish = max(day, finish else day)
  }

  finish
}

fn drawn_finish(plan: Plan) -> Int? { finish_day(plan.tasks, at => plan.tasks[at].drawn) }

fn settled_finish(plan: Plan, slots: [Slot]) -> Int? {
  finish_day(plan.tasks, at => slots[at].span)
}

// The day of the finish as it's drawn, and once the plan is settled.
data Finish { was: Int, now: Int }

fn finish_of(plan: Plan, slots: [Slot]) -> Finish? {
  Finish { was: try drawn_finish(plan), now: try settled_finish(plan, slots) }
}

// Returns the chain that moved the finish later, which is empty if nothing did.
pub fn finish_chain(chart: Chart, slots: [Slot]) -> List<Link> {
  proved require schedule.is_settled(chart.plan, slots)

  claim result.is_empty() == not moves_finish(chart.plan.tasks, slots)
  claim if result.last() is some(end) {
    sets_finish(chart.plan.tasks, slots.map(slot => slot.span), end.task)
      and chain.is_chain_to(chart.plan, slots, end.task, result)
  }

  finish = finish_of(chart.plan, slots) else return []
  if finish.now <= finish.was { return [] }

  movable = top_down(chart).filter(at => chart.plan.tasks[at].kind != :pinned)
  setters = movable.filter(at => end_day(slots[at].span) == finish.now)
  prove not setters.is_empty()  // So the claims aren't met by a panic on the next line.
  chain.trace_back(chart.plan, slots, setters[0])
}

// Says whether a pinned milestone is met.
fn pin_status(calendar: Calendar, pin: Task, slot: Slot, is_missed: Bool) -> Text {
  claim if is_missed { says_missed(result, pin) }

  subject = "{pin.name}, pinned to {calendar.start_of(pin.drawn.start)},"
  spare = pin.drawn.start - slot.ready
  if is_missed {
    "MISSED: {subject} is missed by {weeks(-spare)}"
  } else if pin.waits_for.is_empty() {
    "{subject} waits for nothing"
  } else {
    "{subject} is met with {if spare == 0 { "no time" } else { weeks(spare) }} to spare"
  }
}

// Lists the dates as they're drawn. `slots` is the plan once it's settled.
pub fn dates(chart: Chart, slots: [Slot]) -> List<Text> {
  claim reports_missed_pins(result, chart.plan.tasks, slots)

  (calendar, tasks) = (chart.calendar, chart.plan.tasks)
  var listing: List<List<Text>> = [["Task", "Kind", "Weeks", "Dates", "Waits for"]]
  for at in top_down(chart) {
    task = tasks[at]
    listing.push([
      task.name,
      task.kind.label,
      if task.kind.is_work { "{task.working_weeks}" } else { "" },
      date_range(calendar, task.drawn),
      task.waits_for.map(other => tasks[other].name).join(", "),
    ])
  }

  var lines = table_lines(listing, [:left, :left, :right])
  lines.push("")
  for season in runs_of(chart.plan.closed) {
    lines.push("The water is closed from {date_range(calendar, season)}.")
  }

  for at in top_down(chart) {
    for pause in runs_of(tasks[at].paused) {
      lines.push("{tasks[at].name} is paused from {date_range(calendar, pause)}.")
    }
  }

  if drawn_finish(chart.plan) is some(day) { lines.push("The finish is {calendar.day(day)}.") }

  misdrawn = top_down(chart).filter(at => slots[at].span != tasks[at].drawn)
  if not misdrawn.is_empty() {
    names = misdrawn.map(at => tasks[at].name).join(", ")
    lines.push("The chart needs redrawing, as a dependency or a closed season moves: {names}.")
  }

  lines + tell_pins(chart, slots, _ => [])
}

// Says how each pinned milestone fares. `explain_miss` gives any lines to go below a missed one.
fn tell_pins(chart: Chart, slots: [Slot], explain_miss: fn(Int) -> List<Text>) -> List<Text> {
  claim reports_missed_pins(result, chart.plan.tasks, slots)

  tasks = chart.plan.tasks
  missed = schedule.missed_pins(tasks, slots)
  pins = pins_top_down(chart)
  var lines = List<Text>()
  for at in pins {
    is_missed = missed.has(at)
    reasons: List<Text> = if is_missed { explain_miss(at) } else { [] }
    status = pin_status(chart.calendar, tasks[at], slots[at], is_missed)
      + if reasons.is_empty() { "." } else { ":" }
    prove if is_missed { says_missed(status, tasks[at]) }
    lines.push(status)
    lines.append(reasons)
  }

  lines
}

// Says what has moved, what moved the finish, and how each pinned milestone fares. `calendar` is
// the redrawn chart's.
pub fn changes(chart: Chart, calendar: Calendar, slots: [Slot]) -> List<Text> {
  proved require schedule.is_settled(chart.plan, slots)

  claim reports_missed_pins(result, chart.plan.tasks, slots)
  claim tells_chain(result, chart.plan.tasks, finish_chain(chart, slots))

  var story = Story { chart, calendar, slots }
  links = finish_chain(chart, slots)
  moves = story.tell_moves() + [""]
  finish = story.tell_finish(links)
  warnings = tell_pins(chart, slots, pin => story.tell_chain(pin)) + story.warn_of_added_weeks()
  proof chain_is_still_told(moves, finish, warnings, chart.plan.tasks, links)
  moves + finish + warnings
}

type Story {
  chart: read Chart,
  calendar: read Calendar,
  slots: [Slot],
  explained: Set<Int> = Set(),
}
  claim schedule.is_settled(@chart.plan, @slots)

fn Story.tell_moves(self) -> List<Text> {
  var listing: List<List<Text>> = [["Moved", "Was", "Now"]]
  for at in top_down(@chart) {
    (task, span) = (@chart.plan.tasks[at], @slots[at].span)
    if span == task.drawn { continue }
    listing.push([task.name, date_range(@calendar, task.drawn), date_range(@calendar, span)])
  }

  if listing.size == 1 { ["No task moves."] } else { table_lines(listing, []) }
}

fn Story.tell_finish(edit self, links: [Link]) -> List<Text> {
  claim tells_chain(result, @chart.plan.tasks, links)

  @explained.extend(links.map(link => link.task))
  heading = @finish_heading()
  sentences = links.map(link => @sentence(link))
  prove tells_chain_at(heading + sentences, heading.size, @chart.plan.tasks, links)
  heading + sentences
}

// Returns no line if the chart has only pinned milestones, since it then has no finish.
fn Story.finish_heading(self) -> List<Text> {
  finish = finish_of(@chart.plan, @slots) else return []
  (was, now) = (@calendar.day(finish.was), @calendar.day(finish.now))
  if now == was {
    ["The finish stays on {was}."]
  } else if now < was {
    ["The finish moves from {was} to {now}, {time_between(now, was)} earlier."]
  } else {
    ["The finish moves from {was} to {now}, {time_between(was, now)} later:"]
  }
}

// A milestone falls a day after the work before it, so a finish can move by part of a week.
fn time_between(first: Date, second: Date) -> Text {
  days = time.days_between(first, second)
  if days % 7 == 0 { weeks(days / 7) } else { days.with_noun("day", "days") }
}

// Leaves out the links that an earlier chain has shown, apart from the last.
fn Story.tell_chain(edit self, last: Int) -> List<Text> {
  var lines = List<Text>()
  for link in chain.trace_back(@chart.plan, @slots, last) {
    if @explained.add(link.task) or link.task == last { lines.push(@sentence(link)) }
  }

  lines
}

fn Story.sentence(self, link: Link) -> Text {
  claim states_link(result, @chart.plan.tasks, link)

  tasks = @chart.plan.tasks
  (task, slot) = (tasks[link.task], @slots[link.task])
  cause = match link.cause {
    :drawing => "was drawn working in closed weeks"
    :postponed(count) => "is reported {weeks(count)} late"
    :stopped(stop) =>
      "is stopped for {weeks(stop.end - stop.start)} from {@calendar.start_of(stop.start)}"
    :pushed(earlier) => "waits for {tasks[earlier].name}"
    :overlapped(earlier) => "was drawn too early for {tasks[earlier].name}, which it waits for"
  }

  since = if link.cause is :stopped(stop) { stop.end } else { link.earliest }
  var closures = ""
  for season in runs_of(@chart.plan.closed) {
    if task.kind != :water or season.end <= since or season.start >= slot.span.end { continue }

    verb = if season.end <= slot.span.start { "waits out" } else { "pauses for" }
    closures.add(", and {verb} the closed season of {date_range(@calendar, season)}")
  }

  later = "{end_date(@calendar, slot.span)}, {weeks(slot.done() - task.drawn.end)} later"
  result = match task.kind {
    :land | :water => "It ends on {later}"
    :milestone => "It falls on {later}"
    :pinned => "It stays put, but can't be met before {@calendar.start_of(slot.ready)}"
  }

  "  - {task.name} {cause}{closures}. {result}."
}

fn Story.warn_of_added_weeks(self) -> List<Text> {
  (tasks, drawn_weeks) = (@chart.plan.tasks, @chart.calendar.week_count)
  at_risk =
    top_down(@chart).filter(at => tasks[at].kind == :water and @slots[at].span.end > drawn_weeks)
  if at_risk.is_empty() { return [] }

  names = at_risk.map(at => tasks[at].name).join(", ")
  advice = "Check for closed seasons after {@calendar.day_before(drawn_weeks)}."
  ["{advice} The chart had no weeks there, so they were taken as open for: {names}."]
}

// Where two or more tasks have a change, says what each would do to the finish without the others.
pub fn each_alone(chart: Chart) -> List<Text> {
  changed = top_down(chart).filter(at => chart.plan.tasks[at].change is not none)
  if changed.size < 2 { return [] }

  var plan = copy chart.plan, lines = List<Text>()
  for edit task in plan.tasks { task.change = none }
  unchanged = settled_finish(plan, plan.settle())
  for at in changed {
    task = chart.plan.tasks[at]
    plan.tasks[at].change = task.change
    finish = settled_finish(plan, plan.settle()) else panic("a changed task isn't pinned")
    plan.tasks[at].change = none
    lines.push(
      if finish == unchanged {
        "Alone, {task.name} wouldn't move the finish."
      } else {
        "Alone, {task.name} would move the finish to {chart.calendar.day(finish)}."
      }
    )
  }

  lines
}
