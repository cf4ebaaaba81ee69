// What each command does to a document. Nothing here reads or writes a file.
import ./chart as charts { Chart }
import ./requests { Request }
import ./redraw
import ./report
import ./schedule { Slot, Task }

pub data Outcome { document: Text, report: List<Text>, misses_pin: Bool }

// The report names each pin that's missed, and `misses_pin` says whether there are any.
spec fn tells_of_pins(outcome: Outcome, tasks: [Task], slots: [Slot]) -> Bool {
  outcome.misses_pin == report.misses_a_pin(tasks, slots)
    and report.reports_missed_pins(outcome.report, tasks, slots)
}

pub fn list_dates(document: Str) -> Outcome {
  claim if charts.read(document) returns chart {
    succeeds and tells_of_pins(result, chart.plan.tasks, chart.plan.settle())
  }

  chart = charts.read(document)
  slots = chart.plan.settle()
  misses_pin = has_missed_pin(chart.plan.tasks, slots)
  Outcome { document, report: report.dates(chart, slots), misses_pin }
}

pub fn reschedule(document: Str, request: Request) -> Outcome {
  claim if succeeds {
    drawn = charts.read(document)
    week = requests.week_of(drawn.calendar, request)
    changed = Chart { ..drawn, plan: requests.apply(drawn, request, week) }
    (tasks, settled) = (changed.plan.tasks, changed.plan.settle())
    tells_of_pins(result, tasks, settled)
      and report.tells_chain(result.report, tasks, report.finish_chain(changed, settled))
      and redraw.shows_schedule(charts.read(result.document).plan, changed.plan, settled)
      and every at, slot in settled { requests.keeps_past(changed, at, slot.span, week) }
  }

  claim if succeeds {
    (drawn, shown) = (charts.read(document).plan.tasks, charts.read(result.document).plan.tasks)
    requests.shows_advance(shown, drawn, request) and requests.keeps_bookings(shown, drawn, request)
  }

  var chart = charts.read(document)
  this_week = requests.week_of(chart.calendar, request)
  chart.plan = requests.apply(chart, request, this_week)
  slots = chart.plan.settle()
  requests.check_past(chart, slots, this_week)

  // The report gives the day by which a missed pin could be met, which may be off the chart.
  for slot in slots { chart.calendar.check_day(7 * slot.ready) }

  requests.check_advances(chart, slots)

  redrawn = redraw.redraw(chart, slots)
  changes = report.changes(chart, redrawn.calendar, slots)
  alone = report.each_alone(chart)
  spec links = report.finish_chain(chart, slots)
  proof report.chain_is_still_told(redrawn.lines + [""], changes, alone, chart.plan.tasks, links)
  Outcome {
    document: redrawn.document,
    report: redrawn.lines + [""] + changes + alone,
    misses_pin: has_missed_pin(chart.plan.tasks, slots),
  }
}

fn has_missed_pin(tasks: [Task], slots: [Slot]) -> Bool {
  claim result == report.misses_a_pin(tasks, slots)

  missed = schedule.missed_pins(tasks, slots)
  not missed.is_empty()
}
