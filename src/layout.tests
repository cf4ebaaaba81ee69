// Draws generated schedules loosely, then delays them again and again, so that their lines are
// squeezed together. Each picture has to keep the tasks and dependencies that were generated.
import random
import ./chart as charts
import ./pictures { Picture, Small, draw_loosely, small, weeks_of }
import ./redraw

fn expect_same_work(chart: Chart, picture: Picture, waits: Set<(Text, Text)>) {
  tasks = chart.plan.tasks
  expect tasks.size == picture.sketches.size
  expect Set.of(tasks.flat_map(task => task.waits_for.map(at => (task.name, tasks[at].name))))
    == waits
  for at, sketch in picture.sketches {
    task = tasks.first_where(task => task.name == "T{at}") else panic("a task was lost")
    expect task.kind == sketch.kind and task.working_weeks == weeks_of(sketch)
    if task.kind == :pinned { expect task.drawn.start == 4 * at + 1 }
  }
}

fn expect_delays_redraw(picture: Picture, delays: [(Small, Small)]) {
  drawn = draw_loosely(picture)
  var document = drawn.document
  for (task, fives) in delays {
    var chart = charts.read(document)
    chart.plan.tasks[task % chart.plan.tasks.size].change = :postponed(5 * fives + task % 3)
    slots = chart.plan.settle()
    document = redraw.redraw(chart, slots).document

    again = charts.read(document)
    expect_same_work(again, picture, drawn.waits)
    expect again.plan.tasks.map(each_task => each_task.drawn) == slots.map(slot => slot.span)
    expect redraw.redraw(again, again.plan.settle()).document == document
  }
}

test "a chart keeps its meaning through any delays" (
  picture: Picture,
  delays: List<(Small, Small)>,
) {
  expect_delays_redraw(picture, [(Small(0), Small(7))] + delays.first_items(4))
}

test "a crowded chart keeps its meaning" (seed: u32) {
  var rng = random.new(seed)
  picture = pictures.crowded(edit rng)
  expect_delays_redraw(picture, [(0, 7), (small(edit rng), small(edit rng)), (0, small(edit rng))])
}
