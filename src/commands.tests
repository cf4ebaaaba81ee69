import random

// Both charts are crowded, so that a slip of the hand often lands on something.
const typed = """
       Mar 2027       Apr
  Week 1  8  15 22 29 5  12 19
  --------------------------------
  A    ##+-+ ::::::
  B    ##|#|#::::::
  C      +-|>~~~:::~~~+
  D        +>*+::::   |
  E           +-->@-+-<
  F          :::::: +---->== =
  """

const boxed = """
    Mar 2027            Apr
    1   8   15  22  29  5   12
  A ███┬┐   ░░░░
  B ▓▓▓▓▓▓▓┐░░░░
  C    └│──┴▶≈≈≈≈≈≈┐
  D     └▶◇─╮░░░   │
  E         ╰▶████─┤
  F       ◆─┬──────◀
  G         ╰──────┴▶◆
  """

// Retypes a few characters, or shifts the end of a line.
fn mistyped(document: Str, seed: u32) -> Text {
  var rng = random.new(seed), lines = document.lines().map(line => line.char_list())
  keys = "    ##~~::--||++><*@=1█≈░─│┐┘└├▶◀◇◆桟\u{301}".char_list()
  for _ in 0..1 + rng.below(3) {
    edit line = lines[rng.below(lines.size)]
    (at, key) = (rng.below(line.size), keys[rng.below(keys.size)])
    match rng.below(4) {
      0 => line.insert(at, key)
      1 => _ = line.remove(at)
      else => line[at] = key
    }
  }

  lines.map(line => line.map(glyph => "{glyph}").join("")).join("\n")
}

test "the charts that get mistyped start out readable" {
  expect list_dates(each(typed, boxed)) succeeds
}

test "a mistyped chart is refused, or else redrawn so that it needs no more" (
  seed: u32,
  weeks: u8,
) {
  for variant in 0..20 {
    document = mistyped(if variant % 2 == 0 { typed } else { boxed }, seed +% u32(variant))
    chart = charts.read(document) catch _ { continue }
    _ = list_dates(document)
    for task in chart.plan.tasks.filter(task => task.kind != :pinned) {
      delayed = reschedule(document, ReportedDelay { task: task.name, weeks: 1 + weeks % 5 })
      again = reschedule(delayed.document, none)
      expect again.document == delayed.document and again.misses_pin == delayed.misses_pin
      expect delayed.report.join("\n").contains("MISSED") == delayed.misses_pin
    }
  }
}
