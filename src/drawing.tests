import ./chart as charts

const pier: [u8] = embed "../examples/pier.txt"

fn layout_of(chart: Chart) -> Layout {
  Layout { calendar: chart.calendar, bars: chart.bars, connectors: chart.connectors }
}

// Paints every row afresh, and expects the picture that was read.
fn expect_same_picture(document: Str) {
  chart = charts.read(document)
  layout = layout_of(chart)
  painter = Painter.new(chart, layout)
  for at, row in chart.rows {
    expect row.label + text_of(painter.paint(at)) == row.line.text
  }
}

test "rows are painted as they were typed" {
  expect_same_picture(pier.utf8_lossy())
  expect_same_picture("""
      Mar 2027
      1   8   15  22  29
    A ███┬─┐  ░░░░
    ─────│─│──────────────
    B ≈≈≈≈≈≈≈≈░░░░≈≈┐
    C    ├─│─►■■    │
    D    └─┴──────►◇│
    E         ░░░░◆─◄
    """)
  expect_same_picture("""
           Mar 2027
           1   8   15  22
    Salmon         ::::::::
    B         ╭>====╮
    A      ===┤     │
    C         ╰─────┴>=
    """)
}

test "a row that hasn't changed keeps its quirks" {
  lines: List<Text> = ["  Mar 2027 ", "  1  8  15", "A ## ## :   "]
  chart = charts.read(lines.join("\n"))
  expect draw(chart, layout_of(chart)) == lines
}
