const guide = Pen { layer: :guide, style: Style {} }
const leg = Pen { layer: :leg, style: Style {} }

fn Plot.lines(self) -> List<Text> {
  var frame = Frame.new((@columns, @rows))
  @paint(edit frame)
  frame.text().lines().map(line => "{line.trim_end()}")
}

fn level(y: Int) -> List<Dot> { [Dot { x: -9, y }, Dot { x: 99, y }] }

test "a line has a dot for each step, and is cut off at the edges" {
  var plot = Plot.new(2, 1)
  plot.draw([Dot { x: -2, y: -2 }, Dot { x: 9, y: 9 }], leg)
  expect plot.lines() == ["⠑⢄"]
}

test "a pen can skip dots" {
  var plot = Plot.new(2, 1)
  plot.draw([Dot { x: 0, y: 0 }, Dot { x: 3, y: 0 }], Pen { ..leg, spacing: 2 })
  expect plot.lines() == ["⠁⠁"]
}

test "lines of one layer share a cell, and hide a lower layer whenever it's drawn" {
  var plot = Plot.new(1, 1)
  plot.draw(level(1), guide)
  plot.draw(level(0), leg)
  plot.draw(level(3), leg)
  plot.draw(level(2), guide)
  expect plot.lines() == ["⣉"]
}

test "a label keeps off lines, edges and other labels" {
  var plot = Plot.new(3, 3)
  plot.draw(level(4), leg)
  plot.label(2, 1, "1", Style {})
  plot.label(2, 1, "2", Style {})
  expect plot.lines() == ["  2", "⠉⠉⠉", "  1"]
}

test "a reserved place isn't painted, and a label keeps from touching its digits" {
  (reserved, shown) = each(("5", " 1"), ("%", "   1"))
  var plot = Plot.new(5, 1)
  plot.reserve(4, 0, reserved)
  plot.label(2, 0, "1", Style {})
  expect plot.lines() == [shown]
}

test "there's room beside a marker or on a reserved place, but not beside a word" {
  var plot = Plot.new(5, 1)
  plot.write(0, 0, "●", Style {})
  plot.reserve(1, 0, "25")
  plot.write(4, 0, "A", Style {})
  expect plot.has_room(1, 0, 2) and not plot.has_room(2, 0, 2)
}
