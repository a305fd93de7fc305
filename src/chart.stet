// The humidity chart: temperature along the bottom, moisture up the right side, and the curves of
// relative humidity, with the chain drawn over them.
import extra/tui { Frame, Style }
import ./air { Air, State }
import ./chain { Chain, Leg }
import ./curve_labels { CurveLabel }
import ./plot { Dot, Pen, Plot, dots_across, dots_down }
import ./row { Row, inlet_count, row_at }
import ./saturation { Curve, Temperature, coldest, degree, hottest }

// In degrees Celsius, and grams of water for each kilogram of dry air.
data Point { celsius: F64, grams: F64 }

fn point_at(state: State) -> Point {
  Point { celsius: F64(state.temperature) / F64(degree), grams: F64(state.ratio) / 1e6 }
}

fn point_of(air: Air) -> Point { point_at(air.state()) }

// What the chart covers, in a Point's units. The moisture starts at 0.
data Window { left: Int, right: Int, top: Int }

// The last is more than saturated air holds at the highest temperature and altitude.
const tops = [10, 15, 20, 25, 30, 40, 50, 60, 80, 100, 150, 200, 300, 400]

// The window holds every state of the chain. It moves in jumps, so that most nudges leave it alone.
fn window_for(chain: Chain) -> Window {
  inlets = [point_at(chain.outdoor.state), point_at(chain.return_air.state)]
  var window = Window { left: 0, right: 30, top: tops[0] }
  for point in inlets + chain.legs.map(leg => point_of(leg.outcome.air)) {
    while F64(window.left) > point.celsius - 2.0 and window.left * degree > coldest {
      window.left -= 5
    }

    while F64(window.right) < point.celsius + 2.0 and window.right * degree < hottest {
      window.right += 5
    }

    top = tops.first_where(grams => F64(grams) >= point.grams * 1.05)
      else panic("no air is that moist")
    window.top = max(window.top, top)
  }

  window
}

type Chart { window: Window, plot: Plot }

// Room for the moisture axis and its longest label, "├400 g/kg".
const axis_width = 9

const faint = Style { dim: true }

// `dialog_sides` has each column at which a dialog starts or stops covering the chart.
pub fn draw(edit frame: Frame, chain: Chain, selected: Row, dialog_sides: [Int] = []) {
  if frame.columns < axis_width + 10 or frame.rows < 3 {
    return frame.put(0, 0, "No room for the chart", faint)
  }

  var chart = Chart {
    window: window_for(chain),
    plot: Plot.new(frame.columns - axis_width, frame.rows - 1),
  }

  lines = chart.humidity_lines(chain.curve)
  for line in lines { chart.plot.draw(line.dots, line.pen) }

  labels =
    lines.map(line => CurveLabel.new(line.percent, line.dots, line.pen.style, chart.plot.rows))
  for label in labels { label.reserve(edit chart.plot) }

  chart.draw_legs(chain, selected)
  chart.mark_states(chain, selected)

  // These come last, so that nothing can cover a part of one. Saturation has the first choice.
  for label in reverse labels { label.write(edit chart.plot, dialog_sides) }

  chart.plot.paint(edit frame)
  chart.draw_temperature_axis(edit frame)
  chart.draw_moisture_axis(edit frame)
}

fn Chart.dot(self, point: Point) -> Dot {
  across = (point.celsius - F64(@window.left)) / F64(@window.right - @window.left)
  down = 1.0 - point.grams / F64(@window.top)
  Dot {
    x: nearest(across * F64(@plot.columns * dots_across - 1)),
    y: nearest(down * F64(@plot.rows * dots_down - 1)),
  }
}

fn nearest(number: F64) -> Int {
  number.round().to_int() else panic("a chart's numbers are finite")
}

// A curve of relative humidity between two temperatures, as far as the top of the chart.
fn Chart.humidity_curve(
  self,
  curve: Curve,
  percent: Int,
  from: Temperature,
  to: Temperature,
) -> List<Dot> {
  stride = max((@window.right - @window.left) * degree / (@plot.columns * dots_across), 1)
  var dots = List<Dot>()
  for step in 0..=(to - from).ceil_div(stride) {
    temperature = min(from + step * stride, to)
    ratio = curve.ratio_at(temperature, F64(percent) / 100.0)
    dot = @dot(point_at(State { temperature, ratio }))
    dots.push(dot)
    if dot.y < 0 { break }
  }

  dots
}

// A curve of relative humidity, across the whole chart.
data HumidityLine { percent: Int, dots: List<Dot>, pen: Pen }

fn Chart.humidity_lines(self, curve: Curve) -> List<HumidityLine> {
  percents: List<Int> = if @plot.rows >= 18 { [20, 40, 60, 80, 100] } else { [25, 50, 75, 100] }
  percents.map(percent => HumidityLine {
    percent,
    dots: @humidity_curve(curve, percent, @window.left * degree, @window.right * degree),
    pen: if percent == 100 {
      Pen { layer: :boundary, style: Style { bold: true } }
    } else {
      Pen { layer: :guide, style: faint, spacing: 2 }
    },
  })
}

// The way that the air goes through a step.
fn Chart.path(self, curve: Curve, leg: Leg) -> List<Dot> {
  (entering, leaving) = (leg.entering, leg.outcome.air)
  var dots: List<Dot> = [@dot(point_of(entering))]
  if leg.added is some(added) {
    // With fog, this is beyond the curve, and the path turns back to it.
    dots.push(@dot(point_of(air.blend(entering, added))))
  } else if leg.outcome.condensed > 0 {
    dots.append(
      @humidity_curve(curve, 100, leaving.temperature, entering.dew_point(curve)).reversed()
    )
  }

  dots.push(@dot(point_of(leaving)))
  dots
}

fn Chart.draw_legs(edit self, chain: Chain, selected: Row) {
  for index, leg in chain.legs {
    is_selected = selected == :step(index)
    pen = Pen {
      layer: if is_selected { :selected_leg } else { :leg },
      style: Style { color: color_of(chain, :step(index)), bold: is_selected },
    }

    // The return air's half of a mixing line is dotted, since the chain doesn't go that way.
    if leg.added is some(added) {
      ends = [point_of(added), point_of(air.blend(leg.entering, added))]
      @plot.draw(ends.map(point => @dot(point)), Pen { ..pen, spacing: 2 })
    }

    @plot.draw(@path(chain.curve, leg), pen)
  }
}

// Puts a marker and a label at each row's air. Rows that land in one cell share them.
fn Chart.mark_states(edit self, chain: Chain, selected: Row) {
  var rows_by_cell = Map<(Int, Int), List<Row>>()
  for position in 0..chain.legs.size + inlet_count {
    row = row_at(position)
    rows_by_cell.get_or_insert(@dot(point_at(row.place_in(chain).state())).cell(), []).push(row)
  }

  for (column, line), rows in rows_by_cell {
    @plot.write(column, line, "●", Style { color: color_of(chain, rows[0]) })
  }

  // The selected row's label comes last, so that no other can cover it.
  for is_selected in [false, true] {
    for (column, line), rows in rows_by_cell {
      if rows.has(selected) != is_selected { continue }
      shown = if is_selected { selected } else { rows[0] }
      text = if rows.size > 3 { "{shown.tag()}…" } else { rows.map(Row.tag).join(",") }
      @plot.label(column, line, text, Style {
        color: color_of(chain, shown),
        bold: true,
        reverse: is_selected,
      })
    }
  }
}

// The table uses these too, so it serves as the chart's legend.
pub fn color_of(chain: Chain, row: Row) -> tui.Color {
  :step(index) = row else return :yellow
  match chain.legs[index].step {
    :heat(_) => :red
    :cool(_) => :cyan
    :mix(_) | :box(_) => :green
  }
}

// The smallest round interval that leaves a gap of this many cells between an axis's numbers.
fn tick_interval(span: Int, cells: Size, gap: Size) -> Int {
  [1, 2, 5, 10, 20, 25, 50, 100].first_where(interval => interval * cells >= gap * span) else span
}

// The numbers are set into the axis, which saves a row.
fn Chart.draw_temperature_axis(self, edit frame: Frame) {
  frame.put(0, @plot.rows, "{"─".repeat(@plot.columns)}┘", faint)
  interval = tick_interval(@window.right - @window.left, @plot.columns, gap: 7)
  for celsius in @window.left.ceil_div(interval) * interval..=@window.right by interval {
    (column, _) = @dot(Point { celsius: F64(celsius), grams: 0.0 }).cell()
    text = "{celsius}"
    frame.put(max(column - (text.size - 1) / 2, 0), @plot.rows, text, Style {})
  }

  frame.put(@plot.columns + 2, @plot.rows, "°C", Style {})
}

fn Chart.draw_moisture_axis(self, edit frame: Frame) {
  for row in 0..@plot.rows { frame.put(@plot.columns, row, "│", faint) }
  interval = tick_interval(@window.top, @plot.rows, gap: 2)
  for grams in 0..=@window.top by interval {
    (_, row) = @dot(Point { celsius: 0.0, grams: F64(grams) }).cell()
    unit = if grams + interval > @window.top { " g/kg" } else { "" }
    frame.put(@plot.columns, row, "├", faint)
    frame.put(@plot.columns + 1, row, "{grams}{unit}", Style {})
  }
}
