import ./plan { Inlet, Plan, Step }
import ./samples { box, reheat, winter }

fn picture(plan: Plan, size: (Int, Int), selected: Row = :outdoor) -> Frame {
  var frame = Frame.new(size)
  draw(edit frame, Chain.new(plan), selected)
  frame
}

test "temperature runs along the bottom, and moisture up the side" {
  lines = picture(Plan.new(), (80, 12)).text().lines().map(line => "{line}")
  expect lines[11].replace("─", " ").words().list().join(" ") == "0 5 10 15 20 25 30 35 °C"
  expect lines[0].contains("saturation") and lines[0].ends_with("├20 g/kg")
  expect lines[10].ends_with("├0")
}

test "the window grows to hold the chain, but not past the curve's ends" {
  expect window_for(Chain.new(Plan.new())) == Window { left: 0, right: 35, top: 20 }
  steamy = Inlet { celsius: 60, humidity: :relative(100), liters_a_second: 1 }
  extreme = Plan { ..Plan.new(), altitude_meters: 5000, outdoor: steamy, steps: [:cool(-50)] }
  expect window_for(Chain.new(extreme)) == Window { left: -50, right: 60, top: 400 }
}

test "any chain can be drawn at any size" (plan: Plan, columns: u8, rows: u8) {
  _ = picture(plan, (Int(columns), Int(rows)))
}

// The path of the last step, with the chart that it's on.
fn last_path(plan: Plan) -> (List<Dot>, Chart, Chain) {
  chain = Chain.new(plan)
  chart = Chart { window: window_for(chain), plot: Plot.new(100, 30) }
  (chart.path(chain.curve, chain.legs[chain.legs.size - 1]), chart, chain)
}

test "a heater and a dry coil draw level legs" {
  (path, _, _) = last_path(Plan { ..Plan.new(), steps: [each(Step.heat(40), Step.cool(22))] })
  expect path.size == 2 and path[0].y == path[1].y and path[0].x != path[1].x
}

test "a wet coil goes level to the dew point, and then down the saturation curve" {
  (path, chart, _) = last_path(Plan { ..Plan.new(), steps: [:cool(10)] })
  expect path[1] == Dot { x: chart.dot(Point { celsius: 21.83, grams: 0.0 }).x, y: path[0].y }
  expect path.has(chart.dot(Point { celsius: 15.0, grams: 10.65 }))
  expect path.last() == chart.dot(Point { celsius: 10.0, grams: 7.63 })
}

test "a wet coil's leg is the same however little air there is" {
  usual = Plan { ..Plan.new(), steps: [:cool(10)] }
  faint = Plan { ..usual, outdoor: Inlet { ..usual.outdoor, liters_a_second: 0.1 } }
  expect last_path(faint).0 == last_path(usual).0
}

test "a foggy mix crosses the curve, and comes back to it warmer and drier" {
  (path, _, _) = last_path(Plan { ..winter, steps: [:mix(100)] })
  expect path.size == 3 and path[2].x > path[1].x and path[2].y > path[1].y
}

test "each kind of step has its color, and the selected one's label stands out" {
  frame = picture(reheat, (80, 14), :step(1))
  runs = frame.runs().join([])
  for color in [tui.Color.green, :cyan, :red] {
    expect runs.any(
      run => run.style.color == color and run.text.chars.any(letter => letter is '⠁'..='⣿')
    )
  }

  expect runs.filter(run => run.style.reverse).map(run => run.text) == ["2"]
  expect frame.text().count("●") == 5
}

test "a box is drawn as a mix of the same two streams is" {
  mixed = Plan { ..winter, steps: [:mix(100)] }
  expect picture(Plan { ..mixed, steps: [box(1000, 53.9)] }, (80, 14)).runs()
    == picture(mixed, (80, 14)).runs()
}

test "rows with the same air share a label" {
  expect picture(Plan { ..Plan.new(), steps: [:heat(0)] }, (80, 14)).text().contains("OA,1")
  idle = Plan { ..Plan.new(), steps: List.filled(9, Step.heat(0)) }
  expect picture(idle, (80, 14), :step(6)).text().contains("7…")
}
