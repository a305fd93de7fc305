import ./plan { Inlet, Plan }

fn picture(plan: Plan, size: (Int, Int), selected: Row = :outdoor) -> Frame {
  var frame = Frame.new(size)
  draw(edit frame, Chain.new(plan), selected)
  frame
}

test "temperature runs along the bottom, and moisture up the side" {
  lines = picture(Plan.new(), (80, 12)).text().lines().map(line => "{line}")
  expect lines[11].replace("─", " ").words().list().join(" ") == "0 5 10 15 20 25 30 35 °C"
  expect lines[0].contains("saturation") and lines[0].ends_with("├20 g/kg")
  expect lines[10].ends_with("├0")
}

test "the window grows to hold the chain, but not past the curve's ends" {
  expect window_for(Chain.new(Plan.new())) == Window { left: 0, right: 35, top: 20 }
  steamy = Inlet { celsius: 60, relative_humidity: 100, liters_a_second: 1 }
  extreme = Plan { ..Plan.new(), altitude_meters: 5000, outdoor: steamy, steps: [:cool(-50)] }
  expect window_for(Chain.new(extreme)) == Window { left: -50, right: 60, top: 400 }
}

test "any chain can be drawn at any size" (plan: Plan, columns: u8, rows: u8) {
  _ = picture(plan, (Int(columns), Int(rows)))
}
