import ./plan { Amount, Celsius, Inlet, Plan, Step }
import ./row { row_at }
import ./samples { box, mix_of, reheat, row_text, smallest_box, winter }

fn remarks(base: Plan, steps: [Step]) -> List<Text> {
  chain = Chain.new(Plan { ..base, steps })
  chain.legs.map(leg => remark(chain, leg))
}

test "each row gives the air, the energy and the water" {
  chain = Chain.new(reheat)
  expect row_text(chain, :outdoor) == "OA Outdoor air|32.0|55|16.49|21.8|74.4|500|||"
  expect row_text(chain, :return_air) == "RA Return air|24.0|50|9.30|12.9|47.8|1500|||"
  expect row_text(chain, :step(0)) == " 1 Mix 100% RA|26.0|53|11.05|15.6|54.3|2000|0.00|0.00|"
  expect row_text(chain, :step(1))
    == " 2 Cool to 12.0|12.0|100|8.73|12.0|34.1|1900|-46.52|19.33|wet"
  expect row_text(chain, :step(2)) == " 3 Heat to 17.0|17.0|72|8.73|12.0|39.2|1933|+11.85|0.00|"
}

test "return air that's dry and doesn't flow still has a row" {
  still = Inlet { celsius: 20, humidity: :relative(0), liters_a_second: 0 }
  chain = Chain.new(Plan { ..Plan.new(), return_air: still })
  expect row_text(chain, :return_air) == "RA Return air|20.0|0|0.00|≤-50|20.1|0|||"
}

test "every dew point is shown as it was typed, and its moisture is the same at any temperature" {
  altitude_meters: Amount = each(-500, 5000)
  for tenths in -500..=600 {
    typed = Amount.units(tenths)
    saturated = Inlet { celsius: typed, humidity: :dew_point(typed), liters_a_second: 0.1 }
    hot = Inlet { ..saturated, celsius: 60, liters_a_second: 0 }
    chain = Chain.new(Plan { altitude_meters, outdoor: saturated, return_air: hot, steps: [] })
    expect cell(chain, :outdoor, :dew_point) == "{typed}"
    expect cell(chain, :return_air, :dew_point) == "{typed}"
    expect chain.outdoor.state.ratio == chain.return_air.state.ratio
  }
}

test "only a typed dew point is shown as -50.0" {
  relative = Inlet { celsius: -50, humidity: :relative(100), liters_a_second: 500 }
  typed = Inlet { ..relative, humidity: :dew_point(-50) }
  (outdoor, return_air, shown) =
    each((typed, relative, "-50.0 ≤-50"), (relative, typed, "≤-50 -50.0"))
  chain = Chain.new(Plan { ..Plan.new(), outdoor, return_air })
  expect "{cell(chain, :outdoor, :dew_point)} {cell(chain, :return_air, :dew_point)}" == shown
}

test "a coil at the inlets' dew point is dry, and one a tenth below it is wet" {
  typed: Celsius = each(-49.9, -7.5, 0, 18)
  inlet = Inlet { celsius: 30, humidity: :dew_point(typed), liters_a_second: 2000 }
  plan = Plan { ..Plan.new(), outdoor: inlet, return_air: Inlet { ..inlet, celsius: 22 } }
  first = each(Step.mix(50), box(2000, 25))
  expect remarks(plan, [first, :cool(typed), :cool(typed - 0.1)])
    == ["", "dry", if typed > 0 { "wet" } else { "frost" }]
}

test "a remark says what became of each step" {
  expect remarks(Plan.new(), [:heat(32), :cool(32), :cool(25), :cool(15), :cool(-1)])
    == ["idle", "idle", "dry", "wet", "frost"]
  expect remarks(Plan.new(), [:mix(0), :mix(60), :mix(40), :mix(1)]) == ["idle", "", "", "short"]
  expect remarks(winter, [:mix(100)]) == ["fog"]
  expect remarks(winter, [:mix(15)]) == ["frost"]
  expect remarks(winter, [:heat(15), :mix(100)]) == ["", ""]
}

test "every number fits its column" (plan: Plan) {
  chain = Chain.new(plan)
  for position in 0..plan.steps.size + 2 {
    for column in Column.all {
      expect cell(chain, row_at(position), column).char_count() <= column.width
    }
  }
}

fn airflows(plan: Plan) -> List<Text> {
  chain = Chain.new(plan)
  List.filled_by(plan.steps.size + 2, position => cell(chain, row_at(position), :airflow))
}

test "an airflow below 10 L/s is shown to a tenth" {
  expect airflows(mix_of(0.1, 9.4)) == ["0.1", "9.4", "9.5"]
  expect airflows(mix_of(0.1, 0)) == ["0.1", "0", "0.1"]
  expect airflows(mix_of(3, 9.9)) == ["3", "9.9", "13"]
  expect airflows(smallest_box(1)) == ["0.1", "1500", "10"]
}

test "an airflow that shrinks to less than half a tenth is still some" {
  outdoor = Inlet { celsius: 60, humidity: :relative(100), liters_a_second: 0.1 }
  expect airflows(Plan { ..Plan.new(), altitude_meters: 5000, outdoor, steps: [:cool(-50)] })
    == ["0.1", "1500", "<0.1"]
}
