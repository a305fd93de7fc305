import ./plan { Amount, Inlet, Plan, Step, nearest_celsius }
import ./row { row_at }
import ./samples { box, cells, reheat, summer, winter }

fn remarks(base: Plan, steps: [Step]) -> List<Text> {
  chain = Chain.new(Plan { ..base, steps })
  chain.legs.map(leg => remark(chain, leg))
}

test "each row gives the air, the energy and the water" {
  chain = Chain.new(reheat)
  expect cells(chain, :outdoor) == "OA Outdoor air|32.0|55|16.49|21.8|74.4|500|||"
  expect cells(chain, :return_air) == "RA Return air|24.0|50|9.30|12.9|47.8|1500|||"
  expect cells(chain, :step(0)) == " 1 Mix 100% RA|26.0|53|11.05|15.6|54.3|2000|0.00|0.00|"
  expect cells(chain, :step(1)) == " 2 Cool to 12.0|12.0|100|8.73|12.0|34.1|1900|-46.52|19.33|wet"
  expect cells(chain, :step(2)) == " 3 Heat to 17.0|17.0|72|8.73|12.0|39.2|1933|+11.85|0.00|"
}

test "return air that's dry and doesn't flow still has a row" {
  still = Inlet { celsius: 20, humidity: :relative(0), liters_a_second: 0 }
  chain = Chain.new(Plan { ..Plan.new(), return_air: still })
  expect cells(chain, :return_air) == "RA Return air|20.0|0|0.00|≤-50|20.1|0|||"
}

test "every dew point is shown as it was typed, and its moisture is the same at any temperature" {
  altitude_meters: Amount = each(-500, 5000)
  for tenths in -500..=600 {
    typed = Amount.units(tenths)
    saturated = Inlet { celsius: typed, humidity: :dew_point(typed), liters_a_second: 0.1 }
    hot = Inlet { ..saturated, celsius: 60, liters_a_second: 0 }
    chain = Chain.new(Plan { altitude_meters, outdoor: saturated, return_air: hot, steps: [] })
    expect cell(chain, :outdoor, :dew_point) == "{typed}"
    expect cell(chain, :return_air, :dew_point) == "{typed}"
    expect chain.outdoor.ratio() == chain.return_air.ratio
  }
}

test "only a typed dew point is shown as -50.0" {
  relative = Inlet { celsius: -50, humidity: :relative(100), liters_a_second: 500 }
  typed = Inlet { ..relative, humidity: :dew_point(-50) }
  (outdoor, return_air, shown) =
    each((typed, relative, "-50.0 ≤-50"), (relative, typed, "≤-50 -50.0"))
  chain = Chain.new(Plan { ..Plan.new(), outdoor, return_air })
  expect "{cell(chain, :outdoor, :dew_point)} {cell(chain, :return_air, :dew_point)}" == shown
}

test "a coil at the inlets' dew point is dry, and one a tenth below it is wet" {
  typed: Celsius = each(-49.9, -7.5, 0, 18)
  inlet = Inlet { celsius: 30, humidity: :dew_point(typed), liters_a_second: 2000 }
  plan = Plan { ..Plan.new(), outdoor: inlet, return_air: Inlet { ..inlet, celsius: 22 } }
  first = each(Step.mix(50), box(2000, 25))
  expect remarks(plan, [first, :cool(typed), :cool(typed - 0.1)])
    == ["", "dry", if typed > 0 { "wet" } else { "frost" }]
}

test "a remark says what became of each step" {
  expect remarks(Plan.new(), [:heat(32), :cool(32), :cool(25), :cool(15), :cool(-1)])
    == ["idle", "idle", "dry", "wet", "frost"]
  expect remarks(Plan.new(), [:mix(0), :mix(60), :mix(40), :mix(1)]) == ["idle", "", "", "short"]
  expect remarks(winter, [:mix(100)]) == ["fog"]
  expect remarks(winter, [:mix(15)]) == ["frost"]
  expect remarks(winter, [:heat(15), :mix(100)]) == ["", ""]
}

test "every number fits its column" (plan: Plan) {
  chain = Chain.new(plan)
  for position in 0..plan.steps.size + 2 {
    for column in Column.all {
      expect cell(chain, row_at(position), column).char_count() <= column.width
    }
  }
}

test "an explanation says why water does or doesn't condense" {
  steps: List<Step> = [:mix(70), :cool(16.3), :cool(12), :heat(17), :heat(17), :mix(70)]
  chain = summer(steps)
  expect List.filled_by(8, position => explanation(chain, row_at(position))) == [
    "The chain starts with 0.563 kg/s of dry air. Enter types its values.",
    "Mix steps take 100 % of the return's 1.756 kg/s of dry air.",
    "No fog. By dry air mass, the return air added here is 69 % of the mix.",
    "Dry coil: the air doesn't go below its dew point of 16.26 °C.",
    "Wet coil: the air goes below its dew point of 16.26 °C, so water condenses.",
    "Heating leaves the moisture unchanged.",
    "Idle, since the air arrives at 17.0 °C.",
    "Earlier steps leave only 30 % of the return air for this one.",
  ]

  expect explanation(Chain.new(Plan { ..winter, steps: [:mix(100)] }), :step(0)).starts_with("Fog")
}

// The remark, the explanation's first words and the water, for the last step.
fn verdict(plan: Plan) -> (Text, Text, Text) {
  chain = Chain.new(plan)
  row = Row.step(plan.steps.size - 1)
  opening = explanation(chain, row).split_in(ascii_set(":.,")).first() else ""
  (cell(chain, row, :remark), opening, cell(chain, row, :condensed))
}

fn trickle(inlet: Inlet) -> Inlet { Inlet { ..inlet, liters_a_second: 0.1 } }

// The dew point is 21.83 °C, and a tenth of a degree here condenses about 0.01 g/h.
test "a coil is wet from its first drop" {
  faint = Plan { ..Plan.new(), outdoor: trickle(Plan.new().outdoor) }
  expect verdict(Plan { ..faint, steps: [:cool(21.9)] }) == ("dry", "Dry coil", "0.00")
  expect verdict(Plan { ..faint, steps: [:cool(21.8)] }) == ("wet", "Wet coil", "<0.01")
}

test "a mix is foggy from its first drop" {
  outdoor = trickle(Inlet { ..winter.outdoor, celsius: 20, humidity: :relative(100) })
  alike = Plan { ..winter, outdoor, return_air: outdoor, steps: [:mix(100)] }
  warmer = Plan { ..alike, return_air: Inlet { ..outdoor, celsius: 21 } }
  expect verdict(alike) == ("", "No fog", "0.00")
  expect verdict(warmer) == ("fog", "Fog", "<0.01")
}

test "water is frost only below 0 °C, and a coil that condenses none is never frosted" {
  expect verdict(Plan { ..Plan.new(), steps: [:cool(0)] }).0 == "wet"
  expect verdict(Plan { ..Plan.new(), steps: [:cool(-0.1)] }).0 == "frost"
  expect verdict(Plan { ..winter, steps: [:cool(-10.5)] }) == ("dry", "Dry coil", "0.00")
}

test "a mix that makes frost is explained as fog, with no word of the heat of freezing" {
  chain = Chain.new(Plan { ..winter, steps: [:mix(15)] })
  expect cells(chain, :step(0), [:temperature, :moisture, :airflow, :condensed, :remark])
    == "-4.3|2.64|1155|2.89|frost"
  expect explanation(chain, :step(0))
    == "Fog: the mix is beyond saturation, so the excess condenses and warms it."
}

test "a mix that finds no return air left is short, and not foggy" {
  steps: List<Step> = [:mix(50), :mix(50), :cool(12), :mix(10)]
  expect verdict(Plan { ..Plan.new(), steps })
    == ("short", "Earlier steps leave only 0 % of the return air for this one", "0.00")
}

test "a mix that makes fog still says that it's short of return air" {
  chain = Chain.new(Plan { ..winter, steps: [:mix(70), :mix(70)] })
  expect cell(chain, :step(1), :remark) == "fog"
  expect explanation(chain, :step(1)).contains("only 30 %")
}

// The dew point is 20.003 °C.
test "a wet coil's explanation doesn't give its own target as the dew point" {
  outdoor = Inlet { celsius: 20.1, humidity: :relative(99.4), liters_a_second: 500 }
  chain = Chain.new(Plan { ..Plan.new(), outdoor, steps: [:cool(20)] })
  expect explanation(chain, :step(0)).contains("goes below its dew point of 20.01 °C")
}

test "a short mix's explanation doesn't give its own share as what's left" {
  chain = summer([:mix(70.1), :mix(30)])
  expect explanation(chain, :step(1)).contains("only 29.9 %")
}

test "a step is said to condense just when it shows some water" (plan: Plan) {
  chain = Chain.new(plan)
  for index, leg in chain.legs {
    is_wet = leg.outcome.condensed > 0
    sentence = explanation(chain, :step(index))
    expect (cell(chain, :step(index), :remark) is "wet" | "fog" | "frost") == is_wet
    expect (sentence.starts_with("Wet coil") or sentence.starts_with("Fog")) == is_wet
    expect (cell(chain, :step(index), :condensed) != "0.00") == is_wet
  }
}

// The number that follows these words, as a technician would read it.
fn figure_after(sentence: Str, words: Str) -> F64? {
  rest = try sentence.cut_text(words).1
  (try rest.words().first()).to_float()
}

test "a coil is wet just when it's set below the dew point that it shows" (base: Plan) {
  before = Chain.new(base)
  dew_point = before.supply.dew_point(before.curve)
  for tenths in -1..=1 {
    target = nearest_celsius(Amount.units(dew_point.floor_div(10_000) + tenths))
    chain = Chain.new(Plan { ..base, steps: base.steps + [:heat(60), :cool(target)] })
    sentence = explanation(chain, :step(chain.legs.size - 1))

    // The dew point may be off the curve, and a coil that's set to 60 °C is idle.
    if dew_point == coldest or target == 60 { continue }
    shown = figure_after(sentence, "dew point of") else panic("it shows no dew point")
    expect sentence.starts_with("Wet coil") == (plan.to_float(target) < shown)
    expect (shown - F64(dew_point) / 1e5).abs() < 0.01
  }
}

test "the shares of return air that are shown add up as they were typed" (
  base: Plan,
  first: Percent,
  second: Percent,
) {
  chain = Chain.new(Plan { ..base, steps: [:mix(first), :mix(second)] })
  has_air = base.return_air.liters_a_second > 0
  taken: Amount = if has_air { min(first + second, 100) } else { 0 }
  expect figure_after(explanation(chain, :return_air), "take") == plan.to_float(taken)

  left = figure_after(explanation(chain, :step(1)), "leave only")
  expect left == if has_air and first + second > 100 { plan.to_float(100 - first) } else { none }
}

fn airflows(plan: Plan) -> List<Text> {
  chain = Chain.new(plan)
  List.filled_by(plan.steps.size + 2, position => cell(chain, row_at(position), :airflow))
}

fn mix_of(outdoor: Amount, return_air: Amount) -> Plan {
  Plan {
    altitude_meters: 0,
    outdoor: Inlet { ..Plan.new().outdoor, liters_a_second: outdoor },
    return_air: Inlet { ..Plan.new().return_air, liters_a_second: return_air },
    steps: [:mix(100)],
  }
}

fn smallest_box(outdoor_percent: Amount) -> Plan {
  Plan { ..Plan.new(), steps: [box(10, outdoor_percent)] }
}

test "an airflow below 10 L/s is shown to a tenth" {
  expect airflows(mix_of(0.1, 9.4)) == ["0.1", "9.4", "9.5"]
  expect airflows(mix_of(0.1, 0)) == ["0.1", "0", "0.1"]
  expect airflows(mix_of(3, 9.9)) == ["3", "9.9", "13"]
  expect airflows(smallest_box(1)) == ["0.1", "1500", "10"]
}

test "an airflow that shrinks to less than half a tenth is still some" {
  outdoor = Inlet { celsius: 60, humidity: :relative(100), liters_a_second: 0.1 }
  expect airflows(Plan { ..Plan.new(), altitude_meters: 5000, outdoor, steps: [:cool(-50)] })
    == ["0.1", "1500", "<0.1"]
}

test "an explanation doesn't give a little air as none" {
  (plan, row, words) = each(
    (smallest_box(99.9), Row.step(0), "and <0.1 L/s of return air"),
    (smallest_box(99.9), Row.return_air, "take <0.1 % of"),
    (mix_of(0.1, 0), Row.outdoor, "with <0.001 kg/s"),
    (mix_of(500, 0.1), Row.step(0), "is <1 % of the mix"),
    (Plan { ..Plan.new(), steps: [box(2018.5, 25), :mix(10)] }, Row.step(1), "leave only <0.1 %"),
  )

  expect explanation(Chain.new(plan), row).contains(words)
}

test "an amount of air reads as 0 just when there's none, however unequal the streams are" {
  first = each(box(each(10, 2018.5), each(1, 25, 99.9, 100)), :mix(0.1), :mix(100))
  base = mix_of(each(0.1, 200_000), each(0, 0.1, 1500, 200_000))
  chain = Chain.new(Plan { ..base, steps: [first, :mix(each(0, 0.1, 100))] })

  // Each figure's row, the words before it, and the dry air that it stands for.
  var amounts: List<(Row, Text, Int)> = [
    (:outdoor, "with", chain.outdoor.dry),
    (:outdoor, "draws", chain.outdoor.dry),
    (:return_air, "take", chain.legs.sum(leg => leg.added_dry())),
    (:return_air, "return's", chain.return_air.dry),
    (:step(0), "draws", chain.outdoor.dry),
  ]

  for index, leg in chain.legs {
    for words in ["outdoor air and", "added here is", "leave only"] {
      amounts.push((:step(index), words, leg.added_dry()))
    }
  }

  for (row, words, dry) in amounts {
    sentence = explanation(chain, row)
    if sentence.contains(words) { expect (figure_after(sentence, words) == 0.0) == (dry == 0) }
  }
}
