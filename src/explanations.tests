import ./plan { Inlet, Plan, Step, nearest_celsius }
import ./row { row_at }
import ./samples { box, mix_of, smallest_box, summer, winter }
import ./saturation { coldest }

test "an explanation says why water does or doesn't condense" {
  steps: List<Step> = [:mix(70), :cool(16.3), :cool(12), :heat(17), :heat(17), :mix(70)]
  chain = summer(steps)
  expect List.filled_by(8, position => explanation(chain, row_at(position))) == [
    "The chain starts with 0.563 kg/s of dry air. Enter types its values.",
    "Mix steps take 100 % of the return's 1.756 kg/s of dry air.",
    "No fog. By dry air mass, the return air added here is 69 % of the mix.",
    "Dry coil: the air doesn't go below its dew point of 16.26 °C.",
    "Wet coil: the air goes below its dew point of 16.26 °C, so water condenses.",
    "Heating leaves the moisture unchanged.",
    "Idle, since the air arrives at 17.0 °C.",
    "Earlier steps leave only 30 % of the return air for this one.",
  ]

  expect explanation(Chain.new(Plan { ..winter, steps: [:mix(100)] }), :step(0)).starts_with("Fog")
}

// The dew point is 20.003 °C.
test "a wet coil's explanation doesn't give its own target as the dew point" {
  outdoor = Inlet { celsius: 20.1, humidity: :relative(99.4), liters_a_second: 500 }
  chain = Chain.new(Plan { ..Plan.new(), outdoor, steps: [:cool(20)] })
  expect explanation(chain, :step(0)).contains("goes below its dew point of 20.01 °C")
}

test "a short mix's explanation doesn't give its own share as what's left" {
  chain = summer([:mix(70.1), :mix(30)])
  expect explanation(chain, :step(1)).contains("only 29.9 %")
}

// The number that follows these words, as a technician would read it.
fn figure_after(sentence: Str, words: Str) -> F64? {
  rest = try sentence.cut_text(words).1
  (try rest.words().first()).to_float()
}

test "a coil is wet just when it's set below the dew point that it shows" (base: Plan) {
  before = Chain.new(base)
  dew_point = before.supply.dew_point(before.curve)
  for tenths in -1..=1 {
    target = nearest_celsius(Amount.units(dew_point.floor_div(10_000) + tenths))
    chain = Chain.new(Plan { ..base, steps: base.steps + [:heat(60), :cool(target)] })
    sentence = explanation(chain, :step(chain.legs.size - 1))

    // The dew point may be off the curve, and a coil that's set to 60 °C is idle.
    if dew_point == coldest or target == 60 { continue }
    shown = figure_after(sentence, "dew point of") else panic("it shows no dew point")
    expect sentence.starts_with("Wet coil") == (plan.to_float(target) < shown)
    expect (shown - F64(dew_point) / 1e5).abs() < 0.01
  }
}

test "the shares of return air that are shown add up as they were typed" (
  base: Plan,
  first: Percent,
  second: Percent,
) {
  chain = Chain.new(Plan { ..base, steps: [:mix(first), :mix(second)] })
  has_air = base.return_air.liters_a_second > 0
  taken: Amount = if has_air { min(first + second, 100) } else { 0 }
  expect figure_after(explanation(chain, :return_air), "take") == plan.to_float(taken)

  left = figure_after(explanation(chain, :step(1)), "leave only")
  expect left == if has_air and first + second > 100 { plan.to_float(100 - first) } else { none }
}

test "an explanation doesn't give a little air as none" {
  (plan, row, words) = each(
    (smallest_box(99.9), Row.step(0), "and <0.1 L/s of return air"),
    (smallest_box(99.9), Row.return_air, "take <0.1 % of"),
    (mix_of(0.1, 0), Row.outdoor, "with <0.001 kg/s"),
    (mix_of(500, 0.1), Row.step(0), "is <1 % of the mix"),
    (Plan { ..Plan.new(), steps: [box(2018.5, 25), :mix(10)] }, Row.step(1), "leave only <0.1 %"),
  )

  expect explanation(Chain.new(plan), row).contains(words)
}

test "an amount of air reads as 0 just when there's none, however unequal the streams are" {
  first = each(box(each(10, 2018.5), each(1, 25, 99.9, 100)), :mix(0.1), :mix(100))
  base = mix_of(each(0.1, 200_000), each(0, 0.1, 1500, 200_000))
  chain = Chain.new(Plan { ..base, steps: [first, :mix(each(0, 0.1, 100))] })

  // Each figure's row, the words before it, and the dry air that it stands for.
  var amounts: List<(Row, Text, Int)> = [
    (:outdoor, "with", chain.outdoor.dry),
    (:outdoor, "draws", chain.outdoor.dry),
    (:return_air, "take", chain.legs.sum(leg => leg.added_dry())),
    (:return_air, "return's", chain.return_air.dry),
    (:step(0), "draws", chain.outdoor.dry),
  ]

  for index, leg in chain.legs {
    for words in ["outdoor air and", "added here is", "leave only"] {
      amounts.push((:step(index), words, leg.added_dry()))
    }
  }

  for (row, words, dry) in amounts {
    sentence = explanation(chain, row)
    if sentence.contains(words) { expect (figure_after(sentence, words) == 0.0) == (dry == 0) }
  }
}
