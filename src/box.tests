// The mixing box as a technician reads it: the table's cells and the sentence under it.
import ./cells { cell }
import ./chain { Chain }
import ./explanations { explanation }
import ./plan { Amount, Inlet, Plan, Step }
import ./samples { box, inlet, row_text, summer }

fn chain_of(outdoor: Inlet, return_air: Inlet, steps: [Step]) -> Chain {
  Chain.new(Plan { altitude_meters: 0, outdoor, return_air, steps })
}

fn summary(chain: Chain, index: Size) -> Text {
  row_text(chain, :step(index), [:label, :temperature, :airflow, :remark])
}

test "a box delivers its airflow, and decides how much outdoor air comes in" {
  chain = summer([box(2000, 25), :cool(12)])
  expect summary(chain, 0) == " 1 Box 25% OA|26.0|2000|"
  expect cell(chain, :step(0), :moisture) == "11.10" and cell(chain, :outdoor, :airflow) == "514"
  expect explanation(chain, :step(0))
    == "No fog. It draws 514 L/s of outdoor air and 1486 L/s of return air."
  expect row_text(chain, :step(1), [:duty, :condensed]) == "-46.94|19.75"

  wider = summer([box(2000, 30), :cool(12)])
  expect cell(wider, :step(0), :airflow) == "2000" and cell(wider, :outdoor, :airflow) == "616"
  expect cell(wider, :step(1), :duty) == "-49.88"
}

test "a box that's short of return air takes more outdoor air" {
  chain = summer([box(2000, 25)], return_airflow: 1000)
  expect summary(chain, 0) == " 1 Box 49.1% OA|28.0|2000|short"
  expect explanation(chain, :step(0)).ends_with("It's short of the return air for 25 %.")
  expect summary(summer([box(2000, 25)], return_airflow: 0), 0) == " 1 Box 100% OA|32.0|2000|short"
}

test "a box that's set to 100 % is neither short nor idle" {
  chain = summer([box(2000, 100)], return_airflow: each(0, 1500))
  expect summary(chain, 0) == " 1 Box 100% OA|32.0|2000|"
  expect explanation(chain, :step(0)).ends_with("2000 L/s of outdoor air and 0 L/s of return air.")
}

test "a box that needs just the return air that there is isn't short" {
  celsius = Amount.units(each(200..240))
  outdoor = inlet(celsius, 50, 500)
  expect cell(chain_of(outdoor, inlet(celsius, 50, 1500), [box(2000, 25)]), :step(0), :remark) == ""
  expect row_text(chain_of(outdoor, inlet(celsius, 50, 1499.9), [box(2000, 25)]), :step(0), [
    :label,
    :remark,
  ]) == " 1 Box 25.1% OA|short"
}

test "the smallest box still shows some outdoor air" {
  expect explanation(summer([box(10, 1)]), :step(0)).contains("0.1 L/s of outdoor air and 9.9 L/s")
}

test "a mix after a box adds to the airflow, from what the box leaves" {
  expect summary(summer([box(2000, 50), :cool(12), :mix(20)]), 2) == " 3 Mix 20% RA|13.6|2181|"
  short = summer([box(2000, 50), :cool(12), :mix(50)])
  expect summary(short, 2) == " 3 Mix 50% RA|14.5|2400|short"
  expect explanation(short, :step(2)).contains("leave only 34.6 %")
}

fn aimed_at_13(outdoor: Inlet) -> Chain {
  chain_of(outdoor, inlet(22, 30, 2000), [box(2000, 20, target: 13)])
}

test "a box takes the share that meets its target" {
  chain = aimed_at_13(inlet(5, 80, 500))
  expect summary(chain, 0) == " 1 Box 53% OA|13.0|2000|"
  expect explanation(chain, :step(0)).contains("It draws 1030 L/s of outdoor air")
  expect explanation(chain, :step(0)).ends_with("It meets its target of 13.0 °C.")
}

test "a box that can't meet its target comes as near as it may, and says so" {
  (celsius, expected) = each(
    (180, " 1 Box 100% OA|18.0|2000|limit"),
    (300, " 1 Box 20% OA|23.6|2000|limit"),
    (220, " 1 Box 20% OA|22.0|2000|limit"),
  )

  chain = aimed_at_13(inlet(Amount.units(celsius), 50, 500))
  expect summary(chain, 0) == expected
  expect explanation(chain, :step(0)).ends_with("It misses its target of 13.0 °C.")
}

test "a miss of just 0.1 °C isn't remarked on" {
  expect summary(aimed_at_13(inlet(13.1, 50, 500)), 0) == " 1 Box 100% OA|13.1|2000|"
  expect summary(aimed_at_13(inlet(13.2, 50, 500)), 0) == " 1 Box 100% OA|13.2|2000|limit"
  expect summary(summer([box(2000, 20, target: 32.1)]), 0) == " 1 Box 100% OA|32.0|2000|"
  expect summary(summer([box(2000, 20, target: 32.2)]), 0) == " 1 Box 100% OA|32.0|2000|limit"
}

// With no moisture, 22.7 % gives 12.92 °C and 22.8 % gives 12.88 °C.
test "of two shares that are equally near, a box takes the lower" {
  chain = chain_of(inlet(-18, 0, 500), inlet(22, 0, 2000), [box(2000, 20, target: 12.9)])
  expect summary(chain, 0) == " 1 Box 22.7% OA|12.9|2000|"
}

test "a heater before a box works on just the outdoor air that the box draws" {
  chain = chain_of(inlet(-20, 80, 500), inlet(22, 30, 2000), [:heat(0), box(2000, 20, target: 13)])
  expect summary(chain, 1) == " 2 Box 41.1% OA|13.0|2000|"
  expect cell(chain, :outdoor, :airflow) == "724"
  expect explanation(chain, :step(1)).contains("724 L/s of outdoor air")
  expect row_text(chain, :step(0), [:airflow, :duty]) == "781|+20.32"
}

test "a box counts the warming by fog" {
  chain = chain_of(inlet(-10, 90, 500), inlet(28, 60, 3000), [box(3000, 20, target: 10)])
  expect summary(chain, 0) == " 1 Box 49.6% OA|10.0|3000|fog"
  expect row_text(chain, :step(0), [:humidity, :condensed]) == "100|3.47"
}

test "the last column has what matters most, and the explanation has it all" {
  (return_airflow, word) = each((10_000, "fog"), (2000, "frost"))
  returned = inlet(28, 70, Amount.units(return_airflow))
  chain = chain_of(inlet(-10, 90, 500), returned, [box(3000, 20, target: 30)])
  sentence = explanation(chain, :step(0))
  expect cell(chain, :step(0), :remark) == word and sentence.starts_with("Fog condenses.")
  expect sentence.contains("short of the return air for 20 %") and sentence.contains("misses")

  clear = summer([box(2000, 10, target: 26)], return_airflow: 1000)
  expect cell(clear, :step(0), :remark) == "short"
  expect explanation(clear, :step(0)).ends_with("for 24.8 %. It misses its target of 26.0 °C.")
}

// With both inlets alike, each box here takes just what the mixes before the coil don't.
test "a box that uses up the return air leaves nothing to fog the air from a wet coil" {
  celsius = Amount.units(each(200..240))
  first: List<Step> = each([box(2000, 25)], [box(1000, 25), :mix(50)])
  steps = first + [:cool(5), :mix(10)]
  chain = chain_of(inlet(celsius, 50, 500), inlet(celsius, 50, 1500), steps)
  expect cell(chain, :step(steps.size - 3), :remark) == ""
  expect row_text(chain, :step(steps.size - 1), [:condensed, :remark]) == "0.00|short"
}

// The box leaves 34.596 %.
test "a mix that a box leaves short doesn't give its own share as what's left" {
  expect explanation(summer([box(2000, 50), :mix(34.6)]), :step(1)).contains("leave only 34.5 %")
  expect cell(summer([box(2000, 50), :mix(34.5)]), :step(1), :remark) == ""
}

test "the inlets' explanations count what the box takes" {
  expect explanation(summer([box(2000, 50)]), :return_air)
    == "The box and any mixes take 65.4 % of the return's 1.756 kg/s of dry air."
  expect explanation(summer([box(2000, 50), :mix(20)]), :return_air).contains("take 85.4 %")
  expect explanation(summer([box(2000, 50)]), :outdoor)
    == "The box draws 1.148 kg/s of dry air, in place of the typed airflow."
}
