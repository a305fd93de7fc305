// A step's last column, its water and its explanation all give the same verdict.
import ./cells { cell }
import ./chain { Chain }
import ./explanations { explanation }
import ./plan { Inlet, Plan, Step }
import ./row { Row }
import ./samples { row_text, winter }

// The remark, the explanation's first words and the water, for the last step.
fn verdict(plan: Plan) -> (Text, Text, Text) {
  chain = Chain.new(plan)
  row = Row.step(plan.steps.size - 1)
  opening = explanation(chain, row).split_in(ascii_set(":.,")).first() else ""
  (cell(chain, row, :remark), opening, cell(chain, row, :condensed))
}

fn trickle(inlet: Inlet) -> Inlet { Inlet { ..inlet, liters_a_second: 0.1 } }

// The dew point is 21.83 °C, and a tenth of a degree here condenses about 0.01 g/h.
test "a coil is wet from its first drop" {
  faint = Plan { ..Plan.new(), outdoor: trickle(Plan.new().outdoor) }
  expect verdict(Plan { ..faint, steps: [:cool(21.9)] }) == ("dry", "Dry coil", "0.00")
  expect verdict(Plan { ..faint, steps: [:cool(21.8)] }) == ("wet", "Wet coil", "<0.01")
}

test "a mix is foggy from its first drop" {
  outdoor = trickle(Inlet { ..winter.outdoor, celsius: 20, humidity: :relative(100) })
  alike = Plan { ..winter, outdoor, return_air: outdoor, steps: [:mix(100)] }
  warmer = Plan { ..alike, return_air: Inlet { ..outdoor, celsius: 21 } }
  expect verdict(alike) == ("", "No fog", "0.00")
  expect verdict(warmer) == ("fog", "Fog", "<0.01")
}

test "water is frost only below 0 °C, and a coil that condenses none is never frosted" {
  expect verdict(Plan { ..Plan.new(), steps: [:cool(0)] }).0 == "wet"
  expect verdict(Plan { ..Plan.new(), steps: [:cool(-0.1)] }).0 == "frost"
  expect verdict(Plan { ..winter, steps: [:cool(-10.5)] }) == ("dry", "Dry coil", "0.00")
}

test "a mix that makes frost is explained as fog, with no word of the heat of freezing" {
  chain = Chain.new(Plan { ..winter, steps: [:mix(15)] })
  expect row_text(chain, :step(0), [:temperature, :moisture, :airflow, :condensed, :remark])
    == "-4.3|2.64|1155|2.89|frost"
  expect explanation(chain, :step(0))
    == "Fog: the mix is beyond saturation, so the excess condenses and warms it."
}

test "a mix that finds no return air left is short, and not foggy" {
  steps: List<Step> = [:mix(50), :mix(50), :cool(12), :mix(10)]
  expect verdict(Plan { ..Plan.new(), steps })
    == ("short", "Earlier steps leave only 0 % of the return air for this one", "0.00")
}

test "a mix that makes fog still says that it's short of return air" {
  chain = Chain.new(Plan { ..winter, steps: [:mix(70), :mix(70)] })
  expect cell(chain, :step(1), :remark) == "fog"
  expect explanation(chain, :step(1)).contains("only 30 %")
}

test "a step is said to condense just when it shows some water" (plan: Plan) {
  chain = Chain.new(plan)
  for index, leg in chain.legs {
    is_wet = leg.outcome.condensed > 0
    sentence = explanation(chain, :step(index))
    expect (cell(chain, :step(index), :remark) is "wet" | "fog" | "frost") == is_wet
    expect (sentence.starts_with("Wet coil") or sentence.starts_with("Fog")) == is_wet
    expect (cell(chain, :step(index), :condensed) != "0.00") == is_wet
  }
}
