// The mixing box as a technician reads it: the table's cells and the sentence under it.
import ./app { Row }
import ./chain { Chain }
import ./plan { Amount, Inlet, MixingBox, Plan, Step }
import ./report { Column, cell, explanation }

fn inlet(celsius: Amount, relative_humidity: Amount, liters_a_second: Amount) -> Inlet {
  Inlet { celsius, relative_humidity, liters_a_second }
}

fn box(liters_a_second: Amount, outdoor_percent: Amount) -> Step {
  :box(MixingBox { liters_a_second, outdoor_percent })
}

fn chain_of(outdoor: Inlet, return_air: Inlet, steps: [Step]) -> Chain {
  Chain.new(Plan { altitude_meters: 0, outdoor, return_air, steps })
}

fn summer(steps: [Step], return_airflow: Amount = 1500) -> Chain {
  chain_of(inlet(32, 55, 500), inlet(24, 50, return_airflow), steps)
}

fn cells(chain: Chain, row: Row, columns: [Column]) -> Text {
  columns.map(column => cell(chain, row, column)).join("|")
}

fn summary(chain: Chain, index: Size) -> Text {
  cells(chain, :step(index), [:label, :temperature, :airflow, :remark])
}

test "a box delivers its airflow, and decides how much outdoor air comes in" {
  chain = summer([box(2000, 25), :cool(12)])
  expect summary(chain, 0) == " 1 Box 25% OA|26.0|2000|"
  expect cell(chain, :step(0), :moisture) == "11.10" and cell(chain, :outdoor, :airflow) == "514"
  expect explanation(chain, :step(0))
    == "No fog. It draws 514 L/s of outdoor air and 1486 L/s of return air."
  expect cells(chain, :step(1), [:duty, :condensed]) == "-46.94|19.75"

  wider = summer([box(2000, 30), :cool(12)])
  expect cell(wider, :step(0), :airflow) == "2000" and cell(wider, :outdoor, :airflow) == "616"
  expect cell(wider, :step(1), :duty) == "-49.88"
}

test "a box that's short of return air takes more outdoor air" {
  chain = summer([box(2000, 25)], return_airflow: 1000)
  expect summary(chain, 0) == " 1 Box 49.1% OA|28.0|2000|short"
  expect explanation(chain, :step(0)).ends_with("It's short of the return air for 25 %.")
  expect summary(summer([box(2000, 25)], return_airflow: 0), 0) == " 1 Box 100% OA|32.0|2000|short"
}

test "a box that's set to 100 % is neither short nor idle" {
  chain = summer([box(2000, 100)], return_airflow: each(0, 1500))
  expect summary(chain, 0) == " 1 Box 100% OA|32.0|2000|"
  expect explanation(chain, :step(0)).ends_with("2000 L/s of outdoor air and 0 L/s of return air.")
}

test "a box that needs just the return air that there is isn't short" {
  celsius = Amount.units(each(200..240))
  outdoor = inlet(celsius, 50, 500)
  expect cell(chain_of(outdoor, inlet(celsius, 50, 1500), [box(2000, 25)]), :step(0), :remark) == ""
  expect cells(chain_of(outdoor, inlet(celsius, 50, 1499.9), [box(2000, 25)]), :step(0), [
    :label,
    :remark,
  ]) == " 1 Box 25.1% OA|short"
}

test "the smallest box still shows some outdoor air" {
  expect explanation(summer([box(10, 1)]), :step(0)).contains("0.1 L/s of outdoor air and 9.9 L/s")
}

test "a mix after a box adds to the airflow, from what the box leaves" {
  expect summary(summer([box(2000, 50), :cool(12), :mix(20)]), 2) == " 3 Mix 20% RA|13.6|2181|"
  short = summer([box(2000, 50), :cool(12), :mix(50)])
  expect summary(short, 2) == " 3 Mix 50% RA|14.5|2400|short"
  expect explanation(short, :step(2)).contains("leave only 34.6 %")
}
