import ./plan { Meters }
import ./samples { inlet, summer }

test "with no steps, the supply is the outdoor air" {
  chain = summer([])
  expect chain.supply == chain.intake() and chain.supply.temperature == 32 * degree
  expect (chain.supply.liters_a_second(chain.curve) - 500.0).abs() < 0.001
}

// Dry air is 1.395 kg/m³ at -20 °C and 1.165 kg/m³ at 30 °C. By volume the mix would be at 5 °C.
test "equal airflows mix toward the colder one, which is denser" {
  steps: List<Step> = [:mix(100)]
  chain = Chain.new(Plan {
    ..Plan.new(),
    outdoor: inlet(-20, 0, 1000),
    return_air: inlet(30, 0, 1000),
    steps,
  })

  expect chain.supply.temperature / (degree / 100) == 275
}

test "the order of the steps matters" {
  expect summer([:cool(18), :mix(100)]).legs[0].outcome.condensed > 0
  expect summer([:mix(100), :cool(18)]).legs[1].outcome.condensed == 0
}

test "later mixes get only the return air that's left" {
  chain = summer([:mix(70), :mix(70), :mix(70)])
  percents =
    chain.legs.map(leg => (F64(leg.added_dry()) / F64(chain.return_air.dry) * 100.0).round())
  expect percents == [70.0, 30.0, 0.0]
}

test "shares that add up to 100 % leave nothing to fog the air from a wet coil" {
  first: Percent = each(50, 70, 80, 33.3)
  chain = summer([:mix(first), :mix(100 - first), :cool(12), :mix(10)])
  expect chain.supply.dry == chain.outdoor.dry + chain.return_air.dry
  expect chain.legs[3].added is none and chain.legs[3].outcome.condensed == 0
}

test "with no return airflow, a mix does nothing" {
  chain = Chain.new(Plan { ..Plan.new(), return_air: inlet(24, 50, 0), steps: [:mix(100)] })
  expect chain.supply == chain.intake()
}

test "higher up, the same airflow has less air, and each kilogram holds more water" {
  high = Chain.new(Plan { ..Plan.new(), altitude_meters: 1600 })
  expect high.outdoor.dry < summer([]).outdoor.dry * 83 / 100
  expect high.outdoor.state.ratio > summer([]).outdoor.state.ratio * 120 / 100
}

test "every corner of the ranges can be worked out" {
  altitude_meters: Meters = each(-500, 5000)
  outdoor = inlet(each(-50, 60), each(0, 100), each(0.1, 200_000))
  return_air = inlet(each(-50, 60), each(0, 100), each(0, 0.1, 200_000))
  steps: List<Step> = [:mix(50), :cool(-50), :heat(60), :mix(0.1), :mix(100), :cool(-50)]
  chain = Chain.new(Plan { altitude_meters, outdoor, return_air, steps })
  expect chain.supply.temperature == -50 * degree
}

test "a box delivers its airflow at every corner of the ranges" {
  altitude_meters: Meters = each(-500, 5000)
  outdoor = inlet(each(-50, 60), each(0, 100), 0.1)
  return_air = inlet(each(-50, 60), each(0, 100), each(0.1, 200_000))
  box = MixingBox { liters_a_second: each(10, 100_000), outdoor_percent: each(1, 50) }
  chain = Chain.new(Plan { altitude_meters, outdoor, return_air, steps: [:box(box), :mix(100)] })
  delivered = chain.legs[0].outcome.air.liters_a_second(chain.curve)
  expect (delivered - to_float(box.liters_a_second)).abs() < 0.01

  // The mix gets the rest of the return air, but for the box's rounding.
  expect 0 <= chain.outdoor.dry + chain.return_air.dry - chain.supply.dry < 1000
}

// By hand, 2.319 kg/s brings in 125.88 kW. The coil leaves 79.08 kW in it, and drains 0.27 kW.
test "the balance keeps heating and cooling apart" {
  balance = summer([:mix(100), :cool(12), :heat(17)]).balance()
  expect air.kilowatts(balance.heating).to_fixed(1) == "11.9"
  expect air.kilowatts(balance.cooling).to_fixed(1) == "46.5"
  expect air.kilograms_an_hour(balance.condensed).to_fixed(1) == "19.3"
}
