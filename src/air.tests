const sea_level = Curve.new(101_325)

// A stream at sea level, from kilograms of dry air a second, degrees and percent.
fn stream(kilograms: Int, celsius: Int, percent: Int) -> Air {
  dry = kilograms * 1_000_000_000
  ratio = sea_level.ratio_at(celsius * degree, F64(percent) / 100.0)
  Air.new(dry, i128(dry) * ratio, celsius * degree)
}

fn is_near(actual: F64, expected: F64, margin: F64) -> Bool { (actual - expected).abs() <= margin }

fn in_celsius(temperature: Temperature) -> F64 { F64(temperature) / F64(degree) }

test "room air has the dew point and enthalpy that a printed chart shows" {
  room = stream(1, 24, 50)
  expect is_near(in_celsius(room.dew_point(sea_level)), 12.95, 0.02)
  expect is_near(room.specific_enthalpy(), 47.8, 0.05)
  expect is_near(room.liters_a_second(sea_level), 854.4, 0.5)
}

test "saturated air is at its dew point, and dry air has none" {
  expect stream(1, 12, 100).dew_point(sea_level) == 12 * degree
  expect stream(1, 12, 0).dew_point(sea_level) == coldest
  expect stream(1, -50, 100).dew_point(sea_level) == coldest
}

test "heating 2 kg/s of saturated air from 2 to 40 °C takes 77 kW" {
  outcome = stream(2, 2, 100).heat(40 * degree)
  expect is_near(kilowatts(outcome.duty), 77.07, 0.01)
  expect outcome.air.vapor == stream(2, 2, 100).vapor
}

test "a coil that stays above the dew point is dry" {
  outcome = stream(1, 24, 50).cool(sea_level, 13 * degree)
  expect outcome.condensed == 0
  expect is_near(kilowatts(outcome.duty), -11.26, 0.01)
}

// 13.31 - 7.63 g/kg condenses, and the coil takes 64.21 - 29.28 - 0.24 kJ/kg.
test "cooling from 30 °C and 50 % to 10 °C condenses water, and leaves the air saturated" {
  outcome = stream(1, 30, 50).cool(sea_level, 10 * degree)
  expect is_near(kilograms_an_hour(outcome.condensed), 20.45, 0.02)
  expect is_near(kilowatts(outcome.duty), -34.69, 0.02)
  expect outcome.air == stream(1, 10, 100)
}

test "condensing begins just below the dew point" {
  room = stream(1, 24, 50)
  dew_point = room.dew_point(sea_level)
  expect room.cool(sea_level, dew_point).condensed == 0
  expect room.cool(sea_level, dew_point - 1).condensed > 0
}

test "a step whose target is already met does nothing" {
  room = stream(1, 24, 100)
  expect room.heat(each(10, 24) * degree) == Outcome { air: room }
  expect room.cool(sea_level, each(24, 30) * degree) == Outcome { air: room }
}

fn grams_per_kilogram(air: Air) -> F64 { F64(air.ratio()) / 1e6 }

// One part has 13.31 g/kg and 64.21 kJ/kg, and three have 7.26 g/kg and 38.55 kJ/kg.
test "a mix is weighted by dry air mass" {
  outcome = stream(1, 30, 50).mix(sea_level, stream(3, 20, 50))
  expect outcome.condensed == 0
  expect is_near(grams_per_kilogram(outcome.air), 8.77, 0.01)
  expect is_near(outcome.air.specific_enthalpy(), 44.97, 0.01)
  expect is_near(in_celsius(outcome.air.temperature), 22.52, 0.01)
}

// The blend has 11.59 g/kg at 10.36 °C, where air holds only 7.82. The answer was worked out apart
// from this program, with Buck's formula for saturation.
test "cold air and humid air make fog, which warms the mix" {
  outcome = stream(1, -10, 100).mix(sea_level, stream(1, 30, 80))
  expect is_near(in_celsius(outcome.air.temperature), 14.09, 0.02)
  expect is_near(kilograms_an_hour(outcome.condensed), 11.19, 0.03)
  expect is_near(sea_level.humidity(outcome.air.temperature, outcome.air.ratio()), 1.0, 1e-5)
}

test "two saturated streams make fog unless they're at the same temperature" {
  expect stream(1, 20, 100).mix(sea_level, stream(3, 20, 100))
    == Outcome { air: stream(4, 20, 100) }
  expect stream(1, 20, 100).mix(sea_level, stream(3, 21, 100)).condensed > 0
}

test "a trickle of room air doesn't fog the air from a wet coil" {
  trickle = Air.new(1_000_000, 1_000_000 * sea_level.ratio_at(24 * degree, 0.5), 24 * degree)
  expect stream(10, 12, 100).mix(sea_level, trickle).condensed == 0
}

test "the ends of the ranges can be mixed, in either order" {
  cold = stream(each(1, 500), -50, each(0, 100))
  hot = stream(each(1, 500), 60, each(0, 100))
  outcome = cold.mix(sea_level, hot)
  expect outcome == hot.mix(sea_level, cold)
  expect sea_level.humidity(outcome.air.temperature, outcome.air.ratio()) <= 1.0
}
