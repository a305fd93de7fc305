fn is_within(share: F64, actual: F64, expected: F64) -> Bool {
  (actual - expected).abs() <= expected.abs() * share
}

test "the saturation pressure matches the steam tables" {
  (celsius, pascals) = each(
    (-40.0, 12.84),
    (-20.0, 103.24),
    (-5.0, 401.76),
    (0.0, 611.21),
    (10.0, 1228.2),
    (20.0, 2339.3),
    (40.0, 7384.9),
    (60.0, 19946.0),
  )

  expect is_within(0.001, saturation_pressure(celsius), pascals)
}

// The tables are for a real gas, which holds about half a percent more than an ideal one.
test "the curve is within 1 % of the tables for moist air at sea level" {
  (celsius, grams) = each((-20, 0.6373), (0, 3.790), (20, 14.76), (30, 27.33), (50, 86.86))
  expect is_within(0.01, F64(Curve.new(101_325).limit(celsius * degree)) / 1e6, grams)
}

test "the curve follows the formula between its points" (
  temperature: Temperature,
  pressure: Pressure,
) {
  exact = ratio_of(saturation_pressure(F64(temperature) / F64(degree)), pressure)
  expect is_within(0.0001, F64(Curve.new(pressure).limit(temperature)), F64(exact))
}

test "there's a curve for the lowest and highest sites" {
  expect pressure_at(0.0) == 101_325
  expect is_within(0.0001, F64(Curve.new(pressure_at(-500.0)).pressure), 107_478.0)
  expect is_within(0.0001, F64(Curve.new(pressure_at(5000.0)).pressure), 54_020.0)
}

test "room air has the moisture and volume that a printed chart shows" {
  curve = Curve.new(101_325)
  ratio = curve.ratio_at(24 * degree, 0.5)
  expect is_within(0.002, F64(ratio) / 1e6, 9.30)
  expect is_within(0.001, curve.specific_volume(24 * degree, ratio), 0.8544)
}

type Percent = Int where 0 <= it <= 100

test "a relative humidity reads back" (
  temperature: Temperature,
  pressure: Pressure,
  percent: Percent,
) {
  curve = Curve.new(pressure)
  ratio = curve.ratio_at(temperature, F64(percent) / 100.0)
  expect (curve.humidity(temperature, ratio) * 100.0 - F64(percent)).abs() < 0.01
  expect (ratio == curve.limit(temperature)) == (percent == 100)
}
