// How much water vapor air can hold. The formulas are those of the ASHRAE Handbook, Fundamentals,
// chapter 1. They're worked out once in floating point, and the curve is whole numbers from then
// on, so that every decision about condensing is exact.

// A Temperature counts hundred-thousandths of a degree Celsius.
pub const degree = 100_000
pub const coldest = -50 * degree
pub const hottest = 60 * degree
pub type Temperature = Int where coldest <= it <= hottest

// A humidity ratio, in micrograms of water for each kilogram of dry air.
pub const whole_ratio = 1_000_000_000
pub type Ratio = Int where 0 <= it <= whole_ratio

// Even the coldest air holds some water, which is over 22,000 of these at the highest pressure.
type Limit = Int where 20_000 <= it <= whole_ratio

// In pascals. This covers the standard atmosphere from 500 m below sea level to 5,000 m above it.
pub type Pressure = Int where 50_000 <= it <= 110_000

// The molar mass of water over that of dry air.
const molar_mass_ratio = 0.621945

// The curve has a point at every tenth of a degree, and is straight between them. The last point is
// just past `hottest`, so that every temperature has a point after it.
const spacing = degree / 10
const point_count = (hottest - coldest) / spacing + 2

// The saturation curve at one pressure.
pub type Curve { pub readonly pressure: Pressure, points: List<Limit> }
  where points.size == point_count and points.is_sorted() and never_levels_off(points)

fn never_levels_off(points: [Limit]) -> Bool {
  every index in 1..points.size { points[index - 1] < points[index] }
}

pub fn Curve.new(pressure: Pressure) -> Curve {
  claim result.pressure == pressure

  points: List<Limit> = List.filled_by(point_count, index => {
    vapor = saturation_pressure(F64(coldest + index * spacing) / F64(degree))
    Limit(ratio_of(vapor, pressure))
  })

  Curve { pressure, points }
}

// The most vapor that air can hold at this temperature.
pub fn Curve.limit(self, temperature: Temperature) -> Limit {
  index = (temperature - coldest) / spacing
  past = (temperature - coldest) % spacing
  @points[index] + (@points[index + 1] - @points[index]) * past / spacing
}

pub proof fn warmer_air_holds_more(curve: Curve, cooler: Temperature, warmer: Temperature) {
  require cooler <= warmer

  claim curve.limit(cooler) <= curve.limit(warmer)
}

// So no two dew points that can be typed have the same moisture.
pub proof fn rises_to_each_tenth(curve: Curve, temperature: Temperature) {
  require temperature > coldest and temperature % (degree / 10) == 0

  claim curve.limit(temperature - 1) < curve.limit(temperature)
}

// The humidity ratio of air at a relative humidity from 0 to 1.
pub fn Curve.ratio_at(self, temperature: Temperature, humidity: F64) -> Ratio {
  require 0.0 <= humidity <= 1.0

  claim never panics
  claim result <= @limit(temperature)
  claim (@humidity(temperature, result) - humidity).abs() <= 0.00009

  // This is `ratio_of` for that share of the saturation pressure, written as a share of the limit.
  // So 100 % lands exactly on the curve, and the `min` only spares the proof the rounding of
  // floats.
  limit = @limit(temperature)
  share = humidity / (1.0 + (1.0 - humidity) * as_fraction(limit) / molar_mass_ratio)
  prove 0.0 <= share <= 1.0
  prove 0.0 <= F64(limit) * share <= 1e9
  prove 0.0 <= (F64(limit) * share).round()
  prove (F64(limit) * share).round() <= 1e9
  ratio = (F64(limit) * share).round().to_int(0, whole_ratio) else panic("a share is from 0 to 1")
  min(ratio, limit)
}

// The relative humidity, from 0 to 1, of air that has this ratio.
pub fn Curve.humidity(self, temperature: Temperature, ratio: Ratio) -> F64 {
  mole_fraction(ratio) / mole_fraction(@limit(temperature))
}

// The standard atmosphere's pressure, at an altitude in meters.
pub fn pressure_at(altitude: F64) -> Pressure {
  require -500.0 <= altitude <= 5000.0

  pascals = 101_325.0 * (1.0 - 2.25577e-5 * altitude).pow(5.2559)
  Pressure(pascals.round().to_int() else panic("the pressure is finite"))
}

// The cubic meters of moist air that hold a kilogram of dry air, as an ideal gas.
pub fn Curve.specific_volume(self, temperature: Temperature, ratio: Ratio) -> F64 {
  kelvin = F64(temperature) / F64(degree) + 273.15
  287.042 * kelvin * (1.0 + as_fraction(ratio) / molar_mass_ratio) / F64(@pressure)
}

// In pascals, by Hyland and Wexler's formulas: over ice below 0 °C, and over water from there up.
fn saturation_pressure(celsius: F64) -> F64 {
  t = celsius + 273.15
  logarithm = if celsius < 0.0 {
    powers = -9.677843e-3 + t * (6.2215701e-7 + t * (2.0747825e-9 - t * 9.484024e-13))
    -5674.5359 / t + 6.3925247 + t * powers + 4.1635019 * t.ln()
  } else {
    powers = -4.8640239e-2 + t * (4.1764768e-5 - t * 1.4452093e-8)
    -5800.2206 / t + 1.3914993 + t * powers + 6.5459673 * t.ln()
  }

  logarithm.exp()
}

fn ratio_of(vapor_pressure: F64, pressure: Pressure) -> Ratio {
  fraction = molar_mass_ratio * vapor_pressure / (F64(pressure) - vapor_pressure)
  (fraction * F64(whole_ratio)).round().to_int(0, whole_ratio)
    else panic("the air is well below water's boiling point")
}

fn as_fraction(ratio: Ratio) -> F64 { F64(ratio) / F64(whole_ratio) }

// The share of the air's pressure that comes from its vapor.
fn mole_fraction(ratio: Ratio) -> F64 {
  as_fraction(ratio) / (molar_mass_ratio + as_fraction(ratio))
}
