// How numbers are written on the screen.
import ./air { Air }
import ./plan { Amount }
import ./saturation { Curve, Temperature, coldest, degree }

fn reads_as_zero(figure: Str) -> Bool { figure.bytes.all(letter => letter is '-' | '0' | '.') }

// Never writes "-0.0".
pub fn fixed(number: F64, places: Int) -> Text {
  text = number.to_fixed(places)
  if reads_as_zero(text) { 0.0.to_fixed(places) } else { text }
}

// Gives up decimal places as the number grows, so that it fits its column.
pub fn compact(number: F64, most_places: Int = 2) -> Text {
  places = if number.abs() < 99.995 { 2 } else if number.abs() < 999.95 { 1 } else { 0 }
  fixed(number, min(places, most_places))
}

pub fn celsius(temperature: Temperature, places: Int = 1) -> Text {
  fixed(F64(temperature) / F64(degree), places)
}

// Air that's too dry for the curve is given its coldest end as a dew point.
pub fn dew_point(temperature: Temperature, places: Int = 1) -> Text {
  if temperature == coldest { "≤{celsius(coldest, 0)}" } else { celsius(temperature, places) }
}

pub fn entered(amount: Amount) -> Text { amount.text().without_trailing_zeros() }

pub fn kilowatts(power: i128) -> Text { compact(air.kilowatts(power)) }

pub fn signed_kilowatts(power: i128) -> Text {
  if power > 0 { "+{kilowatts(power)}" } else { kilowatts(power) }
}

// Some air or water is never written as none, but as less than the least figure that could be.
pub fn never_as_none(take rounded: Text, is_some: Bool, least: Str) -> Text {
  if is_some and reads_as_zero(rounded) { "<{least}" } else { rounded }
}

pub fn kilograms_an_hour(water: i128) -> Text {
  claim if water > 0 { result != "0.00" }

  never_as_none(compact(air.kilograms_an_hour(water)), is_some: water > 0, least: "0.01")
}

pub fn kilograms_a_second(dry: Int) -> Text {
  never_as_none(fixed(F64(dry) / 1e9, 3), is_some: dry > 0, least: "0.001")
}

// A small flow is written to a tenth.
pub fn liters_a_second(stream: Air?, curve: Curve) -> Text {
  claim (result == "0") == (stream is none)

  liters = stream?.liters_a_second(curve) else return "0"
  rounded = fixed(liters, if liters < 10.0 { 1 } else { 0 }).without_trailing_zeros()
  never_as_none(rounded, is_some: true, least: "0.1")
}

expect fixed(-0.04, 1) == "0.0" and fixed(-0.06, 1) == "-0.1"
expect [9.996, 99.996, -999.96].map(number => compact(number)) == ["10.00", "100.0", "-1000"]
expect kilograms_an_hour(0) == "0.00" and kilograms_an_hour(1) == "<0.01"
expect entered(100) == "100" and entered(12.5) == "12.5"
