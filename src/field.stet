// What each field of a form accepts: how its text is read, and the words that tell the technician.
import ./figures { entered }
import ./plan { Amount, Celsius, Humidity }

pub type Value = number(Amount) | humidity(Humidity) | off

pub type Kind = number | humidity | number_or_off

// The range is for a plain number. A dew point has the range of a temperature.
pub table Field   | title: Str        | unit: Str | low: Amount | high: Amount | kind: Kind {
  temperature     | "Temperature"     | "°C"      | -50         | 60           | :number
  humidity        | "Humidity"        | "%"       | 0           | 100          | :humidity
  outdoor_airflow | "Airflow"         | "L/s"     | 0.1         | 200_000      | :number
  return_airflow  | "Airflow"         | "L/s"     | 0           | 200_000      | :number
  heat_target     | "Heat to"         | "°C"      | -50         | 60           | :number
  cool_target     | "Cool to"         | "°C"      | -50         | 60           | :number
  share           | "Share of return" | "%"       | 0           | 100          | :number
  box_airflow     | "Airflow"         | "L/s"     | 10          | 100_000      | :number
  outdoor_share   | "Outdoor share"   | "%"       | 1           | 100          | :number
  box_target      | "Target"          | "°C"      | -50         | 60           | :number_or_off
  altitude        | "Altitude"        | "m"       | -500        | 5000         | :number
}

// Returns none if the field doesn't accept the text.
pub fn Field.read(self, text: Str) -> Value? {
  match @kind {
    :humidity if text.bytes.last() is some('d' | 'D') => {
      amount = try Amount.read(text[..text.size - 1])
      :humidity(:dew_point(try Celsius.of(amount)))
    }
    :humidity => :humidity(:relative(try @read_number(text)))
    :number_or_off if text.equals_no_case_ascii("off") => :off
    :number | :number_or_off => :number(try @read_number(text))
  }
}

fn Field.read_number(self, text: Str) -> Amount? {
  amount = try Amount.read(text)
  if @low <= amount <= @high { amount } else { none }
}

pub fn Value.as_typed(self) -> Text {
  match self {
    :number(amount) => entered(amount)
    :humidity(:relative(percent)) => entered(percent)
    :humidity(:dew_point(celsius)) => "{entered(celsius)}d"
    :off => "off"
  }
}

const dew_point_range = "-50d to 60d"

fn Field.range(self) -> Text { "{entered(@low)} to {entered(@high)} {@unit}" }

// The few words that go beside the field.
pub fn Field.hint(self) -> Text {
  if @kind is :number_or_off { "{@range()}, off" } else { @range() }
}

// What goes below the form, for a field that needs more than its hint.
pub fn Field.note(self) -> Text? {
  if @kind is not :humidity { return none }
  "Type a relative humidity as a plain number, or a dew point in °C with a d after it, "
    + "from {dew_point_range}.\n"
    + "Below 0 °C, both kinds of humidity are over ice, while sensors and weather reports "
    + "usually give them over water."
}

// The answer to a text that the field doesn't accept.
pub fn Field.correction(self) -> Text {
  number = "Type a number from {@range()}"
  precision = "to one decimal place at most"
  match @kind {
    :number => "{number}, {precision}."
    :humidity => "{number}, or a dew point from {dew_point_range}, {precision}."
    :number_or_off => "{number}, {precision}, or off."
  }
}
