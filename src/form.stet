// Typing exact values for a row, or for the site. A value that's left blank stays as it was.
import ./app { Row }
import ./figures { entered }
import ./plan { Amount, Celsius, Humidity, Inlet, MixingBox, Plan }

pub table Field   | title: Str        | unit: Str | low: Amount | high: Amount {
  temperature     | "Temperature"     | "°C"      | -50         | 60
  humidity        | "Humidity"        | "%"       | 0           | 100
  outdoor_airflow | "Airflow"         | "L/s"     | 0.1         | 200_000
  return_airflow  | "Airflow"         | "L/s"     | 0           | 200_000
  heat_target     | "Heat to"         | "°C"      | -50         | 60
  cool_target     | "Cool to"         | "°C"      | -50         | 60
  share           | "Share of return" | "%"       | 0           | 100
  box_airflow     | "Airflow"         | "L/s"     | 10          | 100_000
  outdoor_share   | "Outdoor share"   | "%"       | 1           | 100
  box_target      | "Target"          | "°C"      | -50         | 60
  altitude        | "Altitude"        | "m"       | -500        | 5000
}

pub fn Field.range(self) -> Text { "{entered(@low)} to {entered(@high)} {@unit}" }

pub fn Field.can_be_off(self) -> Bool { self is :box_target }

pub fn Field.can_be_dew_point(self) -> Bool { self is :humidity }

// `current` is none for a value that's off.
pub data Entry { field: Field, current: Amount?, was_dew_point: Bool = false, typed: Text = "" }

// What a blank keeps, as it would be typed.
pub fn Entry.current_text(self) -> Text {
  amount = @current else return "off"
  if @was_dew_point { "{entered(amount)}d" } else { entered(amount) }
}

fn Entry.is_valid(self) -> Bool { @is_off() or @value() is not none }

fn Entry.is_off(self) -> Bool {
  if @typed.is_blank() { return @current is none }
  @field.can_be_off() and @typed.trim().equals_no_case_ascii("off")
}

fn Entry.is_dew_point(self) -> Bool {
  if @typed.is_blank() { return @was_dew_point }
  @field.can_be_dew_point() and @typed.trim().bytes.last() is some('d' | 'D')
}

// The value, or none if it's off or what's typed isn't a number in the field's range.
fn Entry.value(self) -> Amount? {
  if @typed.is_blank() { return @current }
  text = @typed.trim()
  if @is_dew_point() { return Celsius.of(try Amount.read(text[..text.size - 1])) }
  amount = try Amount.read(text)
  if @field.low <= amount <= @field.high { amount } else { none }
}

pub type Subject = site | row(Row)

pub data Form { subject: Subject, entries: List<Entry>, problem: Text = "" }

// The entry at this index has no valid value.
pub data Invalid { index: Size }

pub fn Form.new(plan: Plan, subject: Subject) -> Form {
  entries: List<Entry> = match subject {
    :site => [Entry { field: :altitude, current: plan.altitude_meters }]
    :row(:outdoor) => inlet_entries(plan.outdoor, :outdoor_airflow)
    :row(:return_air) => inlet_entries(plan.return_air, :return_airflow)
    :row(:step(index)) => match plan.steps[index] {
      :heat(current) => [Entry { field: :heat_target, current }]
      :cool(current) => [Entry { field: :cool_target, current }]
      :mix(current) => [Entry { field: :share, current }]
      :box(box) => [
        Entry { field: :box_airflow, current: box.liters_a_second },
        Entry { field: :outdoor_share, current: box.outdoor_percent },
        Entry { field: :box_target, current: box.target_celsius },
      ]
    }
  }

  Form { subject, entries }
}

fn inlet_entries(inlet: Inlet, airflow: Field) -> List<Entry> {
  [
    Entry { field: :temperature, current: inlet.celsius },
    match inlet.humidity {
      :relative(current) => Entry { field: :humidity, current }
      :dew_point(current) => Entry { field: :humidity, current, was_dew_point: true }
    },
    Entry { field: airflow, current: inlet.liters_a_second },
  ]
}

pub fn Form.title(self) -> Text {
  match @subject {
    :site => "Site"
    :row(:outdoor) => "Outdoor air"
    :row(:return_air) => "Return air"
    :row(:step(index)) => "Step {index + 1}"
  }
}

// Why the entry at this index can't be applied, if it can't.
pub fn Form.problem_at(self, index: Size) -> Text? {
  entry = @entries[index]
  if not entry.is_valid() {
    off = if entry.field.can_be_off() { ", or off" } else { "" }
    dew = if entry.field.can_be_dew_point() { ", or a dew point from -50d to 60d" } else { "" }
    return "Type a number from {entry.field.range()}{dew}, to one decimal place at most{off}."
  }

  // It's the dew point that's refused, since it comes after the temperature, and may yet be
  // lowered.
  if entry.is_dew_point()
      and entry.value() is some(dew_point)
      and @entries[0].value() is some(celsius)
      and dew_point > celsius {
    return "The dew point can't be above the temperature."
  }

  none
}

// Returns the plan that the form was opened on, with its values put in.
pub fn Form.applied_to(self, take plan: Plan) -> Plan {
  for index in 0..@entries.size {
    if @problem_at(index) is not none { fail Invalid { index } }
  }

  // Only a box's target can be off, and it comes last.
  values = @entries.filter_map(entry => entry.value())
  var changed = plan
  match @subject {
    :site => changed.altitude_meters = values[0]
    :row(:outdoor) => changed.outdoor = inlet_of(values, @entries[1].is_dew_point())
    :row(:return_air) => changed.return_air = inlet_of(values, @entries[1].is_dew_point())
    :row(:step(index)) => changed.steps[index] = match changed.steps[index] {
      :heat(_) => :heat(values[0])
      :cool(_) => :cool(values[0])
      :mix(_) => :mix(values[0])
      :box(_) => :box(MixingBox {
        liters_a_second: values[0],
        outdoor_percent: values[1],
        target_celsius: values.get(2),
      })
    }
  }

  changed
}

fn inlet_of(values: [Amount], has_dew_point: Bool) -> Inlet {
  humidity: Humidity = if has_dew_point { :dew_point(values[1]) } else { :relative(values[1]) }
  Inlet { celsius: values[0], humidity, liters_a_second: values[2] }
}
