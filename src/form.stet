// Typing exact values for a row, or for the site. A value that's left blank stays as it was.
import ./app { Row }
import ./figures { entered }
import ./plan { Amount, Inlet, MixingBox, Plan }

pub table Field   | title: Str          | unit: Str | low: Amount | high: Amount {
  temperature     | "Temperature"       | "°C"      | -50         | 60
  humidity        | "Relative humidity" | "%"       | 0           | 100
  outdoor_airflow | "Airflow"           | "L/s"     | 0.1         | 200_000
  return_airflow  | "Airflow"           | "L/s"     | 0           | 200_000
  heat_target     | "Heat to"           | "°C"      | -50         | 60
  cool_target     | "Cool to"           | "°C"      | -50         | 60
  share           | "Share of return"   | "%"       | 0           | 100
  box_airflow     | "Airflow"           | "L/s"     | 10          | 100_000
  outdoor_share   | "Outdoor share"     | "%"       | 1           | 100
  box_target      | "Target"            | "°C"      | -50         | 60
  altitude        | "Altitude"          | "m"       | -500        | 5000
}

pub fn Field.range(self) -> Text { "{entered(@low)} to {entered(@high)} {@unit}" }

pub fn Field.can_be_off(self) -> Bool { self is :box_target }

// `current` is none for a value that's off.
pub data Entry { field: Field, current: Amount?, typed: Text = "" }

pub fn Entry.is_valid(self) -> Bool { @is_off() or @value() is not none }

fn Entry.is_off(self) -> Bool {
  if @typed.is_blank() { return @current is none }
  @field.can_be_off() and @typed.trim().equals_no_case_ascii("off")
}

// The value, or none if it's off or what's typed isn't a number in the field's range.
fn Entry.value(self) -> Amount? {
  if @typed.is_blank() { return @current }
  amount = try Amount.read(@typed.trim())
  if @field.low <= amount <= @field.high { amount } else { none }
}

pub type Subject = site | row(Row)

pub data Form { subject: Subject, entries: List<Entry>, problem: Text = "" }

// The entry at this index has no valid value.
pub data Invalid { index: Size }

pub fn Form.new(plan: Plan, subject: Subject) -> Form {
  entries: List<Entry> = match subject {
    :site => [Entry { field: :altitude, current: plan.altitude_meters }]
    :row(:outdoor) => inlet_entries(plan.outdoor, :outdoor_airflow)
    :row(:return_air) => inlet_entries(plan.return_air, :return_airflow)
    :row(:step(index)) => match plan.steps[index] {
      :heat(current) => [Entry { field: :heat_target, current }]
      :cool(current) => [Entry { field: :cool_target, current }]
      :mix(current) => [Entry { field: :share, current }]
      :box(box) => [
        Entry { field: :box_airflow, current: box.liters_a_second },
        Entry { field: :outdoor_share, current: box.outdoor_percent },
        Entry { field: :box_target, current: box.target_celsius },
      ]
    }
  }

  Form { subject, entries }
}

fn inlet_entries(inlet: Inlet, airflow: Field) -> List<Entry> {
  [
    Entry { field: :temperature, current: inlet.celsius },
    Entry { field: :humidity, current: inlet.relative_humidity },
    Entry { field: airflow, current: inlet.liters_a_second },
  ]
}

pub fn Form.title(self) -> Text {
  match @subject {
    :site => "Site"
    :row(:outdoor) => "Outdoor air"
    :row(:return_air) => "Return air"
    :row(:step(index)) => "Step {index + 1}"
  }
}

// Returns the plan that the form was opened on, with its values put in.
pub fn Form.applied_to(self, take plan: Plan) -> Plan {
  if @entries.find_where(entry => not entry.is_valid()) is some(index) { fail Invalid { index } }

  // Only a box's target can be off, and it comes last.
  values = @entries.filter_map(entry => entry.value())
  var changed = plan
  match @subject {
    :site => changed.altitude_meters = values[0]
    :row(:outdoor) => changed.outdoor = inlet_of(values)
    :row(:return_air) => changed.return_air = inlet_of(values)
    :row(:step(index)) => changed.steps[index] = match changed.steps[index] {
      :heat(_) => :heat(values[0])
      :cool(_) => :cool(values[0])
      :mix(_) => :mix(values[0])
      :box(_) => :box(MixingBox {
        liters_a_second: values[0],
        outdoor_percent: values[1],
        target_celsius: values.get(2),
      })
    }
  }

  changed
}

fn inlet_of(values: [Amount]) -> Inlet {
  Inlet { celsius: values[0], relative_humidity: values[1], liters_a_second: values[2] }
}
