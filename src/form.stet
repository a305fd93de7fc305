// Typing exact values for a row, or for the site. A value that's left blank stays as it was.
import ./field { Field, Value }
import ./plan { Amount, Inlet, MixingBox, Plan }
import ./row { Row }

pub data Entry { field: Field, current: Value, typed: Text = "" }

// Returns none if the field doesn't accept what's typed.
fn Entry.value(self) -> Value? {
  if @typed.is_blank() { @current } else { @field.read(@typed.trim()) }
}

pub type Subject = site | row(Row)

pub data Form { subject: Subject, entries: List<Entry>, problem: Text = "" }

// The entry at this index has no valid value.
pub data Invalid { index: Size }

pub fn Form.new(plan: Plan, subject: Subject) -> Form {
  entries: List<Entry> = match subject {
    :site => [number_entry(:altitude, plan.altitude_meters)]
    :row(:outdoor) => inlet_entries(plan.outdoor, :outdoor_airflow)
    :row(:return_air) => inlet_entries(plan.return_air, :return_airflow)
    :row(:step(index)) => match plan.steps[index] {
      :heat(target) => [number_entry(:heat_target, target)]
      :cool(target) => [number_entry(:cool_target, target)]
      :mix(share) => [number_entry(:share, share)]
      :box(box) => [
        number_entry(:box_airflow, box.liters_a_second),
        number_entry(:outdoor_share, box.outdoor_percent),
        Entry {
          field: :box_target,
          current: if box.target_celsius is some(target) { :number(target) } else { :off },
        },
      ]
    }
  }

  Form { subject, entries }
}

fn number_entry(field: Field, amount: Amount) -> Entry { Entry { field, current: :number(amount) } }

fn inlet_entries(inlet: Inlet, airflow: Field) -> List<Entry> {
  [
    number_entry(:temperature, inlet.celsius),
    Entry { field: :humidity, current: :humidity(inlet.humidity) },
    number_entry(airflow, inlet.liters_a_second),
  ]
}

pub fn Form.title(self) -> Text {
  match @subject {
    :site => "Site"
    :row(:outdoor) => "Outdoor air"
    :row(:return_air) => "Return air"
    :row(:step(index)) => "Step {index + 1}"
  }
}

// Why the entry at this index can't be applied, if it can't.
pub fn Form.problem_at(self, index: Size) -> Text? {
  entry = @entries[index]
  value = entry.value() else return entry.field.correction()

  // It's the dew point that's refused, since it comes after the temperature, and may yet be
  // lowered.
  if value is :humidity(:dew_point(dew_point))
      and @value_of(:temperature) is some(:number(celsius))
      and dew_point > celsius {
    return "The dew point can't be above the temperature."
  }

  none
}

// Returns the plan that the form was opened on, with its values put in.
pub fn Form.applied_to(self, take plan: Plan) -> Plan {
  for index in 0..@entries.size {
    if @problem_at(index) is not none { fail Invalid { index } }
  }

  var changed = plan
  match @subject {
    :site => changed.altitude_meters = @number(:altitude)
    :row(:outdoor) => changed.outdoor = @inlet(:outdoor_airflow)
    :row(:return_air) => changed.return_air = @inlet(:return_airflow)
    :row(:step(index)) => changed.steps[index] = match changed.steps[index] {
      :heat(_) => :heat(@number(:heat_target))
      :cool(_) => :cool(@number(:cool_target))
      :mix(_) => :mix(@number(:share))
      :box(_) => :box(MixingBox {
        liters_a_second: @number(:box_airflow),
        outdoor_percent: @number(:outdoor_share),
        target_celsius: if @value_of(:box_target) is some(:off) {
          none
        } else {
          @number(:box_target)
        },
      })
    }
  }

  changed
}

fn Form.value_of(self, field: Field) -> Value? {
  entry = @entries.first_where(found => found.field == field) else panic("the form has this field")
  entry.value()
}

fn Form.number(self, field: Field) -> Amount {
  some(:number(amount)) = @value_of(field) else panic("only a valid form is applied")
  amount
}

fn Form.inlet(self, airflow: Field) -> Inlet {
  some(:humidity(humidity)) = @value_of(:humidity) else panic("only a valid form is applied")
  Inlet { celsius: @number(:temperature), humidity, liters_a_second: @number(airflow) }
}
