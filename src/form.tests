import ./figures { entered }
import ./row { row_at }

fn typed(field: Field, text: Str) -> Value? {
  Entry { field, current: :number(7), typed: text }.value()
}

test "a value is a number to a tenth, and a blank keeps what was there" {
  expect typed(:temperature, " -12.5 ") == :number(-12.5) and typed(:temperature, " ") == :number(7)
  expect typed(:return_airflow, each("12.55", "1,500", "12 5", "abc", "NaN", "-", "9".repeat(30)))
    is none
}

test "a plan takes both ends of every field's range, and the form takes nothing beyond them" {
  box = MixingBox { liters_a_second: 20, outdoor_percent: 2 }
  plan = Plan { ..Plan.new(), steps: [:heat(1), :cool(1), :box(box), :mix(1)] }
  subject = if each(false, true) { Subject.site } else { :row(row_at(each(0..6))) }
  is_high = each(false, true)
  var form = Form.new(plan, subject)
  ends = form.entries.map(entry => if is_high { entry.field.high } else { entry.field.low })
  for index, end in ends {
    form.entries[index].typed = "{if is_high { end + 0.1 } else { end - 0.1 }}"
    expect form.applied_to(plan) fails Invalid { index }
    form.entries[index].typed = "{end}"
  }

  reopened = Form.new(form.applied_to(plan), subject)
  expect reopened.entries.map(entry => entry.current.as_typed()) == ends.map(end => entered(end))
}

test "only a box's target can be off" {
  field = each(Field.all)
  expect typed(field, each("off", " OFF ")) == if field is :box_target { :off } else { none }
}

test "only a humidity can be a dew point, which has a temperature's range" {
  field = each(Field.all)
  (text, dew_point) = each(("-50d", Amount.units(-500)), (" 18D ", 18), ("60.0d", 60))
  expect typed(field, text)
    == if field is :humidity { :humidity(:dew_point(dew_point)) } else { none }
}

test "a form that's left blank keeps any inlet as it was" (plan: Plan) {
  expect Form.new(plan, :row(each(Row.outdoor, :return_air))).applied_to(plan) == plan
}
