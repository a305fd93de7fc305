// The table's columns, and the text of each cell.
import ./air
import ./chain { Chain, Leg, asks_for_too_much, shortage_shows, temperature_of }
import ./figures { celsius, compact, entered, fixed, kilograms_an_hour, signed_kilowatts }
import ./row { Place, Row }
import ./saturation { Curve }
import ./verdicts { cools_without_condensing, is_off_target, is_short_box, must_condense }

pub table Column | title: Str   | width: Size {
  label          | "Step"       | 16
  temperature    | "°C"         | 5
  humidity       | "RH %"       | 4
  moisture       | "g/kg"       | 5
  dew_point      | "Dew °C"     | 6
  enthalpy       | "kJ/kg"      | 5
  airflow        | "L/s"        | 6
  duty           | "Heat kW"    | 7
  condensed      | "Water kg/h" | 10
  remark         | ""           | 5
}

spec fn is_true_remark(curve: Curve, leg: Leg, word: Str) -> Bool {
  condenses = must_condense(curve, leg)
  freezes = leg.outcome.air.temperature < 0
  (word == "dry") == cools_without_condensing(curve, leg)
    and (word == "wet") == (condenses and not freezes and leg.step is :cool(_))
    and (word == "fog") == (condenses and not freezes and leg.step is :mix(_) | :box(_))
    and (word == "frost") == (condenses and freezes)
    and (word != "idle" or leg.outcome.air == leg.entering)
}

pub fn cell(chain: Chain, row: Row, column: Column) -> Text {
  claim if row is :step(index) and column is :remark {
    is_true_remark(chain.curve, chain.legs[index], result)
  }

  // There's room for one word, and condensing comes first.
  claim if row is :step(index) and column is :remark {
    (result == "short")
      == ((asks_for_too_much(chain, index) or is_short_box(chain.legs[index]))
        and not must_condense(chain.curve, chain.legs[index]))
  } by {
    if row is :step(index) { shortage_shows(chain, index) }
  }

  claim if row is :step(index) and column is :remark {
    (result == "limit")
      == (is_off_target(chain.legs[index])
        and not is_short_box(chain.legs[index])
        and not must_condense(chain.curve, chain.legs[index]))
  }

  // However little water there is, it's never shown as none.
  claim if row is :step(index) and column is :condensed {
    if must_condense(chain.curve, chain.legs[index]) { result != "0.00" }
  }

  // Nor is an airflow, and only the return air can have none.
  claim if column is :airflow {
    (result == "0") == (row is :return_air and chain.return_air.dry == 0)
  }

  // An inlet shows the dew point that it has, though the figure is worked out from its moisture.
  spec source = if row is :outdoor { chain.outdoor } else { chain.return_air }
  claim if row is :outdoor | :return_air
      and column is :dew_point
      and source.humidity is :dew_point(typed) {
    result == celsius(typed.units * 10_000)
  } by {
    if source.humidity is :dew_point(typed) {
      air.dew_point_reads_back(chain.curve, source.state.draw(1), temperature_of(typed))
    }
  }

  place = row.place_in(chain)
  state = place.state()
  leg: Leg? = if place is :step(found) { found } else { none }
  match column {
    :label => label(chain, row)
    :temperature => celsius(state.temperature)
    :humidity => fixed(chain.curve.humidity(state.temperature, state.ratio) * 100.0, 0)
    :moisture => compact(F64(state.ratio) / 1e6)
    :dew_point => dew_point_at(place, chain.curve)
    :enthalpy => compact(place.stream()?.specific_enthalpy() else state.specific_enthalpy(), 1)
    :airflow => figures.liters_a_second(place.stream(), chain.curve)
    :duty => leg.map(found => signed_kilowatts(found.outcome.duty)) else ""
    :condensed => leg.map(found => kilograms_an_hour(found.outcome.condensed)) else ""
    :remark => leg.map(found => remark(chain, found)) else ""
  }
}

// A step gives up a word if that's needed to keep its number and its setting whole.
fn label(chain: Chain, row: Row) -> Text {
  number = row.tag().pad_start(2)
  full = "{number} {description(chain, row, is_brief: false)}"
  if full.size <= Column.label.width { return full }
  "{number} {description(chain, row, is_brief: true)}"
}

fn description(chain: Chain, row: Row, is_brief: Bool) -> Text {
  (to, of_return, of_outdoor) = if is_brief { ("", "", "") } else { (" to", " RA", " OA") }
  match row {
    :outdoor => "Outdoor air"
    :return_air => "Return air"
    :step(index) => match chain.legs[index].step {
      :heat(target) => "Heat{to} {target}"
      :cool(target) => "Cool{to} {target}"
      :mix(share) => "Mix {entered(share)}%{of_return}"
      :box(_) => "Box {entered(chain.legs[index].outdoor_percent())}%{of_outdoor}"
    }
  }
}

fn dew_point_at(place: Place, curve: Curve) -> Text {
  match place {
    // A typed dew point of -50 °C is the curve's very end, and not somewhere beyond it.
    :inlet(source) if source.humidity is :dew_point(_) => celsius(source.state.dew_point(curve))
    :inlet(source) => figures.dew_point(source.state.dew_point(curve))
    :step(leg) => figures.dew_point(leg.outcome.air.dew_point(curve))
  }
}

// One word for what matters most about a step.
fn remark(chain: Chain, leg: Leg) -> Text {
  if leg.makes_frost() { return "frost" }
  is_wet = leg.outcome.condensed > 0
  match leg.step {
    :mix(_) | :box(_) if is_wet => "fog"
    :box(_) if leg.short_of is not none => "short"
    :box(box) => if box.target_celsius is some(target) and leg.misses(target) {
      "limit"
    } else {
      ""
    }
    :mix(_) if chain.is_short_mix(leg) => "short"
    _ if leg.outcome.air == leg.entering => "idle"
    :cool(_) => if is_wet { "wet" } else { "dry" }
    :heat(_) | :mix(_) => ""
  }
}
