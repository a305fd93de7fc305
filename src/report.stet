// The words and numbers that describe a chain: the table's cells, and the balances below it.
import ./air
import ./chain {
  Chain, Leg, asks_for_too_much, blends_beyond_saturation, is_sound, shortage_shows, temperature_of,
}
import ./figures { celsius, compact, entered, fixed, kilograms_an_hour, kilowatts }
import ./plan { Amount, Celsius, MixingBox, Percent }
import ./row { Row }
import ./saturation { Curve, Temperature, coldest, degree }

pub table Column | title: Str   | width: Size {
  label          | "Step"       | 16
  temperature    | "°C"         | 5
  humidity       | "RH %"       | 4
  moisture       | "g/kg"       | 5
  dew_point      | "Dew °C"     | 6
  enthalpy       | "kJ/kg"      | 5
  airflow        | "L/s"        | 6
  duty           | "Heat kW"    | 7
  condensed      | "Water kg/h" | 10
  remark         | ""           | 5
}

// Whether a step has to condense water, judged from the air that reaches it and not from its
// outcome.
spec fn must_condense(curve: Curve, leg: Leg) -> Bool {
  match leg.step {
    :heat(_) => false
    :cool(target) => temperature_of(target) < leg.entering.dew_point(curve)
    :mix(_) | :box(_) => blends_beyond_saturation(curve, leg)
  }
}

spec fn cools_without_condensing(curve: Curve, leg: Leg) -> Bool {
  leg.step is :cool(target)
    and leg.entering.dew_point(curve) <= temperature_of(target) < leg.entering.temperature
}

spec fn is_true_remark(curve: Curve, leg: Leg, word: Str) -> Bool {
  condenses = must_condense(curve, leg)
  freezes = leg.outcome.air.temperature < 0
  (word == "dry") == cools_without_condensing(curve, leg)
    and (word == "wet") == (condenses and not freezes and leg.step is :cool(_))
    and (word == "fog") == (condenses and not freezes and leg.step is :mix(_) | :box(_))
    and (word == "frost") == (condenses and freezes)
    and (word != "idle" or leg.outcome.air == leg.entering)
}

spec fn is_true_explanation(curve: Curve, leg: Leg, sentence: Str) -> Bool {
  condenses = must_condense(curve, leg)
  sentence.starts_with("Dry coil") == cools_without_condensing(curve, leg)
    and sentence.starts_with("Wet coil") == (condenses and leg.step is :cool(_))
    and sentence.starts_with("Fog") == (condenses and leg.step is :mix(_) | :box(_))
    and not (sentence.starts_with("No fog") and condenses)
}

spec fn is_short_box(leg: Leg) -> Bool { leg.step is :box(_) and leg.short_of is not none }

// Whether it's a box whose air leaves more than 0.1 °C from its target.
spec fn is_off_target(leg: Leg) -> Bool {
  leg.step is :box(box)
    and box.target_celsius is some(target)
    and not (target.units - 1) * 10_000
      <= leg.outcome.air.temperature
      <= (target.units + 1) * 10_000
}

pub fn cell(chain: Chain, row: Row, column: Column) -> Text {
  claim if row is :step(index) and column is :remark {
    is_true_remark(chain.curve, chain.legs[index], result)
  }

  // There's room for one word, and condensing comes first.
  claim if row is :step(index) and column is :remark {
    (result == "short")
      == ((asks_for_too_much(chain, index) or is_short_box(chain.legs[index]))
        and not must_condense(chain.curve, chain.legs[index]))
  } by {
    if row is :step(index) { shortage_shows(chain, index) }
  }

  claim if row is :step(index) and column is :remark {
    (result == "limit")
      == (is_off_target(chain.legs[index])
        and not is_short_box(chain.legs[index])
        and not must_condense(chain.curve, chain.legs[index]))
  }

  // However little water there is, it's never shown as none.
  claim if row is :step(index) and column is :condensed {
    if must_condense(chain.curve, chain.legs[index]) { result != "0.00" }
  }

  // Nor is an airflow, and only the return air can have none.
  claim if column is :airflow {
    (result == "0") == (row is :return_air and chain.return_air.dry == 0)
  }

  // An inlet shows the dew point that it has, though the figure is worked out from its moisture.
  claim if row is :outdoor
      and column is :dew_point
      and chain.outdoor_humidity is :dew_point(typed) {
    result == celsius(typed.units * 10_000)
  } by {
    if chain.outdoor_humidity is :dew_point(typed) {
      air.dew_point_reads_back(chain.curve, chain.outdoor, temperature_of(typed))
    }
  }

  claim if row is :return_air
      and column is :dew_point
      and chain.return_humidity is :dew_point(typed) {
    result == celsius(typed.units * 10_000)
  } by {
    if chain.return_humidity is :dew_point(typed) {
      air.dew_point_reads_back(chain.curve, Row.return_air.air_in(chain), temperature_of(typed))
    }
  }

  air = row.air_in(chain)
  leg: Leg? = if row is :step(index) { chain.legs[index] } else { none }
  match column {
    :label => label(chain, row)
    :temperature => celsius(air.temperature)
    :humidity => fixed(chain.curve.humidity(air.temperature, air.ratio()) * 100.0, 0)
    :moisture => compact(F64(air.ratio()) / 1e6)
    // A typed dew point of -50 °C is the curve's very end, and not somewhere beyond it.
    :dew_point if typed_dew_point(chain, row) is not none => celsius(air.dew_point(chain.curve))
    :dew_point => dew_point(air.dew_point(chain.curve))
    :enthalpy => compact(air.specific_enthalpy(), 1)
    :airflow if row is :return_air and chain.return_air.dry == 0 => "0"
    :airflow => figures.liters_a_second(air, chain.curve)
    :duty => leg.map(found => signed_kilowatts(found.outcome.duty)) else ""
    :condensed => leg.map(found => kilograms_an_hour(found.outcome.condensed)) else ""
    :remark => leg.map(found => remark(chain, found)) else ""
  }
}

// A step gives up a word if that's needed to keep its number and its setting whole.
fn label(chain: Chain, row: Row) -> Text {
  number = row.tag().pad_start(2)
  full = "{number} {description(chain, row, is_brief: false)}"
  if full.size <= Column.label.width { return full }
  "{number} {description(chain, row, is_brief: true)}"
}

fn description(chain: Chain, row: Row, is_brief: Bool) -> Text {
  (to, of_return, of_outdoor) = if is_brief { ("", "", "") } else { (" to", " RA", " OA") }
  match row {
    :outdoor => "Outdoor air"
    :return_air => "Return air"
    :step(index) => match chain.legs[index].step {
      :heat(target) => "Heat{to} {target}"
      :cool(target) => "Cool{to} {target}"
      :mix(share) => "Mix {entered(share)}%{of_return}"
      :box(_) => "Box {entered(chain.legs[index].outdoor_percent())}%{of_outdoor}"
    }
  }
}

fn typed_dew_point(chain: Chain, row: Row) -> Celsius? {
  match row {
    :outdoor if chain.outdoor_humidity is :dew_point(typed) => typed
    :return_air if chain.return_humidity is :dew_point(typed) => typed
    else => none
  }
}

fn dew_point(temperature: Temperature, places: Int = 1) -> Text {
  if temperature == coldest { "≤{celsius(coldest, 0)}" } else { celsius(temperature, places) }
}

fn signed_kilowatts(power: i128) -> Text {
  if power > 0 { "+{kilowatts(power)}" } else { kilowatts(power) }
}

fn makes_frost(leg: Leg) -> Bool {
  leg.outcome.condensed > 0 and leg.outcome.air.temperature < 0
}

// One word for what matters most about a step.
fn remark(chain: Chain, leg: Leg) -> Text {
  if makes_frost(leg) { return "frost" }
  is_wet = leg.outcome.condensed > 0
  match leg.step {
    :mix(_) | :box(_) if is_wet => "fog"
    :box(_) if leg.short_of is not none => "short"
    :box(box) => if box.target_celsius is some(target) and misses(leg, target) {
      "limit"
    } else {
      ""
    }
    :mix(share) if is_short(chain, leg, share) => "short"
    _ if leg.outcome.air == leg.entering => "idle"
    :cool(_) => if is_wet { "wet" } else { "dry" }
    :heat(_) | :mix(_) => ""
  }
}

// A sentence about the selected row. For a step, it says why water does or doesn't condense.
pub fn explanation(chain: Chain, row: Row) -> Text {
  claim if row is :step(index) { is_true_explanation(chain.curve, chain.legs[index], result) }

  // Whatever else happens in a mix, it never passes for one that got all it asked for.
  claim if row is :step(index) and asks_for_too_much(chain, index) {
    result.contains("Earlier steps leave only")
  } by {
    if row is :step(index) { shortage_shows(chain, index) }
  }

  // Nor does a box, or for one that met its target.
  claim if row is :step(index) and is_short_box(chain.legs[index]) {
    result.contains("short of the return air")
  }

  claim if row is :step(index) and is_off_target(chain.legs[index]) {
    result.contains("misses its target")
  }

  // A coil warns that its load reads low just when it makes frost.
  claim if row is :step(index) and chain.legs[index].step is :cool(_) {
    result.ends_with("The heat of freezing is left out.")
      == (must_condense(chain.curve, chain.legs[index])
        and chain.legs[index].outcome.air.temperature < 0)
  }

  match row {
    :outdoor if chain.has_box() =>
      "The box draws {dry_air(chain.outdoor.dry)}, in place of the typed airflow."
    :outdoor => "The chain starts with {dry_air(chain.outdoor.dry)}. Enter types its values."
    :return_air => {
      takers = if chain.has_box() { "The box and any mixes" } else { "Mix steps" }
      dry = chain.supply.dry - chain.outdoor.dry
      used = share_text(share_of_return(chain, dry), dry)
      "{takers} take {used} of the return's {dry_air(chain.return_air.dry)}."
    }
    :step(index) => step_explanation(chain, chain.legs[index])
  }
}

fn step_explanation(chain: Chain, leg: Leg) -> Text {
  proved require is_sound(chain.curve, leg)

  claim is_true_explanation(chain.curve, leg, result)

  // It's rounded up, so a target is below this figure just when it's below the dew point itself.
  hundredths = leg.entering.dew_point(chain.curve).ceil_div(degree / 100)
  dew = "{dew_point(hundredths * (degree / 100), places: 2)} °C"
  is_wet = leg.outcome.condensed > 0
  match leg.step {
    :mix(share) => mix_explanation(chain, leg, share)
    :box(box) => box_explanation(chain, leg, box)
    _ if leg.outcome.duty == 0 =>
      "Idle, since the air arrives at {celsius(leg.entering.temperature)} °C."
    :heat(_) => "Heating leaves the moisture unchanged."
    :cool(_) if is_wet => {
      warning = if makes_frost(leg) { " The heat of freezing is left out." } else { "" }
      "Wet coil: the air goes below its dew point of {dew}, so water condenses.{warning}"
    }
    :cool(_) => "Dry coil: the air doesn't go below its dew point of {dew}."
  }
}

fn mix_explanation(chain: Chain, leg: Leg, share: Percent) -> Text {
  claim result.starts_with("Fog") == (leg.outcome.condensed > 0)
  claim if result.starts_with("No fog") { leg.outcome.condensed == 0 }
  claim not result.starts_with("Dry coil") and not result.starts_with("Wet coil")

  is_foggy = leg.outcome.condensed > 0
  if is_short(chain, leg, share) {
    // A box may leave so nearly enough that it would round to the mix's own share.
    dry = leg.added_dry()
    left = share_text(min(share_of_return(chain, dry), share - 0.1), dry)
    shortage = "Earlier steps leave only {left} of the return air for this one."
    return if is_foggy { "Fog condenses. {shortage}" } else { shortage }
  }

  if is_foggy {
    return "Fog: the mix is beyond saturation, so the excess condenses and warms it."
  }

  added = percent_of(leg.added_dry(), leg.outcome.air.dry)
  "No fog. By dry air mass, the return air added here is {added} of the mix."
}

fn box_explanation(chain: Chain, leg: Leg, box: MixingBox) -> Text {
  claim result.starts_with("Fog") == (leg.outcome.condensed > 0)
  claim if result.starts_with("No fog") { leg.outcome.condensed == 0 }
  claim not result.starts_with("Dry coil") and not result.starts_with("Wet coil")

  fog = if leg.outcome.condensed > 0 { "Fog condenses." } else { "No fog." }
  outdoor = figures.liters_a_second(chain.outdoor, chain.curve)
  returned = figures.liters_a_second(leg.added, chain.curve)
  shortage = if leg.short_of is some(share) {
    " It's short of the return air for {entered(share)} %."
  } else {
    ""
  }

  aim = match box.target_celsius {
    some(target) if misses(leg, target) => " It misses its target of {target} °C."
    some(target) => " It meets its target of {target} °C."
    none => ""
  }

  "{fog} It draws {outdoor} L/s of outdoor air and {returned} L/s of return air.{shortage}{aim}"
}

fn misses(leg: Leg, target: Celsius) -> Bool {
  (leg.outcome.air.temperature - temperature_of(target)).abs() > degree / 10
}

fn is_short(chain: Chain, leg: Leg, share: Percent) -> Bool {
  leg.added_dry() < chain.return_air.share(share)
}

// Some air is never written as none, but as less than the least figure that could be written.
fn figure_for(dry: Int, rounded: Str, least: Str) -> Text {
  if dry > 0 and rounded.to_float() == 0.0 { "<{least}" } else { rounded }
}

fn dry_air(micrograms: Int) -> Text {
  "{figure_for(micrograms, fixed(F64(micrograms) / 1e9, 3), least: "0.001")} kg/s of dry air"
}

fn share_text(share: Amount, dry: Int) -> Text {
  "{figure_for(dry, entered(share), least: "0.1")} %"
}

// To a tenth, as shares are typed.
fn share_of_return(chain: Chain, dry: Int) -> Amount {
  whole = max(chain.return_air.dry, 1)
  Amount.units((dry * 1000 + whole / 2) / whole)
}

fn percent_of(part: Int, whole: Int) -> Text {
  "{figure_for(part, fixed(F64(part) / F64(whole) * 100.0, 0), least: "1")} %"
}
