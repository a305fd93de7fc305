// The sentence under the table, which explains the selected row.
import ./chain { Chain, Leg, asks_for_too_much, is_sound, shortage_shows }
import ./figures { celsius, entered, fixed, never_as_none }
import ./plan { Amount, MixingBox, Percent }
import ./row { Row }
import ./saturation { Curve, degree }
import ./verdicts { cools_without_condensing, is_off_target, is_short_box, must_condense }

spec fn is_true_explanation(curve: Curve, leg: Leg, sentence: Str) -> Bool {
  condenses = must_condense(curve, leg)
  sentence.starts_with("Dry coil") == cools_without_condensing(curve, leg)
    and sentence.starts_with("Wet coil") == (condenses and leg.step is :cool(_))
    and sentence.starts_with("Fog") == (condenses and leg.step is :mix(_) | :box(_))
    and not (sentence.starts_with("No fog") and condenses)
}

// For a step, it says why water does or doesn't condense.
pub fn explanation(chain: Chain, row: Row) -> Text {
  claim if row is :step(index) { is_true_explanation(chain.curve, chain.legs[index], result) }

  // Whatever else happens in a mix, it never passes for one that got all it asked for.
  claim if row is :step(index) and asks_for_too_much(chain, index) {
    result.contains("Earlier steps leave only")
  } by {
    if row is :step(index) { shortage_shows(chain, index) }
  }

  // Nor does a box, or for one that met its target.
  claim if row is :step(index) and is_short_box(chain.legs[index]) {
    result.contains("short of the return air")
  }

  claim if row is :step(index) and is_off_target(chain.legs[index]) {
    result.contains("misses its target")
  }

  // A coil warns that its load reads low just when it makes frost.
  claim if row is :step(index) and chain.legs[index].step is :cool(_) {
    result.ends_with("The heat of freezing is left out.")
      == (must_condense(chain.curve, chain.legs[index])
        and chain.legs[index].outcome.air.temperature < 0)
  }

  match row {
    :outdoor if chain.has_box() =>
      "The box draws {dry_air(chain.outdoor.dry)}, in place of the typed airflow."
    :outdoor => "The chain starts with {dry_air(chain.outdoor.dry)}. Enter types its values."
    :return_air => {
      takers = if chain.has_box() { "The box and any mixes" } else { "Mix steps" }
      used = share_of_return(chain, chain.supply.dry - chain.outdoor.dry)
      "{takers} take {used} of the return's {dry_air(chain.return_air.dry)}."
    }
    :step(index) => step_explanation(chain, chain.legs[index])
  }
}

fn step_explanation(chain: Chain, leg: Leg) -> Text {
  proved require is_sound(chain.curve, leg)

  claim is_true_explanation(chain.curve, leg, result)

  // It's rounded up, so a target is below this figure just when it's below the dew point itself.
  hundredths = leg.entering.dew_point(chain.curve).ceil_div(degree / 100)
  dew = "{figures.dew_point(hundredths * (degree / 100), places: 2)} °C"
  is_wet = leg.outcome.condensed > 0
  match leg.step {
    :mix(share) => mix_explanation(chain, leg, share)
    :box(box) => box_explanation(chain, leg, box)
    _ if leg.outcome.duty == 0 =>
      "Idle, since the air arrives at {celsius(leg.entering.temperature)} °C."
    :heat(_) => "Heating leaves the moisture unchanged."
    :cool(_) if is_wet => {
      warning = if leg.makes_frost() { " The heat of freezing is left out." } else { "" }
      "Wet coil: the air goes below its dew point of {dew}, so water condenses.{warning}"
    }
    :cool(_) => "Dry coil: the air doesn't go below its dew point of {dew}."
  }
}

fn mix_explanation(chain: Chain, leg: Leg, share: Percent) -> Text {
  claim result.starts_with("Fog") == (leg.outcome.condensed > 0)
  claim if result.starts_with("No fog") { leg.outcome.condensed == 0 }
  claim not result.starts_with("Dry coil") and not result.starts_with("Wet coil")

  is_foggy = leg.outcome.condensed > 0
  if chain.is_short_mix(leg) {
    // A box may leave so nearly enough that it would round to the mix's own share.
    left = share_of_return(chain, leg.added_dry(), at_most: share - 0.1)
    shortage = "Earlier steps leave only {left} of the return air for this one."
    return if is_foggy { "Fog condenses. {shortage}" } else { shortage }
  }

  if is_foggy {
    return "Fog: the mix is beyond saturation, so the excess condenses and warms it."
  }

  "No fog. By dry air mass, the return air added here is {share_of_mix(leg)} of the mix."
}

fn box_explanation(chain: Chain, leg: Leg, box: MixingBox) -> Text {
  claim result.starts_with("Fog") == (leg.outcome.condensed > 0)
  claim if result.starts_with("No fog") { leg.outcome.condensed == 0 }
  claim not result.starts_with("Dry coil") and not result.starts_with("Wet coil")

  fog = if leg.outcome.condensed > 0 { "Fog condenses." } else { "No fog." }
  outdoor = figures.liters_a_second(chain.intake(), chain.curve)
  returned = figures.liters_a_second(leg.added, chain.curve)
  shortage = if leg.short_of is some(share) {
    " It's short of the return air for {entered(share)} %."
  } else {
    ""
  }

  aim = match box.target_celsius {
    some(target) if leg.misses(target) => " It misses its target of {target} °C."
    some(target) => " It meets its target of {target} °C."
    none => ""
  }

  "{fog} It draws {outdoor} L/s of outdoor air and {returned} L/s of return air.{shortage}{aim}"
}

fn dry_air(dry: Int) -> Text { "{figures.kilograms_a_second(dry)} kg/s of dry air" }

// How much of the return air this dry air is, to a tenth of a percent, as shares are typed.
fn share_of_return(chain: Chain, dry: Int, at_most: Amount = 100) -> Text {
  whole = max(chain.return_air.dry, 1)
  share = min(Amount.units((dry * 1000 + whole / 2) / whole), at_most)
  "{never_as_none(entered(share), is_some: dry > 0, least: "0.1")} %"
}

// How much of the air that leaves a mix was added there, to a whole percent.
fn share_of_mix(leg: Leg) -> Text {
  share = F64(leg.added_dry()) / F64(leg.outcome.air.dry) * 100.0
  "{never_as_none(fixed(share, 0), is_some: leg.added_dry() > 0, least: "1")} %"
}
