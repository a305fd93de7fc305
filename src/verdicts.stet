// What must be said of a step, for the claims on its cells and on its explanation. No code uses
// these, so a slip in the code can't change them too.
import ./chain { Leg, blends_beyond_saturation, temperature_of }
import ./saturation { Curve }

// Whether a step has to condense water, judged from the air that reaches it and not from its
// outcome.
pub spec fn must_condense(curve: Curve, leg: Leg) -> Bool {
  match leg.step {
    :heat(_) => false
    :cool(target) => temperature_of(target) < leg.entering.dew_point(curve)
    :mix(_) | :box(_) => blends_beyond_saturation(curve, leg)
  }
}

pub spec fn cools_without_condensing(curve: Curve, leg: Leg) -> Bool {
  leg.step is :cool(target)
    and leg.entering.dew_point(curve) <= temperature_of(target) < leg.entering.temperature
}

pub spec fn is_short_box(leg: Leg) -> Bool { leg.step is :box(_) and leg.short_of is not none }

// Whether it's a box whose air leaves more than 0.1 °C from its target.
pub spec fn is_off_target(leg: Leg) -> Bool {
  leg.step is :box(box)
    and box.target_celsius is some(target)
    and not (target.units - 1) * 10_000
      <= leg.outcome.air.temperature
      <= (target.units + 1) * 10_000
}
