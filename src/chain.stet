// Follows the outdoor air through a plan's steps.
part inlets, mixing_box, sharing

import ./air { Air, Outcome, State, balances, is_clear, is_saturated, max_dry_flow }
import ./plan {
  Amount, BoxAirflow, Celsius, Humidity, Inlet, LitersASecond, MixingBox, Percent, Plan, Step,
  nearest_percent, to_float,
}
import ./saturation { Curve, Ratio, Temperature, degree }

pub fn temperature_of(celsius: Celsius) -> Temperature {
  claim result == celsius.units * 10_000

  celsius.units * (degree / 10)
}

// One step's part of the chain.
pub data Leg {
  step: Step,
  entering: Air,
  // The return air that a mix or a box got, if it got any.
  added: Air? = none,
  outcome: Outcome,
  // The outdoor share that a box would have taken, if it had too little return air for that.
  short_of: Amount? = none,
}

pub fn Leg.added_dry(self) -> Int {
  if @added is some(added) { added.dry } else { 0 }
}

fn Leg.added_vapor(self) -> i128 {
  if @added is some(added) { added.vapor } else { 0 }
}

fn Leg.added_enthalpy(self) -> i128 {
  if @added is some(added) { added.enthalpy } else { 0 }
}

pub fn Leg.makes_frost(self) -> Bool { @outcome.condensed > 0 and @outcome.air.temperature < 0 }

// The duty, split by its sign.
fn Leg.heating(self) -> i128 { max(@outcome.duty, 0) }
fn Leg.cooling(self) -> i128 { min(@outcome.duty, 0) }

// Whether a leg's two streams together have more water than they can hold as vapor.
pub spec fn blends_beyond_saturation(curve: Curve, leg: Leg) -> Bool {
  leg.added is some(added)
    and leg.entering.dry + added.dry <= max_dry_flow
    and not is_clear(curve, air.blend(leg.entering, added))
}

// What must hold of each leg, in the spec's words.
pub spec fn is_sound(curve: Curve, leg: Leg) -> Bool {
  (before, after) = (leg.entering, leg.outcome.air)
  follows_its_step = match leg.step {
    :heat(target) => leg.added is none
      and after.temperature == max(before.temperature, temperature_of(target))
      and after.vapor == before.vapor
      and (leg.outcome.duty > 0) == (after.temperature > before.temperature)
      and leg.outcome.duty >= 0
    :cool(target) => leg.added is none
      and after.temperature == min(before.temperature, temperature_of(target))
      and (leg.outcome.condensed > 0) == (temperature_of(target) < before.dew_point(curve))
      and (leg.outcome.condensed == 0 or after.vapor == after.dry * curve.limit(after.temperature))
      and (leg.outcome.duty < 0) == (after.temperature < before.temperature)
      and leg.outcome.duty <= 0
    :mix(_) | :box(_) => leg.outcome.duty == 0
      and (leg.outcome.condensed > 0) == blends_beyond_saturation(curve, leg)
      and (leg.outcome.condensed == 0 or is_saturated(curve, after))
      and if leg.added is some(added) {
        min(before.temperature, added.temperature)
          <= after.temperature
          <= max(before.temperature, added.temperature)
      } else {
        after == before
      }
  }

  follows_its_step
    and is_clear(curve, before)
    and is_clear(curve, after)
    and balances(
      leg.outcome,
      before.dry + leg.added_dry(),
      before.vapor + leg.added_vapor(),
      before.enthalpy + leg.added_enthalpy(),
    )
}

pub type Chain {
  pub readonly curve: Curve,
  // With a box, its flow is what the box draws.
  pub readonly outdoor: Source,
  pub readonly return_air: Source,
  pub readonly legs: List<Leg>,
  // The air that leaves the last step.
  pub readonly supply: Air,
  // The dry air of the return that the box leaves for the mixes, or all of it if there's no box.
  pub readonly spare: InletFlow,
  // The share of the return air that the mixes have asked for, up to 100 %.
  taken: Percent = 0,
}
  claim @outdoor.state.is_clear(@curve) and is_clear(@curve, @supply)
  claim @return_air.state.is_clear(@curve)
  claim @return_air.dry == 0 or @return_air.dry >= min_inlet_flow
  claim @outdoor.dry > 0
  claim holds_its_dew_point(@curve, @outdoor) and holds_its_dew_point(@curve, @return_air)
  claim every leg in @legs { is_sound(@curve, leg) }
  claim every leg in @legs {
    if leg.step is :box(box) { delivers(@curve, box, leg) }
  }

  // What a mix or a box adds is return air.
  claim every leg in @legs {
    if leg.added is some(added) { is_from(@return_air, added) }
  }

  // Each step gets the air that left the one before it.
  claim every index, leg in @legs {
    leg.entering == if index == 0 { @intake() } else { @legs[index - 1].outcome.air }
  }
  claim @supply == if @legs.is_empty() { @intake() } else { @legs[@legs.size - 1].outcome.air }

  // Water and energy balance from end to end.
  claim @intake().vapor + @legs.sum(leg => leg.added_vapor())
    == @supply.vapor + @legs.sum(leg => leg.outcome.condensed)
  claim @intake().enthalpy
      + @legs.sum(leg => leg.added_enthalpy())
      + @legs.sum(leg => leg.heating())
    == @supply.enthalpy
      - @legs.sum(leg => leg.cooling())
      + @legs.sum(leg => leg.outcome.drained_enthalpy())

  // The box and the mixes get what's theirs of the return air.
  claim @spares_what_the_box_leaves() and @has_what_was_granted()

  // No more return air is used than there is.
  claim @supply.dry == @outdoor.dry + @legs.sum(leg => leg.added_dry())
  claim @outdoor.dry <= @supply.dry <= @outdoor.dry + @return_air.dry

pub fn Chain.new(plan: Plan) -> Chain {
  // Only the curve's formulas, with their powers and logarithms, aren't proved to stay in range.
  claim never panics except [Curve.new, saturation.pressure_at, saturation.ratio_of]
  claim terminates
  claim result.legs.map(leg => leg.step) == plan.steps

  // It's at the plan's site, and starts from the plan's two inlets.
  claim result.curve == Curve.new(saturation.pressure_at(F64(plan.altitude_meters.units) / 10.0))
  claim is_as_entered(result.curve, result.return_air, plan.return_air)
  claim has_state_of(result.curve, result.outdoor, plan.outdoor)
  claim if plan.steps.all(step => step is not :box(_)) {
    is_as_entered(result.curve, result.outdoor, plan.outdoor)
  }

  // A box's leg is the one that its dampers pick.
  claim every leg in result.legs {
    if leg.step is :box(_) {
      dampers_of(
        result.curve,
        plan.steps,
        Source.new(result.curve, plan.outdoor).state,
        result.return_air,
      ) is some(dampers) and leg == dampers.leg()
    }
  }

  curve = Curve.new(saturation.pressure_at(to_float(plan.altitude_meters)))
  source = Source.new(curve, plan.outdoor)
  return_air = Source.new(curve, plan.return_air)
  proof no_flow_is_faint(curve, return_air, plan.return_air)

  // The box is worked out first, since it decides how much outdoor air the chain starts with.
  box_leg = dampers_of(curve, plan.steps, source.state, return_air)?.leg()
  outdoor = Source { ..source, dry: box_leg?.entering.dry else source.dry }
  spec site = curve
  var chain = Chain {
    curve,
    outdoor,
    return_air,
    legs: [],
    supply: outdoor.state.draw(outdoor.dry),
    spare: return_air.dry,
  }

  for index, step in plan.steps {
    invariant chain.legs.map(leg => leg.step) == plan.steps[..index]
    invariant every leg in chain.legs {
      if leg.step is :box(_) { box_leg == leg }
    }

    // Up to the box, the air is what its dampers were set for.
    invariant if every earlier in 0..index { plan.steps[earlier] is :heat(_) | :cool(_) } {
      chain.supply == delivered_by(site, plan.steps[..index], source.state).draw(outdoor.dry)
        and chain.taken == 0
        and dry_boxed_by(chain.legs) == 0
    }

    prove if step is :box(_) {
      every earlier in 0..index { plan.steps[earlier] is :heat(_) | :cool(_) }
    }

    spec delivered = delivered_by(site, plan.steps[..index], source.state)
    proof any_flow_ends_alike(site, step, delivered, outdoor.dry)
    if step is :box(_) and box_leg is some(leg) { chain.add_box(leg) } else { chain.add(step) }
  }

  chain
}

// The outdoor air that the chain starts with, of which there is always some.
pub fn Chain.intake(self) -> Air {
  claim is_from(@outdoor, result) and result.dry == @outdoor.dry

  @outdoor.state.draw(@outdoor.dry)
}

pub fn Chain.has_box(self) -> Bool { @legs.any(leg => leg.step is :box(_)) }

fn Chain.add_box(edit self, take leg: Leg) {
  proved require leg.step is :box(box) and delivers(@curve, box, leg)
  proved require leg.entering == @supply and is_sound(@curve, leg)
  proved require if leg.added is some(added) { is_from(@return_air, added) }
  proved require @taken == 0 and dry_boxed_by(@legs) == 0 and leg.added_dry() <= @return_air.dry

  claim never panics
  claim @legs == old @legs + [leg]

  prove every index in 0..@legs.size { tenths_granted_to(@legs[..index + 1]) == 0 }
  @spare = left_for_mixes(@return_air, leg.added_dry(), leg.outdoor_percent().units)
  @supply = leg.outcome.air
  @legs.push(leg)
}

fn Chain.add(edit self, step: Step) {
  proved require step is not :box(_)

  claim never panics
  claim @legs.size == (old @legs).size + 1 and @legs[..@legs.size - 1] == old @legs
  claim dry_boxed_by(@legs) == dry_boxed_by(old @legs)
  claim if step is :heat(target) { @supply == (old @supply).heat(temperature_of(target)).air }
  claim if step is :cool(target) {
    @supply == (old @supply).cool(@curve, temperature_of(target)).air
  }

  claim if step is not :mix(_) { @taken == old @taken }
  claim @legs.map(leg => leg.step) == (old @legs).map(leg => leg.step) + [step]

  earlier = dry_granted(@return_air, @taken, @spare)
  if step is :mix(share) { @taken = nearest_percent(@taken + share) }
  granted = dry_granted(@return_air, @taken, @spare) - earlier
  leg = follow(@curve, step, @supply, @return_air, granted)
  @supply = leg.outcome.air
  @legs.push(leg)
}

// `granted` is the dry air that a mix or a box gets from the return.
fn follow(curve: Curve, step: Step, entering: Air, return_air: Source, granted: InletFlow) -> Leg {
  proved require is_clear(curve, entering)
  proved require return_air.state.is_clear(curve)

  claim result.step == step and result.entering == entering
  claim is_sound(curve, result)
  claim if result.added is some(added) { is_from(return_air, added) }
  claim result.added_dry() == if step is :mix(_) | :box(_) { granted } else { 0 }

  match step {
    :heat(target) => {
      outcome = entering.heat(temperature_of(target))
      proof air.more_capacity(curve, entering.dry, entering.temperature, outcome.air.temperature)
      Leg { step, entering, outcome }
    }
    :cool(target) => Leg { step, entering, outcome: entering.cool(curve, temperature_of(target)) }
    :mix(_) | :box(_) => {
      if granted == 0 {
        return Leg { step, entering, outcome: Outcome { air: entering } }
      }

      added = return_air.state.draw(granted)
      Leg { step, entering, added, outcome: entering.mix(curve, added) }
    }
  }
}

// The totals for a whole chain. What comes in is the outdoor air, and the return air that's used.
pub data Balance {
  energy_in: i128,
  heating: i128,
  energy_out: i128,
  cooling: i128,
  drained: i128,
  water_in: i128,
  water_out: i128,
  condensed: i128,
}

pub fn Chain.balance(self) -> Balance {
  claim result.energy_in + result.heating == result.energy_out + result.cooling + result.drained
  claim result.energy_out == @supply.enthalpy and result.water_out == @supply.vapor
  claim result.heating >= 0 and result.cooling >= 0
  claim result.water_in == result.water_out + result.condensed

  // The totals are those of the steps, so a slip on one side can't hide behind one on the other.
  claim result.heating == @legs.sum(leg => max(leg.outcome.duty, 0))
  claim result.cooling == -@legs.sum(leg => min(leg.outcome.duty, 0))
  claim result.drained == @legs.sum(leg => leg.outcome.drained_enthalpy())
  claim result.condensed == @legs.sum(leg => leg.outcome.condensed)

  Balance {
    energy_in: @intake().enthalpy + @legs.sum(leg => leg.added_enthalpy()),
    heating: @legs.sum(leg => leg.heating()),
    energy_out: @supply.enthalpy,
    cooling: -@legs.sum(leg => leg.cooling()),
    drained: @legs.sum(leg => leg.outcome.drained_enthalpy()),
    water_in: @intake().vapor + @legs.sum(leg => leg.added_vapor()),
    water_out: @supply.vapor,
    condensed: @legs.sum(leg => leg.outcome.condensed),
  }
}
