// Follows the outdoor air through a plan's steps.
part mixing_box

import ./air { Air, Outcome, State, balances, is_clear, is_saturated, max_dry_flow }
import ./plan {
  Amount, BoxAirflow, Celsius, Humidity, Inlet, LitersASecond, MixingBox, Percent, Plan, Step,
  nearest_percent, to_float,
}
import ./saturation { Curve, Ratio, Temperature, degree }

// Each inlet may bring half of the largest stream. The largest airflow brings about a third.
type InletFlow = Int where 0 <= it <= max_dry_flow / 2

// Any airflow but 0 brings at least this much, so even 0.1 % of it isn't lost to rounding.
const min_inlet_flow = 2000

// The air at an inlet, of which none may flow. Its humidity is as it was entered.
pub data Source { humidity: Humidity, state: State, dry: InletFlow }

pub fn Source.stream(self) -> Air? {
  if @dry > 0 { @state.draw(@dry) } else { none }
}

// Whether a source that has a dew point has just the moisture that saturates air there.
spec fn holds_its_dew_point(curve: Curve, source: Source) -> Bool {
  if source.humidity is :dew_point(typed) {
    source.state.ratio == curve.limit(typed.units * 10_000)
  } else {
    true
  }
}

pub fn temperature_of(celsius: Celsius) -> Temperature {
  claim result == celsius.units * 10_000

  celsius.units * (degree / 10)
}

// Whether a source has an inlet's temperature, and its dew point or its relative humidity to 0.01
// %.
spec fn has_state_of(curve: Curve, source: Source, inlet: Inlet) -> Bool {
  humidity = curve.humidity(source.state.temperature, source.state.ratio)
  source.state.temperature == inlet.celsius.units * 10_000
    and source.humidity == inlet.humidity
    and match inlet.humidity {
      :relative(percent) => (humidity - F64(percent.units) / 1000.0).abs() <= 0.0001
      :dew_point(_) => holds_its_dew_point(curve, source)
    }
}

// Whether it also has its airflow, to 0.00001 L/s. This converts in the other direction from
// `Source.new`, as the table does.
spec fn is_as_entered(curve: Curve, source: Source, inlet: Inlet) -> Bool {
  liters =
    F64(source.dry) / 1e6 * curve.specific_volume(source.state.temperature, source.state.ratio)
  has_state_of(curve, source, inlet)
    and (liters - F64(inlet.liters_a_second.units) / 10.0).abs() <= 0.00001
}

fn Source.new(curve: Curve, inlet: Inlet) -> Source {
  claim never panics
  claim if inlet.liters_a_second > 0 { result.dry > 0 }
  claim if inlet.liters_a_second == 0 { result.dry == 0 }
  claim is_as_entered(curve, result, inlet)
  claim result.state.is_clear(curve)

  temperature = temperature_of(inlet.celsius)
  ratio: Ratio = match inlet.humidity {
    :relative(percent) => curve.ratio_at(temperature, to_float(percent) / 100.0)
    :dew_point(celsius) => curve.limit(temperature_of(celsius))
  }

  proof saturation.warmer_air_holds_more(
    curve,
    temperature_of(inlet.humidity.lowest_celsius()),
    temperature,
  )

  dry = dry_flow(curve, temperature, ratio, inlet.liters_a_second)
  Source { humidity: inlet.humidity, state: State { temperature, ratio }, dry }
}

// The dry air in an airflow, which is measured at this temperature and moisture.
fn dry_flow(
  curve: Curve,
  temperature: Temperature,
  ratio: Ratio,
  airflow: LitersASecond,
) -> InletFlow {
  claim never panics
  claim (result > 0) == (airflow > 0)
  claim (
    F64(result) / 1e6 * curve.specific_volume(temperature, ratio) - F64(airflow.units) / 10.0
  ).abs() <= 0.00001

  volume = curve.specific_volume(temperature, ratio)
  prove 0.5 <= volume <= 5.0
  grams = to_float(airflow) / volume

  // An airflow of 0 stays 0 through the floats' rounding.
  prove if airflow == 0 { grams * 1e6 == 0.0 }
  prove if airflow == 0 { (grams * 1e6).round() == 0.0 }
  (grams * 1e6).round().to_int() else panic("the volume is above 0")
}

proof fn no_flow_is_faint(curve: Curve, source: Source, inlet: Inlet) {
  require is_as_entered(curve, source, inlet)

  claim if inlet.liters_a_second > 0 { source.dry >= min_inlet_flow }

  // Even at 5 m³/kg, 0.1 L/s is 20,000 micrograms a second.
  prove 0.5 <= curve.specific_volume(source.state.temperature, source.state.ratio) <= 5.0
}

// The dry air in a share of the flow.
pub fn Source.dry_in(self, percent: Percent) -> InletFlow { @dry * percent.units / 1000 }

// The largest share of the flow that this much dry air is enough for.
pub fn Source.share_within(self, dry: InletFlow) -> Percent {
  claim never panics
  claim @dry_in(result) <= dry
  claim result == 100 or @dry * (result.units + 1) / 1000 > dry

  if dry >= @dry { 100 } else { Amount.units((dry * 1000 + 999) / @dry) }
}

// One step's part of the chain.
pub data Leg {
  step: Step,
  entering: Air,
  // The return air that a mix or a box got, if it got any.
  added: Air? = none,
  outcome: Outcome,
  // The outdoor share that a box would have taken, if it had too little return air for that.
  short_of: Amount? = none,
}

pub fn Leg.added_dry(self) -> Int {
  if @added is some(added) { added.dry } else { 0 }
}

fn Leg.added_vapor(self) -> i128 {
  if @added is some(added) { added.vapor } else { 0 }
}

fn Leg.added_enthalpy(self) -> i128 {
  if @added is some(added) { added.enthalpy } else { 0 }
}

pub fn Leg.makes_frost(self) -> Bool { @outcome.condensed > 0 and @outcome.air.temperature < 0 }

// The duty, split by its sign.
fn Leg.heating(self) -> i128 { max(@outcome.duty, 0) }
fn Leg.cooling(self) -> i128 { min(@outcome.duty, 0) }

spec fn is_from(source: Source, stream: Air) -> Bool {
  stream.temperature == source.state.temperature and stream.vapor == stream.dry * source.state.ratio
}

// The share of the return air that a step asks for, in tenths of a percent.
pub spec fn tenths_asked_by(step: Step) -> Int {
  if step is :mix(share) { share.units } else { 0 }
}

// The share that these legs get between them, which is what they ask for until it's all gone.
pub spec fn tenths_granted_to(legs: [Leg]) -> Int {
  min(legs.sum(leg => tenths_asked_by(leg.step)), 1000)
}

// The return air that a box among these legs draws.
pub spec fn dry_boxed_by(legs: [Leg]) -> Int {
  legs.sum(leg => if leg.step is :box(_) { leg.added_dry() } else { 0 })
}

// Whether a leg's two streams together have more water than they can hold as vapor.
pub spec fn blends_beyond_saturation(curve: Curve, leg: Leg) -> Bool {
  leg.added is some(added)
    and leg.entering.dry + added.dry <= max_dry_flow
    and not is_clear(curve, air.blend(leg.entering, added))
}

// What must hold of each leg, in the spec's words.
pub spec fn is_sound(curve: Curve, leg: Leg) -> Bool {
  (before, after) = (leg.entering, leg.outcome.air)
  follows_its_step = match leg.step {
    :heat(target) => leg.added is none
      and after.temperature == max(before.temperature, temperature_of(target))
      and after.vapor == before.vapor
      and (leg.outcome.duty > 0) == (after.temperature > before.temperature)
      and leg.outcome.duty >= 0
    :cool(target) => leg.added is none
      and after.temperature == min(before.temperature, temperature_of(target))
      and (leg.outcome.condensed > 0) == (temperature_of(target) < before.dew_point(curve))
      and (leg.outcome.condensed == 0 or after.vapor == after.dry * curve.limit(after.temperature))
      and (leg.outcome.duty < 0) == (after.temperature < before.temperature)
      and leg.outcome.duty <= 0
    :mix(_) | :box(_) => leg.outcome.duty == 0
      and (leg.outcome.condensed > 0) == blends_beyond_saturation(curve, leg)
      and (leg.outcome.condensed == 0 or is_saturated(curve, after))
      and if leg.added is some(added) {
        min(before.temperature, added.temperature)
          <= after.temperature
          <= max(before.temperature, added.temperature)
      } else {
        after == before
      }
  }

  follows_its_step
    and is_clear(curve, before)
    and is_clear(curve, after)
    and balances(
      leg.outcome,
      before.dry + leg.added_dry(),
      before.vapor + leg.added_vapor(),
      before.enthalpy + leg.added_enthalpy(),
    )
}

pub type Chain {
  pub readonly curve: Curve,
  // With a box, its flow is what the box draws.
  pub readonly outdoor: Source,
  pub readonly return_air: Source,
  pub readonly legs: List<Leg>,
  // The air that leaves the last step.
  pub readonly supply: Air,
  // The dry air of the return that the box leaves for the mixes, or all of it if there's no box.
  pub readonly spare: InletFlow,
  // The share of the return air that the mixes have asked for, up to 100 %.
  taken: Percent = 0,
}
  claim @outdoor.state.is_clear(@curve) and is_clear(@curve, @supply)
  claim @return_air.state.is_clear(@curve)
  claim @return_air.dry == 0 or @return_air.dry >= min_inlet_flow
  claim @outdoor.dry > 0
  claim holds_its_dew_point(@curve, @outdoor) and holds_its_dew_point(@curve, @return_air)
  claim every leg in @legs { is_sound(@curve, leg) }
  claim every leg in @legs {
    if leg.step is :box(box) { delivers(@curve, box, leg) }
  }

  // What a mix or a box adds is return air.
  claim every leg in @legs {
    if leg.added is some(added) { is_from(@return_air, added) }
  }

  // Each step gets the air that left the one before it.
  claim every index, leg in @legs {
    leg.entering == if index == 0 { @intake() } else { @legs[index - 1].outcome.air }
  }
  claim @supply == if @legs.is_empty() { @intake() } else { @legs[@legs.size - 1].outcome.air }

  // Water and energy balance from end to end.
  claim @intake().vapor + @legs.sum(leg => leg.added_vapor())
    == @supply.vapor + @legs.sum(leg => leg.outcome.condensed)
  claim @intake().enthalpy
      + @legs.sum(leg => leg.added_enthalpy())
      + @legs.sum(leg => leg.heating())
    == @supply.enthalpy
      - @legs.sum(leg => leg.cooling())
      + @legs.sum(leg => leg.outcome.drained_enthalpy())

  // The mixes may have all the return air that a box doesn't draw, to a milligram a second.
  claim 0 <= dry_boxed_by(@legs) and 0 <= @return_air.dry - dry_boxed_by(@legs) - @spare < 1000
  claim if dry_boxed_by(@legs) == 0 { @spare == @return_air.dry }

  // After each step, the air has gained just what's been drawn or granted so far.
  claim every index, leg in @legs {
    leg.outcome.air.dry
      == @outdoor.dry
        + dry_boxed_by(@legs[..index + 1])
        + min(@return_air.dry * tenths_granted_to(@legs[..index + 1]) / 1000, @spare)
  }
  claim @taken.units == tenths_granted_to(@legs)
  claim @supply.dry
    == @outdoor.dry + dry_boxed_by(@legs) + min(@return_air.dry * @taken.units / 1000, @spare)

  // No more return air is used than there is.
  claim @supply.dry == @outdoor.dry + @legs.sum(leg => leg.added_dry())
  claim @outdoor.dry <= @supply.dry <= @outdoor.dry + @return_air.dry

pub fn Chain.new(plan: Plan) -> Chain {
  // Only the curve's formulas, with their powers and logarithms, aren't proved to stay in range.
  claim never panics except [Curve.new, saturation.pressure_at, saturation.ratio_of]
  claim terminates
  claim result.legs.map(leg => leg.step) == plan.steps

  // It's at the plan's site, and starts from the plan's two inlets.
  claim result.curve == Curve.new(saturation.pressure_at(F64(plan.altitude_meters.units) / 10.0))
  claim is_as_entered(result.curve, result.return_air, plan.return_air)
  claim has_state_of(result.curve, result.outdoor, plan.outdoor)
  claim if plan.steps.all(step => step is not :box(_)) {
    is_as_entered(result.curve, result.outdoor, plan.outdoor)
  }

  // A box's leg is the one that its dampers pick.
  claim every leg in result.legs {
    if leg.step is :box(_) {
      dampers_of(
        result.curve,
        plan.steps,
        Source.new(result.curve, plan.outdoor).state,
        result.return_air,
      ) is some(dampers) and leg == dampers.leg()
    }
  }

  curve = Curve.new(saturation.pressure_at(to_float(plan.altitude_meters)))
  source = Source.new(curve, plan.outdoor)
  return_air = Source.new(curve, plan.return_air)
  proof no_flow_is_faint(curve, return_air, plan.return_air)

  // The box is worked out first, since it decides how much outdoor air the chain starts with.
  box_leg = dampers_of(curve, plan.steps, source.state, return_air)?.leg()
  outdoor = Source { ..source, dry: box_leg?.entering.dry else source.dry }
  spec site = curve
  var chain = Chain {
    curve,
    outdoor,
    return_air,
    legs: [],
    supply: outdoor.state.draw(outdoor.dry),
    spare: return_air.dry,
  }

  for index, step in plan.steps {
    invariant chain.legs.map(leg => leg.step) == plan.steps[..index]
    invariant every leg in chain.legs {
      if leg.step is :box(_) { box_leg == leg }
    }

    // Up to the box, the air is what its dampers were set for.
    invariant if every earlier in 0..index { plan.steps[earlier] is :heat(_) | :cool(_) } {
      chain.supply == delivered_by(site, plan.steps[..index], source.state).draw(outdoor.dry)
        and chain.taken == 0
        and dry_boxed_by(chain.legs) == 0
    }

    prove if step is :box(_) {
      every earlier in 0..index { plan.steps[earlier] is :heat(_) | :cool(_) }
    }

    spec delivered = delivered_by(site, plan.steps[..index], source.state)
    proof any_flow_ends_alike(site, step, delivered, outdoor.dry)
    if step is :box(_) and box_leg is some(leg) { chain.add_box(leg) } else { chain.add(step) }
  }

  chain
}

// At one site, an inlet's dew point fixes its moisture, whatever else differs between two chains.
pub proof fn dew_point_fixes_the_moisture(
  before: Chain,
  after: Chain,
  first: Source,
  second: Source,
) {
  require before.curve == after.curve
  require first == before.outdoor or first == before.return_air
  require second == after.outdoor or second == after.return_air

  claim if first.humidity is :dew_point(_) and second.humidity == first.humidity {
    second.state.ratio == first.state.ratio
  }
}

// The outdoor air that the chain starts with, of which there is always some.
pub fn Chain.intake(self) -> Air { @outdoor.state.draw(@outdoor.dry) }

pub fn Chain.has_box(self) -> Bool { @legs.any(leg => leg.step is :box(_)) }

// The share of the return air that one more mix could have, with none of them short.
pub fn Chain.unused_share(self) -> Percent {
  nearest_percent(@return_air.share_within(@spare) - @taken)
}

pub fn Chain.is_short_mix(self, leg: Leg) -> Bool {
  leg.step is :mix(share) and leg.added_dry() < @return_air.dry_in(share)
}

fn Chain.add_box(edit self, take leg: Leg) {
  proved require leg.step is :box(box) and delivers(@curve, box, leg)
  proved require leg.entering == @supply and is_sound(@curve, leg)
  proved require if leg.added is some(added) { is_from(@return_air, added) }
  proved require @taken == 0 and dry_boxed_by(@legs) == 0 and leg.added_dry() <= @return_air.dry

  claim never panics
  claim @legs == old @legs + [leg]

  prove every index in 0..@legs.size { tenths_granted_to(@legs[..index + 1]) == 0 }
  @spare = left_for_mixes(@return_air, leg.added_dry(), leg.outdoor_percent().units)
  @supply = leg.outcome.air
  @legs.push(leg)
}

fn Chain.add(edit self, step: Step) {
  proved require step is not :box(_)

  claim never panics
  claim @legs.size == (old @legs).size + 1 and @legs[..@legs.size - 1] == old @legs
  claim dry_boxed_by(@legs) == dry_boxed_by(old @legs)
  claim if step is :heat(target) { @supply == (old @supply).heat(temperature_of(target)).air }
  claim if step is :cool(target) {
    @supply == (old @supply).cool(@curve, temperature_of(target)).air
  }

  claim if step is not :mix(_) { @taken == old @taken }
  claim @legs.map(leg => leg.step) == (old @legs).map(leg => leg.step) + [step]

  // It's the running total that's rounded. If each share were, those that add up to 100 % could
  // leave a microgram for a later mix, which is enough to fog the air from a wet coil.
  earlier = min(@return_air.dry_in(@taken), @spare)
  if step is :mix(share) { @taken = nearest_percent(@taken + share) }
  granted = min(@return_air.dry_in(@taken), @spare) - earlier
  leg = follow(@curve, step, @supply, @return_air, granted)
  @supply = leg.outcome.air
  @legs.push(leg)
}

// `granted` is the dry air that a mix or a box gets from the return.
fn follow(curve: Curve, step: Step, entering: Air, return_air: Source, granted: InletFlow) -> Leg {
  proved require is_clear(curve, entering)
  proved require return_air.state.is_clear(curve)

  claim result.step == step and result.entering == entering
  claim is_sound(curve, result)
  claim if result.added is some(added) { is_from(return_air, added) }
  claim result.added_dry() == if step is :mix(_) | :box(_) { granted } else { 0 }

  match step {
    :heat(target) => {
      outcome = entering.heat(temperature_of(target))
      proof air.more_capacity(curve, entering.dry, entering.temperature, outcome.air.temperature)
      Leg { step, entering, outcome }
    }
    :cool(target) => Leg { step, entering, outcome: entering.cool(curve, temperature_of(target)) }
    :mix(_) | :box(_) => {
      if granted == 0 {
        return Leg { step, entering, outcome: Outcome { air: entering } }
      }

      added = return_air.state.draw(granted)
      Leg { step, entering, added, outcome: entering.mix(curve, added) }
    }
  }
}

// The return air that the box and the mixes before this step leave.
pub spec fn dry_left_before(chain: Chain, index: Size) -> Int {
  max(chain.spare - chain.return_air.dry * tenths_granted_to(chain.legs[..index]) / 1000, 0)
}

// A mix gets its share of the return air, to a microgram a second, unless the mixes ask for more
// than the box leaves. Then it gets what's left, which is none at all once they've asked for 100 %.
pub proof fn each_mix_gets_its_share(chain: Chain, index: Size) {
  require index < chain.legs.size and chain.legs[index].step is not :box(_)

  spec leg = chain.legs[index]
  spec available = chain.return_air.dry
  spec earlier = chain.legs[..index].sum(each => tenths_asked_by(each.step))
  spec due = min(tenths_asked_by(leg.step), max(1000 - earlier, 0))
  spec left = dry_left_before(chain, index)
  claim min(available * due / 1000, left)
    <= leg.added_dry()
    <= min(available * due / 1000 + 1, left)
  claim if chain.spare == available { available * due / 1000 <= leg.added_dry() }
  claim if due == 0 { leg.added is none }

  // What it adds is the difference between two running totals.
  spec before = tenths_granted_to(chain.legs[..index])
  prove tenths_granted_to(chain.legs[..index + 1]) == before + due
  spec unmixed = chain.outdoor.dry + dry_boxed_by(chain.legs[..index])
  prove dry_boxed_by(chain.legs[..index + 1]) == dry_boxed_by(chain.legs[..index])
  prove leg.entering.dry == unmixed + min(available * before / 1000, chain.spare)
  prove leg.outcome.air.dry == unmixed + min(available * (before + due) / 1000, chain.spare)
  prove leg.outcome.air.dry == leg.entering.dry + leg.added_dry()
}

// Whether a mix asks for more return air than the earlier steps leave. Unless a box has drawn
// some, that's judged from the shares alone.
pub spec fn asks_for_too_much(chain: Chain, index: Size) -> Bool {
  if dry_boxed_by(chain.legs) > 0 {
    return chain.return_air.dry * tenths_asked_by(chain.legs[index].step) / 1000
      > dry_left_before(chain, index)
  }

  left = max(1000 - chain.legs[..index].sum(leg => tenths_asked_by(leg.step)), 0)
  chain.return_air.dry > 0 and tenths_asked_by(chain.legs[index].step) > left
}

// Rounding neither hides a shortage nor makes one up.
pub proof fn shortage_shows(chain: Chain, index: Size) {
  require index < chain.legs.size

  spec leg = chain.legs[index]
  claim asks_for_too_much(chain, index)
    == (leg.added_dry() < chain.return_air.dry * tenths_asked_by(leg.step) / 1000)

  if leg.step is not :box(_) { each_mix_gets_its_share(chain, index) }
}

// The totals for a whole chain. What comes in is the outdoor air, and the return air that's used.
pub data Balance {
  energy_in: i128,
  heating: i128,
  energy_out: i128,
  cooling: i128,
  drained: i128,
  water_in: i128,
  water_out: i128,
  condensed: i128,
}

pub fn Chain.balance(self) -> Balance {
  claim result.energy_in + result.heating == result.energy_out + result.cooling + result.drained
  claim result.energy_out == @supply.enthalpy and result.water_out == @supply.vapor
  claim result.heating >= 0 and result.cooling >= 0
  claim result.water_in == result.water_out + result.condensed

  // The totals are those of the steps, so a slip on one side can't hide behind one on the other.
  claim result.heating == @legs.sum(leg => max(leg.outcome.duty, 0))
  claim result.cooling == -@legs.sum(leg => min(leg.outcome.duty, 0))
  claim result.drained == @legs.sum(leg => leg.outcome.drained_enthalpy())
  claim result.condensed == @legs.sum(leg => leg.outcome.condensed)

  Balance {
    energy_in: @intake().enthalpy + @legs.sum(leg => leg.added_enthalpy()),
    heating: @legs.sum(leg => leg.heating()),
    energy_out: @supply.enthalpy,
    cooling: -@legs.sum(leg => leg.cooling()),
    drained: @legs.sum(leg => leg.outcome.drained_enthalpy()),
    water_in: @intake().vapor + @legs.sum(leg => leg.added_vapor()),
    water_out: @supply.vapor,
    condensed: @legs.sum(leg => leg.outcome.condensed),
  }
}
