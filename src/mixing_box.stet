// Setting a mixing box's dampers, so that it delivers its airflow.
//
// The state of the air that leaves depends on the share, and not on the airflow. So a share is
// tried on a sample of one milligram a second, which is then scaled up. That keeps the share exact.
part of chain

// A box's outdoor share, in tenths of a percent. It's also the micrograms of that air in a sample.
type OutdoorTenths = Int where 10 <= it <= all_outdoor
const all_outdoor = 1000
const sample_dry = 1000

// How many samples make up a box's airflow, which is 200,000,000 of them at 0.5 m³/kg.
type SampleCount = Int where 1 <= it <= 250_000_000

// The share of outdoor air that a box is using.
pub fn Leg.outdoor_percent(self) -> Amount {
  Amount.units(@entering.dry * all_outdoor / @outcome.air.dry)
}

// Whether the air leaves more than 0.1 °C from a target.
pub fn Leg.misses(self, target: Celsius) -> Bool {
  (@outcome.air.temperature - temperature_of(target)).abs() > degree / 10
}

// Whether the air that leaves has this airflow, to 0.01 L/s.
spec fn has_airflow(curve: Curve, leaving: Air, airflow: BoxAirflow) -> Bool {
  (leaving.liters_a_second(curve) - F64(airflow.units) / 10.0).abs() <= 0.01
}

// Whether a box delivers the airflow that was set, with at least the outdoor share that was set.
spec fn delivers(curve: Curve, box: MixingBox, leg: Leg) -> Bool {
  has_airflow(curve, leg.outcome.air, box.liters_a_second)
    and leg.entering.dry * 1000 >= leg.outcome.air.dry * box.outdoor_percent.units
}

// A box, with the outdoor air as it reaches the box, and the return air.
type Dampers { curve: Curve, box: MixingBox, outdoor: State, return_air: Source }
  claim @outdoor.is_clear(@curve)
  claim @return_air.state.is_clear(@curve)

// Whether a leg is a true mix of the box's two airs, with exactly this share of the outdoor one.
spec fn Dampers.is_mix_at(self, leg: Leg, tenths: Int) -> Bool {
  leg.step == :box(@box)
    and is_sound(@curve, leg)
    and leg.entering == @outdoor.draw(leg.entering.dry)
    and (if leg.added is some(added) { is_from(@return_air, added) })
    and leg.entering.dry * 1000 == leg.outcome.air.dry * tenths
}

fn Dampers.sample(self, tenths: OutdoorTenths) -> Leg {
  claim never panics
  claim terminates
  claim @is_mix_at(result, tenths) and result.outcome.air.dry == sample_dry

  follow(@curve, :box(@box), @outdoor.draw(tenths), @return_air, sample_dry - tenths)
}

// The box's leg at this share, whether or not there's enough return air for it.
fn Dampers.leg_at(self, tenths: OutdoorTenths) -> Leg {
  claim never panics
  claim terminates
  claim @is_mix_at(result, tenths)
  claim has_airflow(@curve, result.outcome.air, @box.liters_a_second)
  claim result.outcome.air.dry <= max_dry_flow / 2
  claim result.outcome.air.temperature == @sample(tenths).outcome.air.temperature

  sample = @sample(tenths)
  count = samples_in(@curve, sample.outcome.air, @box.liters_a_second)
  proof scaling_keeps_a_mix(@curve, sample, count)
  sample.times(count)
}

// It's rounded down, so that a box that needs just the return air that there is isn't short.
fn samples_in(curve: Curve, sample: Air, airflow: BoxAirflow) -> SampleCount {
  proved require sample.dry == sample_dry

  claim never panics
  claim has_airflow(curve, sample.times(result), airflow)

  volume = curve.specific_volume(sample.temperature, sample.ratio())
  prove 0.5 <= volume <= 5.0
  grams = to_float(airflow) / volume
  count: SampleCount = (grams * 1000.0).floor().to_int() else panic("the volume is above 0")
  proof air.scaling_keeps_the_state(curve, sample, count)
  prove (F64(count) - grams * 1000.0).abs() <= 1.001
  prove (F64(count) / 1000.0 * volume - to_float(airflow)).abs() <= 0.006
  prove (F64(sample_dry * count) / 1e6 * volume - to_float(airflow)).abs() <= 0.007
  prove sample.times(count).liters_a_second(curve) == F64(sample_dry * count) / 1e6 * volume
  count
}

fn Leg.times(self, factor: SampleCount) -> Leg {
  proved require @outcome.air.dry == sample_dry and @entering.dry + @added_dry() == sample_dry
  proved require @outcome.duty == 0 and @outcome.condensed <= sample_dry * saturation.whole_ratio

  claim never panics

  Leg {
    ..self,
    entering: @entering.times(factor),
    added: if @added is some(added) { added.times(factor) } else { none },
    outcome: @outcome.times(factor),
  }
}

proof fn scaling_keeps_a_mix(curve: Curve, sample: Leg, count: SampleCount) {
  require sample.step is :box(_) and is_sound(curve, sample)
  require sample.outcome.air.dry == sample_dry

  claim is_sound(curve, sample.times(count))

  if sample.added is some(added) { air.blend_scales(sample.entering, added, count) }
  spec large = sample.times(count)
  spec water = sample.entering.vapor + sample.added_vapor()
  spec enthalpy = sample.entering.enthalpy + sample.added_enthalpy()
  air.scaling_keeps_the_balance(sample.outcome, water, enthalpy, count)
  prove large.entering.dry + large.added_dry() == sample_dry * count
  prove large.entering.vapor + large.added_vapor() == water * count
  prove large.entering.enthalpy + large.added_enthalpy() == enthalpy * count
  air.scaling_keeps_the_state(curve, sample.entering, count)
  air.scaling_keeps_the_state(curve, sample.outcome.air, count)
  if sample.added is some(added) {
    air.scaling_keeps_the_state(curve, air.blend(sample.entering, added), count)
  }
}

// How far from a target the air would leave at this share.
fn Dampers.miss(self, tenths: OutdoorTenths, target: Celsius) -> Int {
  claim never panics
  claim terminates
  claim result == (@leg_at(tenths).outcome.air.temperature - target.units * 10_000).abs()

  (@sample(tenths).outcome.air.temperature - temperature_of(target)).abs()
}

// The share that the box takes if it has enough return air. Every share is tried, since fog bends
// the line between the two temperatures, and many shares may be equally near.
fn Dampers.wanted_tenths(self) -> OutdoorTenths {
  claim never panics
  claim terminates
  claim result >= @box.outdoor_percent.units
  claim if @box.target_celsius is none { result == @box.outdoor_percent.units }

  // No share that it may take is nearer the target, and no lower one is as near.
  claim if @box.target_celsius is some(target) {
    every other in @box.outdoor_percent.units..1001 {
      @miss(result, target) <= @miss(other, target)
        and (other >= result or @miss(result, target) < @miss(other, target))
    }
  }

  lowest: OutdoorTenths = @box.outdoor_percent.units
  target = @box.target_celsius else return lowest
  var best = lowest, best_miss = @miss(lowest, target)
  for tenths in lowest + 1..all_outdoor + 1 {
    invariant lowest <= best < tenths and best_miss == @miss(best, target)

    // `best` is the lowest of the nearest so far, since a tie doesn't replace it.
    invariant every other in lowest..tenths {
      best_miss <= @miss(other, target) and (other >= best or best_miss < @miss(other, target))
    }

    miss = @miss(tenths, target)
    if miss < best_miss { (best, best_miss) = (tenths, miss) }
  }

  best
}

// The lowest share from the wanted one up for which there's enough return air.
fn Dampers.tenths_with_enough(self, wanted: OutdoorTenths) -> OutdoorTenths {
  claim never panics
  claim terminates
  claim result >= wanted and @leg_at(result).added_dry() <= @return_air.dry
  claim every lower in wanted..result { @leg_at(lower).added_dry() > @return_air.dry }

  for tenths in wanted..all_outdoor {
    if @leg_at(tenths).added_dry() <= @return_air.dry { return tenths }
  }

  all_outdoor
}

// The box's leg at the share that it takes.
fn Dampers.leg(self) -> Leg {
  claim never panics
  claim terminates
  claim @is_mix_at(result, @tenths_with_enough(@wanted_tenths()))
  claim result.outdoor_percent().units == @tenths_with_enough(@wanted_tenths())
  claim delivers(@curve, @box, result)
  claim result.added_dry() <= @return_air.dry and result.outcome.air.dry <= max_dry_flow / 2

  // It's short just when there's too little return air for the share that it wants.
  claim (result.short_of is some(share) and share.units == @wanted_tenths())
    == (@leg_at(@wanted_tenths()).added_dry() > @return_air.dry)
  claim (result.short_of is none) == (@leg_at(@wanted_tenths()).added_dry() <= @return_air.dry)

  wanted = @wanted_tenths()
  tenths = @tenths_with_enough(wanted)
  Leg { ..@leg_at(tenths), short_of: if tenths > wanted { Amount.units(wanted) } else { none } }
}

// The state in which a heater or a coil leaves this air, which is the same at any airflow.
fn state_after(curve: Curve, step: Step, state: State) -> State {
  match step {
    :heat(target) => State { ..state, temperature: max(state.temperature, temperature_of(target)) }
    :cool(target) if temperature_of(target) < state.temperature => {
      temperature = temperature_of(target)
      State { ..state, temperature, ratio: min(state.ratio, curve.limit(temperature)) }
    }
    else => state
  }
}

// So the box is set for just the air that then reaches it.
proof fn any_flow_ends_alike(curve: Curve, step: Step, state: State, dry: air.DryFlow) {
  spec expected = state_after(curve, step, state).draw(dry)
  claim if step is :heat(target) { state.draw(dry).heat(temperature_of(target)).air == expected }

  claim if step is :cool(target) {
    state.draw(dry).cool(curve, temperature_of(target)).air == expected
  }
}

spec fn delivered_by(curve: Curve, steps: [Step], outdoor: State) -> State {
  last = steps.last() else return outdoor
  state_after(curve, last, delivered_by(curve, steps[..steps.size - 1], outdoor))
}

// The dampers of the box among these steps, if there is one.
fn dampers_of(curve: Curve, steps: [Step], outdoor: State, return_air: Source) -> Dampers? {
  proved require outdoor.is_clear(curve)
  proved require return_air.state.is_clear(curve)

  claim never panics
  claim terminates
  claim (result is none) == steps.all(step => step is not :box(_))
  claim if result is some(dampers) {
    dampers.curve == curve
      and dampers.return_air == return_air
      and steps.find_where(step => step is :box(_)) is some(index)
      and steps[index] == :box(dampers.box)
      and dampers.outdoor == delivered_by(curve, steps[..index], outdoor)
  }

  var delivered = outdoor
  for index, step in steps {
    invariant delivered == delivered_by(curve, steps[..index], outdoor)

    if step is :box(box) {
      return Dampers { curve, box, outdoor: delivered, return_air }
    }

    spec before = delivered
    delivered = state_after(curve, step, delivered)
    prove if step is :heat(_) {
      curve.limit(before.temperature) <= curve.limit(delivered.temperature)
    } by {
      saturation.warmer_air_holds_more(curve, before.temperature, delivered.temperature)
    }
  }

  none
}
