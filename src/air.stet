// A stream of moist air. It's described by its flows of dry air, water and energy, which are whole
// numbers of very small units, so that a balance can be exact.
part mixing

import ./saturation { Curve, Ratio, Temperature, coldest, degree, hottest, whole_ratio }

// In micrograms a second. The most is a tonne a second, which is more than any plan can bring in.
pub const max_dry_flow = 1_000_000_000_000
pub type DryFlow = Int where 1 <= it <= max_dry_flow

// A DryFlow times a Ratio, which makes femtograms a second.
pub type WaterFlow = i128 where 0 <= it <= i128(max_dry_flow) * whole_ratio

// An energy flow is an i128 that counts 10^-23 W, which is a WaterFlow times a specific heat times
// a Temperature. It's zero for dry air and for liquid water at 0 °C.
pub fn kilowatts(power: i128) -> F64 { F64(power) / 1e26 }

pub fn kilograms_an_hour(water: i128) -> F64 { F64(water) * 3600.0 / 1e18 }

// In joules for each kilogram and degree.
const dry_air_specific_heat = 1006
const vapor_specific_heat = 1860
const water_specific_heat = 4186

// In joules for each kilogram, at 0 °C.
const latent_heat = 2_501_000

// The handbook's h = 1.006 t + W (2501 + 1.86 t), in our units. The claims use this, and the code
// doesn't, so a slip in one can't hide in the other.
pub spec fn handbook_enthalpy(dry: Int, vapor: Int, temperature: Int) -> Int {
  1006 * temperature * dry * 1_000_000_000 + vapor * (2_501_000 * 100_000 + 1860 * temperature)
}

pub type Air {
  pub readonly dry: DryFlow,
  pub readonly vapor: WaterFlow,
  pub readonly enthalpy: i128,
  pub readonly temperature: Temperature,
} where vapor <= i128(dry) * whole_ratio
  // The temperature is the one that the enthalpy gives, rounded down.
  claim handbook_enthalpy(@dry, @vapor, @temperature) <= @enthalpy
  claim @enthalpy < handbook_enthalpy(@dry, @vapor, @temperature + 1)

pub fn Air.new(dry: DryFlow, vapor: WaterFlow, temperature: Temperature) -> Air {
  Air { dry, vapor, temperature, enthalpy: enthalpy_of(dry, vapor, temperature) }
}

fn enthalpy_of(dry: DryFlow, vapor: WaterFlow, temperature: Temperature) -> i128 {
  heat_capacity(dry, vapor) * temperature + vapor * latent_heat * degree
}

fn liquid_enthalpy(water: WaterFlow, temperature: Temperature) -> i128 {
  water * water_specific_heat * temperature
}

// The energy flow that warms a stream by one unit of Temperature.
fn heat_capacity(dry: DryFlow, vapor: WaterFlow) -> i128 {
  i128(dry) * whole_ratio * dry_air_specific_heat + vapor * vapor_specific_heat
}

// The most vapor that a flow of dry air can carry.
pub fn capacity(curve: Curve, dry: DryFlow, temperature: Temperature) -> WaterFlow {
  i128(dry) * curve.limit(temperature)
}

// Whether the air is at saturation or short of it.
pub spec fn is_clear(curve: Curve, air: Air) -> Bool {
  air.vapor <= air.dry * curve.limit(air.temperature)
}

// A larger stream of the same air.
pub fn Air.times(self, factor: Int) -> Air {
  require factor >= 1 and @dry * factor <= max_dry_flow

  claim never panics
  claim result.dry == @dry * factor and result.vapor == @vapor * factor
  claim result.enthalpy == @enthalpy * factor and result.temperature == @temperature

  // The enthalpy is between those of two temperatures, and so it fits.
  spec (dry, vapor) = (@dry * factor, @vapor * factor)
  prove handbook_enthalpy(dry, vapor, @temperature) <= @enthalpy * factor
  prove @enthalpy * factor < handbook_enthalpy(dry, vapor, @temperature + 1)
  Air { ..self, dry: @dry * factor, vapor: @vapor * factor, enthalpy: @enthalpy * factor }
}

pub proof fn scaling_keeps_the_state(curve: Curve, air: Air, factor: Int) {
  require factor >= 1 and air.dry * factor <= max_dry_flow

  claim air.times(factor).ratio() == air.ratio()
  claim is_clear(curve, air.times(factor)) == is_clear(curve, air)
  claim is_saturated(curve, air.times(factor)) == is_saturated(curve, air)
}

pub fn Air.ratio(self) -> Ratio { Ratio(@vapor / @dry) }

// In kilojoules for each kilogram of dry air.
pub fn Air.specific_enthalpy(self) -> F64 { kilowatts(@enthalpy) / (F64(@dry) / 1e9) }

pub fn Air.liters_a_second(self, curve: Curve) -> F64 {
  F64(@dry) / 1e6 * curve.specific_volume(@temperature, @ratio())
}

// The lowest temperature at which the air keeps all its vapor. It's `coldest` for air so dry that
// its dew point is off the curve.
pub fn Air.dew_point(self, curve: Curve) -> Temperature {
  claim if is_clear(curve, self) {
    result <= @temperature
      and @vapor <= @dry * curve.limit(result)
      and (result == coldest or @vapor > @dry * curve.limit(result - 1))
  }

  if @vapor <= capacity(curve, @dry, coldest) { return coldest }
  var too_cold: Temperature = coldest, warm_enough = @temperature
  while warm_enough - too_cold > 1 {
    middle = Temperature(too_cold + (warm_enough - too_cold) / 2)
    if @vapor > capacity(curve, @dry, middle) { too_cold = middle } else { warm_enough = middle }
  }

  warm_enough
}

// What air is like, apart from how much of it flows. It's a point on the chart.
pub data State { temperature: Temperature, ratio: Ratio }

// Its figures are rounded down, so a stream's own enthalpy and dew point are finer than its
// state's.
pub fn Air.state(self) -> State { State { temperature: @temperature, ratio: @ratio() } }

// A stream of this air.
pub fn State.draw(self, dry: DryFlow) -> Air { Air.new(dry, i128(dry) * @ratio, @temperature) }

// These two don't depend on the flow, so they're worked out for one unit of it.
pub fn State.specific_enthalpy(self) -> F64 { @draw(1).specific_enthalpy() }
pub fn State.dew_point(self, curve: Curve) -> Temperature { @draw(1).dew_point(curve) }

pub spec fn State.is_clear(self, curve: Curve) -> Bool { @ratio <= curve.limit(@temperature) }

pub proof fn more_capacity(curve: Curve, dry: DryFlow, cooler: Temperature, warmer: Temperature) {
  require cooler <= warmer

  claim dry * curve.limit(cooler) <= dry * curve.limit(warmer)

  saturation.warmer_air_holds_more(curve, cooler, warmer)
}

// The air has too much vapor for every temperature below its dew point, and for no other.
proof fn below_dew_point(curve: Curve, air: Air, temperature: Temperature) {
  require is_clear(curve, air)

  claim (air.vapor > air.dry * curve.limit(temperature)) == (temperature < air.dew_point(curve))

  dew_point = air.dew_point(curve)
  if temperature < dew_point {
    more_capacity(curve, air.dry, temperature, dew_point - 1)
  } else {
    more_capacity(curve, air.dry, dew_point, temperature)
  }
}

// Air with the moisture of saturation at a whole tenth of a degree has just that dew point.
pub proof fn dew_point_reads_back(curve: Curve, air: Air, dew_point: Temperature) {
  require is_clear(curve, air)
  require dew_point % (degree / 10) == 0 and air.vapor == air.dry * curve.limit(dew_point)

  claim air.dew_point(curve) == dew_point

  below_dew_point(curve, air, dew_point)

  // It can't be any lower, since the curve rises there.
  if dew_point > coldest {
    saturation.rises_to_each_tenth(curve, dew_point)
    below_dew_point(curve, air, dew_point - 1)
  }
}

// What a heater, a coil or any mixing of two streams does to the air.
pub data Outcome {
  air: Air,
  // The heat that was put in, which is negative for cooling.
  duty: i128 = 0,
  // This drains away as a liquid, at the temperature of the air that leaves.
  condensed: WaterFlow = 0,
}

// The same mix, for larger streams.
pub fn Outcome.times(self, factor: Int) -> Outcome {
  require factor >= 1 and @air.dry * factor <= max_dry_flow
  require @duty == 0 and @condensed <= i128(@air.dry) * whole_ratio

  claim never panics

  Outcome { air: @air.times(factor), condensed: @condensed * factor }
}

// The energy that goes down the drain with the condensed water.
pub fn Outcome.drained_enthalpy(self) -> i128 {
  claim result == @condensed * 4186 * @air.temperature

  liquid_enthalpy(@condensed, @air.temperature)
}

// Whether an outcome accounts for exactly these flows of dry air, water and energy.
pub spec fn balances(outcome: Outcome, dry: Int, water: Int, enthalpy: Int) -> Bool {
  outcome.air.dry == dry
    and outcome.air.vapor + outcome.condensed == water
    and outcome.air.enthalpy + outcome.drained_enthalpy() == enthalpy + outcome.duty
}

pub proof fn scaling_keeps_the_balance(outcome: Outcome, water: Int, enthalpy: Int, factor: Int) {
  require factor >= 1 and outcome.air.dry * factor <= max_dry_flow
  require outcome.duty == 0 and outcome.condensed <= outcome.air.dry * whole_ratio
  require balances(outcome, outcome.air.dry, water, enthalpy)

  claim balances(outcome.times(factor), outcome.air.dry * factor, water * factor, enthalpy * factor)
}

// Heats the air to a target. Air that's already as warm passes through.
pub fn Air.heat(self, target: Temperature) -> Outcome {
  claim balances(result, @dry, @vapor, @enthalpy)
  claim result.air.temperature == max(@temperature, target)
  claim result.condensed == 0

  // A heater never takes heat out, and uses none unless it warms the air.
  claim if target > @temperature { result.duty > 0 } else { result.duty == 0 }

  if target <= @temperature { return Outcome { air: self } }
  air = Air.new(@dry, @vapor, target)
  Outcome { air, duty: air.enthalpy - @enthalpy }
}

// Cools the air to a target, in an ideal coil that brings all of it to that temperature. Air that's
// already as cool passes through.
pub fn Air.cool(self, curve: Curve, target: Temperature) -> Outcome {
  claim balances(result, @dry, @vapor, @enthalpy)
  claim result.air.temperature == min(@temperature, target)
  claim if is_clear(curve, self) { is_clear(curve, result.air) }

  // Water condenses just when the target is below the dew point, and no more than has to.
  claim if is_clear(curve, self) { (result.condensed > 0) == (target < @dew_point(curve)) } by {
    below_dew_point(curve, self, target)
  }

  claim if result.condensed > 0 { result.air.vapor == @dry * curve.limit(target) }

  // A coil never puts heat in, and takes none unless it cools the air.
  claim if target < @temperature { result.duty < 0 } else { result.duty == 0 }

  if target >= @temperature { return Outcome { air: self } }
  air = Air.new(@dry, min(@vapor, capacity(curve, @dry, target)), target)
  var outcome = Outcome { air, condensed: @vapor - air.vapor }
  outcome.duty = air.enthalpy + outcome.drained_enthalpy() - @enthalpy
  outcome
}
