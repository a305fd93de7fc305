// Mixing two streams, and the fog that it can make.
part of air

// Mixes two streams, with no heat gained or lost. If together they have more water than they can
// hold, the rest condenses as fog, and its latent heat warms the air.
pub fn Air.mix(self, curve: Curve, other: Air) -> Outcome {
  require @dry + other.dry <= max_dry_flow
  proved require is_clear(curve, self) and is_clear(curve, other)

  claim balances(result, @dry + other.dry, @vapor + other.vapor, @enthalpy + other.enthalpy)
  claim result.duty == 0
  claim is_clear(curve, result.air)

  // Fog forms just when the plain blend is beyond saturation, and it leaves the air saturated.
  claim (result.condensed > 0) == not is_clear(curve, blend(self, other))
  claim if result.condensed > 0 { is_saturated(curve, result.air) }

  // Even with fog, the mix is no colder or warmer than both streams.
  claim result.air.temperature >= min(@temperature, other.temperature)
  claim result.air.temperature <= max(@temperature, other.temperature)

  blended = blend(self, other)
  if blended.vapor <= capacity(curve, blended.dry, blended.temperature) {
    return Outcome { air: blended }
  }

  warmest = max(@temperature, other.temperature)
  proof more_capacity(curve, @dry, @temperature, warmest)
  proof more_capacity(curve, other.dry, other.temperature, warmest)
  condense_fog(curve, blended, warmest)
}

// Whether the air is on the curve, to within a unit of Temperature and 0.00003 g/kg.
pub spec fn is_saturated(curve: Curve, air: Air) -> Bool {
  air.temperature > coldest and air.vapor > air.dry * (curve.limit(air.temperature - 1) - 30)
}

// The two streams together, with all their water still as vapor. Adding their flows is what weights
// the moisture and the enthalpy by dry air mass.
pub fn blend(first: Air, second: Air) -> Air {
  require first.dry + second.dry <= max_dry_flow

  claim never panics
  claim result.dry == first.dry + second.dry
  claim result.vapor == first.vapor + second.vapor
  claim result.enthalpy == first.enthalpy + second.enthalpy
  claim result.temperature >= min(first.temperature, second.temperature)
  claim result.temperature <= max(first.temperature, second.temperature)

  dry = first.dry + second.dry
  vapor = first.vapor + second.vapor
  enthalpy = first.enthalpy + second.enthalpy

  // Enthalpy rises with temperature, so the sum is between those of the two temperatures.
  spec low = min(first.temperature, second.temperature)
  spec high = max(first.temperature, second.temperature) + 1
  prove handbook_enthalpy(first.dry, first.vapor, low) <= first.enthalpy
  prove handbook_enthalpy(second.dry, second.vapor, low) <= second.enthalpy
  prove first.enthalpy < handbook_enthalpy(first.dry, first.vapor, high)
  prove second.enthalpy < handbook_enthalpy(second.dry, second.vapor, high)
  prove handbook_enthalpy(dry, vapor, low) <= enthalpy < handbook_enthalpy(dry, vapor, high)

  sensible = enthalpy - enthalpy_of(dry, vapor, 0)
  temperature = Temperature(sensible.floor_div(heat_capacity(dry, vapor)))
  Air { dry, vapor, enthalpy, temperature }
}

pub proof fn blend_scales(first: Air, second: Air, factor: Int) {
  require factor >= 1 and (first.dry + second.dry) * factor <= max_dry_flow

  claim blend(first.times(factor), second.times(factor)) == blend(first, second).times(factor)

  // Both have the same flows, and only one temperature goes with those.
  spec large = blend(first.times(factor), second.times(factor))
  spec scaled = blend(first, second).times(factor)
  flows_fix_the_temperature(large, scaled)
}

proof fn flows_fix_the_temperature(first: Air, second: Air) {
  require first.dry == second.dry and first.vapor == second.vapor
  require first.enthalpy == second.enthalpy

  claim first.temperature == second.temperature
}

// Finds the temperature at which enough water has condensed for the air to hold the rest.
fn condense_fog(curve: Curve, foggy: Air, warmest: Temperature) -> Outcome {
  proved require not is_clear(curve, foggy)
  proved require foggy.temperature < warmest and foggy.vapor <= foggy.dry * curve.limit(warmest)

  claim never panics
  claim balances(result, foggy.dry, foggy.vapor, foggy.enthalpy)
  claim result.duty == 0 and result.condensed > 0
  claim is_clear(curve, result.air) and is_saturated(curve, result.air)
  claim foggy.temperature < result.air.temperature <= warmest

  // The search starts with `warmest` warm enough, since it could hold even all the water.
  proof warming_takes_vapor(foggy, warmest)
  var too_cold = foggy.temperature, warm_enough = warmest
  while warm_enough - too_cold > 1 {
    invariant vapor_left(foggy, too_cold) > foggy.dry * curve.limit(too_cold)
    invariant vapor_left(foggy, warm_enough) <= foggy.dry * curve.limit(warm_enough)

    middle = Temperature(too_cold + (warm_enough - too_cold) / 2)
    if vapor_left(foggy, middle) > capacity(curve, foggy.dry, middle) {
      too_cold = middle
    } else {
      warm_enough = middle
    }
  }

  proof warming_takes_vapor(foggy, warm_enough)
  proof one_unit_takes_little(foggy, too_cold, warm_enough)

  // Even the coldest air holds more than the last unit takes, so some vapor is left.
  prove vapor_left(foggy, too_cold) > foggy.dry * 20_000
  prove 0 <= vapor_left(foggy, warm_enough) < foggy.vapor
  vapor = WaterFlow(vapor_left(foggy, warm_enough))
  condensed = WaterFlow(foggy.vapor - vapor)
  enthalpy = foggy.enthalpy - liquid_enthalpy(condensed, warm_enough)
  Outcome { air: Air { dry: foggy.dry, vapor, enthalpy, temperature: warm_enough }, condensed }
}

// How much of the water is still vapor once fog has warmed the air to this temperature. It's
// negative if condensing all of it wouldn't be enough.
fn vapor_left(foggy: Air, temperature: Temperature) -> i128 {
  heat_in_vapor(foggy, temperature).floor_div(heat_to_evaporate(temperature))
}

// The energy that the stream has beyond what it would at this temperature with all its water
// liquid.
fn heat_in_vapor(foggy: Air, temperature: Temperature) -> i128 {
  claim never panics

  foggy.enthalpy
    - enthalpy_of(foggy.dry, 0, temperature)
    - liquid_enthalpy(foggy.vapor, temperature)
}

// For one unit of WaterFlow.
fn heat_to_evaporate(temperature: Temperature) -> Int {
  latent_heat * degree + (vapor_specific_heat - water_specific_heat) * temperature
}

proof fn warming_takes_vapor(foggy: Air, temperature: Temperature) {
  require temperature > foggy.temperature

  claim vapor_left(foggy, temperature) < foggy.vapor
}

// So the search can't overshoot the curve by much.
proof fn one_unit_takes_little(foggy: Air, cooler: Temperature, warmer: Temperature) {
  require warmer == cooler + 1 and foggy.vapor <= foggy.dry * whole_ratio
  require vapor_left(foggy, cooler) >= 0

  claim vapor_left(foggy, warmer) >= vapor_left(foggy, cooler) - 30 * foggy.dry

  before = vapor_left(foggy, cooler)
  each_unit = heat_to_evaporate(warmer)
  prove before * heat_to_evaporate(cooler) <= heat_in_vapor(foggy, cooler)
  prove heat_in_vapor(foggy, cooler) <= heat_in_vapor(foggy, warmer) + 30 * foggy.dry * each_unit
}
