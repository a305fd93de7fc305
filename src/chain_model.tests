// Compares chains with a plain model in floating point, which works for each kilogram of dry air as
// a technician would. It has another formula for saturation (Buck's), and calls none of the code's.
import ./air { Air, kilograms_an_hour, kilowatts }
import ./chain { Chain, Leg, Source }
import ./plan { Amount, Inlet, MixingBox, Plan, Step }
import ./samples { inlet }

data State { kilograms: F64, celsius: F64, ratio: F64 }

// What one step leaves and does. The duty is in kilowatts, and the water in kilograms a second.
data Stage {
  state: State,
  duty: F64 = 0.0,
  condensed: F64 = 0.0,
  // The air's water over what it can hold, before any condenses. It's none if the step can't
  // condense water, since it's a heater or has nothing to do.
  saturation: F64? = none,
}

data Model { outdoor: State, return_air: State, stages: List<Stage> }

fn number(amount: Amount) -> F64 { F64(amount.units) / 10.0 }

fn ratio_at(pascals: F64, t: F64, humidity: F64) -> F64 {
  vapor = humidity
    * if t >= 0.0 {
      611.21 * ((18.678 - t / 234.5) * t / (257.14 + t)).exp()
    } else {
      611.15 * ((23.036 - t / 333.7) * t / (279.82 + t)).exp()
    }

  0.622 * vapor / (pascals - vapor)
}

fn enthalpy(t: F64, ratio: F64) -> F64 { 1.006 * t + ratio * (2501.0 + 1.86 * t) }

// The enthalpy of the air and of whatever water it can't hold.
fn wet_enthalpy(pascals: F64, t: F64, water: F64) -> F64 {
  vapor = min(water, ratio_at(pascals, t, 1.0))
  enthalpy(t, vapor) + (water - vapor) * 4.186 * t
}

// The kilograms of dry air in a cubic meter.
fn density(pascals: F64, celsius: F64, ratio: F64) -> F64 {
  dry_pascals = pascals * 0.622 / (0.622 + ratio)
  dry_pascals / (287.05 * (celsius + 273.15))
}

fn state_of(pascals: F64, inlet: Inlet) -> State {
  celsius = number(inlet.celsius)
  ratio = match inlet.humidity {
    :relative(percent) => ratio_at(pascals, celsius, number(percent) / 100.0)
    :dew_point(dew_point) => ratio_at(pascals, number(dew_point), 1.0)
  }

  kilograms = density(pascals, celsius, ratio) * number(inlet.liters_a_second) / 1000.0
  State { kilograms, celsius, ratio }
}

fn State.heat(self, target: F64) -> Stage {
  if target <= @celsius { return Stage { state: self } }
  duty = @kilograms * (1.006 + 1.86 * @ratio) * (target - @celsius)
  Stage { state: State { ..self, celsius: target }, duty }
}

fn State.cool(self, pascals: F64, target: F64) -> Stage {
  if target >= @celsius { return Stage { state: self } }
  ratio = min(@ratio, ratio_at(pascals, target, 1.0))
  Stage {
    state: State { kilograms: @kilograms, celsius: target, ratio },
    duty: @kilograms * (wet_enthalpy(pascals, target, @ratio) - enthalpy(@celsius, @ratio)),
    condensed: @kilograms * (@ratio - ratio),
    saturation: @ratio / ratio_at(pascals, target, 1.0),
  }
}

fn State.mix(self, pascals: F64, other: State) -> Stage {
  if other.kilograms == 0.0 { return Stage { state: self } }
  kilograms = @kilograms + other.kilograms
  share = other.kilograms / kilograms
  water = @ratio * (1.0 - share) + other.ratio * share
  wanted = enthalpy(@celsius, @ratio) * (1.0 - share) + enthalpy(other.celsius, other.ratio) * share
  var low = -51.0, high = 61.0
  for _ in 0..40 {
    middle = (low + high) / 2.0
    if wet_enthalpy(pascals, middle, water) < wanted { low = middle } else { high = middle }
  }

  ratio = min(water, ratio_at(pascals, low, 1.0))
  celsius_as_vapor = (wanted - 2501.0 * water) / (1.006 + 1.86 * water)
  Stage {
    state: State { kilograms, celsius: low, ratio },
    condensed: kilograms * (water - ratio),
    saturation: water / ratio_at(pascals, celsius_as_vapor, 1.0),
  }
}

fn pascals_at(plan: Plan) -> F64 {
  101_325.0 * (1.0 - 0.0065 * number(plan.altitude_meters) / 288.15).pow(5.25588)
}

// What a box would do at some share. Its dry air is in kilograms a second.
data Trial { outdoor: F64, returned: F64, celsius: F64 }

fn trial(plan: Plan, tenths: Int) -> Trial {
  pascals = pascals_at(plan)
  share = F64(tenths) / 1000.0
  return_air = State { ..state_of(pascals, plan.return_air), kilograms: 1.0 - share }
  var state = State { ..state_of(pascals, plan.outdoor), kilograms: share }
  for step in plan.steps {
    match step {
      :heat(target) => state = state.heat(number(target)).state
      :cool(target) => state = state.cool(pascals, number(target)).state
      :mix(_) => break
      :box(box) => {
        mixed = state.mix(pascals, return_air).state
        kilograms =
          density(pascals, mixed.celsius, mixed.ratio) * number(box.liters_a_second) / 1000.0
        return Trial {
          outdoor: kilograms * share,
          returned: kilograms * (1.0 - share),
          celsius: mixed.celsius,
        }
      }
    }
  }

  panic("the plan has no box")
}

// These are given to the model, and judged on their own. The two formulas may put a box's share a
// step apart, and the part of the return air that it leaves may be a small difference of large
// flows.
data BoxSetting { tenths: Int, part_left: F64 }

fn model(plan: Plan, setting: BoxSetting? = none) -> Model {
  pascals = pascals_at(plan)
  var outdoor = state_of(pascals, plan.outdoor), boxed = 0.0
  if setting?.tenths is some(tenths) {
    Trial { outdoor: kilograms, returned, .. } = trial(plan, tenths)
    (outdoor.kilograms, boxed) = (kilograms, returned)
  }

  return_air = state_of(pascals, plan.return_air)
  var state = outdoor, stages = List<Stage>(), percent_left: Amount = 100
  for step in plan.steps {
    stage = match step {
      :heat(target) => state.heat(number(target))
      :cool(target) => state.cool(pascals, number(target))
      :box(_) => state.mix(pascals, State { ..return_air, kilograms: boxed })
      :mix(share) => {
        part_left = number(percent_left) / 100.0 - (1.0 - (setting?.part_left else 1.0))
        left = return_air.kilograms * max(part_left, 0.0)
        percent_left -= min(share, percent_left)
        kilograms = min(return_air.kilograms * number(share) / 100.0, left)
        state.mix(pascals, State { ..return_air, kilograms })
      }
    }

    state = stage.state
    stages.push(stage)
  }

  Model { outdoor, return_air, stages }
}

// The two formulas for saturation differ by up to 0.1 %, which is more in a ratio near 60 °C.
fn is_close(actual: F64, expected: F64, scale: F64) -> Bool {
  (actual - expected).abs() <= 0.003 * (expected.abs() + scale)
}

// Each stream is rounded to a microgram a second, which tells in the very smallest.
fn rounding_in(state: State, streams: Int) -> F64 { 1e-9 * F64(streams) / state.kilograms / 0.003 }

fn expect_same_air(actual: Air, expected: State, rounding: F64) {
  expect is_close(F64(actual.dry) / 1e9, expected.kilograms, rounding * expected.kilograms)
  expect is_close(F64(actual.temperature) / 1e5, expected.celsius, 10.0 + rounding * 110.0)
  expect is_close(F64(actual.ratio()) / 1e9, expected.ratio, 1e-5 + rounding * 0.4)
}

fn expect_same_inlet(actual: Source, expected: State) {
  expect (actual.dry == 0) == (expected.kilograms == 0.0)
  if actual.dry > 0 {
    expect_same_air(actual.state.draw(actual.dry), expected, rounding_in(expected, 1))
  }
}

// `water_in` is in kilograms an hour, and scales the error that the two formulas can cause.
fn expect_same_power(actual: i128, expected: F64, state: State, water_in: F64, rounding: F64) {
  scale = state.kilograms * (10.0 + rounding * 1000.0) + water_in
  expect is_close(kilowatts(actual), expected, scale)
}

fn expect_same_water(actual: i128, expected: F64, state: State, water_in: F64, rounding: F64) {
  scale = water_in + state.kilograms * (0.036 + rounding * 1500.0)
  expect is_close(kilograms_an_hour(actual), expected * 3600.0, scale)
}

// Whether a step condenses, or none if the air is so near the curve that the formulas may differ.
fn Stage.condenses(self) -> Bool? {
  saturation = @saturation else return false
  if is_close(saturation, 1.0, 0.0) { none } else { saturation > 1.0 }
}

fn expect_same_step(leg: Leg, stage: Stage, rounding: F64) {
  outcome = leg.outcome
  if stage.condenses() is some(condenses) { expect (outcome.condensed > 0) == condenses }

  water_in = kilograms_an_hour(outcome.air.vapor + outcome.condensed)
  expect_same_air(outcome.air, stage.state, rounding)
  expect_same_power(outcome.duty, stage.duty, stage.state, water_in, rounding)
  expect_same_water(outcome.condensed, stage.condensed, stage.state, water_in, rounding)
}

// The share wanted is the one set, or the best for the target. There's enough return air for the
// share in use, and if that's higher, there isn't for the one below it.
fn expect_right_share(plan: Plan, box: MixingBox, leg: Leg) {
  tenths = leg.outdoor_percent().units
  wanted = leg.short_of?.units else tenths
  lowest = box.outdoor_percent.units
  expect lowest <= wanted and (wanted < tenths) == (leg.short_of is not none)
  if box.target_celsius is some(target) {
    // Its neighbors would show a slip, and the ends a search that went the wrong way.
    miss = (trial(plan, wanted).celsius - number(target)).abs()
    for other in [lowest, max(wanted - 1, lowest), min(wanted + 1, 1000), 1000] {
      expect miss <= (trial(plan, other).celsius - number(target)).abs() + 0.03
    }
  } else {
    expect wanted == lowest
  }

  available = state_of(pascals_at(plan), plan.return_air).kilograms
  expect trial(plan, tenths).returned <= available * 1.0005
  if wanted < tenths { expect trial(plan, tenths - 1).returned > available * 0.9995 }
}

// A box leaves what it doesn't draw. Its rounding is a microgram a second for each tenth of a
// percent that's return air, and the inlet's and a share's are one more each.
fn expect_right_remainder(plan: Plan, tenths: Int, micrograms: Int) {
  available = state_of(pascals_at(plan), plan.return_air).kilograms
  error = F64(micrograms) / 1e9 - (available - trial(plan, tenths).returned)
  expect error.abs() <= available * 0.0005 + F64(1000 - tenths + 2) * 1e-9
}

fn expect_agreement(plan: Plan) {
  chain = Chain.new(plan)
  var setting: BoxSetting? = none
  for leg in chain.legs {
    :box(box) = leg.step else continue
    part_left = F64(chain.spare) / F64(max(chain.return_air.dry, 1))
    setting = BoxSetting { tenths: leg.outdoor_percent().units, part_left }
    expect_right_share(plan, box, leg)
    expect_right_remainder(plan, leg.outdoor_percent().units, chain.spare)
    expect (leg.outcome.air.liters_a_second(chain.curve) - number(box.liters_a_second)).abs() < 0.01
  }

  Model { outdoor, return_air, stages } = model(plan, setting)
  expect_same_inlet(chain.outdoor, outdoor)
  expect_same_inlet(chain.return_air, return_air)
  for index, stage in stages {
    expect_same_step(chain.legs[index], stage, rounding_in(stage.state, index + 2))
  }

  supply = stages.last()?.state else outdoor
  rounding = rounding_in(supply, stages.size + 1)
  expect_same_air(chain.supply, supply, rounding)

  balance = chain.balance()
  water_in = kilograms_an_hour(balance.water_in)
  heating = stages.sum(stage => max(stage.duty, 0.0))
  cooling = stages.sum(stage => max(-stage.duty, 0.0))
  condensed = stages.sum(stage => stage.condensed)
  expect_same_power(balance.heating, heating, supply, water_in, rounding)
  expect_same_power(balance.cooling, cooling, supply, water_in, rounding)
  expect_same_water(balance.condensed, condensed, supply, water_in, rounding)
}

test "a chain agrees with the plain model" (plan: Plan) { expect_agreement(plan) }

test "a chain with a box agrees with the plain model" (base: Plan, box: MixingBox) {
  others = base.steps.filter(step => step is not :box(_))
  at = others.find_where(step => step is :mix(_)) else others.size / 2
  var steps = others
  steps.insert(at, :box(box))
  expect_agreement(Plan { ..base, steps })
}

test "what a short box leaves of a faint return airflow isn't taken for rounding" {
  expect_agreement(Plan {
    altitude_meters: 0,
    outdoor: Inlet { celsius: -49.7, humidity: :relative(0), liters_a_second: 0.1 },
    return_air: Inlet { celsius: 52.6, humidity: :relative(20.3), liters_a_second: 0.6 },
    steps: [:box(MixingBox { liters_a_second: 11.9, outdoor_percent: 1 }), :mix(1.1)],
  })
}

test "a mix gets the little that the smallest box leaves" {
  expect_agreement(Plan {
    altitude_meters: 0,
    outdoor: Inlet { celsius: -35.8, humidity: :relative(0), liters_a_second: 0.1 },
    return_air: Inlet { celsius: 8.8, humidity: :relative(98.9), liters_a_second: 9.4 },
    steps: [:box(MixingBox { liters_a_second: 10.2, outdoor_percent: 1 }), :cool(-39), :mix(0.1)],
  })
}

test "small shares of the smallest airflow aren't lost to rounding" {
  expect_agreement(Plan {
    altitude_meters: 0,
    outdoor: Inlet { celsius: -13.8, humidity: :relative(0), liters_a_second: 0.1 },
    return_air: Inlet { celsius: 50.6, humidity: :relative(99.2), liters_a_second: 0.1 },
    steps: [:mix(0.9), :mix(2.8)],
  })
}

// Generated plans seldom come near the curve, so these cross it in the smallest steps there are.
// Each has to be judged on both sides, and left unjudged for only a few steps between.
fn expect_agreement_across_the_curve(plans: [Plan]) {
  for plan in plans { expect_agreement(plan) }
  verdicts = plans.map(plan => model(plan).stages[plan.steps.size - 1].condenses())
  expect verdicts.has(false) and verdicts.has(true)
  expect verdicts.count(verdict => verdict is none) <= 8
}

test "a coil starts to drip where the model does" {
  altitude_meters: Amount = each(0, 3000)
  (outdoor, near_dew_point) = each((inlet(32, 55), 22), (inlet(4, 60), -3), (inlet(58, 80), 53))
  expect_agreement_across_the_curve(List.filled_by(20, index => Plan {
    ..Plan.new(),
    altitude_meters,
    outdoor,
    steps: [:cool(Amount.units(near_dew_point * 10 - 10 + index))],
  }))
}

test "a mix starts to fog where the model does" {
  altitude_meters: Amount = each(0, 3000)
  expect_agreement_across_the_curve(List.filled_by(100, index => Plan {
    altitude_meters,
    outdoor: inlet(-10, 90),
    return_air: inlet(22, Amount.units(560 + index)),
    steps: [:mix(100)],
  }))
}

test "every order of three steps agrees with the model, in summer and in winter" {
  steps: List<Step> = [:heat(20), :cool(12), :cool(-5), :mix(50), :mix(70)]
  expect_agreement(Plan {
    altitude_meters: 0,
    outdoor: each(inlet(32, 55), inlet(-10, 90)),
    return_air: inlet(28, 70),
    steps: [each(steps), each(steps), each(steps)],
  })
}
