// Compares chains with a plain model in floating point, which works for each kilogram of dry air as
// a technician would. It has another formula for saturation (Buck's), and calls none of the code's.
import ./air { kilograms_an_hour, kilowatts }
import ./chain { Chain }
import ./plan { Amount, Inlet, Plan }

data State { kilograms: F64, celsius: F64, ratio: F64 }

// In kilowatts, and in kilograms a second.
data Totals { state: State, heating: F64 = 0.0, cooling: F64 = 0.0, condensed: F64 = 0.0 }

fn number(amount: Amount) -> F64 { F64(amount.units) / 10.0 }

fn ratio_at(pascals: F64, t: F64, humidity: F64) -> F64 {
  vapor = humidity
    * if t >= 0.0 {
      611.21 * ((18.678 - t / 234.5) * t / (257.14 + t)).exp()
    } else {
      611.15 * ((23.036 - t / 333.7) * t / (279.82 + t)).exp()
    }

  0.622 * vapor / (pascals - vapor)
}

fn enthalpy(t: F64, ratio: F64) -> F64 { 1.006 * t + ratio * (2501.0 + 1.86 * t) }

// The enthalpy of the air and of whatever water it can't hold.
fn wet_enthalpy(pascals: F64, t: F64, water: F64) -> F64 {
  vapor = min(water, ratio_at(pascals, t, 1.0))
  enthalpy(t, vapor) + (water - vapor) * 4.186 * t
}

fn state_of(pascals: F64, inlet: Inlet) -> State {
  celsius = number(inlet.celsius)
  ratio = ratio_at(pascals, celsius, number(inlet.relative_humidity) / 100.0)
  dry_pascals = pascals * 0.622 / (0.622 + ratio)
  density = dry_pascals / (287.05 * (celsius + 273.15))
  State { kilograms: density * number(inlet.liters_a_second) / 1000.0, celsius, ratio }
}

fn Totals.settle(edit self, pascals: F64, kilograms: F64, celsius: F64, water: F64) {
  ratio = min(water, ratio_at(pascals, celsius, 1.0))
  @condensed += kilograms * (water - ratio)
  @state = State { kilograms, celsius, ratio }
}

fn Totals.mix(edit self, pascals: F64, other: State) {
  kilograms = @state.kilograms + other.kilograms
  share = other.kilograms / kilograms
  water = @state.ratio * (1.0 - share) + other.ratio * share
  wanted = enthalpy(@state.celsius, @state.ratio) * (1.0 - share)
    + enthalpy(other.celsius, other.ratio) * share
  var low = -51.0, high = 61.0
  for _ in 0..40 {
    middle = (low + high) / 2.0
    if wet_enthalpy(pascals, middle, water) < wanted { low = middle } else { high = middle }
  }

  @settle(pascals, kilograms, low, water)
}

fn model(plan: Plan) -> Totals {
  pascals = 101_325.0 * (1.0 - 0.0065 * number(plan.altitude_meters) / 288.15).pow(5.25588)
  return_air = state_of(pascals, plan.return_air)
  var totals = Totals { state: state_of(pascals, plan.outdoor) }, percent_left = 100.0
  for step in plan.steps {
    State { kilograms, celsius, ratio } = totals.state
    match step {
      :heat(target) => if number(target) > celsius {
        totals.heating += kilograms * (1.006 + 1.86 * ratio) * (number(target) - celsius)
        totals.state.celsius = number(target)
      }
      :cool(target) => if number(target) < celsius {
        totals.cooling += kilograms
          * (enthalpy(celsius, ratio) - wet_enthalpy(pascals, number(target), ratio))
        totals.settle(pascals, kilograms, number(target), ratio)
      }
      :mix(share) => {
        percent = min(number(share), percent_left)
        percent_left -= percent
        totals.mix(pascals, State {
          ..return_air,
          kilograms: return_air.kilograms * percent / 100.0,
        })
      }
    }
  }

  totals
}

// The two formulas for saturation differ by up to 0.1 %, which is more in a ratio near 60 °C.
fn is_close(actual: F64, expected: F64, scale: F64) -> Bool {
  (actual - expected).abs() <= 0.003 * (expected.abs() + scale)
}

fn expect_agreement(plan: Plan) {
  chain = Chain.new(plan)
  balance = chain.balance()
  expected = model(plan)
  kilograms = expected.state.kilograms
  water_in = kilograms_an_hour(balance.water_in)

  // Each stream is rounded to a microgram a second, which tells in the very smallest.
  rounding = 1e-9 * F64(plan.steps.size + 1) / kilograms / 0.003
  expect is_close(F64(chain.supply.dry) / 1e9, kilograms, rounding * kilograms)
  expect is_close(
    F64(chain.supply.temperature) / 1e5,
    expected.state.celsius,
    10.0 + rounding * 110.0,
  )
  expect is_close(F64(chain.supply.ratio()) / 1e9, expected.state.ratio, 1e-5 + rounding * 0.4)

  power_scale = kilograms * (10.0 + rounding * 1000.0) + water_in
  expect is_close(kilowatts(balance.heating), expected.heating, power_scale)
  expect is_close(kilowatts(balance.cooling), expected.cooling, power_scale)
  expect is_close(
    kilograms_an_hour(balance.condensed),
    expected.condensed * 3600.0,
    water_in + kilograms * (0.036 + rounding * 1500.0),
  )
}

test "a chain agrees with the plain model" (plan: Plan) { expect_agreement(plan) }

test "small shares of the smallest airflow aren't lost to rounding" {
  expect_agreement(Plan {
    altitude_meters: 0,
    outdoor: Inlet { celsius: -13.8, relative_humidity: 0, liters_a_second: 0.1 },
    return_air: Inlet { celsius: 50.6, relative_humidity: 99.2, liters_a_second: 0.1 },
    steps: [:mix(0.9), :mix(2.8)],
  })
}
