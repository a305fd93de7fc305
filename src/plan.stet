// What the technician enters: the site, the two streams of air and the steps.
import json { Json }

// Every number is entered to a tenth.
pub type Amount = Decimal(1)

// The ranges of temperature and altitude are those of the saturation curve.
pub type Celsius = Amount where -50 <= it <= 60
pub type Meters = Amount where -500 <= it <= 5000
pub type Percent = Amount where 0 <= it <= 100
pub type LitersASecond = Amount where 0 <= it <= 200_000
pub type BoxAirflow = Amount where 10 <= it <= 100_000
pub type OutdoorPercent = Amount where 1 <= it <= 100

// The airflow is measured at the inlet's own temperature and humidity.
pub data Inlet { celsius: Celsius, relative_humidity: Percent, liters_a_second: LitersASecond }

// The airflow is that of the air that leaves the box, and the share is by dry air mass. With a
// target, the share is the least that the box may take.
pub data MixingBox {
  liters_a_second: BoxAirflow,
  outdoor_percent: OutdoorPercent,
  target_celsius: Celsius? = none,
}

// A heater and a coil have a target, and a mix has its share of the return airflow.
pub type Step = heat(Celsius) | cool(Celsius) | mix(Percent) | box(MixingBox)

// A box decides how much air reaches it, so no step before it may bring in return air.
pub fn is_in_order(steps: [Step]) -> Bool {
  claim result == every later in 0..steps.size {
    if steps[later] is :box(_) {
      every earlier in 0..later { steps[earlier] is :heat(_) | :cool(_) }
    }
  }

  first = steps.find_where(step => step is :mix(_) | :box(_)) else return true
  not steps[first + 1..].any(step => step is :box(_))
}

pub data Plan { altitude_meters: Meters, outdoor: Inlet, return_air: Inlet, steps: List<Step> }
  where outdoor.liters_a_second > 0, "the outdoor airflow can't be 0",
    is_in_order(steps), "a chain has one box at most, and no mix before it"

pub Plan is Json { is_saved = true }

// A warm, humid day at sea level, with no steps yet.
pub fn Plan.new() -> Plan {
  Plan {
    altitude_meters: 0,
    outdoor: Inlet { celsius: 32, relative_humidity: 55, liters_a_second: 500 },
    return_air: Inlet { celsius: 24, relative_humidity: 50, liters_a_second: 1500 },
    steps: [],
  }
}

pub fn to_float(amount: Amount) -> F64 { F64(amount.units) / 10.0 }

pub fn nearest_celsius(amount: Amount) -> Celsius { Celsius(amount.clamp(-50, 60)) }

pub fn nearest_outdoor_percent(amount: Amount) -> OutdoorPercent {
  OutdoorPercent(amount.clamp(1, 100))
}

pub fn nearest_percent(amount: Amount) -> Percent { Percent(amount.clamp(0, 100)) }
