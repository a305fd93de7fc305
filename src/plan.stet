// What the technician enters: the site, the two streams of air and the steps.
import json { Json }

// Every number is entered to a tenth.
pub type Amount = Decimal(1)

// The ranges of temperature and altitude are those of the saturation curve.
pub type Celsius = Amount where -50 <= it <= 60
pub type Meters = Amount where -500 <= it <= 5000
pub type Percent = Amount where 0 <= it <= 100
pub type LitersASecond = Amount where 0 <= it <= 200_000

// The airflow is measured at the inlet's own temperature and humidity.
pub data Inlet { celsius: Celsius, relative_humidity: Percent, liters_a_second: LitersASecond }

// A heater and a coil have a target, and a mix has its share of the return airflow.
pub type Step = heat(Celsius) | cool(Celsius) | mix(Percent)

pub data Plan { altitude_meters: Meters, outdoor: Inlet, return_air: Inlet, steps: List<Step> }
  where outdoor.liters_a_second > 0, "the outdoor airflow can't be 0"

pub Plan is Json { is_saved = true }

// A warm, humid day at sea level, with no steps yet.
pub fn Plan.new() -> Plan {
  Plan {
    altitude_meters: 0,
    outdoor: Inlet { celsius: 32, relative_humidity: 55, liters_a_second: 500 },
    return_air: Inlet { celsius: 24, relative_humidity: 50, liters_a_second: 1500 },
    steps: [],
  }
}

pub fn to_float(amount: Amount) -> F64 { F64(amount.units) / 10.0 }

pub fn nearest_celsius(amount: Amount) -> Celsius { Celsius(amount.clamp(-50, 60)) }
pub fn nearest_percent(amount: Amount) -> Percent { Percent(amount.clamp(0, 100)) }
