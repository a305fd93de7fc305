// What the technician enters: the site, the two streams of air and the steps.
import json { Json }

// Every number is entered to a tenth.
pub type Amount = Decimal(1)

// The ranges of temperature and altitude are those of the saturation curve.
pub type Celsius = Amount where -50 <= it <= 60
pub type Meters = Amount where -500 <= it <= 5000
pub type Percent = Amount where 0 <= it <= 100
pub type LitersASecond = Amount where 0 <= it <= 200_000
pub type BoxAirflow = Amount where 10 <= it <= 100_000
pub type OutdoorPercent = Amount where 1 <= it <= 100

// A dew point is over ice below 0 °C.
pub type Humidity = relative(Percent) | dew_point(Celsius)

// The airflow is measured at the inlet's own temperature and humidity.
pub data Inlet { celsius: Celsius, humidity: Humidity, liters_a_second: LitersASecond }
  where celsius >= humidity.lowest_celsius()

// Any colder, and air with this humidity would be beyond saturation.
pub fn Humidity.lowest_celsius(self) -> Celsius {
  if self is :dew_point(celsius) { celsius } else { -50 }
}

// A file names an inlet's humidity by its kind, so one without dew points is as it always was.
pub data SavedInlet {
  celsius: Celsius,
  relative_humidity: Percent? = none,
  dew_point_celsius: Celsius? = none,
  liters_a_second: LitersASecond,
}

pub Inlet is StandIn {
  rejection =
    "must have either a relative humidity, or a dew point that isn't above its temperature"

  fn stand_in(self) -> SavedInlet {
    saved = SavedInlet { celsius: @celsius, liters_a_second: @liters_a_second }
    match @humidity {
      :relative(percent) => SavedInlet { ..saved, relative_humidity: percent }
      :dew_point(celsius) => SavedInlet { ..saved, dew_point_celsius: celsius }
    }
  }

  fn from_stand_in(take saved: SavedInlet) -> Inlet? {
    humidity: Humidity = match (saved.relative_humidity, saved.dew_point_celsius) {
      (some(percent), none) => :relative(percent)
      (none, some(celsius)) if celsius <= saved.celsius => :dew_point(celsius)
      else => return none
    }

    Inlet { celsius: saved.celsius, humidity, liters_a_second: saved.liters_a_second }
  }
}

// The airflow is that of the air that leaves the box, and the share is by dry air mass. With a
// target, the share is the least that the box may take.
pub data MixingBox {
  liters_a_second: BoxAirflow,
  outdoor_percent: OutdoorPercent,
  target_celsius: Celsius? = none,
}

// A heater and a coil have a target, and a mix has its share of the return airflow.
pub type Step = heat(Celsius) | cool(Celsius) | mix(Percent) | box(MixingBox)

// A box decides how much air reaches it, so no step before it may bring in return air.
pub fn is_in_order(steps: [Step]) -> Bool {
  claim result == every later in 0..steps.size {
    if steps[later] is :box(_) {
      every earlier in 0..later { steps[earlier] is :heat(_) | :cool(_) }
    }
  }

  first = steps.find_where(step => step is :mix(_) | :box(_)) else return true
  not steps[first + 1..].any(step => step is :box(_))
}

pub data Plan { altitude_meters: Meters, outdoor: Inlet, return_air: Inlet, steps: List<Step> }
  where outdoor.liters_a_second > 0, "the outdoor airflow can't be 0",
    is_in_order(steps), "a chain has one box at most, and no mix before it"

pub Plan is Json { is_saved = true }

// A warm, humid day at sea level, with no steps yet.
pub fn Plan.new() -> Plan {
  Plan {
    altitude_meters: 0,
    outdoor: Inlet { celsius: 32, humidity: :relative(55), liters_a_second: 500 },
    return_air: Inlet { celsius: 24, humidity: :relative(50), liters_a_second: 1500 },
    steps: [],
  }
}

pub fn to_float(amount: Amount) -> F64 { F64(amount.units) / 10.0 }

pub fn nearest_celsius(amount: Amount) -> Celsius { Celsius(amount.clamp(-50, 60)) }

pub fn nearest_outdoor_percent(amount: Amount) -> OutdoorPercent {
  OutdoorPercent(amount.clamp(1, 100))
}

pub fn nearest_percent(amount: Amount) -> Percent { Percent(amount.clamp(0, 100)) }
