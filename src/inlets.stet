// Working out the air at an inlet, from what was entered for it.
part of chain

// Each inlet may bring half of the largest stream. The largest airflow brings about a third.
type InletFlow = Int where 0 <= it <= max_dry_flow / 2

// Any airflow but 0 brings at least this much, so even 0.1 % of it isn't lost to rounding.
const min_inlet_flow = 2000

// The air at an inlet, whose flow may be 0. Its humidity is as it was entered.
pub data Source { humidity: Humidity, state: State, dry: InletFlow }

pub fn Source.stream(self) -> Air? {
  if @dry > 0 { @state.draw(@dry) } else { none }
}

// Whether a source that has a dew point has just the moisture that saturates air there.
spec fn holds_its_dew_point(curve: Curve, source: Source) -> Bool {
  if source.humidity is :dew_point(typed) {
    source.state.ratio == curve.limit(typed.units * 10_000)
  } else {
    true
  }
}

// Whether a source has an inlet's temperature and humidity. A relative one is right to 0.01 %.
spec fn has_state_of(curve: Curve, source: Source, inlet: Inlet) -> Bool {
  humidity = curve.humidity(source.state.temperature, source.state.ratio)
  source.state.temperature == inlet.celsius.units * 10_000
    and source.humidity == inlet.humidity
    and match inlet.humidity {
      :relative(percent) => (humidity - F64(percent.units) / 1000.0).abs() <= 0.0001
      :dew_point(_) => holds_its_dew_point(curve, source)
    }
}

// Whether it also has its airflow, to 0.00001 L/s. This converts in the other direction from
// `Source.new`, as the table does.
spec fn is_as_entered(curve: Curve, source: Source, inlet: Inlet) -> Bool {
  liters =
    F64(source.dry) / 1e6 * curve.specific_volume(source.state.temperature, source.state.ratio)
  has_state_of(curve, source, inlet)
    and (liters - F64(inlet.liters_a_second.units) / 10.0).abs() <= 0.00001
}

fn Source.new(curve: Curve, inlet: Inlet) -> Source {
  claim never panics
  claim if inlet.liters_a_second > 0 { result.dry > 0 }
  claim if inlet.liters_a_second == 0 { result.dry == 0 }
  claim is_as_entered(curve, result, inlet)
  claim result.state.is_clear(curve)

  temperature = temperature_of(inlet.celsius)
  ratio: Ratio = match inlet.humidity {
    :relative(percent) => curve.ratio_at(temperature, to_float(percent) / 100.0)
    :dew_point(celsius) => curve.limit(temperature_of(celsius))
  }

  proof saturation.warmer_air_holds_more(
    curve,
    temperature_of(inlet.humidity.lowest_celsius()),
    temperature,
  )

  dry = dry_flow(curve, temperature, ratio, inlet.liters_a_second)
  Source { humidity: inlet.humidity, state: State { temperature, ratio }, dry }
}

// The dry air in an airflow, which is measured at this temperature and moisture.
fn dry_flow(
  curve: Curve,
  temperature: Temperature,
  ratio: Ratio,
  airflow: LitersASecond,
) -> InletFlow {
  claim never panics
  claim (result > 0) == (airflow > 0)
  claim (
    F64(result) / 1e6 * curve.specific_volume(temperature, ratio) - F64(airflow.units) / 10.0
  ).abs() <= 0.00001

  volume = curve.specific_volume(temperature, ratio)
  prove 0.5 <= volume <= 5.0
  grams = to_float(airflow) / volume

  // An airflow of 0 stays 0 through the floats' rounding.
  prove if airflow == 0 { grams * 1e6 == 0.0 }
  prove if airflow == 0 { (grams * 1e6).round() == 0.0 }
  (grams * 1e6).round().to_int() else panic("the volume is above 0")
}

proof fn no_flow_is_faint(curve: Curve, source: Source, inlet: Inlet) {
  require is_as_entered(curve, source, inlet)

  claim if inlet.liters_a_second > 0 { source.dry >= min_inlet_flow }

  // Even at 5 m³/kg, 0.1 L/s is 20,000 micrograms a second.
  prove 0.5 <= curve.specific_volume(source.state.temperature, source.state.ratio) <= 5.0
}

spec fn is_from(source: Source, stream: Air) -> Bool {
  stream.temperature == source.state.temperature and stream.vapor == stream.dry * source.state.ratio
}

// At one site, an inlet's dew point fixes its moisture, whatever else differs between two chains.
// `first` and `second` may each be either inlet of its chain.
pub proof fn dew_point_fixes_the_moisture(
  before: Chain,
  after: Chain,
  first: Source,
  second: Source,
) {
  require before.curve == after.curve
  require first == before.outdoor or first == before.return_air
  require second == after.outdoor or second == after.return_air

  claim if first.humidity is :dew_point(_) and second.humidity == first.humidity {
    second.state.ratio == first.state.ratio
  }
}
