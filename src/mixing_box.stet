// Setting a mixing box's dampers, so that it delivers its airflow.
//
// The state of the air that leaves depends on the share, and not on the airflow. So a share is
// tried on a sample of one milligram a second, which is then scaled up. That keeps the share exact.
part of chain

// A box's outdoor share, in tenths of a percent. It's also the micrograms of that air in a sample.
type Share = Int where 10 <= it <= all_outdoor
const all_outdoor = 1000
const sample_dry = 1000

// The share of outdoor air that a box is using.
pub fn Leg.outdoor_percent(self) -> Amount {
  Amount.units(@entering.dry * all_outdoor / @outcome.air.dry)
}

// A microgram a second of the outdoor air, as these heaters and coils deliver it.
fn microgram_after(curve: Curve, outdoor: Source, steps: [Step]) -> Air {
  var microgram = outdoor.draw(1)
  for step in steps {
    microgram = follow(curve, step, microgram, outdoor, 0).outcome.air
  }

  microgram
}

// A box, with the two airs that it can draw on.
data Dampers { box: MixingBox, microgram: Air, return_air: Source }

fn Dampers.sample(self, curve: Curve, share: Share) -> Leg {
  follow(curve, :box(@box), @microgram.times(share), @return_air, sample_dry - share)
}

// The box's leg at this share, whether or not there's enough return air for it.
fn Dampers.leg_at(self, curve: Curve, share: Share) -> Leg {
  sample = @sample(curve, share)
  sample.times(samples_in(curve, sample.outcome.air, @box.liters_a_second))
}

// It's rounded down, so that a box that needs just the return air that there is isn't short.
fn samples_in(curve: Curve, sample: Air, airflow: BoxAirflow) -> Int {
  grams = to_float(airflow) / curve.specific_volume(sample.temperature, sample.ratio())
  (grams * 1000.0).floor().to_int() else panic("the volume is above 0")
}

fn Leg.times(self, factor: Int) -> Leg {
  Leg {
    ..self,
    entering: @entering.times(factor),
    added: @added.map(added => added.times(factor)),
    outcome: @outcome.times(factor),
  }
}

// How far from a target the air would leave at this share.
fn Dampers.miss(self, curve: Curve, share: Share, target: Celsius) -> Int {
  (@sample(curve, share).outcome.air.temperature - temperature_of(target)).abs()
}

// The share that the box takes if it has enough return air. Every share is tried, since fog bends
// the line between the two temperatures, and many shares may be equally near.
fn Dampers.wanted_share(self, curve: Curve) -> Share {
  lowest: Share = @box.outdoor_percent.units
  target = @box.target_celsius else return lowest
  var best = lowest, best_miss = @miss(curve, lowest, target)
  for share in lowest + 1..all_outdoor + 1 {
    miss = @miss(curve, share, target)
    if miss < best_miss { (best, best_miss) = (share, miss) }
  }

  best
}

// The box's leg at the share that it takes.
fn Dampers.leg(self, curve: Curve) -> Leg {
  wanted = @wanted_share(curve)

  // This ends by 100 %, which needs no return air.
  var share = wanted
  while @leg_at(curve, share).added_dry() > @return_air.dry { share += 1 }

  Leg {
    ..@leg_at(curve, share),
    short_of: if share > wanted { Amount.units(wanted) } else { none },
  }
}

// The leg of the box among these steps, if there is one.
fn box_leg_of(curve: Curve, steps: [Step], outdoor: Source, return_air: Source) -> Leg? {
  for index, step in steps {
    if step is :box(box) {
      microgram = microgram_after(curve, outdoor, steps[..index])
      return Dampers { box, microgram, return_air }.leg(curve)
    }
  }

  none
}

// A box draws a whole number of samples, so it may leave a trace of return air that's only
// rounding. If a mix got that once the rest had gone, it could fog the air from a wet coil.
fn left_for_mixes(return_air: Source, drawn: InletFlow) -> InletFlow {
  left = return_air.dry - drawn
  whole_share = return_air.share(return_air.share_within(left))
  if left - whole_share < sample_dry { whole_share } else { left }
}
