// Sharing out the return air. A box draws what it needs first. Then each mix in turn gets its share
// of the whole return airflow, for as long as what the box left lasts.
//
// A share is always a percentage. A count of tenths of a percent has `tenths` in its name, and a
// flow of dry air has `dry`.
part of chain

// The dry air in a share of the flow.
fn Source.dry_in(self, percent: Percent) -> InletFlow { @dry * percent.units / 1000 }

// The largest share of the flow that this much dry air is enough for.
fn Source.share_within(self, dry: InletFlow) -> Percent {
  claim never panics
  claim @dry_in(result) <= dry
  claim result == 100 or @dry * (result.units + 1) / 1000 > dry

  if dry >= @dry { 100 } else { Amount.units((dry * 1000 + 999) / @dry) }
}

// A box draws a whole number of samples, so it may leave a trace of return air that's only
// rounding. If a mix got that once the rest had gone, it could fog the air from a wet coil.
fn left_for_mixes(return_air: Source, drawn: InletFlow, tenths: OutdoorTenths) -> InletFlow {
  require drawn <= return_air.dry

  claim never panics
  claim 0 <= return_air.dry - drawn - result < sample_dry
  claim if drawn == 0 { result == return_air.dry }

  left = return_air.dry - drawn
  rounded = return_air.dry_in(return_air.share_within(left))

  // The rounding is at most one sample's return air, and the share's own microgram.
  if left - rounded <= sample_dry - tenths + 1 { rounded } else { left }
}

// What the mixes get between them, once they've asked for this share.
//
// It's this running total that's rounded. If each mix's share were, those that add up to 100 %
// could leave a microgram for a later mix, which is enough to fog the air from a wet coil.
fn dry_granted(return_air: Source, share: Percent, spare: InletFlow) -> InletFlow {
  min(return_air.dry_in(share), spare)
}

// The share of the return air that one more mix could have, with none of them short.
pub fn Chain.unused_share(self) -> Percent {
  nearest_percent(@return_air.share_within(@spare) - @taken)
}

pub fn Chain.is_short_mix(self, leg: Leg) -> Bool {
  leg.step is :mix(share) and leg.added_dry() < @return_air.dry_in(share)
}

// The share of the return air that a step asks for, in tenths of a percent.
pub spec fn tenths_asked_by(step: Step) -> Int {
  if step is :mix(share) { share.units } else { 0 }
}

// The share that these legs get between them, which is what they ask for until it's all gone.
pub spec fn tenths_granted_to(legs: [Leg]) -> Int {
  min(legs.sum(leg => tenths_asked_by(leg.step)), 1000)
}

// The return air that a box among these legs draws.
pub spec fn dry_boxed_by(legs: [Leg]) -> Int {
  legs.sum(leg => if leg.step is :box(_) { leg.added_dry() } else { 0 })
}

// The mixes may have all the return air that a box doesn't draw, to a milligram a second.
spec fn Chain.spares_what_the_box_leaves(self) -> Bool {
  boxed = dry_boxed_by(@legs)
  0 <= boxed
    and 0 <= @return_air.dry - boxed - @spare < 1000
    and (boxed > 0 or @spare == @return_air.dry)
}

// After each step, the air has gained just what's been drawn or granted so far.
spec fn Chain.has_what_was_granted(self) -> Bool {
  @taken.units == tenths_granted_to(@legs)
    and @supply.dry
      == @outdoor.dry + dry_boxed_by(@legs) + min(@return_air.dry * @taken.units / 1000, @spare)
    and every index, leg in @legs {
      leg.outcome.air.dry
        == @outdoor.dry
          + dry_boxed_by(@legs[..index + 1])
          + min(@return_air.dry * tenths_granted_to(@legs[..index + 1]) / 1000, @spare)
    }
}

// The return air that the box and the mixes before this step leave.
pub spec fn dry_left_before(chain: Chain, index: Size) -> Int {
  max(chain.spare - chain.return_air.dry * tenths_granted_to(chain.legs[..index]) / 1000, 0)
}

// A mix gets its share of the return air, to a microgram a second, unless the mixes ask for more
// than the box leaves. Then it gets what's left, which is none at all once they've asked for 100 %.
pub proof fn each_mix_gets_its_share(chain: Chain, index: Size) {
  require index < chain.legs.size and chain.legs[index].step is not :box(_)

  spec leg = chain.legs[index]
  spec available = chain.return_air.dry
  spec earlier = chain.legs[..index].sum(each => tenths_asked_by(each.step))
  spec due = min(tenths_asked_by(leg.step), max(1000 - earlier, 0))
  spec left = dry_left_before(chain, index)
  claim min(available * due / 1000, left)
    <= leg.added_dry()
    <= min(available * due / 1000 + 1, left)
  claim if chain.spare == available { available * due / 1000 <= leg.added_dry() }
  claim if due == 0 { leg.added is none }

  // What it adds is the difference between two running totals.
  spec before = tenths_granted_to(chain.legs[..index])
  prove tenths_granted_to(chain.legs[..index + 1]) == before + due
  spec unmixed = chain.outdoor.dry + dry_boxed_by(chain.legs[..index])
  prove dry_boxed_by(chain.legs[..index + 1]) == dry_boxed_by(chain.legs[..index])
  prove leg.entering.dry == unmixed + min(available * before / 1000, chain.spare)
  prove leg.outcome.air.dry == unmixed + min(available * (before + due) / 1000, chain.spare)
  prove leg.outcome.air.dry == leg.entering.dry + leg.added_dry()
}

// Whether a mix asks for more return air than the earlier steps leave. Unless a box has drawn
// some, that's judged from the shares alone.
pub spec fn asks_for_too_much(chain: Chain, index: Size) -> Bool {
  if dry_boxed_by(chain.legs) > 0 {
    return chain.return_air.dry * tenths_asked_by(chain.legs[index].step) / 1000
      > dry_left_before(chain, index)
  }

  left = max(1000 - chain.legs[..index].sum(leg => tenths_asked_by(leg.step)), 0)
  chain.return_air.dry > 0 and tenths_asked_by(chain.legs[index].step) > left
}

// Rounding neither hides a shortage nor makes one up.
pub proof fn shortage_shows(chain: Chain, index: Size) {
  require index < chain.legs.size

  spec leg = chain.legs[index]
  claim asks_for_too_much(chain, index)
    == (leg.added_dry() < chain.return_air.dry * tenths_asked_by(leg.step) / 1000)

  if leg.step is not :box(_) { each_mix_gets_its_share(chain, index) }
}
