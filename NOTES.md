# Notes

## Open questions about the spec
None.

## Rules that must always hold
1. Cooling that stays at or above the dew point leaves the moisture alone, and cooling below it
   always condenses water. Heating never changes the moisture.
2. Air is never left beyond saturation, even when mixing makes fog.
3. All the water that comes in leaves in the supply air or down a drain.
4. All the energy that comes in, with the air or from a heater, leaves in the supply air, in a
   cooling coil or down a drain.
5. Streams mix by their mass of dry air, and a chain never uses more return air than there is.
6. A saved chain reopens just as it was, and no key overwrites another chain or discards unsaved
   changes without a question. Nor does one discard a chain whose file no longer holds it.
7. A mixing box delivers the airflow that was set, to 0.1 L/s, with at least the outdoor share that
   was set. A chain has one box at most, and no mix before it.
8. An inlet that has a dew point shows that dew point in the table, and changing its temperature
   never changes its moisture.
9. A curve's label is never shown in part, and some airflow is never shown as none.

## Other rules that a user would notice
- The coil is ideal, so "above the dew point" is about the air, and not the coil's surface.
- A mix adds a share of the return air. Return air that no step takes is exhausted, and is in no
  balance.
- Fog drains at the step that makes it, and counts as condensed water. A mix within about 0.001 °C
  of saturation may be judged either way.
- An airflow is from 0 to 200,000 L/s, at the inlet's own conditions. The outdoor airflow can't be
  0, since the chain starts with it, so enter 0.1 for full recirculation.
- Values are typed to a tenth, with a point and not a comma. One that's out of range is refused,
  while a nudge stops at the end of the range.
- An inlet's humidity is relative if it's a plain number, and a dew point if `d` or `D` follows the
  number directly. A dew point is from -50 to 60 °C, and is over ice below 0 °C. No other field
  takes the `d`.
- An inlet keeps the kind of humidity that was last typed for it, which its form shows, as `55` or
  `18d`. It holds that when its temperature or the altitude changes, and the other kind follows.
- An inlet's dew point may equal its temperature, but can't be above it. The form judges the two as
  they'd be once it's applied, so both can be lowered at once. A nudge stops at the dew point, and a
  file with a colder inlet isn't opened.
- A new heater or coil starts 5 °C from the air that reaches it, to a whole degree. A new mix takes
  the share of return air that the box and the other mixes leave, rounded down to a tenth.
- Mixes get their shares in order, each of the whole return air, from what the box leaves. Once
  that's gone, a later one gets no return air.
- A box has an airflow from 10 to 100,000 L/s, which is that of the air leaving it, an outdoor share
  from 1 to 100 % by dry air mass, and a target from -50 to 60 °C or `off`. A new one has 2,000 L/s,
  25 % and no target. Nudges move its target if it has one, and otherwise the share that was set.
- With a target, a box takes the share from the set one to 100 % whose air leaves nearest to it,
  and the lowest of those that are equally near. If there's too little return air for its share,
  it's short, and takes the lowest higher one for which there's enough. Its label has that share.
- A box's last column says `fog` or `frost`, else `short`, else `limit` if it misses its target by
  more than 0.1 °C, and never `idle`. Its explanation says all that apply.
- An airflow below 10 L/s is shown to a tenth, with no `.0`, and as `<0.1` if that would be 0. An
  explanation gives a little air as `<0.001 kg/s`, `<0.1 %` of the return or `<1 %` of a mix.
- A short mix's explanation gives what's left to the nearest tenth, but never as its own share.
- A box decides the outdoor airflow, which the heaters and coils before it work on too. The typed
  one is kept, and applies again without the box.
- A key that would add a second box, or put a mix before the box, changes nothing. It says why until
  the next key. A file that has either isn't opened.
- A run of nudges to one row is undone at once. A save that succeeds ends the run, and one that
  fails or is canceled doesn't. Opening a chain clears the undo history, and there's no redo.
- Any condensed water shows as at least `<0.01`, and a dew point at or off the curve's end as
  `≤-50`, except that an inlet typed as `-50d` shows `-50.0`.
- A coil's explanation rounds the dew point up to 0.01 °C, so the coil is wet just when it's set
  below that figure. The table rounds it to the nearest tenth, so a coil set to that may be wet.
- A curve's label moves along the upper half of its curve to keep clear of markers, other labels and
  the columns of a dialog's sides, and is left out if it can't. Crowded rows may cover each other.
- A step's label drops its `to`, `RA` or `OA` if its number and setting wouldn't otherwise fit.
- Below 80 columns, the table leaves out the dew point, the enthalpy and the airflow.
- Saving again under the chain's own name asks only if something else has changed the file.
- A chain's name has no slash or backslash, and doesn't start with a dot. A file that has an unknown
  field or a value out of range isn't opened.
- The open list wraps the selected name to show it whole, and cuts the others to one line.
- A link that leads out of the working folder or the chains' folder is refused, even as `--folder`.
  A link within the folder opens, but can't be saved over.
- The program doesn't start if `--folder` isn't a folder that's there already.
- Quitting or opening asks if the chain's file is gone, can't be read or has other values. Another
  layout is no change. With unsaved changes too, the question mentions only those. The heading's `*`
  is only for unsaved changes.
- Ctrl-C asks as `q` does. At the question that either asks, it exits with 130 and doesn't save. A
  signal or a closed terminal loses unsaved changes too, with no recovery file.
