# Notes

## Open questions about the spec
None.

## Rules that must always hold
1. Cooling that stays at or above the dew point leaves the moisture alone, and cooling below it
   always condenses water. Heating never changes the moisture.
2. Air is never left beyond saturation, even when mixing makes fog.
3. All the water that comes in leaves in the supply air or down a drain.
4. All the energy that comes in, with the air or from a heater, leaves in the supply air, in a
   cooling coil or down a drain.
5. Streams mix by their mass of dry air, and a chain never uses more return air than there is.
6. A saved chain reopens just as it was, and no key overwrites another chain or discards unsaved
   changes without a question. Nor does one discard a chain whose file no longer holds it.
7. A mixing box delivers the airflow that was set, to 0.1 L/s, with at least the outdoor share that
   was set. A chain has one box at most, and no mix before it.
8. An inlet that has a dew point shows that dew point in the table, and changing its temperature
   never changes its moisture.
9. A curve's label is never shown in part, and some airflow is never shown as none.

## Other rules that a user would notice
### Typed values
- Values are typed to a tenth, with a point and not a comma. One that's out of range is refused,
  while a nudge stops at the end of the range.
- An inlet's airflow is from 0 to 200,000 L/s, at its own conditions. The outdoor airflow can't be
  0, since the chain starts with it, so enter 0.1 for full recirculation.
- A dew point is from -50 to 60 °C, with its `d` or `D` directly after the number. No other field
  takes the `d`. An inlet's form shows the humidity as it was typed, as `55` or `18d`.
- A box has an airflow from 10 to 100,000 L/s, which is that of the air leaving it, an outdoor share
  from 1 to 100 %, and any target from -50 to 60 °C.

### The steps
- A new heater or coil starts 5 °C from the air that reaches it, to a whole degree. A new mix takes
  the share of return air that the box and the other mixes leave, rounded down to a tenth. A new box
  has 2,000 L/s, 25 % and no target.
- Mixes get their shares in order, each of the whole return air, from what the box leaves, until
  that's gone. Return air that no step takes is exhausted, and is in no balance.
- Fog drains at the step that makes it, and counts as condensed water.
- The typed outdoor airflow is kept while there's a box, and applies again without it.
- A key that would add a second box, or put a mix before the box, says why it can't until the next
  key.
- A run of nudges to one row is undone at once. A save that succeeds ends the run, and one that
  fails or is canceled doesn't. Opening a chain clears the undo history, and there's no redo.

### The screen
- An airflow below 10 L/s is shown to a tenth, with no `.0`. An amount that would round to none is
  shown as `<0.1` L/s, `<0.001` kg/s, `<0.1` % of the return, `<1` % of a mix or `<0.01` kg/h.
- A dew point at or off the curve's end is shown as `≤-50`, but an inlet typed as `-50d` shows
  `-50.0`.
- A coil's explanation rounds the dew point up to 0.01 °C, so the coil is wet just when it's set
  below that figure. The table rounds it to the nearest tenth, so a coil set to that may be wet.
- A box is never marked `idle`, even if it takes no return air.
- A short mix's explanation gives what's left to the nearest tenth, but never as its own share.
- A curve's label moves along the upper half of its curve to keep clear of markers, other labels and
  the columns of a dialog's sides, and is left out if it can't. Crowded rows may cover each other.
- A step's label drops its `to`, `RA` or `OA` if its number and setting wouldn't otherwise fit.
- Below 80 columns, the table leaves out the dew point, the enthalpy and the airflow.
- The open list wraps the selected name to show it whole, and cuts the others to one line.

### Saving, opening and quitting
- A chain's name has no slash or backslash, and doesn't start with a dot.
- A file isn't opened if it has an unknown field, a value out of range, an inlet that's colder than
  its dew point, a second box or a mix before the box.
- The program doesn't start if `--folder` isn't a folder that's there already.
- A link that leads out of the working folder or the chains' folder is refused, even as `--folder`.
  A link within the folder opens, but can't be saved over.
- A chain's file counts as changed if it can't be read or has other values, but not if it only has
  another layout. Saving again under the chain's own name asks only if the file has changed.
- If there are unsaved changes and the file is gone or changed too, the question mentions only the
  unsaved changes. The heading's `*` is only for those.
- Ctrl-C asks as `q` does. At the question that either asks, it exits with 130 and doesn't save.
  There's no recovery file.
