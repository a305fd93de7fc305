# Notes

## Open questions about the spec
- **Does "stays above the dew point" mean the air or the coil's surface?** A real coil can be wet
  while its air leaves above the dew point. We take it to mean the air, so the coil is ideal: all
  the air reaches the set temperature, and none bypasses it.
- **What does a mix step mix?** A chain starts with the outdoor air, and each mix step adds a share
  of the return air. Return air that no step takes is exhausted, and is in no balance.
- **Where does fog go?** It drains at the step that makes it, and counts as condensed water. It
  isn't carried on, to evaporate in a later heater.
- **How finely must fog be judged?** The curve is straight between tenths of a degree, and is read
  at the mix's temperature rounded down to 0.00001 °C. So a mix within about 0.001 °C of saturation
  may be judged either way. 0.1 L/s at 23 °C and 20 % into 200,000 L/s of saturated air at 24 °C
  says `fog`, though it clears, and saturated streams 0.1 °C apart may say "No fog". Finer
  arithmetic would narrow that, or the screen could say "on the curve" in place of either verdict.
- **Should unsaved changes outlive the program?** A signal, a closed terminal, or Ctrl-C while it's
  asking whether to quit, loses them. It could write a recovery file, and offer that next time.
- **Should chains be reached through links?** The limits in package.stet refuse a link that leads
  out of the working folder or the chains' folder, even as `--folder`, so give the real path. A link
  within the folder opens, but can't be saved over. Looser limits would also trust a planted link.

## Rules that must always hold
1. Cooling that stays at or above the dew point leaves the moisture alone, and cooling below it
   always condenses water. Heating never changes the moisture.
2. Air is never left beyond saturation, even when mixing makes fog.
3. All the water that comes in leaves in the supply air or down a drain.
4. All the energy that comes in, with the air or from a heater, leaves in the supply air, in a
   cooling coil or down a drain.
5. Streams mix by their mass of dry air, and a chain never uses more return air than there is.
6. A saved chain reopens just as it was, and no key overwrites another chain or discards unsaved
   changes without a question.

## Other rules that a user would notice
- An airflow is from 0 to 200,000 L/s, at the inlet's own conditions. The outdoor airflow can't be
  0, since the chain starts with it, so enter 0.1 for full recirculation.
- Values are typed to a tenth, with a point and not a comma. One that's out of range is refused,
  while a nudge stops at the end of the range.
- A new heater or coil starts 5 °C from the air that reaches it, to a whole degree. A new mix takes
  the share of return air that the others leave.
- Mixes get their shares in order. Once they've asked for 100 %, a later one gets no return air.
- A run of nudges to one row is undone at once. Opening a chain clears the undo history.
- Any condensed water shows as at least `<0.01`, and a dew point that's off the curve as `≤-50`.
- A coil's explanation rounds the dew point up to 0.01 °C, so the coil is wet just when it's set
  below that figure. The table rounds it to the nearest tenth, so a coil set to that may be wet.
- Below 80 columns, the table leaves out the dew point, the enthalpy and the airflow.
- Saving again under the chain's own name asks only if something else has changed the file.
- A chain's name has no slash or backslash, and doesn't start with a dot. A file that has an unknown
  field or a value out of range isn't opened.
- The program doesn't start if `--folder` isn't a folder that's there already.
- Ctrl-C asks about unsaved changes as `q` does. At the question that either asks, it exits with 130
  and doesn't save.
