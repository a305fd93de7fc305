# Notes

## Open questions about the spec
- **Does "stays above the dew point" mean the air or the coil's surface?** A real coil can be wet
  while its air leaves above the dew point. We take it to mean the air, so the coil is ideal: all
  the air reaches the set temperature, and none bypasses it.
- **What does a mix step mix?** A chain starts with the outdoor air, and each mix step adds a share
  of the return air. Return air that no step takes is exhausted, and is in no balance.
- **Where does fog go?** It drains at the step that makes it, and counts as condensed water. It
  isn't carried on, to evaporate in a later heater.

## Rules that must always hold
1. Cooling that stays at or above the dew point leaves the moisture alone, and cooling below it
   always condenses water. Heating never changes the moisture.
2. Air is never left beyond saturation, even when mixing makes fog.
3. All the water that comes in leaves in the supply air or down a drain.
4. All the energy that comes in, with the air or from a heater, leaves in the supply air, in a
   cooling coil or down a drain.
5. Streams mix by their mass of dry air, and a chain never uses more return air than there is.
6. A saved chain reopens just as it was, and no chain is overwritten or discarded without a
   question.
