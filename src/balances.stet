// The two lines under the table that account for a chain's energy and water.
import ./chain { Balance }
import ./figures { kilograms_an_hour, kilowatts }

pub fn energy(totals: Balance) -> Text {
  inputs = "{kilowatts(totals.energy_in)} in + {kilowatts(totals.heating)} heating"
  outputs = "{kilowatts(totals.energy_out)} out + {kilowatts(totals.cooling)} cooling"
  drained = kilowatts(totals.drained)
  drain = if drained.strip_prefix("-") is some(size) { "- {size}" } else { "+ {drained}" }
  "Energy kW  {inputs} = {outputs} {drain} drain"
}

pub fn water(totals: Balance) -> Text {
  outputs =
    "{kilograms_an_hour(totals.water_out)} out + {kilograms_an_hour(totals.condensed)} condensed"
  "Water kg/h {kilograms_an_hour(totals.water_in)} in = {outputs}"
}
