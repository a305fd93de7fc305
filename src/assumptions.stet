// What the model assumes and where it stops being right, as the screen tells it.
import ./chain { Chain }
import ./figures { entered, fixed }
import ./plan { Plan }

// This is always on the screen.
pub fn summary(plan: Plan, chain: Chain) -> Text {
  kilopascals = fixed(F64(chain.curve.pressure) / 1000.0, 1)
  "{entered(plan.altitude_meters)} m, {kilopascals} kPa · ideal coil · fog drains · -50 to 60 °C"
}

pub data Topic { title: Text, text: Text }

// These fit a screen of 80 by 24 together.
pub const topics: List<Topic> = [
  Topic {
    title: "Units",
    text: "g/kg and kJ/kg are for a kilogram of dry air. L/s is the actual flow at that row's "
      + "conditions. Enthalpy is 0 for dry air and liquid water at 0 °C. The balances are "
      + "exact, but are rounded to be shown.",
  },
  Topic {
    title: "Air",
    text: "Ideal gases, h = 1.006 t + W (2501 + 1.86 t). Saturation is ASHRAE's "
      + "(Hyland-Wexler), about 0.5 % below real air's. Good from -50 to 60 °C, at the "
      + "standard pressure for -500 to 5000 m.",
  },
  Topic {
    title: "Coil",
    text: "Ideal: all the air reaches the target. It's dry down to the dew point, and saturated "
      + "below. A real coil bypasses some air, so it starts to drip sooner and leaves at 90 "
      + "to 95 % RH.",
  },
  Topic {
    title: "Energy",
    text: "Heat kW is heat to or from the air, not fuel or electricity. There's no capacity "
      + "limit, fan heat, duct loss or pressure drop.",
  },
  Topic {
    title: "Mixing",
    text: "Complete, and weighted by dry air mass. Fog warms the mix and drains at once, though "
      + "real fog may be carried downstream.",
  },
  Topic {
    title: "Box",
    text: "Its outdoor share is of dry air mass, not a blade position. Its airflow is that of the "
      + "air leaving it, whatever the share.",
  },
  Topic {
    title: "Frost",
    text: "Below 0 °C, RH and dew point are over ice. Most sensors give RH over water, which "
      + "reads lower. Frost is counted as liquid, so its heat of freezing (13 % more latent "
      + "heat) is left out.",
  },
]
