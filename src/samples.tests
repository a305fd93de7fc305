// The inlets, steps and chains that several files of tests start from, and a way to read a chain.
import ./cells { Column, cell }
import ./chain { Chain }
import ./plan { Amount, Celsius, Inlet, MixingBox, Plan, Step }
import ./row { Row }

pub fn inlet(celsius: Amount, relative_humidity: Amount, liters_a_second: Amount = 1000) -> Inlet {
  Inlet { celsius, humidity: :relative(relative_humidity), liters_a_second }
}

pub fn box(liters_a_second: Amount, outdoor_percent: Amount, target: Celsius? = none) -> Step {
  :box(MixingBox { liters_a_second, outdoor_percent, target_celsius: target })
}

// A chain from a new plan's inlets, which are warm and humid.
pub fn summer(steps: [Step], return_airflow: Amount = 1500) -> Chain {
  Chain.new(Plan { ..Plan.new(), return_air: inlet(24, 50, return_airflow), steps })
}

// These inlets make fog when they mix.
pub const winter = Plan { ..Plan.new(), outdoor: inlet(-10, 90), return_air: inlet(28, 70) }

// The plan in README.md's picture.
pub const reheat = Plan { ..Plan.new(), steps: [:mix(100), :cool(12), :heat(17)] }

// A plan that mixes these two airflows.
pub fn mix_of(outdoor: Amount, return_air: Amount) -> Plan {
  Plan {
    altitude_meters: 0,
    outdoor: Inlet { ..Plan.new().outdoor, liters_a_second: outdoor },
    return_air: Inlet { ..Plan.new().return_air, liters_a_second: return_air },
    steps: [:mix(100)],
  }
}

pub fn smallest_box(outdoor_percent: Amount) -> Plan {
  Plan { ..Plan.new(), steps: [box(10, outdoor_percent)] }
}

// A row of the table, with a bar between its cells.
pub fn row_text(chain: Chain, row: Row, columns: [Column] = Column.all) -> Text {
  columns.map(column => cell(chain, row, column)).join("|")
}
