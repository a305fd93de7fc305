// The rows of the table, each of which is a point on the chart too.
import ./air { Air }
import ./chain { Chain }

// The table has the two inlets, and then the steps.
pub type Row = outdoor | return_air | step(Size)
pub const inlet_count = 2

pub fn row_at(position: Size) -> Row {
  match position {
    0 => :outdoor
    1 => :return_air
    else => :step(position - inlet_count)
  }
}

// What the table and the chart both call a row.
pub fn Row.tag(self) -> Text {
  match self {
    :outdoor => "OA"
    :return_air => "RA"
    :step(index) => "{index + 1}"
  }
}

// The air that a row stands for. The return air has a state even if none flows.
pub fn Row.air_in(self, chain: Chain) -> Air {
  match self {
    :outdoor => chain.outdoor
    :return_air => chain.return_air.draw(max(chain.return_air.dry, 1))
    :step(index) => chain.legs[index].outcome.air
  }
}
