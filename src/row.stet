// The rows of the table, each of which is a point on the chart too.
import ./air { Air, State }
import ./chain { Chain, Leg, Source }

// The table has the two inlets, and then the steps.
pub type Row = outdoor | return_air | step(Size)
pub const inlet_count = 2

pub fn row_at(position: Size) -> Row {
  match position {
    0 => :outdoor
    1 => :return_air
    else => :step(position - inlet_count)
  }
}

// What the table and the chart both call a row.
pub fn Row.tag(self) -> Text {
  match self {
    :outdoor => "OA"
    :return_air => "RA"
    :step(index) => "{index + 1}"
  }
}

// What a row stands for in a chain.
pub type Place = inlet(Source) | step(Leg)

pub fn Row.place_in(self, chain: Chain) -> Place {
  match self {
    :outdoor => :inlet(chain.outdoor)
    :return_air => :inlet(chain.return_air)
    :step(index) => :step(chain.legs[index])
  }
}

pub fn Place.state(self) -> State {
  match self {
    :inlet(source) => source.state
    :step(leg) => leg.outcome.air.state()
  }
}

// The air that flows there, if any does.
pub fn Place.stream(self) -> Air? {
  match self {
    :inlet(source) => source.stream()
    :step(leg) => leg.outcome.air
  }
}
