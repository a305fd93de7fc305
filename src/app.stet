// The state of the interface, and what the technician can do to it. There are no ports here.
import ./plan { Plan }

// The table has the two inlets, and then the steps.
pub type Row = outdoor | return_air | step(Size)
const inlet_count = 2

pub fn row_at(position: Size) -> Row {
  match position {
    0 => :outdoor
    1 => :return_air
    else => :step(position - inlet_count)
  }
}

pub type App { pub readonly plan: Plan, pub readonly selected: Size = 0 }
  claim @selected < @plan.steps.size + inlet_count

pub fn App.new(take plan: Plan) -> App { App { plan } }

pub fn App.row_count(self) -> Size { @plan.steps.size + inlet_count }

pub fn App.select(edit self, position: Size) {
  require position < @row_count()

  @selected = position
}
