// The state of the interface, and what the technician can do to it. There are no ports here.
import ./chain { Chain }
import ./plan {
  Amount, Celsius, Inlet, MixingBox, Percent, Plan, Step, is_in_order, nearest_celsius,
  nearest_outdoor_percent, nearest_percent,
}
import ./row { Row, inlet_count, row_at }
import ./saturation { degree }
import ./shelf { Name }

pub type StepKind = heat | cool | mix | box
pub type Direction = earlier | later

pub table Nudge | celsius: Amount | percent: Amount {
  down          | -0.5            | -5
  up            | 0.5             | 5
  slightly_down | -0.1            | -1
  slightly_up   | 0.1             | 1
}

// Why a step can't be added or moved.
pub table Refusal | reason: Str {
  second_box      | "A chain has one box at most, and this one has its box already."
  mix_before_box  | "A mix can't come before the box, which decides how much air reaches it."
}

// A new heater or coil starts this many degrees from the air that reaches it.
const first_change = 5

// What undo goes back to. The state is copied at each key, so the plan is shared.
type Version { plan: Frozen<Plan>, selected: Size }
  claim @selected < @plan.steps.size + inlet_count

pub type App {
  pub readonly plan: Plan,
  pub readonly selected: Size = 0,
  // The file that the plan was last opened from or saved to, and what it held then.
  pub readonly name: Name? = none,
  pub readonly saved: Plan,
  past: List<Version> = [],
  // A run of nudges to one row is undone at once. A save ends it, so undo stops at what was saved.
  is_nudging: Bool = false,
}
  claim @selected < @plan.steps.size + inlet_count

  // No edit or undo makes a plan count as saved.
  claim every method except [mark_saved] { identical(@saved, old @saved) and @name == old @name }

pub fn App.new(plan: Plan) -> App { App { plan, saved: plan } }

// The last step is selected, so that a new one goes at the end.
pub fn App.opened(name: Name, plan: Plan) -> App {
  claim identical(result.plan, plan) and identical(result.saved, plan) and result.name == name

  App { plan, name, saved: plan, selected: plan.steps.size + inlet_count - 1 }
}

pub fn App.has_unsaved_changes(self) -> Bool {
  claim result == not identical(@plan, @saved)

  @plan != @saved
}

pub fn App.mark_saved(edit self, name: Name) {
  claim identical(@plan, old @plan) and identical(@saved, @plan) and @name == name

  (@name, @saved, @is_nudging) = (name, @plan, false)
}

pub fn App.row_count(self) -> Size { @plan.steps.size + inlet_count }

pub fn App.selected_row(self) -> Row { row_at(@selected) }

pub fn App.select(edit self, position: Size) {
  require position < @row_count()

  if position != @selected { @is_nudging = false }
  @selected = position
}

// Every edit ends here, so that it can be undone.
fn App.change(edit self, take plan: Plan, selected: Size, is_nudge: Bool = false) {
  require selected < plan.steps.size + inlet_count

  if plan == @plan { return @select(selected) }
  if not (is_nudge and @is_nudging) {
    @past.push(Version { plan: Frozen.of(@plan), selected: @selected })
  }

  (@plan, @selected, @is_nudging) = (plan, selected, is_nudge)
}

pub fn App.undo(edit self) {
  version = @past.pop() else return
  (@plan, @selected, @is_nudging) = (version.plan, version.selected, false)
}

// Takes a plan that has the same rows, with other values.
pub fn App.set_values(edit self, take plan: Plan) {
  require plan.steps.size == @plan.steps.size

  @change(plan, @selected)
}

// Fails, and changes nothing, if these steps are in an order that a plan can't have.
fn App.set_steps(edit self, take steps: List<Step>, selected_step: Size) {
  require selected_step < steps.size

  if steps.count(step => step is :box(_)) > 1 { fail Refusal.second_box }
  if not is_in_order(steps) { fail Refusal.mix_before_box }
  @change(Plan { ..@plan, steps }, selected_step + inlet_count)
}

// Adds a step after the selected row, and selects it.
pub fn App.add_step(edit self, kind: StepKind) {
  claim if fails { identical(self, old self) }

  index = if @selected_row() is :step(before) { before + 1 } else { 0 }
  var steps = copy @plan.steps
  steps.insert(index, suggested_step(kind, @plan, index))
  @set_steps(steps, index)
}

// A new step should show on the chart at once. A mix takes the return air that no other step does.
fn suggested_step(kind: StepKind, plan: Plan, index: Size) -> Step {
  match kind {
    :heat => :heat(near_entering(plan, index, first_change))
    :cool => :cool(near_entering(plan, index, -first_change))
    :mix => :mix(Chain.new(plan).unused_share())
    :box => :box(MixingBox { liters_a_second: 2000, outdoor_percent: 25 })
  }
}

// A whole temperature, this many degrees from the air that reaches a step.
fn near_entering(plan: Plan, index: Size, change: Int) -> Celsius {
  // allow(slow-guard): one more pass over the steps, at a key that redraws them all
  entering = Chain.new(Plan { ..plan, steps: plan.steps[..index] }).supply
  whole_degrees = (entering.temperature + degree / 2).floor_div(degree)
  nearest_celsius(Amount.units((whole_degrees + change) * 10))
}

pub fn App.remove_step(edit self) {
  :step(index) = @selected_row() else return
  var steps = copy @plan.steps
  _ = steps.remove(index)
  selected = min(@selected, steps.size + inlet_count - 1)

  // allow(slow-guard): one more pass over the steps, at a key that redraws them all
  @change(Plan { ..@plan, steps }, selected)
}

// The selection moves with the step.
pub fn App.move_step(edit self, direction: Direction) {
  claim if fails { identical(self, old self) }

  :step(index) = @selected_row() else return
  other = if direction is :earlier { index - 1 } else { index + 1 }
  if not 0 <= other < @plan.steps.size { return }
  var steps = copy @plan.steps
  steps.swap(index, other)
  @set_steps(steps, other)
}

// Changes a step's target or share, or an inlet's temperature. It stops at the end of the range.
pub fn App.nudge(edit self, nudge: Nudge) {
  claim @plan.outdoor.humidity == old @plan.outdoor.humidity
  claim @plan.return_air.humidity == old @plan.return_air.humidity
  claim @plan.altitude_meters == old @plan.altitude_meters

  var plan = copy @plan
  match @selected_row() {
    :outdoor => plan.outdoor = nudged_inlet(plan.outdoor, nudge)
    :return_air => plan.return_air = nudged_inlet(plan.return_air, nudge)
    :step(index) => plan.steps[index] = match plan.steps[index] {
      :heat(target) => :heat(nudged(target, nudge))
      :cool(target) => :cool(nudged(target, nudge))
      :mix(share) => :mix(nearest_percent(share + nudge.percent))
      :box(box) => :box(nudged_box(box, nudge))
    }
  }

  @change(plan, @selected, is_nudge: true)
}

fn nudged(celsius: Celsius, nudge: Nudge) -> Celsius { nearest_celsius(celsius + nudge.celsius) }

// It stops at a dew point, since colder air couldn't keep its moisture.
fn nudged_inlet(inlet: Inlet, nudge: Nudge) -> Inlet {
  claim never panics

  Inlet { ..inlet, celsius: max(nudged(inlet.celsius, nudge), inlet.humidity.lowest_celsius()) }
}

fn nudged_box(box: MixingBox, nudge: Nudge) -> MixingBox {
  if box.target_celsius is some(target) {
    return MixingBox { ..box, target_celsius: nudged(target, nudge) }
  }

  MixingBox { ..box, outdoor_percent: nearest_outdoor_percent(box.outdoor_percent + nudge.percent) }
}
