// Undo, and how a save affects a run of nudges.
import system { FakeDisk }
import /test/keys { down, escape, left, right, up }
import ./driver { Driver, after, app_after, steps_after }
import ./plan { Amount, Plan }

with Fs, Disk, FileInfo, FileControl = FakeDisk.new()

test "undo takes back an edit, or a run of nudges to one row" {
  expect steps_after("mcxu") == steps_after("mc")
  expect steps_after("mc{left}{left},u") == steps_after("mc")
  expect steps_after("mc{left}{up}{left}u") == steps_after("mc{left}")
}

test "a nudge or a form that changes nothing leaves nothing to undo" {
  var run = after("m{right}\r\r")
  expect run.screen.app.plan.steps == [:mix(100)]
  run.press("uq")
  expect run.screen.app.plan == Plan.new() and run.session.has_quit()
}

const editing_choices = ["h", "c", "m", "b", "x", "[", "]", ",", ".", "u", up, down, left, right]

test "any edits can all be undone" (choices: List<u8>) {
  keys = choices.first_items(40).map(choice => editing_choices[choice % editing_choices.size])
  expect app_after(keys.join("") + "u".repeat(keys.size)).plan == Plan.new()
}

fn coil_at_12() -> Driver { after("c\r12\r") }

test "a save ends a run of nudges" {
  var run = coil_at_12()
  run.press("{right}sa\r{right}{right}u")
  expect run.text().starts_with("a ")
  expect run.screen.app.plan.steps == [:cool(12.5)]
  run.press("u")
  expect run.text().starts_with("*a ")
  expect run.screen.app.plan.steps == [:cool(12)]
}

test "a save that's canceled doesn't" {
  var run = coil_at_12()
  run.press("{right}sa{escape}{right}{right}u")
  expect run.screen.app.plan.steps == [:cool(12)]
}

// A save may end in each of the last five ways.
type Action = nudge | undo | saved | overwritten | canceled | declined | failed

test "undo goes back to before a run of nudges, which only a save that succeeds cuts in two" {
  var run = coil_at_12()

  // The model's coil, and the settings that undo will bring back.
  var celsius: Amount = 12
  var stops = List<Amount>(), is_in_run = false
  actions: List<Action> = [:nudge, each(Action.all), each(Action.all), :nudge, :undo, :undo, :undo]
  for index, action in actions {
    match action {
      :nudge => {
        if not is_in_run { stops.push(celsius) }
        (celsius, is_in_run) = (celsius + 0.5, true)
      }
      :undo => (celsius, is_in_run) = (stops.pop() else return, false)
      :saved | :overwritten => is_in_run = false
      :canceled | :declined | :failed => {}
    }

    act(edit run, action, "{index}")
    expect run.screen.app.plan.steps == [:cool(celsius)]
  }
}

fn act(edit run: Driver, action: Action, new_name: Str) {
  room = Fs.free_bytes
  if action is :failed { Fs.free_bytes = 0 }
  if action is :overwritten | :declined { Fs.files["{new_name}.air.json"] = [] }
  run.press(match action {
    :nudge => right
    :undo => "u"
    :saved => "s{new_name}\r"
    :overwritten => "s{new_name}\ry"
    :canceled => "s{new_name}{escape}"
    :declined | :failed => "s{new_name}\r{escape}"
  })

  Fs.free_bytes = room
}
