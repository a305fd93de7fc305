// Undo, with saves among the nudges.
import system { FakeDisk }
import extra/term_ui as ui
import ./app { App }
import ./plan { Amount, Plan }
import ./shelf { Shelf }
import ./view { Screen }

with Fs, Disk, FileInfo, FileControl = FakeDisk.new()

const escape = "\x1b"
const right = "\x1b[C"

// Returns what's shown after the keys.
fn press(edit screen: Screen, keys: Str) -> Text {
  var session = ui.Session.new((80, 24))
  session.send_keys(keys, uses_alt: false)
  frame = session.render((edit provider) => with ui.View = edit provider {
    view.show(edit screen, Shelf.new("."))
  })

  frame.text()
}

fn coil_at_12() -> Screen {
  var screen = Screen { app: App.new(Plan.new()) }
  _ = press(edit screen, "c\r12\r")
  screen
}

test "a save ends a run of nudges" {
  var screen = coil_at_12()
  expect press(edit screen, "{right}sa\r{right}{right}u").starts_with("a ")
  expect screen.app.plan.steps == [:cool(12.5)]
  expect press(edit screen, "u").starts_with("*a ")
  expect screen.app.plan.steps == [:cool(12)]
}

test "a save that's canceled doesn't" {
  var screen = coil_at_12()
  _ = press(edit screen, "{right}sa{escape}{right}{right}u")
  expect screen.app.plan.steps == [:cool(12)]
}

// A save may end in each of the last five ways.
type Action = nudge | undo | saved | overwritten | canceled | declined | failed

test "undo goes back to before a run of nudges, which only a save that succeeds cuts in two" {
  var screen = coil_at_12()

  // The model's coil, and the settings that undo will bring back.
  var celsius: Amount = 12
  var stops = List<Amount>(), is_in_run = false
  actions: List<Action> = [:nudge, each(Action.all), each(Action.all), :nudge, :undo, :undo, :undo]
  for index, action in actions {
    match action {
      :nudge => {
        if not is_in_run { stops.push(celsius) }
        (celsius, is_in_run) = (celsius + 0.5, true)
      }
      :undo => (celsius, is_in_run) = (stops.pop() else return, false)
      :saved | :overwritten => is_in_run = false
      :canceled | :declined | :failed => {}
    }

    act(edit screen, action, "{index}")
    expect screen.app.plan.steps == [:cool(celsius)]
  }
}

fn act(edit screen: Screen, action: Action, new_name: Str) {
  room = Fs.free_bytes
  if action is :failed { Fs.free_bytes = 0 }
  if action is :overwritten | :declined { Fs.files["{new_name}.air.json"] = [] }
  _ = press(edit screen, match action {
    :nudge => right
    :undo => "u"
    :saved => "s{new_name}\r"
    :overwritten => "s{new_name}\ry"
    :canceled => "s{new_name}{escape}"
    :declined | :failed => "s{new_name}\r{escape}"
  })

  Fs.free_bytes = room
}
