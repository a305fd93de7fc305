// Undo, with saves among the nudges.
import system { FakeDisk }
import extra/term_ui as ui
import ./app { App }
import ./plan { Plan }
import ./shelf { Shelf }
import ./view { Screen }

with Fs, Disk, FileInfo, FileControl = FakeDisk.new()

const escape = "\x1b"
const right = "\x1b[C"

// Returns what's shown after the keys.
fn press(edit screen: Screen, keys: Str) -> Text {
  var session = ui.Session.new((80, 24))
  session.send_keys(keys, uses_alt: false)
  frame = session.render((edit provider) => with ui.View = edit provider {
    view.show(edit screen, Shelf.new("."))
  })

  frame.text()
}

fn coil_at_12() -> Screen {
  var screen = Screen { app: App.new(Plan.new()) }
  _ = press(edit screen, "c\r12\r")
  screen
}

test "a save ends a run of nudges" {
  var screen = coil_at_12()
  expect press(edit screen, "{right}sa\r{right}{right}u").starts_with("a ")
  expect screen.app.plan.steps == [:cool(12.5)]
  expect press(edit screen, "u").starts_with("*a ")
  expect screen.app.plan.steps == [:cool(12)]
}

test "a save that's canceled doesn't" {
  var screen = coil_at_12()
  _ = press(edit screen, "{right}sa{escape}{right}{right}u")
  expect screen.app.plan.steps == [:cool(12)]
}
