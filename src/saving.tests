// Saving and opening from the screen. The questions that guard a chain are in questions.tests.
import io
import system { FakeDisk }
import extra/term_ui as ui
import /test/keys { down, end, escape, home, up }
import ./driver { Driver, after, app_after, saved_steps, steps_after }
import ./plan { Plan }
import ./shelf { Shelf }

with Fs, Disk, FileInfo, FileControl = FakeDisk.new()

test "s saves the chain, and o opens it again" {
  run = after("mcsroof\r")
  expect not run.screen.app.has_unsaved_changes() and run.text().starts_with("roof ")
  expect app_after("o\r").plan == run.screen.app.plan

  // It keeps its name, and a change is marked until it's saved.
  expect after("o\rh").text().starts_with("*roof ")
  expect after("o\rhs\r").screen.dialog is :closed and saved_steps("roof") == steps_after("mch")
}

test "any chain that's saved with s is the one that o opens" (plan: Plan) {
  _ = after("sroof\r", plan)
  opened = app_after("o\r")
  expect opened.plan == plan and not opened.has_unsaved_changes()
}

const pool_hall: [u8] = embed "../examples/pool-hall.air.json"

test "the pool hall example opens at its heater, with fog in its mix" {
  Fs.files["pool-hall.air.json"] = copy pool_hall
  var run = after("o\r")
  expect run.row().starts_with("2 Heat to 32.0 ") and run.row().ends_with(" +96.19 0.00")
  expect run.shows("94.91 in = 83.67 out + 11.24 condensed")
  run.press(up)
  expect run.row().starts_with("1 Mix 100% RA 6.9 100 6.17 ")
  expect run.row().ends_with(" 3018 0.00 11.24 fog")
}

test "a folder that's removed can't be listed or saved in, and isn't made again" {
  io.make_folders("jobs")
  var run = Driver { ..Driver.new(), shelf: Shelf.new("jobs") }
  run.press("m")
  io.remove("jobs")
  run.press("o")
  expect run.shows("Can't list the chains")
  run.press("{escape}sa\r")
  expect run.shows("Not saved") and not io.exists("jobs")
  expect run.screen.app.plan.steps == [:mix(100)] and run.text().starts_with("*")
}

test "a save that fails says so, and the chain stays unsaved" {
  expect after("ms{each("", "../a")}\r").shows("Type a name")
  Fs.free_bytes = 0
  run = after("msroof\r")
  expect run.screen.app.has_unsaved_changes() and run.shows("Not saved")
}

test "a file that can't be opened leaves the chain alone" {
  expect after("o\r").shows("No chain has been saved")
  Fs.files["a.air.json"] = copy "shopping list".bytes
  run = after("mo\r")
  expect run.screen.app.plan.steps == [:mix(100)] and run.shows("Can't open a")
}

// What the open list highlights, with its lines joined and its spaces left out.
fn selected_letters(run: Driver) -> Text { ui.highlighted_text(run.frame).words().list().join("") }

test "long names that are nearly the same can be told apart in the open list" {
  site = "Riverside School, east wing, air handler 3, design day,"
  names: List<Text> = each(
    ["{site} summer", "{site} winter"],
    ["{"x".repeat(99)}a{"x".repeat(100)}", "{"x".repeat(99)}b{"x".repeat(100)}"],
  )

  _ = app_after("s{names[0]}\rs{names[1]}\r")
  index = each(0, 1)
  keys = "o{down.repeat(index)}"
  expect selected_letters(after(keys)).contains(names[index].replace(" ", ""))
  expect app_after("{keys}\r").name == names[index]
}

test "the open list shows the selected name whole, however it wraps and wherever it's listed" {
  // These wrap well, as badly as can be, or in the middle of a word, and some letters are wide.
  word = each("ab ", "{"m".repeat(25)} ", "i {"w".repeat(51)} ", "x", "ü", "空調")
  count = each(1, 5, 14)

  // A file's name has 255 bytes at most.
  start = word.repeat(255).first_bytes(255 - shelf.suffix.size - 2)
  names = List.filled_by(count, index => "{start}{index.zero_pad(2)}")
  for name in names { Fs.files["{name}{shelf.suffix}"] = [] }

  // None of them opens, so after Enter a long message needs room too.
  var run = after(each("o", "o\r"))
  moves = List.filled_by(count, index => (if index == 0 { "" } else { down }, index))
    + [(up, max(count - 2, 0)), (home, 0), (end, count - 1)]
  for (keys, index) in moves {
    run.press(keys)
    expect selected_letters(run).contains(names[index].replace(" ", ""))
  }
}
