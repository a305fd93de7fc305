// Compares the questions that guard a chain with a plain model of a technician's day. The model
// keeps its own record of what's saved, and reads the questions off the screen.
import io
import json
import system { FakeDisk }
import extra/term_ui as ui
import ./app { App }
import ./plan { Plan }
import ./shelf { Shelf }
import ./view { Screen }

with Fs, Disk, FileInfo, FileControl = FakeDisk.new()

// Between them, these change every part of a plan. Home and End select the first and last rows.
table Edit         | keys: Str {
  altitude         | "a1600\r"
  outdoor_celsius  | "\x1b[H."
  outdoor_humidity | "\x1b[H\r\r55.1\r\r"
  outdoor_airflow  | "\x1b[H\r\r\r500.1\r"
  return_celsius   | "\x1b[H\x1b[B,"
  return_humidity  | "\x1b[H\x1b[B\r\r49.9\r\r"
  return_dew_point | "\x1b[H\x1b[B\r\r12d\r\r"
  return_airflow   | "\x1b[H\x1b[B\r\r\r0\r"
  add_step         | "\x1b[Fh"
  nudge_step       | "\x1b[F,"
  move_step        | "\x1b[F["
  remove_step      | "\x1b[Fx"
}

table Answer | keys: Str {
  yes        | "y"
  no         | "n"
  escape     | "\x1b"
}

// With only two, actions often name the same one.
type File = a | b

fn File.path(self) -> Text { "{@name}.air.json" }

type Action =
  | change(Edit)
  | undo
  | save(File, Answer)
  | save_to_full_disk(File)
  | open(File, Answer)
  | quit(Answer)
  | interrupt(Answer)
  | someone_saves(File, altitude: u8)
  | someone_removes(File)

const first_plan = Plan { ..Plan.new(), steps: [:mix(100), :cool(12)] }

// The program, and then what the model expects of it.
type Day {
  screen: Screen = Screen { app: App.new(first_plan) },
  session: ui.Session = ui.Session.new((80, 24)),
  shown: Text = "",
  plan: Plan = first_plan,
  last_saved: Plan = first_plan,
  own_file: File? = none,
  files: Map<File, Plan> = Map(),
  has_quit: Bool = false,
}

fn Day.press(edit self, keys: Str) {
  @session.send_keys(keys, uses_alt: false)
  edit screen = @screen
  frame = @session.render((edit provider) => with ui.View = edit provider {
    view.show(edit screen, Shelf.new("."))
  })

  @shown = frame.text()
}

// Expects a question just when one is due, and returns whether the action goes ahead.
fn Day.gets_past(edit self, question: Str, is_due: Bool, answer: Answer) -> Bool {
  expect @shown.contains(question) == is_due
  if not is_due { return true }
  @press(answer.keys)
  answer is :yes
}

// A chain is left with no question only if it's untouched and new, or its file would bring it back.
fn Day.may_leave(edit self, answer: Answer) -> Bool {
  is_changed = @plan != @last_saved
  is_only_copy = @own_file is some(file) and @files.get(file) != @plan
  expect @shown.contains("file is gone or changed") == (is_only_copy and not is_changed)
  @gets_past("Discard changes?", is_changed or is_only_copy, answer)
}

fn Day.may_overwrite(edit self, file: File, answer: Answer) -> Bool {
  is_due = @files.get(file) is some(found) and (@own_file != file or found != @last_saved)
  @gets_past("Overwrite?", is_due, answer)
}

// The model doesn't work out what an edit does, only what becomes of it.
fn Day.change(edit self, keys: Str) {
  @press(keys)
  @plan = @screen.app.plan
}

fn Day.act(edit self, action: Action) {
  match action {
    :change(change) => @change(change.keys)
    :undo => @change("u")
    :save(file, answer) => {
      @press("s{file.name}\r")
      if @may_overwrite(file, answer) {
        (@files[file], @last_saved, @own_file) = (@plan, @plan, file)
      }
    }
    :save_to_full_disk(file) => {
      // Writing what a file already holds takes no room.
      if @files.get(file) == @plan { return }
      room = replace(edit Fs.free_bytes, 0)
      @press("s{file.name}\r")
      if @may_overwrite(file, :yes) { expect @shown.contains("Not saved") }
      Fs.free_bytes = room
    }
    :open(file, answer) => {
      found = @files.get(file) else return
      @press(if file is :a { "o\r" } else { "o\x1b[F\r" })
      if @may_leave(answer) { (@plan, @last_saved, @own_file) = (found, found, file) }
    }
    :quit(answer) => {
      @press("q")
      @has_quit = @may_leave(answer)
    }
    :interrupt(answer) => {
      @press("\x03")
      @has_quit = @may_leave(answer)
    }
    :someone_saves(file, altitude) => {
      @files[file] = Plan { ..first_plan, altitude_meters: plan.Amount.units(Int(altitude)) }
      Fs.files[file.path()] = json.pretty(json.encode(@files[file])).into_bytes()
    }
    :someone_removes(file) => {
      _ = @files.swap_remove(file)
      _ = Fs.files.swap_remove(file.path())
    }
  }
}

fn expect_agreement(actions: [Action]) {
  var day = Day {}
  for action in actions {
    day.act(action)
    expect day.session.has_quit() == day.has_quit
    if day.has_quit { break }

    day.press(Answer.escape.keys)
    expect day.screen.app.plan == day.plan
    expect day.shown.starts_with("*") == (day.plan != day.last_saved)
    expect io.list_names(".").size == day.files.size
    for file, plan in day.files { expect Shelf.new(".").open(file.name) == plan }
  }
}

type Actions = List<Action> where it.size <= 30

test "a question comes just when work would be lost, and only y goes on" (actions: Actions) {
  expect_agreement(actions)
}

test "a change to any part of a plan is asked about, until it's undone" {
  var day = Day {}
  day.act(:save(:a, :yes))
  day.act(:change(each(Edit.all)))
  expect day.plan != first_plan and day.shown.starts_with("*a ")

  day.press(each("q", "\x03", "o\r"))
  expect day.shown.contains("Discard changes?") and not day.session.has_quit()
  day.press("nuq")
  expect day.session.has_quit()
}

test "undoing an edit that was saved is a change too" {
  expect_agreement([:change(:add_step), :save(:a, :yes), :undo, :quit(:no), :open(:a, :no)])
}

test "a save asks about any change that someone else made to the file, however small" {
  var day = Day {}
  day.act(:save(:a, :yes))
  var other = Day {}
  other.press("o\r{each(Edit.all).keys}s\r")
  day.press("cs\r")
  expect day.shown.contains("a was changed by something else.")
  expect Shelf.new(".").open("a") == other.screen.app.plan
}

test "quitting asks if the chain's file is gone, and the chain can be saved from there" {
  var day = Day { screen: Screen { app: App.new(Plan.new()) } }
  day.press("msa\r")
  io.remove("a.air.json")
  day.press("q")
  expect not day.session.has_quit() and day.shown.contains("file is gone or changed")
  day.press(Answer.escape.keys)
  expect day.screen.dialog is :closed
  day.press("\x03")
  expect not day.session.has_quit() and day.shown.contains("file is gone or changed")
  day.press("s\rq")
  expect Shelf.new(".").open("a").steps == [:mix(100)] and day.session.has_quit()
}

test "opening asks if the chain's file was overwritten, but a blank line in it is no change" {
  var day = Day { screen: Screen { app: App.new(Plan.new()) } }
  var other = Day { screen: Screen { app: App.new(Plan.new()) } }
  day.press("sb\rmsa\r")
  other.press("hsa\ry")
  day.press("o\x1b[F\r")
  expect day.screen.app.name == "a" and day.shown.contains("file is gone or changed")
  day.press("y")
  expect day.screen.app.name == "b" and Shelf.new(".").open("a").steps == [:heat(37)]
  Fs.files["b.air.json"].push('\n')
  day.press("q")
  expect day.session.has_quit()
}

// What can become of a chain's file, and whether it then still holds the chain.
table Fate     | holds_chain: Bool {
  untouched    | true
  reformatted  | true
  removed      | false
  emptied      | false
  cut_short    | false
  edited       | false
  now_a_folder | false
}

fn Fate.apply(self, path: Path) {
  text = io.read_text(path)
  match self {
    :untouched => {}
    :reformatted => io.save(path, text.words().list().join("").replace(".0", ""))
    :removed => io.remove(path)
    :emptied => io.save(path, "")
    :cut_short => io.save(path, text[..text.size / 2])
    :edited => io.save(path, text.replace("12.0", "12.1"))
    :now_a_folder => {
      io.remove(path)
      io.make_folders(path)
    }
  }
}

test "every way to leave a saved or opened chain asks just when its file no longer holds it" {
  Shelf.new(".").save("b", first_plan, :nothing)
  var day = Day {}
  day.press(each("sa\r", "sa\ro\r"))
  fate = each(Fate.all)
  fate.apply("a.air.json")

  // Ctrl-C works from any dialog.
  day.press(each("q", "o\x1b[F\r", "\x03", "\r\x03", "?\x03", "s\x03", "sb\r\x03", "o\x03"))
  expect (day.session.has_quit() or day.screen.app.name == "b") == fate.holds_chain
  expect day.shown.contains("file is gone or changed") == not fate.holds_chain
}
