// The questions that guard a chain. Some tests compare them with a plain model of a technician's
// day, which keeps its own record of what's saved, and reads the questions off the screen.
import io
import json
import system { FakeDisk }
import /test/keys { ctrl_c, down, end, escape, home }
import ./driver { Driver, after, app_after, saved_steps, steps_after }
import ./plan { Plan }
import ./shelf { Shelf }

with Fs, Disk, FileInfo, FileControl = FakeDisk.new()

// Between them, these change every part of a plan. Home and End select the first and last rows.
table Edit         | keys: Str {
  altitude         | "a1600\r"
  outdoor_celsius  | "{home}."
  outdoor_humidity | "{home}\r\r55.1\r\r"
  outdoor_airflow  | "{home}\r\r\r500.1\r"
  return_celsius   | "{home}{down},"
  return_humidity  | "{home}{down}\r\r49.9\r\r"
  return_dew_point | "{home}{down}\r\r12d\r\r"
  return_airflow   | "{home}{down}\r\r\r0\r"
  add_step         | "{end}h"
  nudge_step       | "{end},"
  move_step        | "{end}["
  remove_step      | "{end}x"
}

table Answer | keys: Str {
  yes        | "y"
  no         | "n"
  escape     | escape
}

// With only two, actions often name the same one.
type File = a | b

fn File.path(self) -> Text { "{@name}.air.json" }

type Action =
  | change(Edit)
  | undo
  | save(File, Answer)
  | save_to_full_disk(File)
  | open(File, Answer)
  | quit(Answer)
  | interrupt(Answer)
  | someone_saves(File, altitude: u8)
  | someone_removes(File)

const first_plan = Plan { ..Plan.new(), steps: [:mix(100), :cool(12)] }

// The program, and then what the model expects of it.
type Day {
  run: Driver = Driver.new(first_plan),
  plan: Plan = first_plan,
  last_saved: Plan = first_plan,
  own_file: File? = none,
  files: Map<File, Plan> = Map(),
  has_quit: Bool = false,
}

// Expects a question just when one is due, and returns whether the action goes ahead.
fn Day.gets_past(edit self, question: Str, is_due: Bool, answer: Answer) -> Bool {
  expect @run.shows(question) == is_due
  if not is_due { return true }
  @run.press(answer.keys)
  answer is :yes
}

// A chain is left with no question only if it's untouched and new, or its file would bring it back.
fn Day.may_leave(edit self, answer: Answer) -> Bool {
  is_changed = @plan != @last_saved
  is_only_copy = @own_file is some(file) and @files.get(file) != @plan
  expect @run.shows("file is gone or changed") == (is_only_copy and not is_changed)
  @gets_past("Discard changes?", is_changed or is_only_copy, answer)
}

fn Day.may_overwrite(edit self, file: File, answer: Answer) -> Bool {
  is_due = @files.get(file) is some(found) and (@own_file != file or found != @last_saved)
  @gets_past("Overwrite?", is_due, answer)
}

// The model doesn't work out what an edit does, only what becomes of it.
fn Day.change(edit self, keys: Str) {
  @run.press(keys)
  @plan = @run.screen.app.plan
}

fn Day.act(edit self, action: Action) {
  match action {
    :change(change) => @change(change.keys)
    :undo => @change("u")
    :save(file, answer) => {
      @run.press("s{file.name}\r")
      if @may_overwrite(file, answer) {
        (@files[file], @last_saved, @own_file) = (@plan, @plan, file)
      }
    }
    :save_to_full_disk(file) => {
      // Writing what a file already holds takes no room.
      if @files.get(file) == @plan { return }
      room = replace(edit Fs.free_bytes, 0)
      @run.press("s{file.name}\r")
      if @may_overwrite(file, :yes) { expect @run.shows("Not saved") }
      Fs.free_bytes = room
    }
    :open(file, answer) => {
      found = @files.get(file) else return
      @run.press(if file is :a { "o\r" } else { "o{end}\r" })
      if @may_leave(answer) { (@plan, @last_saved, @own_file) = (found, found, file) }
    }
    :quit(answer) => {
      @run.press("q")
      @has_quit = @may_leave(answer)
    }
    :interrupt(answer) => {
      @run.press(ctrl_c)
      @has_quit = @may_leave(answer)
    }
    :someone_saves(file, altitude) => {
      @files[file] = Plan { ..first_plan, altitude_meters: plan.Amount.units(Int(altitude)) }
      Fs.files[file.path()] = json.pretty(json.encode(@files[file])).into_bytes()
    }
    :someone_removes(file) => {
      _ = @files.swap_remove(file)
      _ = Fs.files.swap_remove(file.path())
    }
  }
}

fn expect_agreement(actions: [Action]) {
  var day = Day {}
  for action in actions {
    day.act(action)
    expect day.run.session.has_quit() == day.has_quit
    if day.has_quit { break }

    day.run.press(Answer.escape.keys)
    expect day.run.screen.app.plan == day.plan
    expect day.run.text().starts_with("*") == (day.plan != day.last_saved)
    expect io.list_names(".").size == day.files.size
    for file, plan in day.files { expect Shelf.new(".").open(file.name) == plan }
  }
}

type Actions = List<Action> where it.size <= 30

test "a question comes just when work would be lost, and only y goes on" (actions: Actions) {
  expect_agreement(actions)
}

test "a change to any part of a plan is asked about, until it's undone" {
  var day = Day {}
  day.act(:save(:a, :yes))
  day.act(:change(each(Edit.all)))
  expect day.plan != first_plan and day.run.text().starts_with("*a ")

  day.run.press(each("q", ctrl_c, "o\r"))
  expect day.run.shows("Discard changes?") and not day.run.session.has_quit()
  day.run.press("nuq")
  expect day.run.session.has_quit()
}

test "undoing an edit that was saved is a change too" {
  expect_agreement([:change(:add_step), :save(:a, :yes), :undo, :quit(:no), :open(:a, :no)])
}

test "a save asks about any change that someone else made to the file, however small" {
  var day = Day {}
  day.act(:save(:a, :yes))
  other = after("o\r{each(Edit.all).keys}s\r", first_plan)
  day.run.press("cs\r")
  expect day.run.shows("a was changed by something else.")
  expect Shelf.new(".").open("a") == other.screen.app.plan
}

test "another chain is overwritten only after y" {
  _ = app_after("msroof\r")
  expect app_after("hsroof\r{each(escape, "n", "\r")}").has_unsaved_changes()
  expect saved_steps("roof") == [:mix(100)]
  expect not app_after("hsroof\ry").has_unsaved_changes()
  expect saved_steps("roof") == [:heat(37)]
}

test "n asks for another name, and leaves the other chain alone" {
  var run = after("msa\rhsb\rsa\rn")
  expect run.shows("Save the chain as")
  run.press("c\r")
  expect run.text().starts_with("c ")
  expect saved_steps("c") == [:mix(100), :heat(31)] and saved_steps("a") == [:mix(100)]
}

test "a file that was changed meanwhile is overwritten only after y" {
  var run = after("msroof\r")
  _ = app_after("hsroof\ry")
  run.press("cs\r")
  expect run.shows("roof was changed by something else.")
  expect saved_steps("roof") == [:heat(37)]
}

test "opening a chain discards changes only after y, and undo doesn't cross it" {
  _ = app_after("msa\rcsb\r")
  expect steps_after("ho\r{each(escape, "n", "s")}") == [:heat(37)]
  expect steps_after("ho{down}\ryu") == saved_steps("b")
}

test "quitting asks if the chain's file is gone, and the chain can be saved from there" {
  var run = after("msa\r")
  io.remove("a.air.json")
  run.press("q")
  expect not run.session.has_quit() and run.shows("file is gone or changed")
  run.press(Answer.escape.keys)
  expect run.screen.dialog is :closed
  run.press(ctrl_c)
  expect not run.session.has_quit() and run.shows("file is gone or changed")
  run.press("s\rq")
  expect saved_steps("a") == [:mix(100)] and run.session.has_quit()
}

test "opening asks if the chain's file was overwritten, but a blank line in it is no change" {
  var run = after("sb\rmsa\r")
  _ = after("hsa\ry")
  run.press("o{end}\r")
  expect run.screen.app.name == "a" and run.shows("file is gone or changed")
  run.press("y")
  expect run.screen.app.name == "b" and saved_steps("a") == [:heat(37)]
  Fs.files["b.air.json"].push('\n')
  run.press("q")
  expect run.session.has_quit()
}

// What can become of a chain's file, and whether it then still holds the chain.
table Fate     | holds_chain: Bool {
  untouched    | true
  reformatted  | true
  removed      | false
  emptied      | false
  cut_short    | false
  edited       | false
  now_a_folder | false
}

fn Fate.apply(self, path: Path) {
  text = io.read_text(path)
  match self {
    :untouched => {}
    :reformatted => io.save(path, text.words().list().join("").replace(".0", ""))
    :removed => io.remove(path)
    :emptied => io.save(path, "")
    :cut_short => io.save(path, text[..text.size / 2])
    :edited => io.save(path, text.replace("12.0", "12.1"))
    :now_a_folder => {
      io.remove(path)
      io.make_folders(path)
    }
  }
}

test "every way to leave a saved or opened chain asks just when its file no longer holds it" {
  Shelf.new(".").save("b", first_plan, :nothing)
  var run = Driver.new(first_plan)
  run.press(each("sa\r", "sa\ro\r"))
  fate = each(Fate.all)
  fate.apply("a.air.json")

  // Ctrl-C works from any dialog.
  run.press(
    each(
      "q",
      "o{end}\r",
      ctrl_c,
      "\r{ctrl_c}",
      "?{ctrl_c}",
      "s{ctrl_c}",
      "sb\r{ctrl_c}",
      "o{ctrl_c}",
    )
  )
  expect (run.session.has_quit() or run.screen.app.name == "b") == fate.holds_chain
  expect run.shows("file is gone or changed") == not fate.holds_chain
}
