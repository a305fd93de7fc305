import system { FakeDisk }
import /test/keys { backspace, down, end, escape, home, left, right, up }
import ./driver { Driver, after, app_after, steps_after }
import ./plan { Inlet, MixingBox, Plan, Step }

with Fs, Disk, FileInfo, FileControl = FakeDisk.new()

test "the whole table and both balances fit in 80 columns" {
  run = after(down.repeat(3), Plan { ..Plan.new(), steps: [:mix(100), :cool(12)] })
  expect run.row() == "2 Cool to 12.0 12.0 100 8.73 12.0 34.1 1900 -46.52 19.33 wet"
  expect run.shows("46.52 cooling + 0.27 drain")
  expect run.shows("19.33 condensed")
}

test "the sentence under the table is about the selected step" {
  plan = Plan { ..Plan.new(), steps: [:mix(100), :cool(18), :cool(12)] }
  openings = ["No fog", "Dry coil", "Wet coil"]
  index = each(0..3)
  shown = after(down.repeat(index + 2), plan).text()
  expect openings.filter(opening => shown.contains(opening)) == [openings[index]]
}

test "a long table scrolls to the selected step" {
  long = Plan { ..Plan.new(), steps: List.filled(30, Step.heat(40)) }
  expect after(down.repeat(99), long).row().starts_with("30 Heat to 40.0")
}

test "step 121 shows its number and its setting whole" {
  steps = List.filled(120, Step.heat(20)) + [:cool(-10.5)]
  Shelf.new(".").save("long", Plan { ..Plan.new(), steps }, :nothing)
  row = after("o\r").row()
  expect row.starts_with("121 Cool -10.5 -10.5 ") and row.ends_with(" 420 -46.11 30.35 frost")
}

test "every kind of step shows its number and its widest setting whole, up to step 9,999" {
  (step, setting) = each(
    (Step.heat(-49.9), "-49.9"),
    (Step.cool(-49.9), "-49.9"),
    (Step.mix(99.9), "99.9%"),
    (Step.box(MixingBox { liters_a_second: 2000, outdoor_percent: 99.9 }), "99.9%"),
  )

  number = each(99, 100, 999, 1000, 9999)
  steps = List.filled(number - 1, Step.heat(20)) + [step]
  row = after(end, Plan { ..Plan.new(), steps }).row()
  expect row.starts_with("{number} ") and row.contains(" {setting} ") and not row.contains("…")
}

test "a step is added after the selected row, near the air that reaches it" {
  expect steps_after("mcch") == [:mix(100), :cool(21), :cool(16), :heat(21)]
  expect steps_after("mc{up}h") == [:mix(100), :heat(31), :cool(21)]
  expect steps_after("m{up}{up}c") == [:cool(27), :mix(100)]
}

test "a new mix takes the return air that's left" {
  expect steps_after("m{left.repeat(4)}mm") == [:mix(80), :mix(20), :mix(0)]
}

test "nudges are coarse or fine, and stop at the end of the range" {
  expect steps_after("h{right}.c{left},,m{left},") == [:heat(37.6), :cool(32.3), :mix(94)]
  expect steps_after("m{right}h{right.repeat(99)}hc{left.repeat(250)}c")
    == [:mix(100), :heat(60), :heat(60), :cool(-50), :cool(-50)]

  plan = app_after("{right}{down},").plan
  expect plan.outdoor.celsius == 32.5 and plan.return_air.celsius == 23.9
}

test "a step moves with its selection, and stops at either end" {
  expect steps_after("mch[") == [:mix(100), :heat(26), :cool(21)]
  expect steps_after("mch[[[") == [:heat(26), :mix(100), :cool(21)]
  expect steps_after("mch[[]]]") == steps_after("mch")
  expect steps_after("mc{up}{up}]") == steps_after("mc")
}

test "steps can be deleted, but not the inlets" {
  expect steps_after("mch{up}x") == [:mix(100), :heat(26)]
  expect app_after("mcxxxx").plan == Plan.new()
}

test "z gives the chart more room, and keeps the selected row" {
  run = after("mcz")
  expect run.text().count("├") + run.text().count("│") >= 17
  expect run.shows("Cool to 21.0") and not run.shows("Outdoor air")
}

test "Enter types an inlet's conditions and airflow" {
  plan = app_after("\r-10\r80\r750.5\r{down}\r\r35\r\r").plan
  expect plan.outdoor == Inlet { celsius: -10, humidity: :relative(80), liters_a_second: 750.5 }
  expect plan.return_air == Inlet { ..Plan.new().return_air, humidity: :relative(35) }
}

test "Enter types a step's setting, and a types the altitude" {
  expect steps_after("m\r40\rc\r12\rh\r18.5\r") == [:mix(40), :cool(12), :heat(18.5)]
  expect app_after("a1600\r").plan.altitude_meters == 1600
  expect steps_after("c\r12\ru") == steps_after("c")
}

test "a value that's refused stays in the form, to be corrected" {
  run = after("\r5\r101\r")
  expect run.screen.app.plan == Plan.new() and run.shows("Type a number from 0 to 100 %")
  expect app_after("\r5\r101\r{backspace}\r\r").plan.outdoor.humidity == :relative(10)

  // Tab goes past a value without checking it, so the last Enter comes back to it.
  expect app_after("\r99\t\t\r{backspace}\r\r\r").plan.outdoor.celsius == 9
}

test "Esc drops what was typed, and letters in a form aren't commands" {
  run = after("\r5\rhcm{escape}")
  expect run.screen.app.plan == Plan.new() and run.screen.dialog is :closed
}

// A new chain, but for a dew point of 18 °C at both inlets.
const muggy = Plan {
  ..Plan.new(),
  outdoor: Inlet { ..Plan.new().outdoor, humidity: :dew_point(18) },
  return_air: Inlet { ..Plan.new().return_air, humidity: :dew_point(18) },
}

const type_18d = "\r\r18d\r\r"

// What the selected inlet's form shows as its humidity.
fn humidity_after(keys: Str) -> Text {
  shown = after("{keys}\r").text()
  (shown.cut_text("Humidity").1 else "").words().first() else ""
}

test "a dew point is typed with a d, and is held when the temperature is typed" {
  expect after(type_18d).row() == "OA Outdoor air 32.0 43 12.93 18.0 65.3 500"
  expect humidity_after(type_18d) == "18d"
  expect after("{type_18d}\r27\r\r\r").row() == "OA Outdoor air 27.0 58 12.93 18.0 60.2 500"
}

test "with a dew point, warmer outdoor air hardly changes what a coil condenses" {
  cooled = "{type_18d}bc\r12\r"
  expect after(cooled).row().ends_with(" -41.82 12.35 wet")
  warmed = "{cooled}{up.repeat(3)}{right.repeat(6)}"
  expect after(warmed).row().starts_with("OA Outdoor air 35.0 37 12.93 18.0 ")
  expect after("{warmed}{down.repeat(3)}").row().ends_with(" -43.51 12.32 wet")
}

test "both inlets take a dew point, which is over ice below 0 °C" {
  typed = "\r-2\r-7.5d\r500\r{down}\r22\r6D\r1500\r"
  expect after("{typed}{up}").row().contains(" 1.99 -7.5 ")
  expect after(typed).row().starts_with("RA Return air 22.0 35 5.79 6.0 ")
  expect humidity_after("{typed}{up}") == "-7.5d" and humidity_after(typed) == "6d"
  mixed = after("{typed}m").row()
  expect mixed.starts_with("1 Mix 100% RA 15.6 ") and mixed.contains(" 4.78 ")
}

test "a dew point is held when the altitude changes" {
  expect after("{type_18d}a1500\r").row().starts_with("OA Outdoor air 32.0 43 15.56 18.0 ")
}

test "an inlet keeps the kind of humidity that was typed last, and undo brings the other back" {
  relative = "{type_18d}\r35\r40\r\r"
  expect after(relative).row().starts_with("OA Outdoor air 35.0 40 14.13 ")
  expect after("{relative}{right}").row().starts_with("OA Outdoor air 35.5 40 14.54 ")
  expect after("{relative}{right}uu").row().starts_with("OA Outdoor air 32.0 ")
  expect humidity_after("{relative}{right}uu") == "18d"
  expect humidity_after("{type_18d}\r\r18\r\r") == "18"
}

test "a dew point is saved and reopened" {
  _ = app_after("{type_18d}sroof\r")
  expect humidity_after("o\r{up}") == "18d" and humidity_after("o\r") == "50"
  expect after("o\r{up}{right.repeat(6)}").row().starts_with("OA Outdoor air 35.0 37 12.93 ")
}

test "a bad dew point is refused, and so is a d in another field" {
  (before, keys, problem) = each(
    (
      "",
      "\r{each("d", "18dd", "d18", "18.25d", "-50.1d", "60.1d", "18 d")}",
      "0 to 100 %, or a dew",
    ),
    ("", "18d", "-50 to 60 °C"),
    ("c", "18d", "-50 to 60 °C"),
  )

  run = after("{before}\r{keys}\r\r\r")
  expect run.screen.app == app_after(before) and run.shows("Type a number from {problem}")
}

test "a dew point above the temperature is refused, but both can be changed at once" {
  run = after("\r\r32.1d\r\r")
  expect run.screen.app.plan == Plan.new() and run.shows("can't be above the temperature")
  expect after("\r40\r40d\r\r").row().starts_with("OA Outdoor air 40.0 100 ")
  expect after("{type_18d}\r10\r5d\r\r").row().starts_with("OA Outdoor air 10.0 71 5.40 5.0 ")
}

test "an inlet's form says how to type both kinds of humidity, and no other form does" {
  shown = after("{each("", down)}\r").text()
  expect shown.contains("Type a relative humidity as a plain number, or a dew")
  expect shown.contains("point in °C with a d after it, from -50d to 60d.")
  expect not after(each("a", "c\r", "b\r")).shows("-50d")
}

test "an inlet's form says that humidity below 0 °C is over ice, even beside a refusal" {
  shown = after("{each("", down)}\r{each("", "\r101\r")}").text()
  expect shown.contains("Below 0 °C, both kinds of humidity are over ice,")
  expect shown.contains("while sensors and weather reports usually give them")
  expect shown.contains("over water.") and shown.contains("Esc cancels.")
  expect after("\r-20\r80\r\r").row().starts_with("OA Outdoor air -20.0 80 0.51 ")
}

test "a frosting coil says that the heat of freezing is left out" {
  coil = "\r5\r100\r1000\rc\r"
  run = after("{coil}-10\r")
  expect run.row().ends_with(" -31.25 17.22 frost")
  expect run.text()
    .replace("\n", " ")
    .contains(
      "Wet coil: the air goes below its dew point of 5.00 °C, so water condenses. "
        + "The heat of freezing is left out."
    )
  expect not after("{coil}2\r").shows("freezing")
}

test "a nudge stops at an inlet's dew point" {
  (row, label, liters) = each(("", "OA Outdoor air", 500), (down, "RA Return air", 1500))
  run = after("{row},{each(left, ",").repeat(150)}", muggy)
  expect run.row() == "{label} 18.0 100 12.93 18.0 50.9 {liters}"
}

test "the form refuses a temperature below the dew point that it keeps" {
  row = each("", down)
  run = after("{row}\r17.9{each("\r\r", "\r\r\r", "\t\t\r")}", muggy)
  expect run.screen.app.plan == muggy and run.shows("can't be above the temperature")
  expect after("{row}\r18\r\r\r", muggy).row().contains(" 18.0 100 12.93 18.0 ")
  expect after("{row}\r10\r50\r\r", muggy).row().contains(" 10.0 50 ")
}

const new_box = MixingBox { liters_a_second: 2000, outdoor_percent: 25 }

fn box_after(keys: Str) -> MixingBox {
  :box(box) = steps_after(keys)[0] else panic("the first step isn't a box")
  box
}

test "b adds a box, which is moved, deleted and undone like any step" {
  expect steps_after("b") == [:box(new_box)]
  expect steps_after("hb[") == [:box(new_box), :heat(37)]
  expect steps_after("m{up}b") == [:box(new_box), :mix(100)]
  expect steps_after("bxu") == steps_after("b") and steps_after("bu").is_empty()
}

test "the typed outdoor airflow applies again once the box is deleted" {
  expect after("b{up}{up}").row().ends_with(" 514")
  expect after("bx{up}").row().ends_with(" 500")
  expect app_after("b{up}{up}\r\r\r\r").plan.outdoor.liters_a_second == 500
}

test "a new mix takes the return air that the box leaves, and isn't short" {
  keys = "b\r\r50\r\rm"
  expect steps_after(keys)[1] == :mix(34.5)
  expect after(keys).row().ends_with("0.00 0.00")
  expect steps_after("{keys}{left}mm")[1..] == [:mix(29.5), :mix(5), :mix(0)]
}

test "nudges move a box's share, and stop at the end of its range" {
  expect box_after("b{right}") == MixingBox { ..new_box, outdoor_percent: 30 }
  expect box_after("b{left},,.").outdoor_percent == 19
  expect box_after("b{left.repeat(9)}").outdoor_percent == 1
  expect box_after("b{right.repeat(19)}").outdoor_percent == 100
}

test "Enter types a box's values, and refuses those out of range" {
  expect box_after("b\r1234.5\r33.3\r\r")
    == MixingBox { liters_a_second: 1234.5, outdoor_percent: 33.3 }
  (keys, range) = each(("9.9\r", "from 10 to 100000 L/s"), ("\r0\r", "from 1 to 100 %"))
  run = after("b\r{keys}")
  expect run.screen.app.plan.steps == [:box(new_box)] and run.shows(range)
}

test "a box keeps its target and its least share until off is typed" {
  cold = Plan {
    ..Plan.new(),
    outdoor: Inlet { celsius: 5, humidity: :relative(80), liters_a_second: 500 },
    return_air: Inlet { celsius: 22, humidity: :relative(30), liters_a_second: 2000 },
  }

  run = after("b\r\r20\r13\r\r\r\r\rsroof\r", cold)
  expect run.row().starts_with("1 Box 53% OA 13.0")
  box = MixingBox { liters_a_second: 2000, outdoor_percent: 20, target_celsius: 13 }
  expect run.screen.app.plan.steps == [:box(box)] and steps_after("o\r") == [:box(box)]
  expect after("o\r\r\r\roff\r", cold).row().starts_with("1 Box 20% OA")
}

test "the form shows that a target is off, and says that it can be" {
  shown = after("b\r").text()
  expect shown.contains("-50 to 60 °C, off") and shown.count("off") == 2
  expect after("b\r\r\rnone\r").shows("or off.")
}

test "nudges move a box's target if it has one" {
  expect box_after("b\r\r\r13\r{right}{right},") == MixingBox { ..new_box, target_celsius: 13.9 }
  expect box_after("b\r\r\r-49.8\r{left}") == MixingBox { ..new_box, target_celsius: -50 }
}

test "a key that would add a second box, or put a mix before it, changes nothing and says why" {
  (before, key, reason) = each(
    ("bm", "b", "one box at most"),
    ("bm{up}{up}", "b", "one box at most"),
    ("bm", "[", "can't come before the box"),
    ("bm{up}", "]", "can't come before the box"),
    ("bm{up}{up}", "m", "can't come before the box"),
    ("bm{up}{up}{up}", "m", "can't come before the box"),
    ("hb{up}", "m", "can't come before the box"),
    ("mh", "b", "can't come before the box"),
  )

  zoom = each("", "z")
  run = after("{zoom}{before}{key}")
  expect run.screen.app == app_after(before) and run.shows(reason)
}

test "a refusal is shown until the next key, which isn't lost" {
  key = each(up, "h", "z", "u")
  expect after("bb{key}").text() == after("b{key}").text()
  expect after("bbb").shows("one box at most")
}

test "the key hints show b, and all fit in 80 columns" {
  expect after("")
    .shows("h heat  c cool  m mix  b box  ↑↓ select  ←→ nudge  , . fine  [ ] move  x delete")
}

test "the main assumptions are always shown, with the site's pressure" {
  expect after("z").shows("0 m, 101.3 kPa · ideal coil")
  expect after("a1600\r").shows("1600 m, 83.5 kPa")
}

test "? shows every word of the assumptions and their limits" {
  shown = after("?").text()
  for topic in assumptions.topics {
    for word in topic.text.words() { expect shown.contains(word) }
  }

  expect shown.contains("share is of dry air mass, not a blade position")
  expect shown.contains("Esc closes this.")
  expect after("?{each(escape, "?", "\r")}").screen.dialog is :closed
}

test "no keys or clicks break the screen, at any size" (choices: List<u8>, columns: u8, rows: u8) {
  var run = after("", size: (Int(columns) / 2, Int(rows) / 5))
  for choice in choices.first_items(40) {
    if run.session.has_quit() { break }
    events = run.session.active_events()
    run.session.send_event(events[choice % events.size])
    run.render()
  }
}

test "a narrow table still shows the energy and the water" {
  expect after("mc\r12\r", size: (60, 24)).row() == "2 Cool to 12.0 12.0 100 8.73 -46.52 19.33 wet"
}
