// An inlet whose humidity is a dew point: typing it, holding it and refusing it.
import system { FakeDisk }
import /test/keys { down, left, right, up }
import ./driver { after, app_after }
import ./plan { Inlet, Plan }

with Fs, Disk, FileInfo, FileControl = FakeDisk.new()

// A new chain, but for a dew point of 18 °C at both inlets.
const muggy = Plan {
  ..Plan.new(),
  outdoor: Inlet { ..Plan.new().outdoor, humidity: :dew_point(18) },
  return_air: Inlet { ..Plan.new().return_air, humidity: :dew_point(18) },
}

const type_18d = "\r\r18d\r\r"

// What the selected inlet's form shows as its humidity.
fn humidity_after(keys: Str) -> Text {
  shown = after("{keys}\r").text()
  (shown.cut_text("Humidity").1 else "").words().first() else ""
}

test "a dew point is typed with a d, and is held when the temperature is typed" {
  expect after(type_18d).row() == "OA Outdoor air 32.0 43 12.93 18.0 65.3 500"
  expect humidity_after(type_18d) == "18d"
  expect after("{type_18d}\r27\r\r\r").row() == "OA Outdoor air 27.0 58 12.93 18.0 60.2 500"
}

test "with a dew point, warmer outdoor air hardly changes what a coil condenses" {
  cooled = "{type_18d}bc\r12\r"
  expect after(cooled).row().ends_with(" -41.82 12.35 wet")
  warmed = "{cooled}{up.repeat(3)}{right.repeat(6)}"
  expect after(warmed).row().starts_with("OA Outdoor air 35.0 37 12.93 18.0 ")
  expect after("{warmed}{down.repeat(3)}").row().ends_with(" -43.51 12.32 wet")
}

test "both inlets take a dew point, which is over ice below 0 °C" {
  typed = "\r-2\r-7.5d\r500\r{down}\r22\r6D\r1500\r"
  expect after("{typed}{up}").row().contains(" 1.99 -7.5 ")
  expect after(typed).row().starts_with("RA Return air 22.0 35 5.79 6.0 ")
  expect humidity_after("{typed}{up}") == "-7.5d" and humidity_after(typed) == "6d"
  mixed = after("{typed}m").row()
  expect mixed.starts_with("1 Mix 100% RA 15.6 ") and mixed.contains(" 4.78 ")
}

test "a dew point is held when the altitude changes" {
  expect after("{type_18d}a1500\r").row().starts_with("OA Outdoor air 32.0 43 15.56 18.0 ")
}

test "an inlet keeps the kind of humidity that was typed last, and undo brings the other back" {
  relative = "{type_18d}\r35\r40\r\r"
  expect after(relative).row().starts_with("OA Outdoor air 35.0 40 14.13 ")
  expect after("{relative}{right}").row().starts_with("OA Outdoor air 35.5 40 14.54 ")
  expect after("{relative}{right}uu").row().starts_with("OA Outdoor air 32.0 ")
  expect humidity_after("{relative}{right}uu") == "18d"
  expect humidity_after("{type_18d}\r\r18\r\r") == "18"
}

test "a dew point is saved and reopened" {
  _ = app_after("{type_18d}sroof\r")
  expect humidity_after("o\r{up}") == "18d" and humidity_after("o\r") == "50"
  expect after("o\r{up}{right.repeat(6)}").row().starts_with("OA Outdoor air 35.0 37 12.93 ")
}

test "a bad dew point is refused, and so is a d in another field" {
  (before, keys, problem) = each(
    (
      "",
      "\r{each("d", "18dd", "d18", "18.25d", "-50.1d", "60.1d", "18 d")}",
      "0 to 100 %, or a dew",
    ),
    ("", "18d", "-50 to 60 °C"),
    ("c", "18d", "-50 to 60 °C"),
  )

  run = after("{before}\r{keys}\r\r\r")
  expect run.screen.app == app_after(before) and run.shows("Type a number from {problem}")
}

test "a dew point above the temperature is refused, but both can be changed at once" {
  run = after("\r\r32.1d\r\r")
  expect run.screen.app.plan == Plan.new() and run.shows("can't be above the temperature")
  expect after("\r40\r40d\r\r").row().starts_with("OA Outdoor air 40.0 100 ")
  expect after("{type_18d}\r10\r5d\r\r").row().starts_with("OA Outdoor air 10.0 71 5.40 5.0 ")
}

test "a nudge stops at an inlet's dew point" {
  (row, label, liters) = each(("", "OA Outdoor air", 500), (down, "RA Return air", 1500))
  run = after("{row},{each(left, ",").repeat(150)}", muggy)
  expect run.row() == "{label} 18.0 100 12.93 18.0 50.9 {liters}"
}

test "the form refuses a temperature below the dew point that it keeps" {
  row = each("", down)
  run = after("{row}\r17.9{each("\r\r", "\r\r\r", "\t\t\r")}", muggy)
  expect run.screen.app.plan == muggy and run.shows("can't be above the temperature")
  expect after("{row}\r18\r\r\r", muggy).row().contains(" 18.0 100 12.93 18.0 ")
  expect after("{row}\r10\r50\r\r", muggy).row().contains(" 10.0 50 ")
}
