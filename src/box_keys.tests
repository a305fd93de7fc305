// Adding and setting a mixing box from the screen. What it does to the air is in box.tests.
import system { FakeDisk }
import /test/keys { left, right, up }
import ./driver { after, app_after, steps_after }
import ./plan { Inlet, MixingBox, Plan }

with Fs, Disk, FileInfo, FileControl = FakeDisk.new()

const new_box = MixingBox { liters_a_second: 2000, outdoor_percent: 25 }

fn box_after(keys: Str) -> MixingBox {
  :box(box) = steps_after(keys)[0] else panic("the first step isn't a box")
  box
}

test "b adds a box, which is moved, deleted and undone like any step" {
  expect steps_after("b") == [:box(new_box)]
  expect steps_after("hb[") == [:box(new_box), :heat(37)]
  expect steps_after("m{up}b") == [:box(new_box), :mix(100)]
  expect steps_after("bxu") == steps_after("b") and steps_after("bu").is_empty()
}

test "the typed outdoor airflow applies again once the box is deleted" {
  expect after("b{up}{up}").row().ends_with(" 514")
  expect after("bx{up}").row().ends_with(" 500")
  expect app_after("b{up}{up}\r\r\r\r").plan.outdoor.liters_a_second == 500
}

test "a new mix takes the return air that the box leaves, and isn't short" {
  keys = "b\r\r50\r\rm"
  expect steps_after(keys)[1] == :mix(34.5)
  expect after(keys).row().ends_with("0.00 0.00")
  expect steps_after("{keys}{left}mm")[1..] == [:mix(29.5), :mix(5), :mix(0)]
}

test "nudges move a box's share, and stop at the end of its range" {
  expect box_after("b{right}") == MixingBox { ..new_box, outdoor_percent: 30 }
  expect box_after("b{left},,.").outdoor_percent == 19
  expect box_after("b{left.repeat(9)}").outdoor_percent == 1
  expect box_after("b{right.repeat(19)}").outdoor_percent == 100
}

test "Enter types a box's values, and refuses those out of range" {
  expect box_after("b\r1234.5\r33.3\r\r")
    == MixingBox { liters_a_second: 1234.5, outdoor_percent: 33.3 }
  (keys, range) = each(("9.9\r", "from 10 to 100000 L/s"), ("\r0\r", "from 1 to 100 %"))
  run = after("b\r{keys}")
  expect run.screen.app.plan.steps == [:box(new_box)] and run.shows(range)
}

test "a box keeps its target and its least share until off is typed" {
  cold = Plan {
    ..Plan.new(),
    outdoor: Inlet { celsius: 5, humidity: :relative(80), liters_a_second: 500 },
    return_air: Inlet { celsius: 22, humidity: :relative(30), liters_a_second: 2000 },
  }

  run = after("b\r\r20\r13\r\r\r\r\rsroof\r", cold)
  expect run.row().starts_with("1 Box 53% OA 13.0")
  box = MixingBox { liters_a_second: 2000, outdoor_percent: 20, target_celsius: 13 }
  expect run.screen.app.plan.steps == [:box(box)] and steps_after("o\r") == [:box(box)]
  expect after("o\r\r\r\roff\r", cold).row().starts_with("1 Box 20% OA")
}

test "the form shows that a target is off, and says that it can be" {
  shown = after("b\r").text()
  expect shown.contains("-50 to 60 °C, off") and shown.count("off") == 2
  expect after("b\r\r\rnone\r").shows("or off.")
}

test "nudges move a box's target if it has one" {
  expect box_after("b\r\r\r13\r{right}{right},") == MixingBox { ..new_box, target_celsius: 13.9 }
  expect box_after("b\r\r\r-49.8\r{left}") == MixingBox { ..new_box, target_celsius: -50 }
}

test "a key that would add a second box, or put a mix before it, changes nothing and says why" {
  (before, key, reason) = each(
    ("bm", "b", "one box at most"),
    ("bm{up}{up}", "b", "one box at most"),
    ("bm", "[", "can't come before the box"),
    ("bm{up}", "]", "can't come before the box"),
    ("bm{up}{up}", "m", "can't come before the box"),
    ("bm{up}{up}{up}", "m", "can't come before the box"),
    ("hb{up}", "m", "can't come before the box"),
    ("mh", "b", "can't come before the box"),
  )

  zoom = each("", "z")
  run = after("{zoom}{before}{key}")
  expect run.screen.app == app_after(before) and run.shows(reason)
}

test "a refusal is shown until the next key, which isn't lost" {
  key = each(up, "h", "z", "u")
  expect after("bb{key}").text() == after("b{key}").text()
  expect after("bbb").shows("one box at most")
}
