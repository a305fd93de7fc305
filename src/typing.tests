// Typing values into the forms on the screen. What each field accepts is in form.tests.
import system { FakeDisk }
import /test/keys { backspace, down, escape }
import ./driver { after, app_after, steps_after }
import ./plan { Inlet, Plan }

with Fs, Disk, FileInfo, FileControl = FakeDisk.new()

test "Enter types an inlet's conditions and airflow" {
  plan = app_after("\r-10\r80\r750.5\r{down}\r\r35\r\r").plan
  expect plan.outdoor == Inlet { celsius: -10, humidity: :relative(80), liters_a_second: 750.5 }
  expect plan.return_air == Inlet { ..Plan.new().return_air, humidity: :relative(35) }
}

test "Enter types a step's setting, and a types the altitude" {
  expect steps_after("m\r40\rc\r12\rh\r18.5\r") == [:mix(40), :cool(12), :heat(18.5)]
  expect app_after("a1600\r").plan.altitude_meters == 1600
  expect steps_after("c\r12\ru") == steps_after("c")
}

test "a value that's refused stays in the form, to be corrected" {
  run = after("\r5\r101\r")
  expect run.screen.app.plan == Plan.new() and run.shows("Type a number from 0 to 100 %")
  expect app_after("\r5\r101\r{backspace}\r\r").plan.outdoor.humidity == :relative(10)

  // Tab goes past a value without checking it, so the last Enter comes back to it.
  expect app_after("\r99\t\t\r{backspace}\r\r\r").plan.outdoor.celsius == 9
}

test "Esc drops what was typed, and letters in a form aren't commands" {
  run = after("\r5\rhcm{escape}")
  expect run.screen.app.plan == Plan.new() and run.screen.dialog is :closed
}

test "an inlet's form says how to type both kinds of humidity, and no other form does" {
  shown = after("{each("", down)}\r").text()
  expect shown.contains("Type a relative humidity as a plain number, or a dew")
  expect shown.contains("point in °C with a d after it, from -50d to 60d.")
  expect not after(each("a", "c\r", "b\r")).shows("-50d")
}

test "an inlet's form says that humidity below 0 °C is over ice, even beside a refusal" {
  shown = after("{each("", down)}\r{each("", "\r101\r")}").text()
  expect shown.contains("Below 0 °C, both kinds of humidity are over ice,")
  expect shown.contains("while sensors and weather reports usually give them")
  expect shown.contains("over water.") and shown.contains("Esc cancels.")
  expect after("\r-20\r80\r\r").row().starts_with("OA Outdoor air -20.0 80 0.51 ")
}
