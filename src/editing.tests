// The keys that add, nudge, move and delete steps. Those for a box are in box_keys.tests.
import system { FakeDisk }
import /test/keys { delete, down, home, left, right, up }
import ./driver { after, app_after, steps_after }
import ./plan { Plan }

with Fs, Disk, FileInfo, FileControl = FakeDisk.new()

test "a step is added after the selected row, near the air that reaches it" {
  expect steps_after("mcch") == [:mix(100), :cool(21), :cool(16), :heat(21)]
  expect steps_after("mc{up}h") == [:mix(100), :heat(31), :cool(21)]
  expect steps_after("m{up}{up}c") == [:cool(27), :mix(100)]
}

test "a new mix takes the return air that's left" {
  expect steps_after("m{left.repeat(4)}mm") == [:mix(80), :mix(20), :mix(0)]
}

test "nudges are coarse or fine, and stop at the end of the range" {
  expect steps_after("h{right}.c{left},,m{left},") == [:heat(37.6), :cool(32.3), :mix(94)]
  expect steps_after("m{right}h{right.repeat(99)}hc{left.repeat(250)}c")
    == [:mix(100), :heat(60), :heat(60), :cool(-50), :cool(-50)]

  plan = app_after("{right}{down},").plan
  expect plan.outdoor.celsius == 32.5 and plan.return_air.celsius == 23.9
}

test "a step moves with its selection, and stops at either end" {
  expect steps_after("mch[") == [:mix(100), :heat(26), :cool(21)]
  expect steps_after("mch[[[") == [:heat(26), :mix(100), :cool(21)]
  expect steps_after("mch[[]]]") == steps_after("mch")
  expect steps_after("mc{up}{up}]") == steps_after("mc")
}

test "steps can be deleted, but not the inlets" {
  expect steps_after("mch{up}x") == [:mix(100), :heat(26)]
  expect app_after("mcxxxx").plan == Plan.new()
}

test "Delete removes a step as x does, and undo brings it back selected" {
  var run = after("mch{up}{delete}")
  expect run.screen.app.plan.steps == [:mix(100), :heat(26)]
  run.press("u")
  expect run.screen.app.plan.steps == [:mix(100), :cool(21), :heat(26)]
  expect run.row().starts_with("2 Cool to 21.0 ")
  expect app_after("mch{home}{delete}") == app_after("mch{home}")
}
