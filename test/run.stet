// Types into the built program, PROGRAM, on a terminal of its own, and checks what it draws.
import exec
import net
import settings
import tasks
import extra/tui
import /src/plan { Inlet, MixingBox, Plan, Step }
import /src/shelf { Shelf }
import ./keys { end, home }

// Plays the program's output on `screen`, which is a terminal emulator, until that shows `text`.
fn wait_for(terminal: net.Conn, edit screen: tui.Pane, text: Str) {
  while not screen.frame(0).text().contains(text) {
    output = tasks.limit_waits(30s, () => terminal.next()) catch _ { none }
    _ = screen.push(output else panic("it didn't show {text}, but {screen.frame(0).text()}"))
  }
}

// Runs the program once. Each turn is some keys, and a text that the screen has to show after them.
fn run_session(turns: [(Str, Str)]) {
  program = settings.program("PROGRAM") else panic("PROGRAM isn't set")
  options = exec.Start {
    input: :terminal,
    output: :terminal,
    rows: 24,
    columns: 80,
    input_permit: exec.any_input(),
  }

  :started(child) = exec.start(program, options) else panic("it didn't start")
  terminal = Exec.stream(child, :input) else panic("it has no terminal")
  var screen = tui.Pane.new(80, 24, 0)
  wait_for(terminal, edit screen, "saturation")
  for (keys, expected) in turns {
    terminal.add(keys.bytes)
    wait_for(terminal, edit screen, expected)
  }

  terminal.add("q".bytes)

  // Read to the end, since it can't end while the terminal's buffer is full.
  while tasks.limit_waits(30s, () => terminal.next()) is not none {}
  if not exec.wait_for_end(child) is :exited(0) { panic("it didn't end cleanly") }
}

// There's no limit on the steps, so this has far more than any air handler, at the ranges' ends.
fn long_chain() -> Plan {
  inlet = Inlet { celsius: 60, humidity: :relative(100), liters_a_second: 200_000 }
  cycle: List<Step> = [:mix(0.1), :cool(-50), :heat(60)]
  steps = List.filled_by(3000, index => cycle[index % cycle.size])
  Plan { altitude_meters: 5000, outdoor: inlet, return_air: inlet, steps }
}

// The most work that a box can have: every share makes fog and is tried for the target, and then
// for return air, of which there's none.
fn hardest_box() -> Plan {
  outdoor = Inlet { celsius: 60, humidity: :relative(100), liters_a_second: 0.1 }
  box = MixingBox { liters_a_second: 100_000, outdoor_percent: 1, target_celsius: 60 }
  cycle: List<Step> = [:heat(60), :cool(-50)]
  steps = List.filled_by(3000, index => cycle[index % cycle.size]) + [:box(box)]
  Plan {
    altitude_meters: 5000,
    outdoor,
    return_air: Inlet { ..outdoor, liters_a_second: 0 },
    steps,
  }
}

fn main() {
  // The README's session, and then the same chain in a second run.
  run_session([("mc\r12\r", "Wet coil"), ("h", "11.85 heating"), ("ssummer\r", "summer    ")])
  run_session([("o", "summer"), ("\r", "19.33 condensed")])

  Shelf.new(".").save("long", long_chain(), :nothing)
  run_session([("o\r", "3000 Heat"), ("x", "Wet coil"), ("u", "3000 Heat")])

  // The highest dew point, on the longest chain, is saved and is there in the next run.
  run_session([("o\r", "3000 Heat"), ("{home}\r\r60d\r\rs\r", "OA Outdoor air")])
  run_session([("o\r", "3000 Heat"), ("{home},\r", " 60d  "), ("\r\r\r{end}", "3000 Heat")])

  Shelf.new(".").save("hardest", hardest_box(), :nothing)
  run_session([("o\r", "3001 Box 100%"), (",", "target of 59.9"), ("u", "target of 60.0")])
}
