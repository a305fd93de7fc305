// These tests run the real main on a fake terminal. Time is simulated, so waiting takes no time.
import file_details
import sockets { FakeSignals }
import system { FakeDisk, FakeEnv, FakeLog, FakeStdin, FakeStdout }
import unix { FakeTerminal }
import /test/keys { ctrl_c }
import ./plan { Inlet }

with Env = FakeEnv.new(),
  Fs, Disk, FileInfo, FileControl = FakeDisk.new(),
  Log = FakeLog.new(),
  Signals = FakeSignals.new(),
  Stdin = FakeStdin { input: [], stays_open: true },
  Stdout, Console = FakeStdout.new(),
  Terminal = FakeTerminal.new()

test "q quits, and the terminal is put back" {
  // If the q were lost, the program would rightly keep running.
  run_as_written()
  Stdin.after(2s, "q")
  expect main() == 0 and Terminal.mode is :normal
  expect Stdout.out.contains("Outdoor air")
}

test "Ctrl-C isn't a success" {
  run_as_written()
  Stdin.after(1s, ctrl_c)
  expect main() == 130
}

test "the terminal is put back after SIGTERM" {
  run_as_written()  // If the signal were lost, the program would rightly keep running.
  Signals.after(1s, :term)
  _ = main()
  expect Terminal.mode is :normal and Signals.exit_signal == :term
}

test "it says so if there's no terminal" {
  Terminal.attached = false
  expect main() == 1 and Log.lines.any(line => line.contains("can't use the terminal"))
}

test "q and Ctrl-C ask before they lose changes" {
  run_as_written()
  Stdin.after(1s, "mc{each("q", ctrl_c)}")
  Stdin.after(2s, "sroof\r")
  Stdin.after(3s, "q")
  expect main() == 0 and Fs.files.has("roof.air.json")
}

test "y or a second Ctrl-C discards the changes" {
  run_as_written()
  (keys, exit_code) = each(("mqy", u8(0)), ("m\r{ctrl_c}{ctrl_c}", u8(130)))
  Stdin.after(1s, keys)
  expect main() == exit_code and Fs.files.is_empty()
}

test "a chain that's named on the command line is opened from its folder" {
  run_as_written()
  io.make_folders("jobs")
  Shelf.new("jobs").save("roof", Plan { ..Plan.new(), steps: [:cool(12.3)] }, :nothing)
  Env.arguments = [each("roof", "roof.air.json"), "--folder", "jobs"]
  Stdin.after(1s, "q")
  expect main() == 0 and Stdout.out.contains("Cool to 12.3")
}

test "that chain is opened whole, so saving it again changes nothing" {
  run_as_written()
  saved = Plan {
    altitude_meters: 1234.5,
    outdoor: Inlet { celsius: -10.1, humidity: :relative(90.2), liters_a_second: 1000.3 },
    return_air: Inlet { celsius: 28.4, humidity: :relative(70.5), liters_a_second: 900.6 },
    steps: [:mix(99.7), :cool(2.8), :heat(21.9)],
  }

  Shelf.new(".").save("roof", saved, :nothing)
  Env.arguments = ["roof"]
  Stdin.after(1s, "scopy\rq")
  expect main() == 0 and Shelf.new(".").open("copy") == saved
}

test "it says so if that chain can't be opened" {
  run_as_written()
  Env.arguments = ["roof"]
  expect main() == 1 and Log.lines.any(line => line.contains("can't open roof"))
  Env.arguments = ["jobs/roof"]
  expect main() == 2
}

test "a folder that isn't there is refused before any work is done" {
  run_as_written()
  Env.arguments = ["--folder", "jbos"]
  Stdin.after(1s, "q")
  expect main() == 1 and Log.lines.any(line => line.contains("jbos"))
}

// Every kind of thing that a path can name, and whether it leads to a folder.
table Place       | path: Str    | is_folder: Bool {
  folder          | "jobs"       | true
  with_slash      | "jobs/"      | true
  link_to_folder  | "to-jobs"    | true
  nothing         | "gone"       | false
  below_nothing   | "gone/jobs"  | false
  link_to_nothing | "to-gone"    | false
  file            | "notes"      | false
  below_file      | "notes/jobs" | false
  link_to_file    | "to-notes"   | false
}

test "whatever --folder names, the screen opens just when a chain can be saved there" {
  run_as_written()
  io.make_folders("jobs")
  io.save("notes", "")
  file_details.make_symlink("jobs", "to-jobs")
  file_details.make_symlink("gone", "to-gone")
  file_details.make_symlink("notes", "to-notes")

  place = each(Place.all)
  Env.arguments = ["--folder", place.path]
  Stdin.after(1s, "msroof\r{ctrl_c}{ctrl_c}")
  _ = main()
  expect Stdout.out.contains("Outdoor air") == Fs.files.has("jobs/roof.air.json")
  expect Stdout.out.contains("Outdoor air") == place.is_folder
}
