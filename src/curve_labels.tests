// The labels of the chart's curves, as they're read off the whole screen.
import system { FakeDisk }
import extra/term_ui as ui
import extra/tui { Frame }
import ./app { App }
import ./plan { Plan }
import ./shelf { Shelf }
import ./view { Screen }

with Fs, Disk, FileInfo, FileControl = FakeDisk.new()

fn frame_after(plan: Plan, keys: Str, size: (Int, Int) = (80, 24)) -> Frame {
  var screen = Screen { app: App.new(plan) }, session = ui.Session.new(size)
  session.send_keys(keys)
  session.render((edit provider) => with ui.View = edit provider {
    view.show(edit screen, Shelf.new("."))
  })
}

const summer = Plan { ..Plan.new(), steps: [:mix(100), :cool(12), :heat(17)] }

test "a marker on a curve's label stays where it is, and the label moves" {
  (outdoor, markers) = each(
    ("25\r45", [(56, 1), (57, 1), (28, 2), (40, 2), (59, 2)]),
    ("35\r25", [(42, 1), (21, 2), (30, 2), (47, 2), (61, 2)]),
    ("29\r75", [(58, 1), (51, 5), (48, 6), (24, 7), (34, 7)]),
  )

  shown = frame_after(summer, "\r{outdoor}\r\r").text()
  expect ["25%", "50%", "75%"].all(label => shown.contains(label))
  lines = shown.lines()
  expect lines[1..13].sum(line => line.count("%")) == 3
  for (column, row) in markers { expect lines[row].char_list()[column] == '●' }
}

test "a dialog's edge doesn't turn 25% into 5%" {
  shown = frame_after(Plan.new(), "\r", (78, 24)).text()
  expect shown.count("5%") == shown.count("25%") + shown.count("75%")
}
