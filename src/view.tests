// The screen's layout: what it shows, and that it all fits.
import system { FakeDisk }
import /test/keys { down, end, escape }
import ./driver { after }
import ./plan { MixingBox, Plan, Step }

with Fs, Disk, FileInfo, FileControl = FakeDisk.new()

test "the whole table and both balances fit in 80 columns" {
  run = after(down.repeat(3), Plan { ..Plan.new(), steps: [:mix(100), :cool(12)] })
  expect run.row() == "2 Cool to 12.0 12.0 100 8.73 12.0 34.1 1900 -46.52 19.33 wet"
  expect run.shows("46.52 cooling + 0.27 drain")
  expect run.shows("19.33 condensed")
}

test "a narrow table still shows the energy and the water" {
  expect after("mc\r12\r", size: (60, 24)).row() == "2 Cool to 12.0 12.0 100 8.73 -46.52 19.33 wet"
}

test "a short screen gives up the chart, and keeps the rest" {
  run = after("", size: (80, 10))
  expect run.shows("No room for the chart")
  for words in [
    "OA Outdoor air", "RA Return air", "Energy kW", "0.00 condensed", "h heat", "q quit",
  ] {
    expect run.shows(words)
  }
}

test "the sentence under the table is about the selected step" {
  plan = Plan { ..Plan.new(), steps: [:mix(100), :cool(18), :cool(12)] }
  openings = ["No fog", "Dry coil", "Wet coil"]
  index = each(0..3)
  shown = after(down.repeat(index + 2), plan).text()
  expect openings.filter(opening => shown.contains(opening)) == [openings[index]]
}

test "a frosting coil says that the heat of freezing is left out" {
  coil = "\r5\r100\r1000\rc\r"
  run = after("{coil}-10\r")
  expect run.row().ends_with(" -31.25 17.22 frost")
  expect run.text()
    .replace("\n", " ")
    .contains(
      "Wet coil: the air goes below its dew point of 5.00 °C, so water condenses. "
        + "The heat of freezing is left out."
    )
  expect not after("{coil}2\r").shows("freezing")
}

test "a long table scrolls to the selected step" {
  long = Plan { ..Plan.new(), steps: List.filled(30, Step.heat(40)) }
  expect after(down.repeat(99), long).row().starts_with("30 Heat to 40.0")
}

test "step 121 shows its number and its setting whole" {
  steps = List.filled(120, Step.heat(20)) + [:cool(-10.5)]
  Shelf.new(".").save("long", Plan { ..Plan.new(), steps }, :nothing)
  row = after("o\r").row()
  expect row.starts_with("121 Cool -10.5 -10.5 ") and row.ends_with(" 420 -46.11 30.35 frost")
}

test "every kind of step shows its number and its widest setting whole, up to step 9,999" {
  (step, setting) = each(
    (Step.heat(-49.9), "-49.9"),
    (Step.cool(-49.9), "-49.9"),
    (Step.mix(99.9), "99.9%"),
    (Step.box(MixingBox { liters_a_second: 2000, outdoor_percent: 99.9 }), "99.9%"),
  )

  number = each(99, 100, 999, 1000, 9999)
  steps = List.filled(number - 1, Step.heat(20)) + [step]
  row = after(end, Plan { ..Plan.new(), steps }).row()
  expect row.starts_with("{number} ") and row.contains(" {setting} ") and not row.contains("…")
}

test "z gives the chart more room, and keeps the selected row" {
  run = after("mcz")
  expect run.text().count("├") + run.text().count("│") >= 17
  expect run.shows("Cool to 21.0") and not run.shows("Outdoor air")
}

test "the key hints show b, and all fit in 80 columns" {
  expect after("")
    .shows("h heat  c cool  m mix  b box  ↑↓ select  ←→ nudge  , . fine  [ ] move  x delete")
}

test "the main assumptions are always shown, with the site's pressure" {
  expect after("z").shows("0 m, 101.3 kPa · ideal coil")
  expect after("a1600\r").shows("1600 m, 83.5 kPa")
}

test "? shows every word of the assumptions and their limits" {
  shown = after("?").text()
  for topic in assumptions.topics {
    for word in topic.text.words() { expect shown.contains(word) }
  }

  expect shown.contains("share is of dry air mass, not a blade position")
  expect shown.contains("Esc closes this.")
  expect after("?{each(escape, "?", "\r")}").screen.dialog is :closed
}

test "no keys or clicks break the screen, at any size" (choices: List<u8>, columns: u8, rows: u8) {
  var run = after("", size: (Int(columns) / 2, Int(rows) / 5))
  for choice in choices.first_items(40) {
    if run.session.has_quit() { break }
    events = run.session.active_events()
    run.session.send_event(events[choice % events.size])
    run.render()
  }
}
