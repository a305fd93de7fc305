// The labels of the chart's curves, as they're read off the whole screen.
import system { FakeDisk }
import extra/tui { Frame, Run }
import ./driver { after }
import ./plan { Amount, Inlet, Plan }
import ./samples { reheat }

with Fs, Disk, FileInfo, FileControl = FakeDisk.new()

test "a marker on a curve's label stays where it is, and the label moves" {
  (outdoor, markers) = each(
    ("25\r45", [(56, 1), (57, 1), (28, 2), (40, 2), (59, 2)]),
    ("35\r25", [(42, 1), (21, 2), (30, 2), (47, 2), (61, 2)]),
    ("29\r75", [(58, 1), (51, 5), (48, 6), (24, 7), (34, 7)]),
  )

  shown = after("\r{outdoor}\r\r", reheat).text()
  expect ["25%", "50%", "75%"].all(label => shown.contains(label))
  lines = shown.lines()
  expect lines[1..13].sum(line => line.count("%")) == 3
  for (column, row) in markers { expect lines[row].char_list()[column] == '●' }
}

test "a dialog's edge doesn't turn 25% into 5%" {
  shown = after("\r", size: (78, 24)).text()
  expect shown.count("5%") == shown.count("25%") + shown.count("75%")
}

// What a line of the plot has of the curves' labels, which are its only words with no color. A
// digit of a row's label becomes a #, since it would be read as part of a figure that it touches.
fn curve_words(line: [Run], plot_columns: Int) -> Text {
  var words = "", is_in_dialog = false
  for run in line {
    for letter in run.text.chars {
      if words.size >= plot_columns { return words }
      if letter is '╭' | '╮' | '│' | '╰' | '╯' { is_in_dialog = not is_in_dialog }
      words.push_char(match letter {
        _ if is_in_dialog => ' '
        '!'..='~' if run.style.color is :usual => letter
        '0'..='9' => '#'
        else => ' '
      })
    }
  }

  words
}

fn labels_in(frame: Frame) -> List<Text> {
  // The moisture axis is 9 columns wide, and its 0 is on the plot's last line.
  last = frame.text().lines().find_where(line => line.ends_with("├0")) else return []
  var labels = List<Text>()
  for line in frame.runs()[1..last + 1] {
    for word in curve_words(line, frame.columns - 9).words() {
      if word.chars.any(letter => letter != '#') { labels.push(word) }
    }
  }

  labels
}

test "every curve is labeled, and a zoomed chart has more of them" {
  expect labels_in(after("").frame).sorted() == ["25%", "50%", "75%", "saturation"]
  expect labels_in(after("z").frame).sorted() == ["20%", "40%", "60%", "80%", "saturation"]
}

fn expect_whole_labels(frame: Frame) {
  for label in labels_in(frame) {
    expect label is "20%" | "25%" | "40%" | "50%" | "60%" | "75%" | "80%" | "saturation"
  }
}

test "a curve's label is whole or absent, in any weather" {
  outdoor = Inlet {
    celsius: Amount.units(each(10..21) * 20 - 10),
    humidity: :relative(Amount.units(each(0..10) * 100 + 50)),
    liters_a_second: 500,
  }

  expect_whole_labels(after("", Plan { ..reheat, outdoor }).frame)
}

test "a curve's label is whole or absent, for any chain" (plan: Plan, columns: u8, rows: u8) {
  expect_whole_labels(after("z", plan, (19 + Int(columns) / 2, 8 + Int(rows) / 8)).frame)
}

test "a curve's label is whole or absent, beside a dialog on a screen of any width" {
  expect_whole_labels(after(each("\r", "?", "s", "o", "hq"), reheat, (each(72..104), 30)).frame)
}
