// A Session runs the view with no terminal.
import ./plan { Plan }

const down = "\x1b[B"

fn render(edit session: ui.Session, edit app: App) -> tui.Frame {
  session.render((edit provider) => with ui.View = edit provider { show(edit app) })
}

// The smallest usual terminal, after these keys are typed.
fn frame_after(plan: Plan, keys: Str) -> tui.Frame {
  var app = App.new(plan), session = ui.Session.new((80, 24))
  session.send_keys(keys)
  render(edit session, edit app)
}

fn selected_words(frame: tui.Frame) -> Text { ui.highlighted_text(frame).words().list().join(" ") }

test "the whole table and both balances fit in 80 columns" {
  frame = frame_after(Plan { ..Plan.new(), steps: [:mix(100), :cool(12)] }, down.repeat(3))
  expect selected_words(frame) == "2 Cool to 12.0 12.0 100 8.73 12.0 34.1 1900 -46.52 19.33 wet"
  expect frame.text().contains("46.52 cooling + 0.27 drain")
  expect frame.text().contains("19.33 condensed")
}

test "a long table scrolls to the selected step" {
  long = Plan { ..Plan.new(), steps: List.filled(30, plan.Step.heat(40)) }
  expect selected_words(frame_after(long, down.repeat(99))).starts_with("30 Heat to 40.0")
}
