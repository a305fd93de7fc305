// Types keys into the view and reads its screen, with no terminal. Chains are saved in the working
// folder, so a file that uses this needs a FakeDisk.
import extra/term_ui as ui
import extra/tui { Frame }
import ./app { App }
import ./plan { Plan, Step }
import ./shelf { Shelf }
import ./view { Screen }

// The smallest terminal that shows everything.
const usual_size = (80, 24)

// One run of the program. Its frame is what it last drew, and is blank until the first `render`.
pub data Driver { screen: Screen, shelf: Shelf, session: ui.Session, frame: Frame }

pub fn Driver.new(plan: Plan = Plan.new(), size: (Int, Int) = usual_size) -> Driver {
  Driver {
    screen: Screen { app: App.new(plan) },
    shelf: Shelf.new("."),
    session: ui.Session.new(size),
    frame: Frame.new(size),
  }
}

pub fn Driver.render(edit self) {
  edit screen = @screen
  @frame = @session.render((edit provider) => with ui.View = edit provider {
    view.show(edit screen, @shelf)
  })
}

pub fn Driver.press(edit self, keys: Str) {
  @session.send_keys(keys, uses_alt: false)
  @render()
}

pub fn Driver.text(self) -> Text { @frame.text() }

pub fn Driver.shows(self, words: Str) -> Bool { @text().contains(words) }

// The table's selected row, with one space between its words.
pub fn Driver.row(self) -> Text {
  // The chart's selected label is highlighted too, above it.
  highlighted = ui.highlighted_text(@frame)
  row = highlighted.lines().last() else ""
  row.words().list().join(" ")
}

// A new run, in which these keys have been typed.
pub fn after(keys: Str, plan: Plan = Plan.new(), size: (Int, Int) = usual_size) -> Driver {
  var run = Driver.new(plan, size)
  run.press(keys)
  run
}

pub fn app_after(keys: Str) -> App { after(keys).screen.app }

pub fn steps_after(keys: Str) -> List<Step> { app_after(keys).plan.steps }

pub fn saved_steps(name: shelf.Name) -> List<Step> { Shelf.new(".").open(name).steps }
