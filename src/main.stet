// moist-air [CHAIN] [--folder FOLDER]
//
// Shows a chain of heating, cooling and mixing steps on a humidity chart.
import cli
import io
import screen_io { ScreenIo }
import terminal
import extra/term_ui as ui
import ./app { App }
import ./plan { Plan }
import ./shelf { Shelf, name_from }
import ./view { Screen }

// Chains heating, cooling and mixing steps on a humidity chart.
data Options {
  chain: Text?,       // the name of a saved chain to open
  folder: cli.File?,  // where chains are saved, if not in the working folder
}

Options is cli.Cli { chain as "CHAIN", folder as "--folder FOLDER" }

// How long the program has to finish after a signal such as SIGTERM.
const time_to_stop = 5s

// Takes over the terminal, runs the view until it ends, and then puts the terminal back.
fn run_on_screen(edit state: Screen, shelf: Shelf) -> ui.Ending {
  (ending, received) = terminal.full_screen(time_to_stop, screen => with ScreenIo = screen.io() {
    ui.run(edit state, (edit draft, edit provider) => with ui.View = edit provider {
      view.show(edit draft, shelf)
    })
  })

  // If a signal stopped the program, it exits by that signal once main has returned.
  if received is some(signal) { Signals.exit_with_signal(signal) }
  ending
}

fn main() -> u8 {
  options = cli.read<Options>("moist-air") catch e { return cli.report(e) }
  shelf = Shelf.new(if options.folder is some(folder) { folder.path() } else { "." })

  // No other folder can be chosen from the screen, so finding this out at a save would be too late.
  shelf.check_folder() catch e { return io.report(1, "moist-air: can't use the folder: {e}") }

  app = if options.chain is some(typed) {
    name = name_from(typed) else return cli.report(
      cli.invalid("moist-air", "CHAIN is a name, not a path. Give its folder with --folder")
    )

    plan = shelf.open(name) catch e { return io.report(1, "moist-air: can't open {name}: {e}") }
    App.opened(name, plan)
  } else {
    App.new(Plan.new())
  }

  var state = Screen { app }
  ending = run_on_screen(edit state, shelf) catch e {
    return io.report(1, "moist-air: can't use the terminal: {e}")
  }

  match ending {
    :quit => 0
    :interrupted => 130  // as a shell reports Ctrl-C
  }
}
