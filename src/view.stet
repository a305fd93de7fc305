// What the screen shows, and what each key does.
import extra/term_ui as ui
import extra/tui { Run, Style }
import ./app { App, Refusal }
import ./assumptions
import ./balances
import ./cells { Column, cell }
import ./chain { Chain }
import ./chart
import ./dialogs { Dialog }
import ./explanations { explanation }
import ./form { Form }
import ./row { row_at }
import ./shelf { Shelf }

// The whole table needs this many columns. With fewer, it keeps the energy and the water in sight.
const full_table_width = 80

fn columns_for(width: Size) -> List<Column> {
  Column.all.filter(
    column => width >= full_table_width or not (column is :dew_point | :enthalpy | :airflow)
  )
}

fn alignment(column: Column) -> ui.Align {
  if column is :label | :remark { :left } else { :right }
}

pub data Screen {
  app: App,
  dialog: Dialog = :closed,
  // Gives the chart all the room but the selected row's.
  is_zoomed: Bool = false,
  // Why the last key changed nothing.
  refusal: Refusal? = none,
}

// This runs again after every key, so it changes the state only inside a handler.
pub fn show(edit screen: Screen, shelf: Shelf) {
  // No key gets round the questions that guard a chain. Each function that's let off has a claim.
  claim never uses ui.quit except [dialogs.leave]
  claim never uses App.opened except [dialogs.leave]
  claim never uses App.new
  claim never uses dialogs.leave except [dialogs.ask_to_leave, dialogs.discard_question]

  // Nor can one write a file, or count a chain as saved, by another way.
  claim never uses files except [dialogs.save, Shelf.names, Shelf.open]
  claim never uses App.mark_saved except [dialogs.save]
  claim never uses dialogs.save except [dialogs.save_prompt, dialogs.overwrite_question]

  lay_out(edit screen)
  editing_keys(edit screen.app) catch refusal { screen.refusal = refusal }
  if is_typed('z') { screen.is_zoomed = not screen.is_zoomed }
  if dialog_keys(edit screen.app, shelf) is some(opened) { screen.dialog = opened }

  // This sees each key first. A second handler would cost another pass of the whole view.
  ui.intercept_keys(event => {
    // A refusal is shown until the next key, which then does what it usually does.
    screen.refusal = none
    event is :key(:char('c'), :ctrl) and ask_before_interrupt(edit screen, shelf)
  })

  dialogs.show(edit screen.dialog, edit screen.app, shelf)
}

fn lay_out(edit screen: Screen) {
  edit app = screen.app
  chain = Chain.new(app.plan)
  ui.with_size((width, rows) => {
    heading(app, chain)
    dialog_sides = screen.dialog.sides(width)
    ui.canvas((edit frame) => chart.draw(edit frame, chain, app.selected_row(), dialog_sides))
    step_table(
      edit app,
      chain,
      columns_for(width),
      max_rows: if screen.is_zoomed { 2 } else { max(rows / 3, 2) },
    )
    if not screen.is_zoomed {
      ui.text(explanation(chain, app.selected_row()), style: Style { italic: true })
      balance_lines(chain)
    }

    if screen.refusal is some(refusal) { ui.text(refusal.reason, style: dialogs.alert) }
    key_lines()
  })
}

// Ctrl-C asks as q does, even from a dialog. If there's nothing to ask, or the question is already
// showing, this returns false, and the library takes the key and ends the program.
fn ask_before_interrupt(edit screen: Screen, shelf: Shelf) -> Bool {
  if screen.dialog is :discard(:quit, _) { return false }
  question = dialogs.question_before(:quit, screen.app, shelf) else return false
  screen.dialog = question
  true
}

fn is_typed(letter: Char) -> Bool { ui.is_pressed(:char(letter)) }

// Returns the dialog that a key opens.
fn dialog_keys(edit app: App, shelf: Shelf) -> Dialog? {
  var opened: Dialog? = none
  if ui.is_pressed(:enter) { opened = :form(Form.new(app.plan, :row(app.selected_row()))) }

  if is_typed('a') { opened = :form(Form.new(app.plan, :site)) }
  if is_typed('?') { opened = :assumptions }
  if is_typed('s') { opened = :save(dialogs.SavePrompt {}) }
  if is_typed('o') { opened = dialogs.list_chains(shelf) }
  if is_typed('q') { opened = dialogs.ask_to_leave(:quit, edit app, shelf) }
  opened
}

fn editing_keys(edit app: App) {
  if is_typed('h') { app.add_step(:heat) }
  if is_typed('c') { app.add_step(:cool) }
  if is_typed('m') { app.add_step(:mix) }
  if is_typed('b') { app.add_step(:box) }
  if is_typed('x') or ui.is_pressed(:delete) { app.remove_step() }
  if is_typed('[') { app.move_step(:earlier) }
  if is_typed(']') { app.move_step(:later) }
  if ui.is_pressed(:left) { app.nudge(:down) }
  if ui.is_pressed(:right) { app.nudge(:up) }
  if is_typed(',') { app.nudge(:slightly_down) }
  if is_typed('.') { app.nudge(:slightly_up) }
  if is_typed('u') { app.undo() }
}

// The library's key help gives each key an entry, and these wouldn't fit in two lines that way.
fn key_lines() {
  key_line([
    ("h", "heat"),
    ("c", "cool"),
    ("m", "mix"),
    ("b", "box"),
    ("↑↓", "select"),
    ("←→", "nudge"),
    (", .", "fine"),
    ("[ ]", "move"),
    ("x", "delete"),
  ])
  key_line([
    ("Enter", "type"),
    ("a", "altitude"),
    ("s", "save"),
    ("o", "open"),
    ("u", "undo"),
    ("z", "zoom"),
    ("?", "limits"),
    ("q", "quit"),
  ])
}

fn key_line(entries: [(Str, Str)]) {
  var runs = List<Run>()
  for (key, action) in entries {
    runs.push(Run { text: key, style: Style { bold: true } })
    runs.push(Run { text: " {action}  ", style: Style { dim: true } })
  }

  tui.trim_row_end(edit runs)
  ui.styled_text(runs, wraps: false)
}

fn heading(app: App, chain: Chain) {
  ui.row(gap: 2, () => {
    mark = if app.has_unsaved_changes() { "*" } else { "" }
    ui.label("{mark}{app.name else "Moist Air Chart"}", style: Style { bold: true }, width: :fill)
    ui.label(assumptions.summary(app.plan, chain), style: Style { dim: true })
  })
}

fn step_table(edit app: App, chain: Chain, columns: [Column], max_rows: Size) {
  headings = columns.map(column => ui.TableColumn {
    title: column.title,
    width: :fixed(column.width),
    align: alignment(column),
  })

  selected = ui.table_list(
    "steps",
    headings,
    app.row_count(),
    app.selected,
    height: :fixed(min(app.row_count() + 1, max_rows)),
    (position, index) => {
      column = columns[index]
      row = row_at(position)
      style = Style {
        color: if column is :label | :remark { chart.color_of(chain, row) } else { :usual },
      }

      ui.label(cell(chain, row, column), style: style, align: alignment(column))
    },
  )
  app.select(selected)
}

fn balance_lines(chain: Chain) {
  totals = chain.balance()
  ui.text(balances.energy(totals), style: Style { bold: true })
  ui.text(balances.water(totals), style: Style { bold: true })
}
