// The boxes that open over the chart. Each takes every key until it closes, and Esc closes any.
import io
import extra/term_ui as ui
import extra/tui { Style }
import ./app { App }
import ./assumptions
import ./form { Form }
import ./plan { Plan }
import ./shelf { Name, Occupied, Overwrite, Shelf, name_from }

pub type Dialog =
  | closed
  | form(Form)
  | assumptions
  | save(SavePrompt)
  | overwrite(Name)
  | open(OpenPrompt)
  | discard(Departure, Loss)

pub data SavePrompt { typed: Text = "", problem: Text = "" }
pub data OpenPrompt { names: List<Name>, selected: Size = 0, problem: Text = "" }

// A way to leave the chain, and what that would lose.
pub type Departure = quit | open(Name, Plan)

pub table Loss | warning: Str                                | what: Str {
  changes      | "This chain has changes that aren't saved." | "them"
  only_copy    | "This chain's file is gone or changed."     | "the chain"
}

const hint = Style { dim: true }
pub const alert = Style { color: :red, bold: true }

// The box around a dialog. The library keeps a dialog's focus and cursors under its name.
data Outline { name: Text, title: Text, width: Size = 56 }

fn Dialog.outline(self) -> Outline? {
  match self {
    :closed => none
    :form(form) => Outline { name: "form", title: form.title() }
    :assumptions => Outline {
      name: "assumptions",
      title: "Assumptions and their limits",
      width: 80,
    }
    :save(_) => Outline { name: "save", title: "Save the chain as" }
    :overwrite(_) => Outline { name: "overwrite", title: "Overwrite?" }
    :open(_) => Outline { name: "open", title: "Open a chain" }
    :discard(_, _) => Outline { name: "discard", title: "Discard changes?" }
  }
}

// The first column that the dialog covers, and the first one after it. `ui.dialog` centers its box
// but doesn't say where that is, so this works it out again, and a test checks that the two agree.
pub fn Dialog.sides(self, screen_width: Size) -> List<Int> {
  outline = @outline() else return []
  left = (screen_width - outline.width) / 2
  [left, left + outline.width]
}

pub fn show(edit dialog: Dialog, edit app: App, shelf: Shelf) {
  outline = dialog.outline() else return
  ui.dialog(outline.name, outline.title, width: :fixed(outline.width), () => {
    if content(edit dialog, edit app, shelf) is some(next) { dialog = next }
    if ui.is_pressed(:escape) { dialog = :closed }
  })
}

// Draws the inside of a dialog, and returns what takes its place, or none if it stays.
fn content(edit dialog: Dialog, edit app: App, shelf: Shelf) -> Dialog? {
  match edit dialog {
    :closed => none
    :form(form) => value_form(edit form, edit app)
    :assumptions => assumption_list()
    :save(prompt) => save_prompt(edit prompt, edit app, shelf)
    :overwrite(name) => overwrite_question(name, edit app, shelf)
    :open(prompt) => open_prompt(edit prompt, edit app, shelf)
    :discard(departure, loss) => discard_question(departure, loss, edit app)
  }
}

fn value_form(edit form: Form, edit app: App) -> Dialog? {
  var entered_at: Int? = none
  for index, edit entry in form.entries {
    ui.row(gap: 1, () => {
      ui.label(entry.field.title, width: :fixed(18))
      placeholder = entry.current.as_typed()
      if ui.text_input("value {index}", edit entry.typed, placeholder: placeholder) {
        entered_at = index
      }

      ui.label(entry.field.hint(), style: hint, width: :fixed(18))
    })
  }

  for entry in form.entries {
    if entry.field.note() is some(note) { ui.text(note, style: hint) }
  }

  if not form.problem.is_empty() { ui.text(form.problem, style: alert) }
  ui.text("Enter goes on, and keeps a blank value. Esc cancels.", style: hint)
  submit(edit form, try entered_at, edit app)
}

// Enter moves to the next value, and at the last one it applies them all.
fn submit(edit form: Form, index: Int, edit app: App) -> Dialog? {
  form.problem.clear()
  if form.problem_at(index) is not none { return refuse(edit form, index) }
  if index + 1 < form.entries.size {
    ui.focus("value {index + 1}")
    return none
  }

  plan = form.applied_to(app.plan) catch invalid { return refuse(edit form, invalid.index) }
  app.set_values(plan)
  :closed
}

fn refuse(edit form: Form, index: Int) -> Dialog? {
  form.problem = form.problem_at(index) else panic("only an entry with a problem is refused")
  ui.focus("value {index}")
  none
}

fn assumption_list() -> Dialog? {
  for topic in assumptions.topics {
    ui.row(() => {
      ui.label(topic.title, style: Style { bold: true }, width: :fixed(8))
      ui.text(topic.text, width: :fixed(68))
    })
  }

  ui.label("Esc closes this.", style: hint)
  if ui.is_pressed(:char('?')) or ui.is_pressed(:enter) { :closed } else { none }
}

// As in a form, a blank keeps what's there, which is the chain's present name.
fn save_prompt(edit prompt: SavePrompt, edit app: App, shelf: Shelf) -> Dialog? {
  // Without a question, a save overwrites only the chain's own file, as the chain last knew it.
  claim before save(written, overwrite, saving, _) {
    overwrite is :nothing
      or (overwrite is :only(seen) and saving.name == written and identical(seen, saving.saved))
  }

  is_entered = ui.text_input("name", edit prompt.typed, placeholder: app.name else "")
  if not prompt.problem.is_empty() { ui.text(prompt.problem, style: alert) }
  ui.text("Enter saves. Esc cancels.", style: hint)
  if not is_entered { return none }

  name = (if prompt.typed.is_blank() { app.name } else { name_from(prompt.typed) }) else {
    prompt.problem = "Type a name that has no slash, and doesn't start with a dot."
    return none
  }

  save(name, if name == app.name { :only(app.saved) } else { :nothing }, edit app, shelf)
}

fn overwrite_question(name: Name, edit app: App, shelf: Shelf) -> Dialog? {
  claim before save(written, _, _, _) {
    written == name and ui.is_pressed(:char('y')) returned true
  }

  ui.text(
    if name == app.name {
      "{name} was changed by something else."
    } else {
      "There's already a chain called {name}."
    }
  )
  ui.text("y overwrites it. n picks another name. Esc cancels.", style: hint)
  if ui.is_pressed(:char('y')) { return save(name, :anything, edit app, shelf) }
  if ui.is_pressed(:char('n')) { :save(SavePrompt {}) } else { none }
}

fn save(name: Name, overwrite: Overwrite, edit app: App, shelf: Shelf) -> Dialog {
  claim before Shelf.save(_, written, plan, allowed) {
    written == name and identical(plan, (old app).plan) and identical(allowed, overwrite)
  }

  claim never uses files except [Shelf.save]

  // The chain counts as saved only once it's been written.
  claim before App.mark_saved(_, marked) { marked == name and Shelf.save returned _ }
  claim identical(app.plan, old app.plan)

  shelf.save(name, app.plan, overwrite) catch e {
    return match e {
      Occupied(_) => :overwrite(name)
      io.Error(reason) => :save(SavePrompt { typed: name, problem: "Not saved: {reason}" })
    }
  }

  app.mark_saved(name)
  :closed
}

pub fn list_chains(shelf: Shelf) -> Dialog {
  names = shelf.names() catch e {
    return :open(OpenPrompt { names: [], problem: "Can't list the chains: {e}" })
  }

  :open(OpenPrompt {
    names,
    problem: if names.is_empty() { "No chain has been saved in this folder." } else { "" },
  })
}

fn open_prompt(edit prompt: OpenPrompt, edit app: App, shelf: Shelf) -> Dialog? {
  count = prompt.names.size
  prompt.selected = ui.list(
    "chains",
    count,
    prompt.selected,
    // That's enough for the longest name, however it wraps.
    height: :at_most(12),
    index => {
      listed = prompt.names[index]
      if index == prompt.selected { ui.text(listed) } else { ui.label(listed) }
    },
  )
  if not prompt.problem.is_empty() { ui.text(prompt.problem, style: alert) }
  ui.text("Enter opens. Esc cancels.", style: hint)
  if count == 0 or not ui.is_pressed(:enter) { return none }

  name = prompt.names[prompt.selected]
  plan = shelf.open(name) catch e {
    prompt.problem = "Can't open {name}: {e}"
    return none
  }

  ask_to_leave(:open(name, plan), edit app, shelf)
}

// The file is read anew each time, since anything may have become of it. One that can't be opened,
// for whatever reason, wouldn't bring the chain back.
fn loss_by_leaving(app: App, shelf: Shelf) -> Loss? {
  if app.has_unsaved_changes() { return :changes }
  name = try app.name
  found = shelf.open(name) catch _ { return :only_copy }
  if found == app.plan { none } else { :only_copy }
}

// The question that has to be answered before the chain is left, if leaving would lose anything.
pub fn question_before(departure: Departure, app: App, shelf: Shelf) -> Dialog? {
  loss = try loss_by_leaving(app, shelf)
  :discard(departure, loss)
}

// Leaves the chain, or asks first if that would lose anything.
pub fn ask_to_leave(departure: Departure, edit app: App, shelf: Shelf) -> Dialog {
  claim before leave(_, left) { identical(left.plan, left.saved) }
  claim if not identical((old app).plan, (old app).saved) {
    result is :discard(_, :changes) and identical(app, old app)
  }

  // Nor is a chain that has a file left, unless it's just been read back from there.
  claim before leave(_, left) {
    left.name is none
      or any Shelf.open(_, name) returned found {
        left.name == name and identical(found, left.plan)
      }
  }

  question_before(departure, app, shelf) else leave(departure, edit app)
}

fn discard_question(departure: Departure, loss: Loss, edit app: App) -> Dialog? {
  claim before leave(_, _) { ui.is_pressed(:char('y')) returned true }

  ui.text(loss.warning)
  ui.text("y discards {loss.what}. s goes to save. Esc cancels.", style: hint)
  if ui.is_pressed(:char('y')) { return leave(departure, edit app) }
  if ui.is_pressed(:char('s')) { return :save(SavePrompt {}) }
  if ui.is_pressed(:char('n')) { :closed } else { none }
}

fn leave(departure: Departure, edit app: App) -> Dialog {
  match departure {
    :quit => ui.quit()
    :open(name, plan) => app = App.opened(name, plan)
  }

  :closed
}
