// The boxes that open over the chart. Each takes every key until it closes, and Esc closes any.
import extra/term_ui as ui
import extra/tui { Style }
import ./app { App }
import ./assumptions
import ./figures { entered }
import ./form { Form }

pub type Dialog = closed | form(Form) | assumptions

const hint = Style { dim: true }
const alert = Style { color: :red, bold: true }

pub fn show(edit dialog: Dialog, edit app: App) {
  next = match edit dialog {
    :closed => none
    :form(form) => value_form(edit form, edit app)
    :assumptions => assumption_list()
  }

  if take next is some(opened) { dialog = opened }
}

// Draws a dialog, and returns what takes its place, or none if it stays.
fn boxed(name: Str, title: Str, width: Size, content: fn() -> Dialog?) -> Dialog? {
  var next: Dialog? = none
  ui.dialog(name, title, width: :fixed(width), () => {
    next = content()
    if ui.is_pressed(:escape) { next = :closed }
  })

  next
}

fn value_form(edit form: Form, edit app: App) -> Dialog? {
  boxed("form", form.title(), 56, () => {
    var entered_at: Int? = none
    for index, edit entry in form.entries {
      ui.row(gap: 1, () => {
        ui.label(entry.field.title, width: :fixed(18))
        if ui.text_input("value {index}", edit entry.typed, placeholder: entered(entry.current)) {
          entered_at = index
        }

        ui.label(entry.field.range(), style: hint, width: :fixed(18))
      })
    }

    if not form.problem.is_empty() { ui.text(form.problem, style: alert) }
    ui.text("Enter goes on, and keeps a blank value. Esc cancels.", style: hint)
    submit(edit form, try entered_at, edit app)
  })
}

// Enter moves to the next value, and at the last one it applies them all.
fn submit(edit form: Form, index: Int, edit app: App) -> Dialog? {
  form.problem.clear()
  if form.entries[index].value() is none { return refuse(edit form, index) }
  if index + 1 < form.entries.size {
    ui.focus("value {index + 1}")
    return none
  }

  plan = form.applied_to(app.plan) catch invalid { return refuse(edit form, invalid.index) }
  app.set_values(plan)
  :closed
}

fn refuse(edit form: Form, index: Int) -> Dialog? {
  form.problem =
    "Type a number from {form.entries[index].field.range()}, to one decimal place at most."
  ui.focus("value {index}")
  none
}

fn assumption_list() -> Dialog? {
  boxed("assumptions", "Assumptions and their limits", 80, () => {
    for topic in assumptions.topics {
      ui.row(() => {
        ui.label(topic.title, style: Style { bold: true }, width: :fixed(8))
        ui.text(topic.text, width: :fixed(68))
      })
    }

    ui.label("Esc closes this.", style: hint)
    if ui.is_pressed(:char('?')) or ui.is_pressed(:enter) { :closed } else { none }
  })
}
