// What the screen shows, and what each key does.
import extra/term_ui as ui
import extra/tui { Style }
import ./app { App, row_at }
import ./chain { Chain }
import ./report { Column }

const table_columns = Column.all.map(column => ui.TableColumn {
  title: column.title,
  width: :fixed(column.width),
  align: alignment(column),
})

fn alignment(column: Column) -> ui.Align {
  if column is :label | :remark { :left } else { :right }
}

// This runs again after every key, so it changes the state only inside a handler.
pub fn show(edit app: App) {
  chain = Chain.new(app.plan)
  ui.with_size((_, rows) => {
    ui.spacer()
    step_table(edit app, chain, max_rows: max(rows / 3, 2))
    balances(chain)
    ui.key_help()
  })

  if ui.is_pressed(:char('q'), help: "quit") { ui.quit() }
}

fn step_table(edit app: App, chain: Chain, max_rows: Size) {
  selected = ui.table_list(
    "steps",
    table_columns,
    app.row_count(),
    app.selected,
    height: :fixed(min(app.row_count() + 1, max_rows)),
    (position, index) => {
      column = Column.all[index]
      ui.label(report.cell(chain, row_at(position), column), align: alignment(column))
    },
  )
  app.select(selected)
}

fn balances(chain: Chain) {
  totals = chain.balance()
  ui.text(report.energy_balance(totals), style: Style { bold: true })
  ui.text(report.water_balance(totals), style: Style { bold: true })
}
