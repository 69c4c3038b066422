// After dinner: which jobs took longer.
import extra/term_ui as ui
import ./app { App }
import ./fields
import ./notebook { keeps_names_distinct }
import ./plan { Plan }
import ./review { Entry, Position, differs_only_in_time }
import ./widgets
import ./words

const keys: List<(Str, Str)> = [
  ("↑↓", "move"),
  ("→", "a minute longer"),
  ("←", "a minute less"),
  ("Esc", "done"),
  ("Q", "quit"),
]

const hint = "Next time, the list will allow what you put here. You can type the minutes too."

pub fn show(edit app: App, plan: Plan) {
  // At most one recorded time changes, and nothing else in the collection.
  claim app.notebook.dishes == old app.notebook.dishes or any at: Position {
    differs_only_in_time(old app.notebook.dishes, app.notebook.dishes, at)
  }

  claim keeps_names_distinct(old app.notebook.dishes, app.notebook.dishes)

  entries = review.entries(plan, app.notebook.dishes)
  widgets.page("Which jobs took longer?", keys, () => {
    selected = fields.list(app.cursor, entries.size, hint, index => ui.row(gap: 2, () => {
      entry = entries[index]
      ui.text(entry.title + lateness(entry), width: :fill)
      ui.label("planned {entry.planned}", width: :fixed(12))
      ui.label(fields.marked(app.cursor, index, outcome(app, entry)), width: :fixed(16))
    }))

    app.cursor.select(selected)
  })

  if entries.get(app.cursor.row) is some(entry) and entry.took(app.notebook.dishes) is some(took) {
    changed = app.cursor.number(took, entry.least, entry.most())
    if changed != took { entry.record(edit app.notebook.dishes, changed) }
  }

  if app.cursor.is_finished(entries.size) or ui.is_pressed(:escape) { app.go_to(:menu) }
  if widgets.is_letter_pressed('q') { ui.quit() }
}

// No-break spaces keep this on one row.
fn lateness(entry: Entry) -> Text {
  if entry.late == 0 { return "" }
  " " + "({words.minutes(entry.late)} late)".replace(" ", "\u{a0}")
}

fn outcome(app: App, entry: Entry) -> Text {
  took = entry.took(app.notebook.dishes) else return "since edited"
  if took == entry.planned { "as planned" } else { "took {took}" }
}
