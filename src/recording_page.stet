// After dinner: how long the jobs took.
import extra/term_ui as ui
import ./app { App }
import ./dishes { Dish }
import ./fields { Answer, Cursor, Range }
import ./notebook { Notebook, keeps_names_distinct }
import ./plan { Plan }
import ./recording { Entry, Position, differs_only_in_time }
import ./widgets { quit_key }
import ./words

const keys: List<(Str, Str)> = [
  ("↑↓", "move"),
  ("→", "a minute longer"),
  ("←", "a minute less"),
  ("Esc", "done"),
  quit_key,
]

const hint = "Next time, the list will allow what you put here. You can type the minutes too."
const at_least_a_minute = "A job takes at least a minute."
const at_most_a_day = "A job can't take more than a day longer than its own time."

pub fn show(edit app: App, plan: Plan) {
  // At most one recorded time changes, and nothing else in the collection.
  claim app.notebook.dishes == old app.notebook.dishes or any at: Position {
    differs_only_in_time(old app.notebook.dishes, app.notebook.dishes, at)
  }

  // The last list stays as it is, and so does the rest of the notebook.
  claim app.notebook == Notebook { ..old app.notebook, dishes: app.notebook.dishes }

  claim keeps_names_distinct(old app.notebook.dishes, app.notebook.dishes)

  entries = recording.entries(plan, app.notebook.dishes)
  widgets.page("How long did the jobs take?", keys, () => {
    selected = fields.list(app.cursor, entries.size, hint, index => ui.row(gap: 2, () => {
      entry = entries[index]
      ui.text(entry.title + lateness(entry), width: :fill)
      ui.label("planned {entry.planned}", width: :fixed(12))
      ui.label(fields.marked(app.cursor, index, outcome(app, entry)), width: :fixed(16))
    }))

    app.cursor.select(selected)
  })

  if entries.get(app.cursor.row) is some(entry)
      and answer(edit app.cursor, edit app.notice, entry, app.notebook.dishes) is some(took) {
    entry.record(edit app.notebook.dishes, took)
  }

  if app.cursor.is_finished(entries.size) or ui.is_pressed(:escape) { app.go_to(:menu) }
}

// Returns the time to record, if a key has given one.
fn answer(edit cursor: Cursor, edit notice: Text, entry: Entry, dishes: [Dish]) -> Int? {
  job = try entry.job(dishes)
  range = Range {
    low: job.least_minutes(entry.own),
    high: entry.most(),
    unit: :minutes,
    why_not_less: if job.is_cooking() { words.never_shortened } else { at_least_a_minute },
  }

  // Typing that's refused or rubbed out puts back all that was kept, and not just what was shown.
  kept = Answer { value: try entry.own_plus_difference(dishes) }
  match cursor.change_number(kept, try entry.allowed(dishes), range) {
    :to(given) => return given.value
    :stopped_low => notice = range.why_not_less
    :stopped_high => notice = at_most_a_day
    :unchanged => {}
  }

  none
}

// No-break spaces keep this on one row.
fn lateness(entry: Entry) -> Text {
  if entry.late == 0 { return "" }
  " " + "({words.minutes(entry.late)} late)".replace(" ", "\u{a0}")
}

fn outcome(app: App, entry: Entry) -> Text {
  took = entry.allowed(app.notebook.dishes) else return "since edited"
  if took == entry.planned { "as planned" } else { "took {took}" }
}
