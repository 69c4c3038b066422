// Editing a dish: a few questions about it, and then its jobs.
import extra/term_ui as ui
import ./app { App }
import ./dishes { Dish, Job, describe_temperature, max_degrees, min_degrees }
import ./drafts { Draft, JobDraft, first_job_row }
import ./editor
import ./fields { Cursor, Range }
import ./notebook { keeps_names_distinct }
import ./widgets
import ./words

type Row = name | degrees | keeps_warm | job(Size) | add_job

const first_rows: List<Row> = [:name, :degrees, :keeps_warm]
const temperatures = Range { low: min_degrees, high: max_degrees, unit: :degrees, step: 25 }

const field_keys: List<(Str, Str)> = [
  ("↑↓", "move"),
  ("←→", "change"),
  ("Enter", "next"),
  ("Esc", "done"),
]

const job_keys: List<(Str, Str)> = [
  ("↑↓", "move"),
  ("Enter", "edit"),
  ("I", "insert"),
  ("U", "sooner"),
  ("D", "later"),
  ("X", "remove"),
  ("Esc", "done"),
]

const add_keys: List<(Str, Str)> = [("↑↓", "move"), ("Enter", "add a job"), ("Esc", "done")]

table hint(row: Row) -> Str {
  :name       => "Type what you call it."
  :degrees    => "This only matters if one of its jobs is in the oven."
  :keeps_warm => "If it's needed, you'll be asked about finishing it this much sooner."
  :job(_)     => "The jobs are done in this order."
  :add_job    => "Give each stretch of hands-on work, or of waiting, a job of its own."
}

fn keys(row: Row) -> List<(Str, Str)> {
  match row {
    :name | :degrees | :keeps_warm => field_keys
    :job(_) => job_keys
    :add_job => add_keys
  }
}

pub fn show(edit app: App, take draft: Draft) {
  rows = first_rows + List.filled_by(draft.dish.jobs.size, job => Row.job(job)) + [Row.add_job]
  row = rows[app.cursor.row]
  widgets.page("Tell me about this dish.", keys(row), () => {
    selected = fields.list(app.cursor, rows.size, hint(row), index => {
      draw_row(app.cursor, index, rows[index], edit draft.dish)
    })

    app.cursor.select(selected)
  })

  if job_to_edit(draft, row) is some(edited) { return app.go_to(:job(draft, edited)) }
  if first_rows.has(row) { _ = app.cursor.is_finished(rows.size) }
  change(edit app.cursor, row, edit draft.dish)
  if ui.is_pressed(:escape) { return editor.leave_dish(edit app, draft) }
  app.page = :dish(draft)
}

fn job_to_edit(draft: Draft, row: Row) -> JobDraft? {
  match row {
    :job(job) if ui.is_pressed(:enter) => draft.open_job(job)
    :job(job) if widgets.is_letter_pressed('i') => drafts.new_job(job)
    :add_job if ui.is_pressed(:enter) => drafts.new_job(draft.dish.jobs.size)
    else => none
  }
}

fn draw_row(cursor: Cursor, index: Size, row: Row, edit dish: Dish) {
  match row {
    :name => fields.text_row(cursor, index, "Name", edit dish.name)
    :degrees => fields.row(cursor, index, "Oven temperature", describe_temperature(dish.degrees))
    :keeps_warm =>
      fields.row(cursor, index, "It can be kept warm for", words.minutes(dish.keeps_warm))
    :job(job) => job_row(job, dish.jobs[job])
    :add_job => ui.label("  + Add a job")
  }
}

fn job_row(position: Size, job: Job) {
  ui.row(gap: 1, () => {
    ui.label("{position + 1}.", align: :right, width: :fixed(3))
    ui.text(job.usual.title, width: :fill)
    ui.label("{job.usual.minutes} min", align: :right, width: :fixed(8))
    ui.label(job.effort.label.lower_ascii(), width: :fixed(13))
  })
}

fn change(edit cursor: Cursor, row: Row, edit dish: Dish) {
  match row {
    :name | :add_job => {}
    :degrees => dish.degrees = cursor.number(dish.degrees, temperatures)
    :keeps_warm => dish.keeps_warm = cursor.number(dish.keeps_warm, fields.minutes_from(0))
    :job(job) => arrange(edit cursor, job, edit dish.jobs)
  }
}

// The cursor follows a job that's moved.
fn arrange(edit cursor: Cursor, job: Size, edit jobs: List<Job>) {
  if job > 0 and widgets.is_letter_pressed('u') {
    jobs.swap(job, job - 1)
    cursor.select(first_job_row + job - 1)
  } else if job + 1 < jobs.size and widgets.is_letter_pressed('d') {
    jobs.swap(job, job + 1)
    cursor.select(first_job_row + job + 1)
  } else if widgets.is_letter_pressed('x') {
    jobs.remove(job)
  }
}

pub fn ask_to_keep(edit app: App, draft: Draft) {
  claim keeps_names_distinct(old app.notebook.dishes, app.notebook.dishes)

  keys = [("Y", "keep them"), ("N", "throw them away"), ("Esc", "go on editing")]
  widgets.page("Would you like to keep your changes?", keys, () => ui.text(draft.dish.name))

  if widgets.is_letter_pressed('y') { editor.keep(edit app, draft) }
  if widgets.is_letter_pressed('n') { app.go_to(:menu) }
  if ui.is_pressed(:escape) { app.go_to(:dish(draft)) }
}

pub fn ask_to_remove(edit app: App) {
  claim keeps_names_distinct(old app.notebook.dishes, app.notebook.dishes)

  keys = [("Y", "remove it"), ("N", "keep it")]
  widgets.page("Remove this dish from your collection for good?", keys, () => {
    ui.text(app.notebook.dishes[app.selected_dish].name)
  })

  if widgets.is_letter_pressed('y') { editor.remove_selected(edit app) }
  if widgets.is_letter_pressed('n') or ui.is_pressed(:escape) { app.go_to(:menu) }
}
