// The second page: when dinner is, and what he has to cook it with.
import extra/term_ui as ui
import ./app { App }
import ./dinner { Pace, TimeOfDay, max_count }
import ./fields { Answer, Range }
import ./planning
import ./promises {
  agrees_only_by_yes, begins_for_next_day, delays_only_by_yes, keeps_answers_fresh, plans_as_told,
}
import ./widgets { quit_key }
import ./words

table Field | label: Str                   | hint: Str {
  mealtime  | "When is dinner?"            | "Type 630 for 6:30 pm, or 1130a for 11:30 am."
  start     | "When can you start?"        | "Press N for now. To plan for another day, type a time."
  burners   | "How many burners work?"     | "Count the ones on top of the stove."
  pans      | "How many pans do you have?" | "Count saucepans and frying pans, but not oven trays."
  pace      | "What's your pace today?"    | "There's no hurry. Cooking times are the same at any pace."
}

const counts = Range { low: 0, high: max_count, unit: :count }

const keys: List<(Str, Str)> = [
  ("↑↓", "move"),
  ("←→", "change"),
  ("Enter", "next"),
  ("Esc", "back"),
  quit_key,
]

const day_keys: List<(Str, Str)> = [("Y", "yes"), ("N", "no"), ("Esc", "back"), quit_key]

pub fn show(edit app: App, now: TimeOfDay) {
  claim plans_as_told(old app, app, now)
  claim agrees_only_by_yes(old app, app) and delays_only_by_yes(old app, app)
  claim if old app.page is :kitchen { keeps_answers_fresh(old app, app) }
  claim if old app.page is :kitchen { not begins_for_next_day(old app, app, now) }

  widgets.page("When is dinner, and what's in your kitchen?", keys, () => {
    ui.text("You're making {words.listed(app.menu().map(dish => dish.name))}.")
    cursor = app.cursor
    selected = fields.list(cursor, Field.all.size, Field.all[cursor.row].hint, index => {
      fields.row(cursor, index, Field.all[index].label, answer(app, Field.all[index], now))
    })

    app.cursor.select(selected)
  })

  change(edit app, Field.all[app.cursor.row], now)
  if app.cursor.is_finished(Field.all.size) { planning.finish_kitchen(edit app, now) }
  if ui.is_pressed(:escape) { app.go_to(:menu) }
}

pub fn ask_about_day(edit app: App, asked_at: TimeOfDay, now: TimeOfDay) {
  claim plans_as_told(old app, app, now)
  claim agrees_only_by_yes(old app, app) and delays_only_by_yes(old app, app)
  claim if old app.page is :next_day(_) { keeps_answers_fresh(old app, app) }

  (mealtime, start) = (words.clock(app.notebook.mealtime), words.clock(app.start else asked_at))
  question = "{mealtime} comes before your start at {start}. Is dinner the next day?"
  widgets.page(question, day_keys, () => ui.text("If it isn't, you can change either time."))

  if widgets.is_letter_pressed('y') { return planning.begin_from_form(edit app, asked_at, now) }
  if widgets.is_letter_pressed('n') or ui.is_pressed(:escape) { app.go_to(:kitchen) }
}

fn answer(app: App, field: Field, now: TimeOfDay) -> Text {
  match field {
    :mealtime => words.clock(app.notebook.mealtime)
    :start => {
      time = if app.start is some(start) { words.clock(start) } else { "Now" }
      "{time}, {words.hours_and_minutes(app.available(now))} before dinner"
    }
    :burners => "{app.notebook.kitchen.burners}"
    :pans => "{app.notebook.kitchen.pans}"
    :pace => app.notebook.kitchen.pace.label
  }
}

fn change(edit app: App, field: Field, now: TimeOfDay) {
  edit kitchen = app.notebook.kitchen
  match field {
    :mealtime => {
      app.notebook.mealtime = app.cursor.time(Answer { value: app.notebook.mealtime }).value
    }
    :start => {
      app.start = app.cursor.time(Answer.given_or(app.start, now)).if_given()
      if widgets.is_letter_pressed('n') {
        app.cursor.end_typing()
        app.start = none
      }
    }
    :burners => kitchen.burners = app.cursor.number(kitchen.burners, counts)
    :pans => kitchen.pans = app.cursor.number(kitchen.pans, counts)
    :pace => kitchen.pace = fields.choose(Pace.all, kitchen.pace)
  }
}
