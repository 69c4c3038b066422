// Asks how late he'll finish a job on his list.
import extra/term_ui as ui
import ./app { App, asks_about_his_list, catches_up_harmlessly, keeps_answers_fresh, plans_as_told }
import ./dinner { TimeOfDay }
import ./fields
import ./setback { Setback, most_late }
import ./timed_list
import ./widgets
import ./words

const keys: List<(Str, Str)> = [
  ("←→", "change"),
  ("Enter", "catch up"),
  ("Esc", "back to the list"),
  ("Q", "quit"),
]

const hint = "Type the minutes, or use the arrows."

pub fn show(edit app: App, asked: Setback, now: TimeOfDay) {
  claim plans_as_told(old app, app, now)
  claim if old app.page == :late(asked) {
    keeps_answers_fresh(old app, app)
      and catches_up_harmlessly(old app, app)
      and asks_about_his_list(old app.page, app.page)
  }

  plan = asked.plan
  widgets.page("How many minutes late will you finish this job?", keys, () => {
    line = timed_list.lines(plan)[timed_list.row_at(plan, asked.job.start)]
    ui.text("{timed_list.clock(plan, line.at)}  {line.text}")

    answer = "{words.minutes(asked.minutes)}, finishing at {timed_list.clock(plan, asked.end())}"
    _ = fields.list(
      app.cursor,
      1,
      hint,
      index => ui.label(fields.marked(app.cursor, index, answer)),
    )
  })

  if widgets.is_letter_pressed('q') { return ui.quit() }  // Otherwise it would be typed.
  answered = Setback { ..asked, minutes: app.cursor.number(asked.minutes, 1, most_late, :minutes) }
  app.page = :late(answered)
  if app.cursor.is_finished(1) { return app.begin_catching_up(answered) }
  if ui.is_pressed(:escape) { app.return_to_list(asked) }
}
