// Asks how late he'll finish a job on his list, and first, if need be, whether it's the right job.
import extra/term_ui as ui
import ./app { App }
import ./cook_along
import ./dinner { TimeOfDay }
import ./fields { Range }
import ./plan { Plan, Slot }
import ./planning
import ./promises {
  agrees_only_by_yes, asks_about_his_list, begins_for_next_day, catches_up_harmlessly,
  delays_only_by_yes, keeps_answers_fresh, plans_as_told,
}
import ./setback { Setback, most_late }
import ./timed_list { Line }
import ./widgets { quit_key, text_page, was_pressed }
import ./words

const keys: List<(Str, Str)> = [
  ("←→", "change"),
  ("Enter", "catch up"),
  ("Esc", "back to the list"),
  quit_key,
]

const later_job_keys: List<(Str, Str)> = [
  ("Y", "yes"),
  ("N", "no"),
  ("Esc", "back to the list"),
  quit_key,
]

const lateness = Range { low: 1, high: most_late, unit: :minutes }
const hint = "Type the minutes, or use the arrows."

// He has pressed L on this line. Goes to whichever of the two questions comes first.
pub fn open(edit app: App, plan: Plan, line: Line, now: TimeOfDay) {
  if line.kind is not :hands_on {
    app.notice = "Choose a DO line first: the job that you're late with."
    return
  }

  chosen = plan.slots.first_where(slot => slot.effort is :hands_on and slot.start == line.at)
    else panic("a DO line is for a job")
  asked = Setback.suggested(plan, chosen, now)
  if cook_along.last_due(plan, now) is some(due) and due.start > chosen.start {
    app.go_to(:later_job(asked, due))
  } else {
    app.go_to(:late(asked))
  }
}

pub fn show(edit app: App, asked: Setback, now: TimeOfDay) {
  claim plans_as_told(old app, app, now)
  claim agrees_only_by_yes(old app, app) and delays_only_by_yes(old app, app)
  claim if old app.page == :late(asked) {
    keeps_answers_fresh(old app, app)
      and catches_up_harmlessly(old app, app)
      and asks_about_his_list(old app.page, app.page)
  }

  plan = asked.plan
  widgets.page("How many minutes late will you finish this job?", keys, () => {
    ui.text(line_for(plan, asked.late_slot))

    answer = "{words.minutes(asked.minutes)}, finishing at {timed_list.clock(plan, asked.end())}"
    _ = fields.list(
      app.cursor,
      1,
      hint,
      index => ui.label(fields.marked(app.cursor, index, answer)),
    )
  })

  answered = Setback { ..asked, minutes: app.cursor.number(asked.minutes, lateness) }
  app.page = :late(answered)
  if app.cursor.is_finished(1) { return planning.begin_catching_up(edit app, answered) }
  if ui.is_pressed(:escape) { app.return_to_list(asked) }
}

// Catching up would have him do every later job afresh, even one that he has done.
pub fn ask_about_later_job(edit app: App, asked: Setback, due: Slot, now: TimeOfDay) {
  claim plans_as_told(old app, app, now)
  claim if old app.page == :later_job(asked, due) {
    keeps_answers_fresh(old app, app)
      and asks_about_his_list(old app.page, app.page)
      and not begins_for_next_day(old app, app, now)
      and if app.page is :late(_) { was_pressed('n') }
  }

  plan = asked.plan
  text_page("Have you begun any job below this one?", "", later_job_keys, () => {
    ui.text(line_for(plan, asked.late_slot))
    ui.text("By the clock, the list has got to:\n{line_for(plan, due)}")
  })

  if widgets.is_letter_pressed('n') {
    return app.go_to(:late(Setback.suggested(plan, asked.late_slot, now)))
  }

  if widgets.is_letter_pressed('y') {
    app.notice = "Choose the job that you're on, and then press L."
    return app.return_to_list(asked)
  }

  if ui.is_pressed(:escape) { app.return_to_list(asked) }
}

fn line_for(plan: Plan, slot: Slot) -> Text {
  line = timed_list.lines(plan)[timed_list.row_at(plan, slot.start)]
  "{timed_list.clock(plan, line.at)}  {line.text}"
}
