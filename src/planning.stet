// Takes him from the form, or from a setback, through any questions to a new list. Each answer is
// added to the attempt, and then the dinner is tried again.
import ./advice { Advice, Offer }
import ./app { App, Attempt }
import ./dinner { Course, Dinner, TimeOfDay }
import ./promises { follows_answers, follows_list }
import ./setback { Setback }

pub fn finish_kitchen(edit app: App, now: TimeOfDay) {
  if app.notebook.mealtime < (app.start else now) { return app.go_to(:next_day(now)) }
  begin_from_form(edit app, now, now)
}

// `began` is when he finished the form, so that a mealtime that has passed since is noticed.
pub fn begin_from_form(edit app: App, began: TimeOfDay, now: TimeOfDay) {
  app.attempt = Attempt { began }
  try_to_plan(edit app, now)
}

pub fn begin_catching_up(edit app: App, setback: Setback) {
  app.attempt = Attempt { outset: :catching_up(setback) }
  try_to_catch_up(edit app, setback)
}

pub fn agree_to(edit app: App, offer: Offer, now: TimeOfDay) {
  app.attempt.agreed.push(offer)
  try_to_plan(edit app, now)
}

pub fn decline(edit app: App, offer: Offer, now: TimeOfDay) {
  app.attempt.declined.push(offer)
  try_to_plan(edit app, now)
}

// A later mealtime for a fresh plan becomes his answer on the form, and is saved.
pub fn change_form_mealtime(edit app: App, mealtime: TimeOfDay, now: TimeOfDay) {
  app.notebook.mealtime = mealtime
  try_to_plan(edit app, now)
}

// One for catching up is only for that list, and the form keeps the mealtime that it had.
pub fn delay_list_mealtime(edit app: App, minutes: Int, now: TimeOfDay) {
  app.attempt.delay += minutes
  try_to_plan(edit app, now)
}

// Goes back to where the questions about a clash began.
pub fn leave_questions(edit app: App) {
  match app.attempt.outset {
    :fresh => app.go_to(:kitchen)
    :catching_up(setback) => app.return_to_list(setback)
  }
}

fn try_to_plan(edit app: App, now: TimeOfDay) {
  // The last list is replaced only by one that follows his answers, and only as that's shown.
  claim if app.page is :list(plan) {
    app.notebook.last_plan == plan and follows_answers(plan, app, now)
  } else {
    app.notebook.last_plan == old app.notebook.last_plan
  }

  // Planning never opens the pages that L leads to. The view's claims about which job those pages
  // ask about rely on this.
  claim app.page is not :late(_) | :later_job(_, _)

  match app.attempt.outset {
    :fresh => try_form(edit app, now)
    :catching_up(setback) => try_to_catch_up(edit app, setback)
  }
}

fn try_form(edit app: App, now: TimeOfDay) {
  if app.available(now) > app.available(app.attempt.began) {
    app.notice = "The mealtime has gone by, so please choose another."
    return app.go_to(:kitchen)
  }

  on_form = Dinner {
    courses: app.menu().map(dish => Course { dish }),
    kitchen: app.notebook.kitchen,
    mealtime: app.notebook.mealtime,
    available: app.available(now),
  }

  asked = advice.with_shortcuts(on_form, app.attempt.agreed)
  take_advice(edit app, advice.advise(asked, app.attempt.declined))
}

fn try_to_catch_up(edit app: App, setback: Setback) {
  claim if app.page is :list(plan) {
    app.notebook.last_plan == plan and follows_list(plan, setback, app.attempt)
  } else {
    app.notebook.last_plan == old app.notebook.last_plan
  }

  delayed = advice.delayed(setback.dinner(), app.attempt.delay)
  asked = advice.with_shortcuts(delayed, app.attempt.agreed)
  take_advice(edit app, advice.advise(asked, app.attempt.declined, :catching_up(setback)))
  if app.page is :list(_) { app.return_to_list(setback) }
}

fn take_advice(edit app: App, take given: Advice) {
  match given {
    :ready(plan) => {
      app.notebook.last_plan = plan
      app.go_to(:list(plan))
    }
    :ask(clash, offers) => app.go_to(:shortcut(clash, offers))
    :stuck(clash, delay) => app.go_to(:stuck(clash, delay))
  }
}
