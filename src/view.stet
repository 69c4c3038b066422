// Shows the page that the form is on.
import extra/term_ui as ui
import extra/tui { Style }
import ./app { App }
import ./clash_pages
import ./dinner { TimeOfDay }
import ./dish_page
import ./editor { is_kept }
import ./job_page
import ./kitchen_page
import ./late_page
import ./list_page
import ./menu_page
import ./notebook { keeps_names_distinct }
import ./promises {
  agrees_only_by_yes, asks_about_his_list, catches_up_harmlessly, delays_only_by_yes,
  keeps_answers_fresh, passes_later_job_only_by_no, plans_as_told, takes_next_day_only_by_yes,
}
import ./recording { Position, differs_only_in_time }
import ./recording_page
import ./widgets { was_pressed }

pub fn show(edit app: App, now: TimeOfDay) {
  // Whatever key he presses on whatever page, these are the only changes to his dishes.
  claim app.notebook.dishes == old app.notebook.dishes or match old app.page {
    :recording(_) => any at: Position {
      differs_only_in_time(old app.notebook.dishes, app.notebook.dishes, at)
    }
    :keep_changes(draft) =>
      was_pressed('y') and is_kept(draft, old app.notebook.dishes, app.notebook.dishes)
    :remove_dish => was_pressed('y')
      and app.notebook.dishes == (old app.notebook.dishes).without(old app.selected_dish)
    else => false
  }

  // No key gives two dishes one name, which would make the notebook unreadable.
  claim keeps_names_distinct(old app.notebook.dishes, app.notebook.dishes)

  // A shortcut is agreed to only by a Y, on the page that asks about it.
  claim agrees_only_by_yes(old app, app)

  // The plan that he is shown has his dishes, his kitchen and just the shortcuts that he agreed to.
  claim plans_as_told(old app, app, now)

  // A yes never carries over to another dinner.
  claim keeps_answers_fresh(old app, app)

  // The job that he's asked about is one for his hands, on the list that he was looking at.
  claim asks_about_his_list(old app.page, app.page)

  // He can't catch up from a job that the clock has left behind until he presses N to say that
  // he has begun no later one.
  claim passes_later_job_only_by_no(old app.page, app.page, now)

  // No answer to that question changes his notebook.
  claim if old app.page is :later_job(_, _) { app.notebook == old app.notebook }

  // When he's catching up, dinner is put back only by a Y, and by the time that he was offered.
  claim delays_only_by_yes(old app, app)

  // Being late changes no dish, no recorded time and nothing on the form.
  claim catches_up_harmlessly(old app, app)

  // A mealtime that has gone by is never taken for the next day's unless he's asked, and says yes.
  claim takes_next_day_only_by_yes(old app, app, now)

  ui.intercept_keys(_ => {
    app.notice.clear()
    false
  })

  ui.column(height: :fill, gap: 1, padding: (2, 1), () => {
    show_page(edit app, now)
    if not app.notice.is_empty() { ui.text(app.notice, style: Style { color: :yellow }) }
    if app.save_problem is some(problem) { ui.text(problem, style: Style { color: :red }) }
  })
}

fn show_page(edit app: App, now: TimeOfDay) {
  // Repeating these here, and on the pages that they're about, keeps their proofs short.
  claim plans_as_told(old app, app, now)
  claim keeps_answers_fresh(old app, app)
  claim catches_up_harmlessly(old app, app)
  claim asks_about_his_list(old app.page, app.page)
  claim passes_later_job_only_by_no(old app.page, app.page, now)
  claim agrees_only_by_yes(old app, app)
  claim delays_only_by_yes(old app, app)
  claim keeps_names_distinct(old app.notebook.dishes, app.notebook.dishes)
  claim takes_next_day_only_by_yes(old app, app, now)

  match app.page {
    :menu => menu_page.show(edit app)
    :kitchen => kitchen_page.show(edit app, now)
    :next_day(asked_at) => kitchen_page.ask_about_day(edit app, asked_at, now)
    :shortcut(clash, offers) => clash_pages.ask(edit app, clash, offers, now)
    :stuck(clash, delay) => match app.attempt.outset {
      :fresh => clash_pages.explain(edit app, clash, delay, now)
      :catching_up(setback) if delay is some(minutes) =>
        clash_pages.offer_delay(edit app, setback, clash, minutes, now)
      :catching_up(setback) => clash_pages.explain_setback(edit app, setback, clash)
    }
    :list(plan) => list_page.show(edit app, plan, now)
    :later_job(asked, due) => late_page.ask_about_later_job(edit app, asked, due, now)
    :late(asked) => late_page.show(edit app, asked, now)
    :recording(plan) => recording_page.show(edit app, plan)
    :dish(draft) => dish_page.show(edit app, draft)
    :job(draft, edited) => job_page.show(edit app, draft, edited)
    :keep_changes(draft) => dish_page.ask_to_keep(edit app, draft)
    :remove_dish => dish_page.ask_to_remove(edit app)
  }
}
