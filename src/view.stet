// Shows the page that the form is on.
import extra/term_ui as ui
import extra/tui { Style }
import ./app { App, Page, is_kept, plans_as_told }
import ./clash_pages
import ./dinner { TimeOfDay }
import ./dish_page
import ./job_page
import ./kitchen_page
import ./list_page
import ./menu_page
import ./review { Position, differs_only_in_time }
import ./review_page
import ./widgets { was_pressed }

pub fn show(edit app: App, now: TimeOfDay) {
  // Whatever key he presses on whatever page, these are the only changes to his dishes.
  claim app.notebook.dishes == old app.notebook.dishes or match old app.page {
    :review(_) => any at: Position {
      differs_only_in_time(old app.notebook.dishes, app.notebook.dishes, at)
    }
    :keep_changes(draft) =>
      was_pressed('y') and is_kept(draft, old app.notebook.dishes, app.notebook.dishes)
    :remove_dish => was_pressed('y')
      and app.notebook.dishes == (old app.notebook.dishes).without(old app.selected_dish)
    else => false
  }

  // A shortcut is agreed to only by a Y, on the page that asks about it.
  claim every offer in app.attempt.agreed {
    (old app.attempt.agreed).has(offer)
      or (old app.page is :shortcut(_, offers) and offer == offers[0] and was_pressed('y'))
  }

  // The plan that he is shown has his dishes, his kitchen and just the shortcuts that he agreed to.
  claim plans_as_told(old app, app, now)

  // Answers are forgotten when planning begins, and the ticks don't change until it's over.
  claim if is_asking(old app.page) {
    app.ticked == old app.ticked
  } else if is_asking(app.page) or app.notebook.last_plan != old app.notebook.last_plan {
    app.attempt.agreed.is_empty()
  }

  ui.intercept_keys(_ => {
    app.notice.clear()
    false
  })

  ui.column(height: :fill, gap: 1, padding: (2, 1), () => {
    show_page(edit app, now)
    if not app.notice.is_empty() { ui.text(app.notice, style: Style { color: :yellow }) }
    if app.save_problem is some(problem) { ui.text(problem, style: Style { color: :red }) }
  })
}

spec fn is_asking(page: Page) -> Bool { page is :shortcut(_, _) | :stuck(_, _) }

fn show_page(edit app: App, now: TimeOfDay) {
  claim plans_as_told(old app, app, now)

  match app.page {
    :menu => menu_page.show(edit app)
    :kitchen => kitchen_page.show(edit app, now)
    :shortcut(clash, offers) => clash_pages.ask(edit app, clash, offers, now)
    :stuck(clash, delay) => clash_pages.explain(edit app, clash, delay, now)
    :list(plan) => list_page.show(edit app, plan)
    :review(plan) => review_page.show(edit app, plan)
    :dish(draft) => dish_page.show(edit app, draft)
    :job(draft, edited) => job_page.show(edit app, draft, edited)
    :keep_changes(draft) => dish_page.ask_to_keep(edit app, draft)
    :remove_dish => dish_page.ask_to_remove(edit app)
  }
}
