// What he's shown if a dinner doesn't fit: a question about a shortcut, or else just the clash.
import extra/term_ui as ui
import extra/tui { Style }
import ./advice { Offer, Offers }
import ./app { App }
import ./clash { Clash }
import ./dinner { TimeOfDay }
import ./planning
import ./promises { catches_up_harmlessly, delays_only_by_yes, plans_as_told }
import ./setback { Setback }
import ./timed_list
import ./widgets { quit_key, text_page, was_pressed }
import ./words

const question_keys: List<(Str, Str)> = [("Y", "yes"), ("N", "no"), ("Esc", "back"), quit_key]
const stuck_keys: List<(Str, Str)> = [("D", "change the dishes"), ("Esc", "back"), quit_key]
const no_plan_keys: List<(Str, Str)> = [("Esc", "back to the list"), quit_key]

pub fn ask(edit app: App, clash: Clash, offers: Offers, now: TimeOfDay) {
  claim plans_as_told(old app, app, now)
  claim if old app.page is :shortcut(_, _) { catches_up_harmlessly(old app, app) }
  claim every offer in app.attempt.agreed {
    (old app.attempt.agreed).has(offer) or (offer == offers[0] and was_pressed('y'))
  }

  asked = question(app, offers[0])
  text_page("It doesn't quite fit, but a shortcut would help.", asked, question_keys, () => {
    // The question comes first, so that it's in view in a small window.
    ui.text(asked, style: Style { bold: true })
    if offers.size > 1 {
      ui.text("It would take {(offers.size - 1).with_noun("more shortcut", "more shortcuts")} too.")
    }

    ui.text(clash.describe())
    ui.text("No cooking time is shortened.")
  })

  if widgets.is_letter_pressed('y') { return planning.agree_to(edit app, offers[0], now) }
  if widgets.is_letter_pressed('n') { return planning.decline(edit app, offers[0], now) }
  if ui.is_pressed(:escape) { planning.leave_questions(edit app) }
}

fn question(app: App, offer: Offer) -> Text {
  dish = match app.attempt.outset {
    :fresh => app.menu()[offer.course]
    :catching_up(setback) => setback.plan.dinner.courses[offer.course].dish
  }

  match offer.shortcut {
    :quicker(job) => {
      quicker = dish.jobs[job].quicker else panic("only a job's own shortcut is offered")
      "{dish.name}: would you do it this way?\n"
        + "    {quicker.title}\n"
        + "instead of\n"
        + "    {dish.jobs[job].usual.title}"
    }
    // It may be finished already.
    :keep_warm if app.attempt.outset is :catching_up(_) =>
      "{dish.name}: would you keep it warm under foil or a lid, "
        + "for up to {words.minutes(dish.keeps_warm)} more?"
    :keep_warm => "{dish.name}: would you finish this up to {words.minutes(dish.keeps_warm)} "
      + "sooner, and keep it warm under foil or a lid?"
  }
}

pub fn explain(edit app: App, clash: Clash, delay: Int?, now: TimeOfDay) {
  claim plans_as_told(old app, app, now)

  later = delay.map(minutes => words.time_after(app.notebook.mealtime, minutes))
  keys = if later is none { stuck_keys } else { [("Y", "eat later")] + stuck_keys }
  text_page("I couldn't find a plan for this dinner.", clash.describe(), keys, () => {
    ui.text(clash.describe())
    ui.text("I found no shortcut left that would be enough, and cooking times are never shortened.")
    suggestion = if later is some(time) {
      "It could be ready at {words.clock(time)}. Would you like to eat then?"
    } else {
      "You could swap or leave out a dish, or go back and check your answers."
    }

    ui.text(suggestion, style: Style { bold: true })
  })

  if later is some(time) and widgets.is_letter_pressed('y') {
    planning.change_form_mealtime(edit app, time, now)
  }

  if widgets.is_letter_pressed('d') { app.go_to(:menu) }
  if ui.is_pressed(:escape) or widgets.is_letter_pressed('n') { app.go_to(:kitchen) }
}

// He can't catch up by the mealtime, but he can if it's this many minutes later.
pub fn offer_delay(edit app: App, setback: Setback, clash: Clash, delay: Int, now: TimeOfDay) {
  claim plans_as_told(old app, app, now)
  claim if old app.attempt.outset == :catching_up(setback) { catches_up_harmlessly(old app, app) }
  claim if old app.page == :stuck(clash, delay) { delays_only_by_yes(old app, app) }

  mealtime = clash.dinner.mealtime
  later = words.clock(words.time_after(mealtime, delay))
  title = "I couldn't find a way to catch up by {words.clock(mealtime)}."
  text_page(title, later, question_keys, () => {
    offer = "It could be ready at {later}. Would you like to eat then?"
    ui.text(offer, style: Style { bold: true })
    ui.text(clash.describe())
  })

  if widgets.is_letter_pressed('y') { return planning.delay_list_mealtime(edit app, delay, now) }
  if ui.is_pressed(:escape) or widgets.is_letter_pressed('n') { app.return_to_list(setback) }
}

// He can't catch up, even by a later mealtime.
pub fn explain_setback(edit app: App, setback: Setback, clash: Clash) {
  claim app.notebook == old app.notebook

  text_page("I couldn't find a plan for the rest of this dinner.", "", no_plan_keys, () => {
    // These come first, so that they're in view in a small window.
    for reminder in setback.reminders() {
      by = timed_list.clock(setback.plan, reminder.by)
      ui.text("Come back to {reminder.dish} by {by}.", style: Style { bold: true })
    }

    ui.text(clash.describe())
    ui.text("I found no shortcut left, or later mealtime, that would do. Your list is as it was.")
  })

  if ui.is_pressed(:escape) or widgets.is_letter_pressed('n') { app.return_to_list(setback) }
}
