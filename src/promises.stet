// What the claims about the form's keys mean. Most compare the form before a key with the form
// after it. They're kept apart from the code that they check.
import ./advice { Offer }
import ./app { App, Attempt, Page }
import ./dinner { Shortcut, TimeOfDay }
import ./notebook { Notebook }
import ./plan { Plan }
import ./setback { Setback, keeps_settled }
import ./widgets { was_pressed }

// A new plan follows his answers, and a list that comes onto the screen is the last plan's.
pub spec fn plans_as_told(before: App, after: App, now: TimeOfDay) -> Bool {
  last_plan = after.notebook.last_plan
  is_new = last_plan != before.notebook.last_plan
  (not is_new or (last_plan is some(plan) and follows_answers(plan, after, now)))
    and if after.page is :list(shown) and after.page != before.page { last_plan == shown }
}

// Any new shortcut is the one that he was being asked about, and he pressed Y.
pub spec fn agrees_only_by_yes(before: App, after: App) -> Bool {
  every offer in after.attempt.agreed {
    before.attempt.agreed.has(offer)
      or (before.page is :shortcut(_, offers) and offer == offers[0] and was_pressed('y'))
  }
}

// Any new delay is the one that he was being offered, and he pressed Y. A new attempt has none.
pub spec fn delays_only_by_yes(before: App, after: App) -> Bool {
  after.attempt.delay == before.attempt.delay
    or after.attempt.delay == 0
    or (before.page is :stuck(_, some(offered))
      and was_pressed('y')
      and after.attempt.delay == before.attempt.delay + offered)
}

// Answers are forgotten when planning begins, and the ticks and any setback don't change until it's
// over. It has a setback only if it began with the question about that job.
pub spec fn keeps_answers_fresh(before: App, after: App) -> Bool {
  if is_asking(before.page) {
    return after.ticked == before.ticked and after.attempt.outset == before.attempt.outset
  }

  has_begun = is_asking(after.page) or after.notebook.last_plan != before.notebook.last_plan
  if not has_begun { return true }
  after.attempt.agreed.is_empty()
    and after.attempt.delay == 0
    and if before.page is :late(asked) {
      after.attempt.outset is :catching_up(setback)
        and setback.plan == asked.plan
        and setback.late_slot == asked.late_slot
    } else {
      after.attempt.outset is :fresh
    }
}

// The pages that L leads to have a hands-on job of the list that it was pressed on.
pub spec fn asks_about_his_list(before: Page, after: Page) -> Bool {
  :late(asked) | :later_job(asked, _) = after else return true
  match before {
    :list(plan) =>
      asked.plan == plan and plan.slots.has(asked.late_slot) and asked.late_slot.effort == :hands_on
    :late(earlier) | :later_job(earlier, _) =>
      asked.plan == earlier.plan and asked.late_slot == earlier.late_slot
    else => false
  }
}

// He gets to a job that the clock has left behind only by an N to the question about later jobs.
pub spec fn passes_later_job_only_by_no(before: Page, after: Page, now: TimeOfDay) -> Bool {
  if opens_job_left_behind(before, after, now) { before is :later_job(_, _) and was_pressed('n') }
}

// The page that asks how late he is has just opened, for a job that the clock has left behind.
pub spec fn opens_job_left_behind(before: Page, after: Page, now: TimeOfDay) -> Bool {
  before is not :late(_) and after is :late(asked) and is_left_behind(asked, now)
}

// The time is between the start of a later job for his hands and two hours after dinner.
spec fn is_left_behind(asked: Setback, now: TimeOfDay) -> Bool {
  any slot in asked.plan.slots {
    slot.effort == :hands_on
      and slot.start > asked.late_slot.start
      and (now - asked.plan.dinner.mealtime - slot.start).floor_mod(24 * 60) < 2 * 60 - slot.start
  }
}

// Catching up changes nothing in the notebook but its last list, and that only as the new one is
// shown.
pub spec fn catches_up_harmlessly(before: App, after: App) -> Bool {
  is_catching_up =
    before.page is :late(_) or (is_asking(before.page) and before.attempt.outset is :catching_up(_))
  not is_catching_up
    or after.notebook == before.notebook
    or (after.page is :list(shown)
      and after.notebook == Notebook { ..before.notebook, last_plan: shown })
}

// Planning for the next day begins only by a Y to the question about the day.
pub spec fn takes_next_day_only_by_yes(before: App, after: App, now: TimeOfDay) -> Bool {
  if begins_for_next_day(before, after, now) { before.page is :next_day(_) and was_pressed('y') }
}

// Planning from the form has just begun, for a mealtime that's earlier in the day than his start.
pub spec fn begins_for_next_day(before: App, after: App, now: TimeOfDay) -> Bool {
  has_planned = is_asking(after.page)
    or after.notebook.last_plan != before.notebook.last_plan
    or (after.page is :list(_) and before.page is not :menu | :list(_) | :later_job(_, _))
  has_planned
    and not is_asking(before.page)
    and before.page is not :late(_)
    and after.notebook.mealtime < (after.start else now)
}

spec fn is_asking(page: Page) -> Bool { page is :shortcut(_, _) | :stuck(_, _) }

// The plan is for the dishes that are ticked, in his kitchen and at his mealtime, and its shortcuts
// are just those that he has agreed to. Nothing in it is late. If he's catching up, it follows his
// old list instead.
pub spec fn follows_answers(plan: Plan, app: App, now: TimeOfDay) -> Bool {
  if app.attempt.outset is :catching_up(setback) { return follows_list(plan, setback, app.attempt) }
  dinner = plan.dinner
  dinner.courses.map(course => course.dish)
      == app.notebook.dishes.filter(dish => app.ticked.has(dish.name))
    and (every slot in plan.slots { slot.late == 0 })
    and dinner.kitchen == app.notebook.kitchen
    and dinner.mealtime == app.notebook.mealtime
    and (dinner.mealtime - dinner.available).floor_mod(24 * 60) == (app.start else now)
    and every c, course in dinner.courses {
      every shortcut: Shortcut {
        course.shortcuts.has(shortcut) == app.attempt.agreed.has(Offer { course: c, shortcut })
      }
    }
}

// The plan keeps what's settled, and has the old list's dishes and kitchen. Its mealtime and its
// shortcuts differ only as he has agreed.
pub spec fn follows_list(plan: Plan, setback: Setback, attempt: Attempt) -> Bool {
  (dinner, was) = (plan.dinner, setback.plan.dinner)
  keeps_settled(setback, plan)
    and dinner.kitchen == was.kitchen
    and dinner.mealtime == (was.mealtime + attempt.delay).floor_mod(24 * 60)
    and dinner.courses.size == was.courses.size
    and every c, course in dinner.courses {
      course.dish == was.courses[c].dish and every shortcut: Shortcut {
        course.shortcuts.has(shortcut)
          == (was.courses[c].shortcuts.has(shortcut)
            or attempt.agreed.has(Offer { course: c, shortcut }))
      }
    }
}
