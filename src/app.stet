// The state of the form, and what the cook can do to it. There are no ports here, so the caller
// says what time it is.
import ./advice { Advice, Offer, Offers }
import ./bell { Bell }
import ./clash { Clash }
import ./cook_along
import ./dinner { Course, Dinner, Shortcut, TimeOfDay }
import ./dishes { Dish, Minutes }
import ./drafts { Draft, JobDraft }
import ./fields { Cursor }
import ./notebook { Notebook }
import ./outset { Outset }
import ./plan { Plan, Slot }
import ./setback { Setback, keeps_settled }
import ./timed_list { Line }
import ./words

pub type Page =
  | menu
  | kitchen
  // He finished the form at this time, with a mealtime that's earlier in the day than his start.
  | next_day(TimeOfDay)
  | shortcut(Clash, Offers)
  | stuck(Clash, Int?)
  | list(Plan)
  // He pressed L on the setback's job, when this later one had fallen due.
  | later_job(Setback, Slot)
  | late(Setback)
  | review(Plan)
  | dish(Draft)
  | job(Draft, JobDraft)
  | keep_changes(Draft)
  | remove_dish

// One go at planning a dinner: when it began, and what he has said about shortcuts since.
pub data Attempt {
  began: TimeOfDay = 0,
  agreed: List<Offer> = [],
  declined: List<Offer> = [],
  // If he's catching up, the dinner is the setback's and not the form's. He has agreed to put it
  // back by `delay` minutes.
  outset: Outset = :fresh,
  delay: Int = 0,
}

pub data App {
  notebook: Notebook,
  page: Page = :menu,
  cursor: Cursor = Cursor {},
  // This is shown until the next key.
  notice: Text = "",
  // This is shown until a save succeeds.
  save_problem: Text? = none,
  // The names of the dishes that are for dinner.
  ticked: Set<Text> = Set(),
  selected_dish: Size = 0,
  // When he can start. It's none for now.
  start: TimeOfDay? = none,
  attempt: Attempt = Attempt {},
  bell: Bell = Bell(),
}

pub fn App.go_to(edit self, take page: Page) {
  @page = page
  @cursor = Cursor {}
  @bell.stop_watching()
}

pub fn App.toggle_selected(edit self) {
  name = @notebook.dishes[@selected_dish].name
  if @ticked.has(name) { _ = @ticked.swap_remove(name) } else { @ticked.add(name) }
}

pub fn App.menu(self) -> List<Dish> { @notebook.dishes.filter(dish => @ticked.has(dish.name)) }

pub fn App.finish_menu(edit self) {
  if @menu().is_empty() {
    @notice = "Tick a dish first, with the space bar."
  } else {
    @go_to(:kitchen)
  }
}

// A mealtime that's earlier in the day than the start is the next day's.
pub fn App.available(self, now: TimeOfDay) -> Minutes {
  words.time_after(@notebook.mealtime, -(@start else now))
}

pub fn App.finish_kitchen(edit self, now: TimeOfDay) {
  if @notebook.mealtime < (@start else now) { return @go_to(:next_day(now)) }
  @begin_planning(now, now)
}

// `began` is when he finished the form, so that a mealtime that has passed since is noticed.
pub fn App.begin_planning(edit self, began: TimeOfDay, now: TimeOfDay) {
  @attempt = Attempt { began }
  @try_to_plan(now)
}

pub fn App.agree_to(edit self, offer: Offer, now: TimeOfDay) {
  @attempt.agreed.push(offer)
  @try_to_plan(now)
}

pub fn App.decline(edit self, offer: Offer, now: TimeOfDay) {
  @attempt.declined.push(offer)
  @try_to_plan(now)
}

pub fn App.move_dinner_to(edit self, mealtime: TimeOfDay, now: TimeOfDay) {
  @notebook.mealtime = mealtime
  @try_to_plan(now)
}

pub fn App.ask_how_late(edit self, plan: Plan, line: Line, now: TimeOfDay) {
  if line.kind is not :hands_on {
    @notice = "Choose a DO line first: the job that you're late with."
    return
  }

  job = plan.slots.first_where(slot => slot.effort is :hands_on and slot.start == line.at)
    else panic("a DO line is for a job")
  asked = Setback.suggested(plan, job, now)
  if cook_along.last_due(plan, now) is some(due) and due.start > job.start {
    @go_to(:later_job(asked, due))
  } else {
    @go_to(:late(asked))
  }
}

pub fn App.begin_catching_up(edit self, setback: Setback) {
  @attempt = Attempt { outset: :catching_up(setback) }
  @try_to_catch_up(setback)
}

pub fn App.put_dinner_back(edit self, minutes: Int, now: TimeOfDay) {
  @attempt.delay += minutes
  @try_to_plan(now)
}

// Shows the last list, new or not, with the highlight on the job that he's late with.
pub fn App.return_to_list(edit self, setback: Setback) {
  plan = @notebook.last_plan else panic("he was late with the last list")
  @go_to(:list(plan))
  @cursor.row = timed_list.row_at(plan, setback.slot.start - setback.delay_of(plan.dinner))
}

// Goes back to where the questions about a clash began.
pub fn App.leave_questions(edit self) {
  if @attempt.outset is :catching_up(setback) { @return_to_list(setback) } else { @go_to(:kitchen) }
}

// A new plan follows his answers, and a list that comes onto the screen is the last plan's.
pub spec fn plans_as_told(before: App, after: App, now: TimeOfDay) -> Bool {
  last_plan = after.notebook.last_plan
  is_new = last_plan != before.notebook.last_plan
  (not is_new or (last_plan is some(plan) and follows_answers(plan, after, now)))
    and if after.page is :list(shown) and after.page != before.page { last_plan == shown }
}

// Answers are forgotten when planning begins, and the ticks and any setback don't change until it's
// over. It has a setback only if it began with the question about that job.
pub spec fn keeps_answers_fresh(before: App, after: App) -> Bool {
  if is_asking(before.page) {
    return after.ticked == before.ticked and after.attempt.outset == before.attempt.outset
  }

  has_begun = is_asking(after.page) or after.notebook.last_plan != before.notebook.last_plan
  if not has_begun { return true }
  after.attempt.agreed.is_empty()
    and after.attempt.delay == 0
    and if before.page is :late(asked) {
      after.attempt.outset is :catching_up(setback)
        and setback.plan == asked.plan
        and setback.slot == asked.slot
    } else {
      after.attempt.outset is :fresh
    }
}

// The pages that L leads to have a hands-on job of the list that it was pressed on.
pub spec fn asks_about_his_list(before: Page, after: Page) -> Bool {
  :late(asked) | :later_job(asked, _) = after else return true
  match before {
    :list(plan) =>
      asked.plan == plan and plan.slots.has(asked.slot) and asked.slot.effort == :hands_on
    :late(earlier) | :later_job(earlier, _) =>
      asked.plan == earlier.plan and asked.slot == earlier.slot
    else => false
  }
}

// The page that asks how late he is has just opened, for a job that the clock has left behind.
pub spec fn opens_job_left_behind(before: Page, after: Page, now: TimeOfDay) -> Bool {
  before is not :late(_) and after is :late(asked) and is_left_behind(asked, now)
}

// The time is between the start of a later job for his hands and two hours after dinner.
spec fn is_left_behind(asked: Setback, now: TimeOfDay) -> Bool {
  any slot in asked.plan.slots {
    slot.effort == :hands_on
      and slot.start > asked.slot.start
      and (now - asked.plan.dinner.mealtime - slot.start).floor_mod(24 * 60) < 2 * 60 - slot.start
  }
}

// Catching up changes nothing in the notebook but its last list, and that only as the new one is
// shown.
pub spec fn catches_up_harmlessly(before: App, after: App) -> Bool {
  is_catching_up =
    before.page is :late(_) or (is_asking(before.page) and before.attempt.outset is :catching_up(_))
  not is_catching_up
    or after.notebook == before.notebook
    or (after.page is :list(shown)
      and after.notebook == Notebook { ..before.notebook, last_plan: shown })
}

// Planning from the form has just begun, for a mealtime that's earlier in the day than his start.
pub spec fn begins_for_next_day(before: App, after: App, now: TimeOfDay) -> Bool {
  has_planned = is_asking(after.page)
    or after.notebook.last_plan != before.notebook.last_plan
    or (after.page is :list(_) and before.page is not :menu | :list(_) | :later_job(_, _))
  has_planned
    and not is_asking(before.page)
    and before.page is not :late(_)
    and after.notebook.mealtime < (after.start else now)
}

spec fn is_asking(page: Page) -> Bool { page is :shortcut(_, _) | :stuck(_, _) }

// The plan is for the dishes that are ticked, in his kitchen and at his mealtime, and its shortcuts
// are just those that he has agreed to. Nothing in it is late. If he's catching up, it follows his
// old list instead.
spec fn follows_answers(plan: Plan, app: App, now: TimeOfDay) -> Bool {
  if app.attempt.outset is :catching_up(setback) { return follows_list(plan, setback, app.attempt) }
  dinner = plan.dinner
  dinner.courses.map(course => course.dish)
      == app.notebook.dishes.filter(dish => app.ticked.has(dish.name))
    and (every slot in plan.slots { slot.late == 0 })
    and dinner.kitchen == app.notebook.kitchen
    and dinner.mealtime == app.notebook.mealtime
    and (dinner.mealtime - dinner.available).floor_mod(24 * 60) == (app.start else now)
    and every c, course in dinner.courses {
      every shortcut: Shortcut {
        course.shortcuts.has(shortcut) == app.attempt.agreed.has(Offer { course: c, shortcut })
      }
    }
}

// The plan keeps what's settled, and has the old list's dishes and kitchen. Its mealtime and its
// shortcuts differ only as he has agreed.
spec fn follows_list(plan: Plan, setback: Setback, attempt: Attempt) -> Bool {
  (dinner, was) = (plan.dinner, setback.plan.dinner)
  keeps_settled(setback, plan)
    and dinner.kitchen == was.kitchen
    and dinner.mealtime == (was.mealtime + attempt.delay).floor_mod(24 * 60)
    and dinner.courses.size == was.courses.size
    and every c, course in dinner.courses {
      course.dish == was.courses[c].dish and every shortcut: Shortcut {
        course.shortcuts.has(shortcut)
          == (was.courses[c].shortcuts.has(shortcut)
            or attempt.agreed.has(Offer { course: c, shortcut }))
      }
    }
}

fn App.try_to_plan(edit self, now: TimeOfDay) {
  claim if @page is :list(plan) {
    @notebook.last_plan == plan and follows_answers(plan, self, now)
  } else {
    @notebook.last_plan == old @notebook.last_plan
  }

  claim @page is not :late(_) | :later_job(_, _)

  if @attempt.outset is :catching_up(setback) { return @try_to_catch_up(setback) }
  if @available(now) > @available(@attempt.began) {
    @notice = "The mealtime has gone by, so please choose another."
    return @go_to(:kitchen)
  }

  asked = Dinner {
    courses: @menu().map(dish => Course { dish }),
    kitchen: @notebook.kitchen,
    mealtime: @notebook.mealtime,
    available: @available(now),
  }

  @take_advice(advice.advise(advice.with_shortcuts(asked, @attempt.agreed), @attempt.declined))
}

fn App.try_to_catch_up(edit self, setback: Setback) {
  claim if @page is :list(plan) {
    @notebook.last_plan == plan and follows_list(plan, setback, @attempt)
  } else {
    @notebook.last_plan == old @notebook.last_plan
  }

  asked = advice.with_shortcuts(advice.delayed(setback.dinner(), @attempt.delay), @attempt.agreed)
  @take_advice(advice.advise(asked, @attempt.declined, :catching_up(setback)))
  if @page is :list(_) { @return_to_list(setback) }
}

fn App.take_advice(edit self, take given: Advice) {
  match given {
    :ready(plan) => {
      @notebook.last_plan = plan
      @go_to(:list(plan))
    }
    :ask(clash, offers) => @go_to(:shortcut(clash, offers))
    :stuck(clash, delay) => @go_to(:stuck(clash, delay))
  }
}
