// The state of the form: the page that he's on, and his answers so far. There are no ports here or
// in the modules that change it, so the caller says what time it is.
import ./advice { Offer, Offers }
import ./bell { Bell }
import ./clash { Clash }
import ./dinner { TimeOfDay }
import ./dishes { Dish, Minutes }
import ./drafts { Draft, JobDraft }
import ./fields { Cursor }
import ./notebook { Notebook }
import ./outset { Outset }
import ./plan { Plan, Slot }
import ./setback { Setback }
import ./timed_list
import ./words

pub type Page =
  | menu
  | kitchen
  // He finished the form at this time, with a mealtime that's earlier in the day than his start.
  | next_day(TimeOfDay)
  | shortcut(Clash, Offers)
  | stuck(Clash, Int?)
  | list(Plan)
  // He pressed L on the setback's job, when this later one had fallen due.
  | later_job(Setback, Slot)
  | late(Setback)
  | recording(Plan)
  | dish(Draft)
  | job(Draft, JobDraft)
  | keep_changes(Draft)
  | remove_dish

// One go at planning a dinner: when it began, and what he has said about shortcuts since.
pub data Attempt {
  began: TimeOfDay = 0,
  agreed: List<Offer> = [],
  declined: List<Offer> = [],
  // If he's catching up, the dinner is the setback's and not the form's. He has agreed to put it
  // back by `delay` minutes.
  outset: Outset = :fresh,
  delay: Int = 0,
}

pub data App {
  notebook: Notebook,
  page: Page = :menu,
  cursor: Cursor = Cursor {},
  // This is shown until the next key.
  notice: Text = "",
  // This is shown until a save succeeds.
  save_problem: Text? = none,
  // The names of the dishes that are for dinner.
  ticked: Set<Text> = Set(),
  selected_dish: Size = 0,
  // When he can start. It's none for now.
  start: TimeOfDay? = none,
  attempt: Attempt = Attempt {},
  bell: Bell = Bell(),
}

pub fn App.go_to(edit self, take page: Page) {
  @page = page
  @cursor = Cursor {}
  @bell.stop_watching()
}

pub fn App.toggle_selected(edit self) {
  name = @notebook.dishes[@selected_dish].name
  if @ticked.has(name) { _ = @ticked.swap_remove(name) } else { @ticked.add(name) }
}

pub fn App.menu(self) -> List<Dish> { @notebook.dishes.filter(dish => @ticked.has(dish.name)) }

pub fn App.finish_menu(edit self) {
  if @menu().is_empty() {
    @notice = "Tick a dish first, with the space bar."
  } else {
    @go_to(:kitchen)
  }
}

// A mealtime that's earlier in the day than the start is the next day's.
pub fn App.available(self, now: TimeOfDay) -> Minutes {
  words.time_after(@notebook.mealtime, -(@start else now))
}

// Shows the last list, new or not, with the highlight on the job that he's late with.
pub fn App.return_to_list(edit self, setback: Setback) {
  plan = @notebook.last_plan else panic("he was late with the last list")
  @go_to(:list(plan))
  @cursor.row = timed_list.row_at(plan, setback.late_slot.start - setback.delay_of(plan.dinner))
}
