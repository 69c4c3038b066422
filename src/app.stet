// The state of the form, and what the cook can do to it. There are no ports here, so the caller
// says what time it is.
import ./dinner { TimeOfDay }
import ./dishes { Dish, Minutes }
import ./fields { Cursor }
import ./notebook { Notebook }
import ./words

pub type Page = menu | kitchen

pub data App {
  notebook: Notebook,
  page: Page = :menu,
  cursor: Cursor = Cursor {},
  // This is shown until the next key.
  notice: Text = "",
  // The names of the dishes that are for dinner.
  ticked: Set<Text> = Set(),
  selected_dish: Size = 0,
  // When he can start. It's none for now.
  start: TimeOfDay? = none,
}

pub fn App.go_to(edit self, take page: Page) {
  @page = page
  @cursor = Cursor {}
}

pub fn App.toggle_selected(edit self) {
  name = @notebook.dishes[@selected_dish].name
  if @ticked.has(name) { _ = @ticked.swap_remove(name) } else { @ticked.add(name) }
}

pub fn App.menu(self) -> List<Dish> { @notebook.dishes.filter(dish => @ticked.has(dish.name)) }

pub fn App.finish_menu(edit self) {
  if @menu().is_empty() {
    @notice = "Tick a dish first, with the space bar."
  } else {
    @go_to(:kitchen)
  }
}

// A mealtime that's earlier in the day than the start is the next day's.
pub fn App.available(self, now: TimeOfDay) -> Minutes {
  words.time_after(@notebook.mealtime, -(@start else now))
}
