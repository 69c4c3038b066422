// The state of the form, and what the cook can do to it. There are no ports here.
import ./dishes { Dish }
import ./first_dishes

pub data App {
  dishes: List<Dish> = first_dishes.all,
  // The names of the dishes that are for dinner.
  ticked: Set<Text> = Set(),
  selected_dish: Size = 0,
}

pub fn App.toggle_selected(edit self) {
  name = @dishes[@selected_dish].name
  if @ticked.has(name) { _ = @ticked.swap_remove(name) } else { @ticked.add(name) }
}
