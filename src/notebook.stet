// All that's remembered from one dinner to the next.
import unicode
import ./dinner { Kitchen, TimeOfDay }
import ./dishes { Dish }
import ./first_dishes
import ./plan { Plan }

pub data Notebook {
  dishes: List<Dish>,
  kitchen: Kitchen,
  mealtime: TimeOfDay,
  last_plan: Plan? = none,
}

pub fn Notebook.new() -> Notebook {
  Notebook { dishes: first_dishes.all, kitchen: Kitchen {}, mealtime: 18 * 60 }
}

pub table Refusal | message: Str {
  no_name         | "Please give the dish a name."
  name_taken      | "You already have a dish with that name."
  no_jobs         | "A dish needs at least one job."
}

// Replaces the dish at this position, or adds it if that's none. Returns where it is.
pub fn Notebook.put_dish(edit self, position: Size?, take dish: Dish) -> Size {
  require if position is some(at) { at < @dishes.size }

  // No other dish is lost or changed.
  claim @dishes.size >= (old @dishes).size
  claim every i in 0..(old @dishes).size { position == some(i) or @dishes[i] == (old @dishes)[i] }
  claim if succeeds { @dishes.get(result) == some(old dish) } else { @dishes == old @dishes }

  key = unicode.name_key(dish.name)
  if key.is_empty() { fail Refusal.no_name }
  for index, other in @dishes {
    if position != some(index) and unicode.name_key(other.name) == key { fail Refusal.name_taken }
  }

  if dish.jobs.is_empty() { fail Refusal.no_jobs }

  if position is some(at) { @dishes[at] = dish } else { @dishes.push(dish) }
  position else @dishes.size - 1
}
