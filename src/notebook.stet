// All that's remembered from one dinner to the next.
import ./dinner { Kitchen, TimeOfDay }
import ./dishes { Dish }
import ./first_dishes
import ./plan { Plan }

pub data Notebook {
  dishes: List<Dish>,
  kitchen: Kitchen,
  mealtime: TimeOfDay,
  last_plan: Plan? = none,
}

pub fn Notebook.new() -> Notebook {
  Notebook { dishes: first_dishes.all, kitchen: Kitchen {}, mealtime: 18 * 60 }
}
