import ./planner
import ./samples { dinner_of, named }

fn with_plan() -> Notebook {
  Notebook {
    ..Notebook(),
    last_plan: planner.find_plan(dinner_of(named(["Baked salmon", "Rice"]))),
  }
}

test "a notebook reads back the same" (dish: Dish, kitchen: Kitchen, mealtime: TimeOfDay) {
  notebook = Notebook { ..with_plan(), dishes: [dish], kitchen, mealtime }
  expect decode(encode(notebook)) == notebook
}

test "a file that has been badly edited is refused" {
  (good, bad) = each(
    (`"Peas"`, `" rice"`),
    (`"minutes": 35`, `"minutes": 0`),
    (`"keeps_warm"`, `"keeps_wram"`),
    (`"available": 240`, `"available": 10`),
    (`"course": 1`, `"course": 2`),
  )
  expect decode(encode(with_plan()).replace(good, bad)) fails Damaged { .. }
}

expect repeated_name(Notebook().dishes) is none
