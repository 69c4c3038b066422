import ./planner
import ./samples { bread_and_chops, dinner_of, named, plan_of }
import ./timed_list

fn with_plan() -> Notebook {
  Notebook {
    ..Notebook(),
    last_plan: planner.find_plan(dinner_of(named(["Baked salmon", "Rice"]))),
  }
}

test "a notebook reads back the same" (dish: Dish, kitchen: Kitchen, mealtime: TimeOfDay) {
  notebook = Notebook { ..with_plan(), dishes: [dish], kitchen, mealtime }
  expect decode(encode(notebook)) == notebook
}

test "a file that has been badly edited is refused" {
  (good, bad) = each(
    (`"Peas"`, `" rice"`),
    (`"minutes": 35`, `"minutes": 0`),
    (`"keeps_warm"`, `"keeps_wram"`),
    (`"available": 240`, `"available": 10`),
    (`"course": 1`, `"course": 2`),
  )
  expect decode(encode(with_plan()).replace(good, bad)) fails Damaged { .. }
}

test "a move that's for no job isn't taken for a setting of the oven" {
  var saved = SavedPlan(plan_of(named(["Baked salmon"])))
  expect saved.checked() is not none
  edit setting = saved.slots.first_where(slot => slot.job is none) else panic("no setting")
  setting.is_move = true
  expect saved.checked() is none
}

test "a list that an earlier version saved still loads, with its jobs and times" {
  notebook = decode(bread_and_chops)
  expect decode(encode(notebook)) == notebook
  expect timed_list.to_text(notebook.last_plan else panic("no plan")) == """
    Dinner at 6:00 pm: Bread and Pork chops

     5:14 pm  DO    Set the oven to 400°F (200°C)
     5:15 pm  free  Your hands are free until 5:42 pm
     5:30 pm  wait  Bread: It bakes (20 min)
     5:42 pm  DO    Pork chops: Season the chops (3 min)
     5:45 pm  DO    Pork chops: Fry the chops (12 min). Then turn off its burner.
     5:50 pm  wait  Bread: It cools (10 min)
     5:57 pm  wait  Pork chops: The chops rest (3 min)
     6:00 pm  EAT   Dinner is ready. Check that the stove is all off.

    """
}

// The form wrote this before it turned anything off, so the oven is set only once.
const cake_and_fish: [u8] = embed "old_notebooks/cake_and_fish.json"

test "an earlier version's list doesn't turn off an oven that it won't set again" {
  text = timed_list.to_text(decode(cake_and_fish).last_plan else panic("no plan"))
  expect text.lines().filter(line => line.contains("the oven")) == [
    " 2:12 pm  DO    Set the oven to 375°F (190°C)",
    " 5:59 pm  DO    Fish: Take it out (1 min). Then turn off the oven.",
  ]
}

// The form wrote this before a quicker time could be recorded. Peeling has 2 extra minutes.
const slow_peeling: [u8] = embed "old_notebooks/slow_peeling.json"

test "extra time that an earlier version saved still counts" {
  notebook = decode(slow_peeling)
  last = timed_list.to_text(notebook.last_plan else panic("no plan"))
  expect last.contains("5:23 pm  DO    Mashed potatoes: Peel and cut up the potatoes (8 min)")
  next = timed_list.to_text(plan_of(notebook.dishes))
  expect next.contains("5:21 pm  DO    Mashed potatoes: Peel and cut up the potatoes (10 min)")
}

expect repeated_name(Notebook().dishes) is none
