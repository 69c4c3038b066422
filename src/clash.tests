import ./catching_up
import ./dinner { Kitchen }
import ./dishes { Dish }
import ./first_dishes
import ./planner
import ./samples { Pick, bread_and_chops, dinner_of, hands, late_at, named, plan_of, wait }
import ./setback { Setback }
import ./storage

test "an oven clash names both temperatures, and no dish that isn't part of it" {
  dinner = dinner_of(named(["Rice", "Baked salmon", "Green salad", "Roasted carrots"]))
  expect find(dinner).describe()
    == "Baked salmon and Roasted carrots clash. "
      + "Every order of the jobs would need the oven at two temperatures at once "
      + "(Baked salmon at 375°F, Roasted carrots at 400°F)."
}

test "too few pans or burners are named" {
  menu = named(["Mashed potatoes", "Green salad", "Sausages and onions"])
  expect find(dinner_of(menu, Kitchen { pans: 1 })).describe()
    == "Mashed potatoes and Sausages and onions clash. "
      + "Every order of the jobs would need more than your 1 pan at once."
  expect find(dinner_of(menu, Kitchen { burners: 0 })).describe()
    == "Mashed potatoes doesn't fit. Every order of the jobs would need a burner."
}

test "two dishes that both need his hands at the last moment clash" {
  menu = [
    Dish { name: "Eggs", jobs: [hands(5, may_wait: 2)] },
    Dish { name: "Toast", jobs: [hands(3)] },
  ]
  expect find(dinner_of(menu)).describe()
    == "Eggs and Toast clash. Every order of the jobs would need your hands for two jobs at once."
}

test "a lack of time is named, with whatever else makes it short" {
  expect find(dinner_of(named(["Peas", "Rice"]), available: 20)).describe()
    == "Rice doesn't fit. "
      + "Every order of the jobs would need more time than the 20 minutes before dinner."
  expect find(dinner_of(named(["Green salad", "Cheese omelet"]), available: 15)).limits
    == [:time, :hands]
}

test "a clash isn't called certain if the search gave up" {
  menu = List.filled(21, Dish { name: "Egg", jobs: [wait(2, :burner), wait(1, may_wait: 60)] })
  clash = find(dinner_of(menu, Kitchen { burners: 2, pans: 99 }, available: 43))
  expect not clash.is_certain and clash.limits == [:time, :burners]
  expect clash.describe().contains("Every order that I tried would need more than your 2 burners")
}

fn clash_after(setback: Setback) -> Text {
  find(setback.dinner(), :catching_up(setback)).describe()
}

test "after a setback, a clash has the dish that he's late with" {
  expect clash_after(late_at(plan_of(named(["Peas"])), -8, 3))
    == "Peas doesn't fit. Every order of the jobs would need dinner to be later than 6:00 pm."
  expect clash_after(late_at(plan_of(named(["Pork chops", "Peas"])), -8, 5))
    == "Pork chops and Peas clash. Every order of the jobs would need food to wait longer than it may."
  expect clash_after(late_at(plan_of(named(["Roast chicken thighs", "Mashed potatoes"])), -7, 5))
    == "Roast chicken thighs and Mashed potatoes clash. "
      + "Every order of the jobs would need your hands for two jobs at once."
}

test "an earlier version's list can be caught up on only until food has moved by itself" {
  plan = storage.decode(bread_and_chops).last_plan else panic("no plan")
  expect clash_after(late_at(plan, -18, 1)).contains("which this older list didn't allow")

  setback = late_at(plan, -46, 1)
  var dinner = Dinner { ..setback.dinner(), mealtime: 18 * 60 + 5, available: 51 }
  dinner.courses[1].shortcuts = [:keep_warm]
  expect catching_up.find_plan(dinner, setback) is some(new)
    and new.slots.count(slot => slot.work is :move(_)) == 2
}

type Few = Int where 0 <= it <= 3

test "a clash is real, and every dish and limit in it is needed" (
  picks: [Pick; 4],
  burners: Few,
  pans: Few,
  available: u8,
) {
  dinner =
    dinner_of(picks.map(pick => first_dishes.all[pick]), Kitchen { burners, pans }, available)
  if planner.find_plan(dinner) is not none { return }

  clash = find(dinner)
  expect planner.find_plan(clash.dinner) is none
  expect clash.dinner.courses.all(course => dinner.courses.has(course))
  if not clash.is_certain { return }

  expect planner.search_within(clash.dinner, clash.limits) is :impossible
  for limit in clash.limits {
    fewer = clash.limits.filter(other => other != limit)
    expect planner.search_within(clash.dinner, fewer) is not :impossible
  }

  for index in 0..clash.dinner.courses.size {
    var smaller = copy clash.dinner
    smaller.courses.remove(index)
    expect planner.search_within(smaller, clash.limits) is not :impossible
  }
}
