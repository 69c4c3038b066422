import ./dinner { Dinner, Kitchen, Pace }
import ./dishes { Dish }
import ./first_dishes
import ./planner
import ./samples { dinner_of, hands, named, wait }

fn list_for(dinner: Dinner) -> Text { to_text(planner.find_plan(dinner) else panic("no plan")) }

test "the list gives each job its time, and tells hands-on jobs from waiting" {
  expect list_for(dinner_of(named(["Baked salmon", "Peas"]))) == """
    Dinner at 6:00 pm: Baked salmon and Peas

     5:27 pm  DO    Set the oven to 375°F (190°C)
     5:28 pm  free  Your hands are free until 5:39 pm
     5:39 pm  DO    Baked salmon: Lay the salmon on foil, with butter and lemon
                    (4 min)
     5:43 pm  DO    Baked salmon: Put the salmon in the oven (1 min)
     5:44 pm  wait  Baked salmon: The salmon bakes (15 min)
     5:44 pm  free  Your hands are free until 5:51 pm
     5:51 pm  DO    Peas: Put the frozen peas on in a little water (1 min)
     5:52 pm  wait  Peas: The peas come to a boil and cook (6 min)
     5:52 pm  free  Your hands are free until 5:58 pm
     5:58 pm  DO    Peas: Drain the peas into a bowl (1 min)
     5:59 pm  DO    Baked salmon: Check that it flakes, and take it out (1 min)
     6:00 pm  EAT   Dinner is ready. Check that the stove is all off.

    """
}

test "a shared oven is set once, and is set again whenever its temperature changes" {
  shared = list_for(dinner_of(named(["Roast chicken thighs", "Roasted carrots"])))
  expect shared.count("Set the oven") == 1

  menu = [
    Dish { name: "Rolls", degrees: 400, jobs: [wait(10, :oven), hands(1), wait(60)] },
    Dish { name: "Tart", degrees: 350, jobs: [wait(10, :oven), hands(1), wait(30)] },
    Dish { name: "Fish", degrees: 400, jobs: [wait(10, :oven), hands(1)] },
  ]
  expect list_for(dinner_of(menu)).lines().filter(line => line.contains("Set the oven")) == [
    " 4:33 pm  DO    Set the oven to 400°F (200°C)",
    " 5:03 pm  DO    Set the oven to 350°F (180°C)",
    " 5:33 pm  DO    Set the oven to 400°F (200°C)",
  ]
}

test "the list says which shortcuts to take" {
  var dinner = dinner_of(named(["Baked potatoes", "Baked salmon", "Green salad"]))
  dinner.courses[0].shortcuts = [:keep_warm]
  dinner.courses[2].shortcuts = [:quicker(0)]
  text = list_for(dinner)
  expect text.words().list().join(" ").contains("out (1 min), then cover it and keep it warm")
  expect text.contains("Green salad: Use a bag of washed salad (1 min)")
}

test "a dinner after midnight is started the day before" {
  dinner = Dinner { ..dinner_of(named(["Green salad"])), mealtime: 5 }
  expect list_for(dinner).lines()[2..].map(line => line[..8])
    == ["11:57 pm", "12:04 am", "12:05 am"]
}

type Pick = Int where 0 <= it < 12

// This reads the list as he would, from its words, and doesn't look at the plan.
test "following the list keeps his hands and the oven right" (picks: [Pick; 3], pace: Pace) {
  menu = Set.of(picks).keys().map(pick => first_dishes.all[pick])
  var dinner = dinner_of(menu, Kitchen { pans: 3, pace })
  for edit course in dinner.courses { course.shortcuts = [:keep_warm] }
  plan = planner.find_plan(dinner) else return

  var busy_until = -1440, oven = (0, -1440), baking_until = -1440
  var done = Map<Text, Int>()
  for line in lines(plan) {
    if line.kind is :hands_on | :free | :dinner { expect line.at >= busy_until }
    if line.text.strip_prefix("Set the oven to ") is some(setting) {
      expect line.at >= baking_until
      (oven, busy_until) = ((setting[..3].to_int() else panic("no degrees"), line.at), line.at + 1)
    } else if line.kind is :hands_on | :waiting {
      dish = menu.first_where(dish => line.text.starts_with("{dish.name}: ")) else panic("no dish")
      job = dish.jobs[done.get(dish.name) else 0]
      done.increment(dish.name)
      length =
        line.text.cut_last('(').1?.cut_text(no_break_space).0.to_int() else panic("no length")
      expect line.text.contains(job.usual.title)
        and (line.kind is :waiting) == (job.effort is :waiting)
      if line.kind is :hands_on { busy_until = line.at + length }
      if job.effort is :waiting or job.place is :oven | :burner {
        expect length == job.usual.minutes
      }

      if job.place is :oven {
        expect oven.0 == dish.degrees and line.at > oven.1 + 15
        baking_until = max(baking_until, line.at + length)
      }
    }
  }

  expect menu.all(dish => done.get(dish.name) == dish.jobs.size)
}
