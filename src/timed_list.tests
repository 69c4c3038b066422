import ./dinner { Dinner }
import ./dishes { Dish }
import ./planner
import ./samples { dinner_of, hands, named, wait }

fn list_for(dinner: Dinner) -> Text { to_text(planner.find_plan(dinner) else panic("no plan")) }

test "the list gives each job its time, and tells hands-on jobs from waiting" {
  expect list_for(dinner_of(named(["Baked salmon", "Peas"]))) == """
    Dinner at 6:00 pm: Baked salmon and Peas

     5:27 pm  DO    Set the oven to 375°F (190°C)
     5:28 pm  free  Your hands are free until 5:39 pm
     5:39 pm  DO    Baked salmon: Lay the salmon on foil, with butter and lemon
                    (4 min)
     5:43 pm  DO    Baked salmon: Put the salmon in the oven (1 min)
     5:44 pm  wait  Baked salmon: The salmon bakes (15 min)
     5:44 pm  free  Your hands are free until 5:51 pm
     5:51 pm  DO    Peas: Put the frozen peas on in a little water (1 min)
     5:52 pm  wait  Peas: The peas come to a boil and cook (6 min)
     5:52 pm  free  Your hands are free until 5:58 pm
     5:58 pm  DO    Peas: Drain the peas into a bowl (1 min)
     5:59 pm  DO    Baked salmon: Check that it flakes, and take it out (1 min)
     6:00 pm  EAT   Dinner is ready. Check that the stove is all off.

    """
}

test "a shared oven is set once, and is set again whenever its temperature changes" {
  shared = list_for(dinner_of(named(["Roast chicken thighs", "Roasted carrots"])))
  expect shared.count("Set the oven") == 1

  menu = [
    Dish { name: "Rolls", degrees: 400, jobs: [wait(10, :oven), hands(1), wait(60)] },
    Dish { name: "Tart", degrees: 350, jobs: [wait(10, :oven), hands(1), wait(30)] },
    Dish { name: "Fish", degrees: 400, jobs: [wait(10, :oven), hands(1)] },
  ]
  expect list_for(dinner_of(menu)).lines().filter(line => line.contains("Set the oven")) == [
    " 4:33 pm  DO    Set the oven to 400°F (200°C)",
    " 5:03 pm  DO    Set the oven to 350°F (180°C)",
    " 5:33 pm  DO    Set the oven to 400°F (200°C)",
  ]
}

test "the list says which shortcuts to take" {
  var dinner = dinner_of(named(["Baked potatoes", "Baked salmon", "Green salad"]))
  dinner.courses[0].shortcuts = [:keep_warm]
  dinner.courses[2].shortcuts = [:quicker(0)]
  text = list_for(dinner)
  expect text.words().list().join(" ").contains("out (1 min), then cover it and keep it warm")
  expect text.contains("Green salad: Use a bag of washed salad (1 min)")
}

test "a dinner after midnight is started the day before" {
  dinner = Dinner { ..dinner_of(named(["Green salad"])), mealtime: 5 }
  expect list_for(dinner).lines()[2..].map(line => line[..8])
    == ["11:57 pm", "12:04 am", "12:05 am"]
}
