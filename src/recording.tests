import ./dinner { Kitchen }
import ./dishes { Effort, Place }
import ./planner
import ./samples { dinner_of, hands, named, wait }

fn plan_for(dishes: [Dish]) -> Plan {
  planner.find_plan(dinner_of(dishes, Kitchen { pace: :slow })) else panic("no plan")
}

test "the next plan allows just the time that was recorded, however often it's entered" {
  var dishes = named(["Mashed potatoes"])
  first = plan_for(dishes)
  for took in [25, 19, 19] { entries(first, dishes)[0].record(edit dishes, took) }

  peeling = entries(plan_for(dishes), dishes)[0]
  expect peeling.planned == 19 and peeling.own == 16 and peeling.allowed(dishes) == 19
}

test "time on a shortcut is recorded for the shortcut" {
  var dishes = named(["Green salad"]), dinner = dinner_of(named(["Green salad"]))
  dinner.courses[0].shortcuts = [:quicker(0)]
  entry = entries(planner.find_plan(dinner) else panic("no plan"), dishes)[0]
  entry.record(edit dishes, 4)
  expect dishes[0].jobs[0].quicker?.extra == 3 and dishes[0].jobs[0].usual.extra == 0
}

test "time goes to the right job after others are added, even if two have one title" {
  var dishes: List<Dish> = [Dish { name: "Soup", jobs: [hands(2), hands(2)] }]
  plan = plan_for(dishes)
  dishes[0].jobs.insert(0, wait(5))
  dishes.insert(0, Dish { name: "Bread", jobs: [hands(2)] })
  entries(plan, dishes)[1].record(edit dishes, 7)
  expect dishes[1].jobs.map(job => Int(job.usual.extra)) == [0, 0, 3]
}

test "a job that has been changed or removed can't be recorded" {
  var dishes = named(["Peas"])
  plan = plan_for(dishes)
  match each(0..3) {
    0 => dishes.clear()
    1 => dishes[0].jobs.remove(0)
    else => dishes[0].jobs[0].usual.minutes = 4
  }

  expect entries(plan, dishes)[0].allowed(dishes) is none
}

test "time on a shortcut isn't recorded for another that has since taken its place" {
  var dishes = named(["Green salad"]), dinner = dinner_of(named(["Green salad"]))
  dinner.courses[0].shortcuts = [:quicker(0)]
  plan = planner.find_plan(dinner) else panic("no plan")
  expect entries(plan, dishes)[0].allowed(dishes) == 1

  dishes[0].jobs[0].quicker = each(some(Way { title: "Open a tub of slaw", minutes: 1 }), none)
  expect entries(plan, dishes)[0].allowed(dishes) is none
}

test "however he changes a job's effort and place, the next list gives what he records" {
  kitchen = Kitchen { pace: each(Pace.all) }
  was = Job { ..hands(10, each(Place.all)), effort: each(Effort.all) }
  plan = planner.find_plan(dinner_of([Dish { name: "Onions", jobs: [was] }], kitchen))
  now = Job { ..was, effort: each(Effort.all), place: each(Place.all) }
  var dishes: List<Dish> = [Dish { name: "Onions", jobs: [now] }]
  entry = entries(plan else panic("no plan"), dishes)[0]
  if entry.position is not none {
    entry.record(edit dishes, 24)
    next = planner.find_plan(dinner_of(dishes, kitchen)) else panic("no plan")
    expect entry.allowed(dishes) == 24 and entries(next, dishes)[0].planned == 24
  }

  expect (entry.position is not none) == (was.is_cooking() == now.is_cooking())
}
