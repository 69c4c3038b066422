import random
import ./dinner { Course, Dinner, Kitchen, Pace, TimeOfDay }
import ./dishes { Dish, Effort, Job, Place, Way }
import ./first_dishes
import ./follower { follow }
import ./planner
import ./samples { Mix, bread, cake, dinner_of, hands, named, twice_baked, wait }

fn list_for(dinner: Dinner) -> Text { to_text(planner.find_plan(dinner) else panic("no plan")) }

test "the list gives each job its time, and tells hands-on jobs from waiting" {
  expect list_for(dinner_of(named(["Baked salmon", "Peas"]))) == """
    Dinner at 6:00 pm: Baked salmon and Peas

     5:27 pm  DO    Set the oven to 375°F (190°C)
     5:28 pm  free  Your hands are free until 5:39 pm
     5:39 pm  DO    Baked salmon: Lay the salmon on foil, with butter and lemon
                    (4 min)
     5:43 pm  DO    Baked salmon: Put the salmon in the oven (1 min)
     5:44 pm  wait  Baked salmon: The salmon bakes (15 min)
     5:44 pm  free  Your hands are free until 5:51 pm
     5:51 pm  DO    Peas: Put the frozen peas on in a little water (1 min)
     5:52 pm  wait  Peas: The peas come to a boil and cook (6 min)
     5:52 pm  free  Your hands are free until 5:58 pm
     5:58 pm  DO    Peas: Drain the peas into a bowl (1 min). Turn off its burner
                    first.
     5:59 pm  DO    Baked salmon: Check that it flakes, and take it out (1 min).
                    Then turn off the oven.
     6:00 pm  EAT   Dinner is ready. Check that the stove is all off.

    """
}

test "a dish with no jobs for moving it gets a minute to go in the oven, and one to come out" {
  expect list_for(dinner_of([bread], Kitchen { pace: each(Pace.all) }, available: 300)) == """
    Dinner at 6:00 pm: Bread

     5:12 pm  DO    Set the oven to 400°F (200°C)
     5:13 pm  free  Your hands are free until 5:28 pm
     5:28 pm  DO    Bread: Put it in the oven (1 min)
     5:29 pm  wait  Bread: Wait (20 min)
     5:29 pm  free  Your hands are free until 5:49 pm
     5:49 pm  DO    Bread: Take it out of the oven (1 min). Then turn off the oven.
     5:50 pm  wait  Bread: Wait (10 min)
     5:50 pm  free  Your hands are free until 6:00 pm
     6:00 pm  EAT   Dinner is ready. Check that the stove is all off.

    """
}

test "food is moved once between any two places, and not if a job of its own does that" {
  jobs = [
    wait(2, :burner),
    wait(2, :burner),
    wait(2, :oven),
    wait(2, :burner),
    wait(2, :pan),
    hands(2, :burner),
    wait(2),
  ]
  rows = list_for(dinner_of([Dish { name: "Stew", jobs }])).lines()
  expect rows.filter(row => row.contains("DO    Stew")) == [
    " 5:42 pm  DO    Stew: Put it on a burner (1 min)",
    " 5:47 pm  DO    Stew: Put it in the oven (1 min). Turn off its burner first.",
    " 5:50 pm  DO    Stew: Put it on a burner (1 min). Turn off the oven first.",
    " 5:53 pm  DO    Stew: Take it off the burner (1 min). Then turn off its burner.",
    " 5:56 pm  DO    Stew: Work (2 min). Then turn off its burner.",
  ]
}

test "food that waits on the heat until dinner comes off at dinner" {
  rolls = Dish { name: "Rolls", degrees: 400, jobs: [wait(20, :oven)] }
  expect list_for(dinner_of([rolls], available: 300)) == """
    Dinner at 6:00 pm: Rolls

     5:23 pm  DO    Set the oven to 400°F (200°C)
     5:24 pm  free  Your hands are free until 5:39 pm
     5:39 pm  DO    Rolls: Put it in the oven (1 min)
     5:40 pm  wait  Rolls: Wait (20 min)
     5:40 pm  free  Your hands are free until 6:00 pm
     6:00 pm  EAT   Dinner is ready. Check that the stove is all off.

    """
}

test "a shared oven is set once, and is set again whenever its temperature changes" {
  shared = list_for(dinner_of(named(["Roast chicken thighs", "Roasted carrots"])))
  expect shared.count("Set the oven") == 1

  menu = [
    Dish { name: "Rolls", degrees: 400, jobs: [wait(10, :oven), hands(1), wait(60)] },
    Dish { name: "Tart", degrees: 350, jobs: [wait(10, :oven), hands(1), wait(30)] },
    Dish { name: "Fish", degrees: 400, jobs: [wait(10, :oven), hands(1)] },
  ]
  expect list_for(dinner_of(menu)).lines().filter(line => line.contains("Set the oven")) == [
    " 4:32 pm  DO    Set the oven to 400°F (200°C)",
    " 5:02 pm  DO    Set the oven to 350°F (180°C)",
    " 5:32 pm  DO    Set the oven to 400°F (200°C)",
  ]
}

// Returns the lines that set the oven or turn something off, before the last.
fn heat_lines(menu: [Dish]) -> List<Text> {
  plan = planner.find_plan(dinner_of(menu, available: 300)) else panic("no plan")
  lines(plan)
    .filter(line => line.text.starts_with("Set the oven") or line.text.contains("urn off"))
    .map(line => "{clock(plan, line.at)} {line.text.replace(no_break_space, " ")}")
}

test "a burner is turned off as its food leaves it" {
  expect heat_lines(named(["Pork chops", "Peas"])) == [
    "5:40 pm Pork chops: Fry the chops on both sides, to 145°F (63°C) inside (12 min). "
      + "Then turn off its burner.",
    "5:59 pm Peas: Drain the peas into a bowl (1 min). Turn off its burner first.",
  ]
}

test "the oven is turned off when the last dish comes out" {
  expect heat_lines([bread])[1..]
    == ["5:49 pm Bread: Take it out of the oven (1 min). Then turn off the oven."]

  menu = named(["Roast chicken thighs", "Roasted carrots"])
  expect list_for(dinner_of(menu)).contains("5:53 pm  DO    Roast chicken thighs: Check")
  expect heat_lines(menu)[1..]
    == ["5:59 pm Roasted carrots: Take the carrots out (1 min). Then turn off the oven."]
}

test "the oven is off while a cake cools, and is set again for the next dish" {
  menu = [cake] + named(["Baked salmon"])
  expect heat_lines(menu) == [
    "2:12 pm Set the oven to 375°F (190°C)",
    "2:59 pm Cake: Work (1 min). Then turn off the oven.",
    "5:27 pm Set the oven to 375°F (190°C)",
    "5:59 pm Baked salmon: Check that it flakes, and take it out (1 min). Then turn off the oven.",
  ]

  text = list_for(dinner_of(menu, available: 300))
  expect text.contains("3:00 pm  free  Your hands are free until 5:27 pm")
  expect text.contains("5:43 pm  DO    Baked salmon: Put the salmon in the oven")
}

// Returns the pie's lines about the oven, after it's first set.
fn after_first_setting(between: [Job]) -> List<Text> {
  copy heat_lines([twice_baked(between)])[1..]
}

test "the oven is turned off between bakes only if it's empty for more than 60 minutes" {
  expect after_first_setting([wait(60)]) == []
  expect after_first_setting([wait(61)]) == [
    "4:47 pm Pie: Work (1 min). Then turn off the oven.",
    "5:33 pm Set the oven to 400°F (200°C)",
  ]
}

test "the oven stays on if he has no free minute to set it again" {
  expect after_first_setting([hands(90)]) == []
  expect after_first_setting([hands(75), wait(15)]) == []
  expect after_first_setting([wait(1), hands(89)]) == [
    "4:18 pm Pie: Work (1 min). Then turn off the oven.",
    "4:19 pm Set the oven to 400°F (200°C)",
  ]
}

test "the oven stays on for food that comes out just after, or at dinner" {
  pie = Dish { name: "Pie", jobs: [hands(1, :oven), wait(5)] }
  tart = Dish { name: "Tart", jobs: [wait(10, :oven), hands(5)] }
  expect heat_lines([pie, tart])[1..] == ["5:55 pm Tart: Work (5 min). Turn off the oven first."]

  toast = Dish { name: "Toast", jobs: [hands(2, :oven)] }
  expect heat_lines([toast, Dish { name: "Rolls", jobs: [wait(20, :oven)] }]).size == 1
}

test "one job can turn off both a burner and the oven" {
  expect heat_lines([Dish { name: "Hash", jobs: [wait(5, :burner), hands(3, :oven)] }])[1..]
    == ["5:57 pm Hash: Work (3 min). Turn off its burner first. Then turn off the oven."]
}

// Returns the list for this dish alone, after a change to its slots.
fn altered_list(dish: Dish, change: fn(edit List<Slot>)) -> Text {
  plan = planner.find_plan(dinner_of([dish])) else panic("no plan")
  var slots = copy plan.slots
  change(edit slots)
  to_text(Plan.checked(plan.dinner, slots) else panic("it breaks a rule"))
}

test "a line says how late he ran, beside the job's own time" {
  text = altered_list(Dish { name: "Rolls", jobs: [wait(20, :oven)] }, (edit slots) => {
    (slots[0].start, slots[0].late) = (-23, 2)
    (slots[2].start, slots[2].end, slots[2].late) = (-45, -41, 3)
  })

  expect text.contains("5:15 pm  DO    Set the oven to 400°F (200°C) (1 min, 3 late)\n")
  expect text.contains("5:37 pm  DO    Rolls: Put it in the oven (1 min, 2 late)\n")
}

test "a line that has happened keeps what it said about the oven" {
  pie = Dish { name: "Pie", jobs: [hands(1, :oven), wait(61), wait(10, :oven)] }
  left_on = altered_list(pie, (edit slots) => slots[0].oven_switch = :left_alone)
  expect not left_on.contains("turn off")

  // The oven is empty for only 60 minutes, so he's told to turn it off only if it's set again.
  tart = Dish { name: "Tart", jobs: [hands(1, :oven), wait(60), wait(10, :oven)] }
  is_set_again = each(true, false)
  turned_off = altered_list(tart, (edit slots) => {
    slots[0].oven_switch = :turned_off
    if is_set_again { slots.push(Slot { ..slots[4], start: -27, end: -26 }) }
  })

  expect turned_off.contains("Then turn off the oven.") == is_set_again
}

test "the stove isn't mentioned if nothing is heated" {
  text = list_for(dinner_of(named(["Green salad"])))
  expect text.ends_with("EAT   Dinner is ready.\n") and not text.contains("stove")
}

test "the list says which shortcuts to take" {
  var dinner = dinner_of(named(["Baked potatoes", "Baked salmon", "Green salad"]))
  dinner.courses[0].shortcuts = [:keep_warm]
  dinner.courses[2].shortcuts = [:quicker(0)]
  text = list_for(dinner)
  expect text.words().list().join(" ").contains("out (1 min), then cover it and keep it warm")
  expect text.contains("Green salad: Use a bag of washed salad (1 min)")
}

test "a dinner after midnight is started the day before" {
  dinner = Dinner { ..dinner_of(named(["Green salad"])), mealtime: 5 }
  expect list_for(dinner).lines()[2..].map(line => line[..8])
    == ["11:57 pm", "12:04 am", "12:05 am"]
}

test "a tab or an escape code that he has pasted isn't sent to the terminal or the printer" {
  job = Job { ..hands(1), usual: Way { title: "1.\tStir\x1b[2J", minutes: 1 } }
  text = list_for(dinner_of([Dish { name: "Soup\x07", jobs: [job] }]))
  expect not text.lines().any(line => line.has_controls()) and text.contains("1. Stir")
}

// Every menu of up to three of the first dishes.
fn small_menus() -> List<List<Dish>> {
  var menus: List<List<Dish>> = [[]]
  for dish in first_dishes.all {
    menus += menus.filter(menu => menu.size < 3).map(menu => menu + [dish])
  }

  copy menus[1..]
}

// Of the 298 menus, this many had a plan at each pace. Counting them keeps the test from passing
// just because few are found.
test "the list for any three first dishes can be followed" {
  set_time_limit(120s)
  followed = Pace.all.list().map(pace => small_menus().count(menu => {
    var dinner = dinner_of(menu, Kitchen { pans: 3, pace })
    for edit course in dinner.courses { course.shortcuts = [:keep_warm] }
    plan = planner.find_plan(dinner) else return false
    follow(to_text(plan), dinner)
    true
  }))

  expect followed == [267, 267, 266, 266]
}

// These are short enough that a dish always fits alone, with time to set the oven before it.
type Short = Int where 1 <= it <= 6
type Few = Int where 0 <= it <= 3
type Recorded = Int where -4 <= it <= 3
data ShortWay { minutes: Short, extra: Recorded }

data ShortJob {
  usual: ShortWay,
  quicker: ShortWay?,
  is_agreed: Bool,
  effort: Effort,
  place: Place,
  patience: Few,
}

data ShortDish { jobs: [ShortJob; 4], left_out: Few, is_hot: Bool, is_kept_warm: Bool }

fn ShortWay.full(self, title: Str) -> Way { Way { title, minutes: @minutes, extra: @extra } }

fn ShortDish.course(self, name: Str) -> Course {
  dish = Dish { name, jobs: [], degrees: if @is_hot { 450 } else { 350 }, keeps_warm: 45 }
  var course = Course { dish, shortcuts: if @is_kept_warm { [:keep_warm] } else { [] } }
  for index, job in @jobs[@left_out..] {
    if job.is_agreed { course.shortcuts.push(:quicker(index)) }
    course.dish.jobs.push(Job {
      usual: job.usual.full("Job {index}, whose title is too long to fit on one row of the list"),
      quicker: job.quicker.map(way => way.full("Quick job {index}")),
      effort: job.effort,
      place: job.place,
      may_wait: [0, 2, 10, 40][job.patience],
    })
  }

  course
}

test "the list can be followed for dishes of his own, with recorded times and shortcuts" (
  dishes: [ShortDish; 5],
  has_two_burners: Bool,
  has_three_pans: Bool,
  pace: Pace,
  mealtime: TimeOfDay,
) {
  set_time_limit(120s)
  kitchen = Kitchen {
    burners: if has_two_burners { 2 } else { 1 },
    pans: if has_three_pans { 3 } else { 1 },
    pace,
  }

  var dinner = Dinner { courses: [], kitchen, mealtime, available: 150 }

  // Each dish is added if it fits with those before it, and the first has to.
  for index, dish in dishes {
    dinner.courses.push(dish.course("Dish {index}"))
    if planner.find_plan(dinner) is some(plan) {
      follow(to_text(plan), dinner)
    } else {
      expect index > 0
      _ = dinner.courses.pop()
    }
  }
}

// These are often in the oven, with long jobs and long waits between, so that the oven stands empty
// for about an hour and his hands may be full for all of it.
const slow_dishes = Mix {
  minutes: [1, 1, 2, 15, 30, 59, 60, 61],
  places: [:oven, :oven, :burner, :counter, :counter],
  may_wait: [0, 0, 1, 20, 90],
}

test "the heat is on whenever food needs it, and is turned off whenever it can be" (seed: u64) {
  set_time_limit(120s)
  var rng = random.new(seed)
  for _ in 0..10 {
    dinner = dinner_of(slow_dishes.any_menu(edit rng), available: 600)
    if planner.find_plan(dinner) is some(plan) { follow(to_text(plan), dinner) }
  }
}
