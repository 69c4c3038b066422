import ./catching_up
import ./dishes { Dish }
import ./samples { cake, dough, hands, late_at, named, plan_of, wait }
import ./words

fn settled_starts(setback: Setback) -> List<Int> { setback.settled().map(slot => Int(slot.start)) }

test "the lines above his job are settled, and a wait that follows it isn't" {
  expect settled_starts(late_at(plan_of(named(["Pork chops", "Peas"])), -8, 60))
    == [-23, -20, -8, -8]
}

test "a wait is settled if it's due before he finishes, and needs nothing from him first" {
  plan = plan_of([dough] + named(["Green salad"]))
  expect settled_starts(late_at(plan, -8, 5)) == [-30, -25, -8, -5]

  // The dough is due to rest just as he finishes.
  tea = Dish { name: "Tea", jobs: [hands(1), wait(7)] }
  expect settled_starts(late_at(plan_of([dough, tea]), -8, 2)) == [-30, -25, -8]

  // It hasn't been kneaded yet, though the fruit thaws by itself.
  stew = Dish { name: "Stew", jobs: [hands(1), wait(39)] }
  fruit = Dish { name: "Fruit", jobs: [wait(10), wait(10)] }
  expect settled_starts(late_at(plan_of([dough, stew, fruit]), -40, 60)) == [-40, -20, -10]
}

test "the oven is on from when he sets it until he has turned it off" {
  plan = plan_of([cake] + named(["Baked salmon"]))
  expect late_at(plan, -222, 5).oven()?.start == -228
  expect late_at(plan, -33, 5).oven()?.start == -33

  // He's still taking the cake out.
  expect late_at(plan, -181, 5).oven()?.start == -228

  salad = Dish { name: "Salad", jobs: [hands(5)] }
  expect late_at(plan_of([cake, salad]), -5, 5).oven() is none

  // He turned it off as he began.
  tart = Dish { name: "Tart", jobs: [wait(10, :oven), hands(5)] }
  expect late_at(plan_of([tart]), -5, 5).oven() is none
}

fn reminded(menu: [Dish], at: Int, minutes: Lateness) -> List<Text> {
  late_at(plan_of(menu), at, minutes).reminders().map(reminder => {
    "{reminder.dish} {words.clock(words.time_after(18 * 60, reminder.by))}"
  })
}

test "he's to come back to what's on the heat, but not to what he's taking off it" {
  expect reminded(named(["Roast chicken thighs", "Mashed potatoes"]), -7, 5)
    == ["Mashed potatoes 5:59 pm"]
  expect reminded(named(["Pork chops", "Peas"]), -20, 5) == []
}

test "the food that he's putting on counts too, and the soonest comes first" {
  expect reminded(named(["Peas", "Baked salmon"]), -9, 5)
    == ["Baked salmon 6:01 pm", "Peas 6:05 pm"]
}

test "he needn't come back between one wait on the heat and the next" {
  jobs = [wait(10, :burner, may_wait: 1), wait(20, :burner, may_wait: 2), wait(3, :oven)]
  expect reminded([Dish { name: "Stew", jobs }], -35, 4) == ["Stew 6:03 pm"]
}

// He's 2 minutes late with the job at this time. This tries the check on the new plan, after a
// change.
fn is_kept(dish: Dish, at: Int, change: fn(edit List<Slot>)) -> Bool {
  setback = late_at(plan_of([dish]), at, 2)
  later = Dinner { ..setback.dinner(), mealtime: 18 * 60 + 5, available: 300 }
  var slots = copy (catching_up.find_plan(later, setback) else panic("no plan")).slots
  change(edit slots)
  setback.is_kept_by(Plan.checked(later, slots) else panic("it breaks another rule"))
}

test "the check refuses a plan that moves what's settled, or makes up lateness" {
  slaw = Dish { name: "Slaw", jobs: List.filled(3, hands(4, may_wait: 9)) }
  expect is_kept(slaw, -8, (edit _) => {})
  expect not is_kept(slaw, -8, (edit slots) => (slots[0].start, slots[0].end) = (-18, -14))
  expect not is_kept(slaw, -8, (edit slots) => (slots[1].end, slots[1].late) = (-9, 0))
  expect not is_kept(slaw, -8, (edit slots) => {
    (slots[1].until, slots[2].start, slots[2].late) = (-5, -5, 1)
  })
}

test "the check refuses a plan that changes what he turned off" {
  pie = Dish { name: "Pie", jobs: [hands(1, :oven), hands(4, may_wait: 9)] }
  expect is_kept(pie, -4, (edit _) => {})
  expect not is_kept(pie, -4, (edit slots) => slots[0].oven_switch = :left_alone)
}
