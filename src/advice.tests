import random
import ./dinner { Kitchen }
import ./dishes { Job, JobMinutes, Minutes, Way }
import ./first_dishes
import ./planner
import ./samples { Pick, dinner_of, hands, late_at, named, plan_of, wait }

const trim_beans = Offer { course: 0, shortcut: :quicker(0) }

test "he isn't asked about shortcuts if the dinner fits" {
  expect advise(dinner_of(named(["Green beans"]), available: 21), []) is :ready(_)
}

test "a quicker way is offered when time is short, and used once he agrees" {
  dinner = dinner_of(named(["Green beans"]), available: 20)
  expect advise(dinner, []) is :ask(_, offers) and offers == [trim_beans]
  expect advise(with_shortcuts(dinner, [trim_beans]), []) is :ready(_)
}

test "once he declines, he's offered the soonest mealtime that fits" {
  dinner = dinner_of(named(["Green beans"]), available: 16)
  expect advise(dinner, [trim_beans]) is :stuck(clash, some(5)) and clash.limits == [:time]
}

test "cooking isn't cut short, even by a minute" {
  expect advise(dinner_of(named(["Peas"]), available: 7), []) is :stuck(_, some(5))
}

test "keeping a dish warm is offered to free the oven" {
  dinner = dinner_of(named(["Baked salmon", "Baked potatoes"]))
  expect advise(dinner, []) is :ask(clash, offers)
    and clash.limits == [:oven]
    and offers == [Offer { course: 1, shortcut: :keep_warm }]
}

test "a dish that would be left on the heat isn't kept warm" {
  expect shortcuts_for(Dish { name: "Pie", keeps_warm: 30, jobs: [wait(20, :oven)] }, :steady)
    .is_empty()
  expect shortcuts_for(Dish { name: "Pie", keeps_warm: 30, jobs: [hands(1, :oven)] }, :steady)
    == [:keep_warm]
}

test "several shortcuts are offered if no one of them is enough" {
  dinner = dinner_of(named(["Green salad", "Cheese omelet"]), available: 9)
  expect advise(dinner, []) is :ask(_, offers) and offers.size == 2
}

test "a quicker way that he has found to be slower doesn't hide the shortcuts that would help" {
  var dinner = dinner_of(named(["Green salad", "Cheese omelet", "Green beans"]), available: 21)
  dinner.courses[0].dish.jobs[0].quicker = Way { title: "Use a bag", minutes: 1, extra: 25 }
  expect advise(dinner, []) is :ask(_, offers) and offers.all(offer => offer.course != 0)
}

test "a clash isn't named if it would only come of a shortcut that he hasn't taken" {
  icing = Job { ..hands(30), quicker: Way { title: "Leave it plain", minutes: 1 } }
  menu = [
    Dish { name: "Cake", degrees: 350, jobs: [wait(10, :oven), wait(1), icing, wait(11)] },
    Dish { name: "Fish", degrees: 400, jobs: [wait(10, :oven)] },
    Dish { name: "Peas", jobs: [wait(6, :burner)] },
  ]
  expect advise(dinner_of(menu), []) is :ready(_)
  expect not fits(with_shortcuts(dinner_of(menu), [Offer { course: 0, shortcut: :quicker(2) }]))
  expect advise(dinner_of(menu, Kitchen { pans: 0 }), []) is :stuck(clash, _)
    and clash.describe() == "Peas doesn't fit. Every order of the jobs would need a pan."
}

// These two need 58 minutes. If the cake is left plain it's baked later, when the fish needs the
// oven.
fn with_cake_and_fish(others: [Dish]) -> List<Dish> {
  icing = Job { ..hands(10), quicker: Way { title: "Leave it plain", minutes: 1 } }
  others + [
    Dish { name: "Cake", degrees: 350, jobs: [wait(10, :oven), wait(5), icing, wait(15)] },
    Dish { name: "Fish", degrees: 400, jobs: [wait(10, :oven)] },
  ]
}

expect fits(dinner_of(with_cake_and_fish([]), available: 58))

test "a shortcut that would cause a clash doesn't hide two that would help" {
  making = Job { ..hands(45, may_wait: 60), quicker: Way { title: "Buy it", minutes: 5 } }
  menu = with_cake_and_fish([
    Dish { name: "Soup", jobs: [making] },
    Dish { name: "Slaw", jobs: [making] },
  ])
  expect advise(dinner_of(menu, available: 58), []) is :ask(_, offers)
    and offers == [0, 1].map(course => Offer { course, shortcut: :quicker(0) })
}

test "a shortcut that would cause a clash doesn't hide a later mealtime" {
  menu = with_cake_and_fish([
    Dish { name: "Toast", keeps_warm: 5, jobs: [hands(2)] },
    Dish { name: "Egg", jobs: [hands(2)] },
  ])
  expect advise(dinner_of(menu, available: 58), []) is :ask(_, _)
  expect advise(dinner_of(menu, available: 53), []) is :stuck(_, some(5))
}

test "a later mealtime is offered if it would need a shortcut too, but not if it wouldn't help" {
  dinner = dinner_of(named(["Baked salmon", "Baked potatoes"]), available: 30)
  expect advise(dinner, []) is :stuck(clash, some(_)) and clash.limits == [:time]
  expect advise(dinner_of(named(["Rice"]), Kitchen { pans: 0 }), []) is :stuck(_, none)
}

type Few = Int where 1 <= it <= 3
type Available = Int where 0 <= it <= 120

test "no question is asked twice, and taking all of the advice ends in a plan" (
  picks: [Pick; 3],
  pans: Few,
  available: Available,
  answers: [Bool; 6],
) {
  var dinner = dinner_of(picks.map(pick => first_dishes.all[pick]), Kitchen { pans }, available)
  var asked = List<Offer>(), declined = List<Offer>(), is_promised = false
  loop {
    match advise(dinner, declined) {
      :ready(_) => return
      :stuck(_, delay) => {
        expect not is_promised
        dinner = delayed(dinner, delay else return)
        is_promised = true
      }
      :ask(_, offers) => {
        expect not asked.has(offers[0])
        is_promised = answers[asked.size]
        asked.push(offers[0])
        if is_promised {
          dinner = with_shortcuts(dinner, offers[..1])
        } else {
          declined.push(offers[0])
        }
      }
    }
  }
}

// Little may wait, so that when a job is done matters as much as how long it takes.
fn fussy_dish(edit rng: random.Rng) -> Dish {
  var dish = Dish { name: "Dish", jobs: [], keeps_warm: [0, 3][rng.below(2)] }
  for _ in 0..3 {
    (minutes, may_wait) = (2 + rng.below(4), rng.below(3))
    dish.jobs.push(match rng.below(3) {
      0 => Job { ..hands(minutes, :counter, may_wait), quicker: Way { title: "Hurry", minutes: 1 } }
      1 => wait(minutes, :burner, may_wait)
      else => wait(minutes, :counter, may_wait)
    })
  }

  dish
}

fn fits_with_some_shortcuts(dinner: Dinner, outset: Outset = :fresh) -> Bool {
  var choices: List<Dinner> = [dinner]
  for offer in open_offers(dinner, [], outset) {
    choices += choices.map(choice => with_shortcuts(choice, [offer]))
  }

  choices.any(choice => fits(choice, outset))
}

test "he's stuck only if no choice of shortcuts fits, and for good only if none would fit later" (
  seed: u64,
) {
  set_time_limit(120s)
  var rng = random.new(seed)
  for _ in 0..20 {
    menu = [fussy_dish(edit rng), fussy_dish(edit rng), fussy_dish(edit rng)]
    dinner = dinner_of(menu, Kitchen { burners: 1 }, available: 10 + rng.below(10))
    :stuck(_, delay) = advise(dinner, []) else continue
    expect not fits_with_some_shortcuts(dinner)
    expect (delay is not none) == fits_with_some_shortcuts(delayed(dinner, 120))
  }
}

test "any dishes at all get a plan or a clash" (
  menu: [Dish; 2],
  kitchen: Kitchen,
  available: Minutes,
) {
  set_time_limit(120s)
  dinner = dinner_of(menu, kitchen, available)
  match advise(dinner, []) {
    :ready(plan) => expect plan.dinner == dinner
    :ask(clash, _) | :stuck(clash, _) =>
      expect not clash.limits.is_empty() and not clash.dinner.courses.is_empty()
  }
}

fn advise_after(setback: Setback) -> Advice { advise(setback.dinner(), [], :catching_up(setback)) }

test "he's asked about a shortcut that would keep the mealtime, but not for a job that's settled" {
  plan = plan_of(named(["Green salad", "Cheese omelet"]))
  first = plan.slots.min_by(slot => slot.start) else panic("no job")
  expect advise_after(late_at(plan, first.start, 3)) is :ask(_, offers)
    and offers == [Offer { course: 1 - first.course, shortcut: :quicker(0) }]
  expect advise_after(late_at(plan_of(named(["Green salad"])), -8, 3)) is :stuck(_, some(3))
}

test "a later mealtime that needs no shortcut comes before a sooner one that does" {
  icing = Job { ..hands(10), quicker: Way { title: "Leave it plain", minutes: 8 } }
  setback = late_at(plan_of([Dish { name: "Cake", jobs: [hands(1), icing] }]), -11, 5)
  expect advise_after(setback) is :stuck(_, some(5))
  expect advise(delayed(setback.dinner(), 3), [], :catching_up(setback)) is :ask(_, _)
}

test "dinner is put back by at most two hours" {
  // He's too late to make the sauce before the pot needs watching, so it's made after.
  sauce: JobMinutes = each(119, 120)
  menu = [
    Dish { name: "Pot", jobs: [wait(1), wait(sauce + 1), hands(1, may_wait: 200)] },
    Dish { name: "Sauce", jobs: [hands(1, may_wait: 200), hands(sauce), wait(1)] },
  ]
  setback = late_at(plan_of(menu), -sauce - 2, 1)
  expect advise_after(setback) is :stuck(_, delay)
    and delay == if sauce == 119 { some(120) } else { none }
}

test "a list that he catches up on still lasts less than a day" {
  stew = Dish { name: "Stew", jobs: [hands(1), wait(each(1378, 1379))] }
  plan = planner.find_plan(dinner_of([stew], available: 1439)) else panic("no plan")
  expect advise_after(late_at(plan, plan.slots[0].start, 60)) is :stuck(_, delay)
    and delay == if plan.slots[0].start == -1379 { some(60) } else { none }
}

test "he's offered the earliest mealtime that any choice of shortcuts gives him" (seed: u64) {
  set_time_limit(120s)
  var rng = random.new(seed)
  for _ in 0..5 {
    menu = ["Pie", "Stew"].map(name => {
      var dish = Dish { ..fussy_dish(edit rng), name }
      dish.jobs[2].may_wait += 4
      dish
    })

    plan = planner.find_plan(dinner_of(menu, Kitchen { burners: 1 })) else continue
    job = rng.choice(plan.slots.filter(slot => slot.effort is :hands_on)) else continue
    setback = Setback { plan, late_slot: job, minutes: 1 + rng.below(8) }
    :stuck(_, offered) = advise_after(setback) else continue

    (dinner, outset) = (setback.dinner(), Outset.catching_up(setback))
    delays = List.filled_by(121, delay => Int(delay))
    expect not fits_with_some_shortcuts(dinner, outset)
    expect offered
      == (delays.first_where(delay => fits(delayed(dinner, delay), outset))
        else delays.first_where(delay => fits_with_some_shortcuts(delayed(dinner, delay), outset)))
  }
}
