// Lists that are planned again after a setback.
import ./dinner { Dinner }
import ./dishes { Dish, Job }
import ./plan { Plan }
import ./planner
import ./samples { dough, hands, late_at, named, patient_cake, plan_of, wait }
import ./setback { Setback }
import ./timed_list

// Plans for a dinner that's this many minutes later than the list's.
fn caught_up(setback: Setback, delay: Int) -> Plan? {
  dinner = setback.dinner()
  later = Dinner {
    ..dinner,
    mealtime: dinner.mealtime + delay,
    available: dinner.available + delay,
  }

  planner.find_plan(later, setback)
}

// Returns the lines of the plan for this delay, which has to be the least that will do.
fn soonest(setback: Setback, delay: Int) -> List<Text> {
  for less in 0..delay { expect caught_up(setback, less) is none }
  plan = caught_up(setback, delay) else panic("no plan")
  timed_list.lines(plan).map(line => {
    "{timed_list.clock(plan, line.at)} {line.text.replace("\u{a0}", " ")}"
  })
}

fn oven_lines(setback: Setback, delay: Int) -> List<Text> {
  soonest(setback, delay).filter(line => line.contains("Set the oven") or line.contains("urn off"))
}

test "his job keeps its start, and the rest of its dish follows it" {
  expect soonest(late_at(plan_of(named(["Peas"])), -8, 3), 3) == [
    "5:52 pm Peas: Put the frozen peas on in a little water (1 min, 3 late)",
    "5:56 pm Peas: The peas come to a boil and cook (6 min)",
    "5:56 pm Your hands are free until 6:02 pm",
    "6:02 pm Peas: Drain the peas into a bowl (1 min). Turn off its burner first.",
    "6:03 pm Dinner is ready. Check that the stove is all off.",
  ]
}

test "he can be late with the last job, past the mealtime" {
  expect soonest(late_at(plan_of(named(["Peas"])), -1, 60), 60).last()
    == "7:00 pm Dinner is ready. Check that the stove is all off."
}

test "a wait that was due goes ahead" {
  lines = soonest(late_at(plan_of([dough] + named(["Green salad"])), -8, 5), 5)
  expect lines.has("5:55 pm Dough: Wait (5 min)")
  expect lines.has("6:04 pm Green salad: Dress the salad (1 min)")
}

test "food that's cooking can't be left too long, however late dinner is" {
  plan = plan_of(named(["Roast chicken thighs", "Mashed potatoes"]))
  expect caught_up(late_at(plan, -7, 5), each(0..=120)) is none
  expect soonest(late_at(plan, -7, 3), 3).any(line => line.starts_with("5:58 pm Mashed potatoes"))
}

test "an oven that he's late setting still gets its time to heat" {
  lines = soonest(late_at(plan_of([patient_cake] + named(["Baked salmon"])), -33, 5), 5)
  expect lines.has("2:59 pm Cake: Work (1 min). Then turn off the oven.")
  expect lines.has("5:27 pm Set the oven to 375°F (190°C) (1 min, 5 late)")
  expect lines.has("5:48 pm Baked salmon: Put the salmon in the oven (1 min)")
}

// The pie comes out, has these jobs on the counter, and goes back in at 5:49 until dinner.
fn twice_baked(between: [Job]) -> Plan {
  plan_of([Dish { name: "Pie", jobs: [hands(1, :oven)] + between + [wait(10, :oven)] }])
}

test "an oven that he left on isn't set again, though it's now empty for over an hour" {
  expect oven_lines(late_at(twice_baked([hands(5), wait(55)]), -71, 10), 10)
    == ["4:32 pm Set the oven to 400°F (200°C)"]
}

test "an oven that he turned off is set again, once he has finished" {
  expect oven_lines(late_at(twice_baked([wait(50), hands(5), wait(16)]), -32, 20), 20) == [
    "4:21 pm Set the oven to 400°F (200°C)",
    "4:37 pm Pie: Work (1 min). Then turn off the oven.",
    "5:53 pm Set the oven to 400°F (200°C)",
  ]
}

test "what he turns off as his late job ends is decided afresh" {
  pie = Dish { name: "Pie", jobs: [hands(1, :oven), wait(71, may_wait: 9)] }
  plan = plan_of([pie, Dish { name: "Rolls", jobs: [wait(10, :oven)] }])
  expect not timed_list.to_text(plan).contains("turn off")

  // With dinner this much later, the oven is empty for 61 minutes.
  later = caught_up(late_at(plan, -72, 2), 3) else panic("no plan")
  expect timed_list.to_text(later).contains("(1 min, 2 late). Then turn off the oven.")
  expect oven_lines(late_at(later, -75, 1), 0) == ["4:32 pm Set the oven to 400°F (200°C)"]
}

test "lateness above his job stays, on it adds up, and below it is forgotten" {
  first = caught_up(late_at(plan_of(named(["Green salad"])), -8, 2), 2) else panic("no plan")
  both = caught_up(late_at(first, -1, 3), 3) else panic("no plan")
  expect both.slots.map(slot => Int(slot.late)) == [2, 3]
  again = caught_up(late_at(both, -13, 1), 0) else panic("no plan")
  expect again.slots.map(slot => Int(slot.late)) == [3, 0]
}
