// Lists that are planned again after a setback.
import random
import ./dinner { Kitchen }
import ./dishes { Dish, Job }
import ./follower { Latenesses, follow, with_moves }
import ./samples {
  Mix, dinner_of, dough, hands, late_at, named, patient_cake, plan_of, twice_baked, wait,
}
import ./timed_list { Line }

// Plans for a dinner that's this many minutes later than the list's.
fn caught_up(setback: Setback, delay: Int) -> Plan? {
  dinner = setback.dinner()
  later = Dinner {
    ..dinner,
    mealtime: dinner.mealtime + delay,
    available: dinner.available + delay,
  }

  find_plan(later, setback)
}

// Returns the lines of the plan for this delay, which has to be the least that will do.
fn soonest(setback: Setback, delay: Int) -> List<Text> {
  for less in 0..delay { expect caught_up(setback, less) is none }
  plan = caught_up(setback, delay) else panic("no plan")
  timed_list.lines(plan).map(line => {
    "{timed_list.clock(plan, line.at)} {line.text.replace("\u{a0}", " ")}"
  })
}

fn oven_lines(setback: Setback, delay: Int) -> List<Text> {
  soonest(setback, delay).filter(line => line.contains("Set the oven") or line.contains("urn off"))
}

test "his job keeps its start, and the rest of its dish follows it" {
  expect soonest(late_at(plan_of(named(["Peas"])), -8, 3), 3) == [
    "5:52 pm Peas: Put the frozen peas on in a little water (1 min, 3 late)",
    "5:56 pm Peas: The peas come to a boil and cook (6 min)",
    "5:56 pm Your hands are free until 6:02 pm",
    "6:02 pm Peas: Drain the peas into a bowl (1 min). Turn off its burner first.",
    "6:03 pm Dinner is ready. Check that the stove is all off.",
  ]
}

test "he can be late with the last job, past the mealtime" {
  expect soonest(late_at(plan_of(named(["Peas"])), -1, 60), 60).last()
    == "7:00 pm Dinner is ready. Check that the stove is all off."
}

test "a wait that was due goes ahead" {
  lines = soonest(late_at(plan_of([dough] + named(["Green salad"])), -8, 5), 5)
  expect lines.has("5:55 pm Dough: Wait (5 min)")
  expect lines.has("6:04 pm Green salad: Dress the salad (1 min)")
}

test "food that's cooking can't be left too long, however late dinner is" {
  plan = plan_of(named(["Roast chicken thighs", "Mashed potatoes"]))
  expect caught_up(late_at(plan, -7, 5), each(0..=120)) is none
  expect soonest(late_at(plan, -7, 3), 3).any(line => line.starts_with("5:58 pm Mashed potatoes"))
}

test "an oven that he's late setting still gets its time to heat" {
  lines = soonest(late_at(plan_of([patient_cake] + named(["Baked salmon"])), -33, 5), 5)
  expect lines.has("2:59 pm Cake: Work (1 min). Then turn off the oven.")
  expect lines.has("5:27 pm Set the oven to 375°F (190°C) (1 min, 5 late)")
  expect lines.has("5:48 pm Baked salmon: Put the salmon in the oven (1 min)")
}

test "an oven that he left on isn't set again, though it's now empty for over an hour" {
  expect oven_lines(late_at(plan_of([twice_baked([hands(5), wait(55)])]), -71, 10), 10)
    == ["4:32 pm Set the oven to 400°F (200°C)"]
}

test "an oven that he turned off is set again, once he has finished" {
  plan = plan_of([twice_baked([wait(50), hands(5), wait(16)])])
  expect oven_lines(late_at(plan, -32, 20), 20) == [
    "4:21 pm Set the oven to 400°F (200°C)",
    "4:37 pm Pie: Work (1 min). Then turn off the oven.",
    "5:53 pm Set the oven to 400°F (200°C)",
  ]
}

test "what he turns off as his late job ends is decided afresh" {
  pie = Dish { name: "Pie", jobs: [hands(1, :oven), wait(71, may_wait: 9)] }
  plan = plan_of([pie, Dish { name: "Rolls", jobs: [wait(10, :oven)] }])
  expect not timed_list.to_text(plan).contains("turn off")

  // With dinner this much later, the oven is empty for 61 minutes.
  later = caught_up(late_at(plan, -72, 2), 3) else panic("no plan")
  expect timed_list.to_text(later).contains("(1 min, 2 late). Then turn off the oven.")
  expect oven_lines(late_at(later, -75, 1), 0) == ["4:32 pm Set the oven to 400°F (200°C)"]
}

test "lateness above his job stays, on it adds up, and below it is forgotten" {
  first = caught_up(late_at(plan_of(named(["Green salad"])), -8, 2), 2) else panic("no plan")
  both = caught_up(late_at(first, -1, 3), 3) else panic("no plan")
  expect both.slots.map(slot => Int(slot.late)) == [2, 3]
  again = caught_up(late_at(both, -13, 1), 0) else panic("no plan")
  expect again.slots.map(slot => Int(slot.late)) == [3, 0]
}

// Some jobs are long enough for the oven to be turned off, and most may be left a little.
const mix = Mix {
  minutes: [1, 1, 2, 3, 5, 16, 58, 62],
  places: [:oven, :oven, :burner, :pan, :counter, :counter],
  may_wait: [0, 2, 5, 9],
  keeps: [0, 4, 30],
}

fn any_plan(edit rng: random.Rng, most_jobs: Int) -> Plan {
  loop {
    menu = Mix { ..mix, most_jobs }.any_menu(edit rng)
    kitchen = Kitchen { burners: 1 + rng.below(2), pans: 1 + rng.below(3) }
    if planner.find_plan(dinner_of(menu, kitchen, 600)) is some(plan)
        and plan.slots.any(slot => slot.effort is :hands_on) {
      return plan
    }
  }
}

fn any_setback(edit rng: random.Rng, plan: Plan) -> Setback {
  jobs = plan.slots.filter(slot => slot.effort is :hands_on)
  Setback {
    plan,
    late_slot: jobs[rng.below(jobs.size)],
    minutes: [1, 2, 3, 5, 17, 60][rng.below(6)],
  }
}

// Returns the lines above the DO line at this time.
fn lines_above(plan: Plan, at: Int) -> List<Line> {
  lines = timed_list.lines(plan)
  copy lines[
    ..lines.find_where(line => line.kind is :hands_on and line.at == at) else panic("no line")
  ]
}

test "however often he's late, the new list can be followed and keeps the lines above" (seed: u64) {
  set_time_limit(120s)
  var rng = random.new(seed)
  for _ in 0..5 {
    var plan = any_plan(edit rng, 5), latenesses: Latenesses = []
    for _ in 0..6 {
      setback = any_setback(edit rng, plan)
      delay = [0, 0, rng.below(5), setback.minutes, setback.minutes][rng.below(5)]
      plan = caught_up(setback, delay) else continue

      at = setback.late_slot.start
      in_all = setback.minutes + latenesses.filter(late => late.0 == at).sum(late => late.1)
      latenesses = (latenesses.filter(late => late.0 < at) + [(at, in_all)]).map(
        late => (late.0 - delay, late.1)
      )
      follow(timed_list.to_text(plan), plan.dinner, latenesses)
      expect lines_above(plan, at - delay)
        == lines_above(setback.plan, at).map(line => Line { ..line, at: line.at - delay })
    }
  }
}

// The rest is a slow model of "Running late" in NOTES.md. It reads the old list's lines, tries
// every start for every job that isn't settled, and shares no code with the planner. Times are the
// old list's.

// `start` is none if the job isn't settled.
data Step { job: Job, minutes: Int, start: Int? }
data Placed { job: Job, degrees: Int, is_settled: Bool, start: Int, end: Int, until: Int }

// `oven` has its temperature, and when he finished setting it.
data Model { dinner: Dinner, steps: List<List<Step>>, free_from: Int, oven: (Int, Int)? }

fn number_before(text: Str, unit: Str) -> Int {
  (before, some(_)) = text.replace("\u{a0}", " ").cut_text(unit) else return 0
  before.replace("(", " ").words().last()?.to_int() else panic("no number")
}

fn length(line: Line) -> Int {
  max(number_before(line.text, " min"), 1) + number_before(line.text, " late")
}

fn Model.new(plan: Plan, at: Int, minutes: Int) -> Model {
  (lines, late) = (timed_list.lines(plan), lines_above(plan, at).size)
  free_from = at + length(lines[late]) + minutes
  var model = Model { dinner: plan.dinner, steps: [], free_from, oven: none }
  for index, line in lines[..late + 1] {
    if line.text.starts_with("Set the oven") {
      end = if index == late { free_from } else { line.at + length(line) }
      model.oven = (number_before(line.text, "°F"), end)
    } else if line.text.contains(if index == late { "the oven first" } else { "off the oven" }) {
      model.oven = none
    }
  }

  for course in plan.dinner.courses {
    var steps = List<Step>(), goes_by_itself = true
    for index, line in lines {
      if not line.text.starts_with("{course.dish.name}: ") { continue }
      is_due = line.kind is :waiting and line.at < free_from and goes_by_itself
      goes_by_itself = index < late or is_due
      steps.push(Step {
        job: with_moves(course)[steps.size].0,
        minutes: if index == late {
          free_from - at
        } else if index < late {
          length(line)
        } else {
          number_before(line.text, " min")
        },
        start: if index <= late or is_due { line.at } else { none },
      })
    }

    model.steps.push(steps)
  }

  model
}

// Returns every way to do these steps of a dish before `needed`.
fn Model.ways(self, steps: [Step], degrees: Int, needed: Int, is_last: Bool) -> List<List<Placed>> {
  step = steps.last() else return [[]]
  var ways = List<List<Placed>>()
  for end in needed - step.job.may_wait..=needed {
    start = end - step.minutes
    if if step.start is some(settled) { start != settled } else { start < @free_from } { continue }
    until = if is_last and step.job.effort is :hands_on { end } else { needed }
    placed = Placed {
      job: step.job,
      degrees,
      is_settled: step.start is not none,
      start,
      end,
      until,
    }

    ways += @ways(steps[..steps.size - 1], degrees, start, false).map(way => way + [placed])
  }

  ways
}

fn Model.can_cook(self, choices: [List<List<Placed>>], chosen: [List<Placed>]) -> Bool {
  ways = choices.get(chosen.size) else return true
  ways.any(way => @fits(chosen + [way]) and @can_cook(choices, chosen + [way]))
}

fn is_busy(job: Placed, minute: Int) -> Bool {
  job.job.effort is :hands_on and job.start <= minute < job.end
}

fn Model.fits(self, dishes: [List<Placed>]) -> Bool {
  jobs = dishes.flat_map(dish => dish)
  for job in jobs {
    food = jobs.filter(other => other.start <= job.start < other.until)
    if jobs.count(other => is_busy(other, job.start)) > 1
        or food.count(other => other.job.place is :burner) > @dinner.kitchen.burners
        or food.count(other => other.job.place is :burner | :pan) > @dinner.kitchen.pans {
      return false
    }
  }

  bakes =
    dishes.map(dish => dish.filter(job => job.job.place is :oven)).filter(bake => bake.size > 0)
  bakes.all(bake => @has_oven(bake, bakes, jobs))
}

// The oven is on for this dish already, or he has a minute to set it. No other temperature comes
// between then and when the dish is done with it.
fn Model.has_oven(self, bake: [Placed], bakes: [List<Placed>], jobs: [Placed]) -> Bool {
  (degrees, out) = (bake[0].degrees, bake[bake.size - 1].until)
  rivals = bakes.filter(other => other[0].degrees != degrees and other[0].start < out)
  clear_from = rivals.map(other => other[other.size - 1].until).max() else Int.min_value()
  if clear_from > bake[0].start { return false }

  goes_in = bake.first_where(job => not job.is_settled) else return true
  if @oven is some((set_to, at)) and set_to == degrees and clear_from < at <= goes_in.start - 15 {
    return true
  }

  for minute in max(@free_from, clear_from)..goes_in.start - 15 {
    if not jobs.any(job => is_busy(job, minute)) { return true }
  }

  false
}

fn Model.has_plan(self, delay: Int) -> Bool {
  choices = List.filled_by(@steps.size, index => {
    @ways(@steps[index], @dinner.courses[index].dish.degrees, delay, true)
  })

  choices.all(ways => ways.size > 0) and @can_cook(choices.sorted_by(ways => ways.size), [])
}

test "he catches up exactly when trying every start finds a way" (seed: u64) {
  set_time_limit(120s)
  var rng = random.new(seed)
  for _ in 0..3 {
    var plan = any_plan(edit rng, 3)
    for _ in 0..3 {
      setback = any_setback(edit rng, plan)
      model = Model(plan, setback.late_slot.start, setback.minutes)
      for delay in [rng.below(40), setback.minutes + 1, setback.minutes, rng.below(5), 0] {
        found = caught_up(setback, delay)
        expect (found is not none) == model.has_plan(delay)
        if found is some(new) { plan = new }
      }
    }
  }
}
