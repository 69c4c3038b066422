import ./dinner { Course, Kitchen, Pace }
import ./dishes { Dish, Effort, Job, Place, Way }
import ./first_dishes
import ./follower { with_moves }
import ./samples { dinner_of, hands, named, wait }

fn starts(dinner: Dinner) -> List<Int>? {
  (try find_plan(dinner)).slots.map(slot => Int(slot.start))
}

test "one dish is worked backward from dinner, and its oven is set in time" {
  expect starts(dinner_of(named(["Baked salmon"]))) == [-21, -17, -16, -1, -33]
  expect starts(dinner_of(named(["Baked salmon"]), available: 32)) is none
}

test "the oven is set early if he's busy, however long he's busy for" {
  expect starts(dinner_of([Dish { name: "Pie", jobs: [hands(44), wait(10, :oven)] }]))
    == [-55, -11, -10, -56]
  expect starts(dinner_of([Dish { name: "Pie", jobs: [hands(45), wait(10, :oven)] }]))
    == [-56, -11, -10, -57]
}

test "a job is done sooner, if that saves setting the oven more than 45 minutes ahead" {
  expect starts(dinner_of([Dish { name: "Pie", jobs: [hands(60, may_wait: 16), wait(10, :oven)] }]))
    == [-87, -11, -10, -27]
}

test "a dish that takes 25 minutes to put together can be baked at a slow pace" {
  jobs = [hands(25, may_wait: 2), hands(1, :oven), wait(40, :oven), hands(1, :oven)]
  expect starts(dinner_of([Dish { name: "Lasagne", jobs }], Kitchen { pace: :slow }))
    == [-92, -42, -41, -1, -93]
}

test "hands-on work goes where another dish only needs waiting for" {
  stew = Dish { name: "Stew", jobs: [hands(5, :burner), wait(10, :burner)] }
  salad = Dish { name: "Salad", jobs: [hands(10, may_wait: 60)] }
  expect starts(dinner_of([stew, salad], available: 15)) == [-15, -10, -10]
}

test "the wait that a job allows runs up to the move, and the next job follows at once" {
  egg = Dish { name: "Egg", jobs: [wait(5, :burner, may_wait: 2), wait(3)] }
  toast = Dish { name: "Toast", jobs: [hands(3)] }
  expect starts(dinner_of([egg, toast])) == [-10, -9, -4, -3, -3]

  // The tea takes his hands when the egg would go on, so the egg is left on for longer.
  expect starts(dinner_of([egg, Dish { name: "Tea", jobs: [hands(2), wait(9)] }]))
    == [-12, -11, -4, -3, -11, -9]
  expect starts(dinner_of([egg, Dish { name: "Tea", jobs: [hands(3), wait(9)] }])) is none
}

test "dishes are in the oven together only at the same temperature" {
  expect find_plan(dinner_of(named(["Roast chicken thighs", "Roasted carrots"]))) is not none
  expect find_plan(dinner_of(named(["Baked salmon", "Roasted carrots"]))) is none
}

test "a dish that joins another in the oven needs no time to set it again" {
  pie = Dish { name: "Pie", jobs: [hands(15), hands(1, :oven), wait(20, :oven)] }
  carrots = Dish { name: "Carrots", jobs: [hands(1, :oven), wait(19, :oven)] }
  expect starts(dinner_of([pie, carrots], available: 37)) == [-36, -21, -20, -20, -19, -37]
}

test "every first dish can be cooked alone, with one burner and one pan, at any pace" {
  kitchen = Kitchen { burners: 1, pans: 1, pace: each(Pace.all) }
  for dish in first_dishes.all { expect find_plan(dinner_of([dish], kitchen)) is not none }
}

type Hour = Int where 1 <= it <= 60
data AnyJob { minutes: Hour, extra: Hour, effort: Effort, place: Place, may_wait: u8 }

// He can manage each dish alone: he sets the oven, lets it heat, and does one job after another.
test "any dish can be cooked alone, given the time for its jobs, to move it and to heat the oven" (
  drawn: [AnyJob; 5],
  pace: Pace,
) {
  jobs = drawn.map(job => Job {
    usual: Way { title: "Job", minutes: job.minutes, extra: job.extra - 1 },
    effort: job.effort,
    place: job.place,
    may_wait: job.may_wait % 20,
  })

  course = Course { dish: Dish { name: "Dish", jobs } }
  moves = with_moves(course).size - jobs.size
  available = 16 + moves + List.filled_by(jobs.size, job => course.minutes(job, pace)).sum()
  kitchen = Kitchen { burners: 1, pans: 1, pace }
  expect find_plan(dinner_of([course.dish], kitchen, available)) is not none
}

test "the search never gives up on four of the first dishes or fewer" {
  set_time_limit(120s)
  for picks in 1..1 << first_dishes.all.size {
    menu = picked(picks)
    if menu.size > 4 { continue }
    for pans in 1..=3 {
      dinner = dinner_of(menu, Kitchen { pans }, available: 75)
      expect search_within(dinner, Limit.all) is not :gave_up
    }
  }
}

fn picked(bits: Int) -> List<Dish> {
  var menu = List<Dish>()
  for index, dish in first_dishes.all {
    if ((bits >> index) & 1) == 1 { menu.push(dish) }
  }

  menu
}

// The rest is a slow model. It tries every start for every job, and shares no code with the
// planner.

type Tiny = Int where 0 <= it <= 2
data TinyJob { length: Tiny, effort: Effort, place: Place, may_wait: Tiny }
data TinyDish { first: TinyJob, second: TinyJob?, is_hot: Bool, keeps: Tiny }

// What the cook and the kitchen are doing in one minute.
data Minute {
  hands: Int = 0,
  burners: Int = 0,
  pans: Int = 0,
  oven: Int? = none,
  is_setting: Bool = false,
}

fn TinyDish.full(self) -> Dish {
  var jobs = List<Job>()
  for tiny in [some(@first), @second].filter_map(job => job) {
    usual = Way { title: "Job", minutes: tiny.length + 1 }
    jobs.push(Job { usual, effort: tiny.effort, place: tiny.place, may_wait: tiny.may_wait })
  }

  jobs[jobs.size - 1].may_wait += [0, 4, 22][@keeps]
  Dish { name: "Dish", jobs, degrees: if @is_hot { 450 } else { 350 } }
}

// `day[n]` is the minute that ends n minutes before dinner. This places a dish's first `left` jobs
// before `needed`, and then the other dishes. `baking` is when its later jobs are in the oven.
fn can_place(
  kitchen: Kitchen,
  menu: [Dish],
  left: Size,
  needed: Int,
  baking: (Int, Int)?,
  day: [Minute],
) -> Bool {
  dish = menu[0]
  if left == 0 { return can_set_oven(kitchen, menu, baking, day) }

  job = dish.jobs[left - 1]
  for end in needed..=needed + job.may_wait {
    start = end + job.usual.minutes
    if start > day.size { break }
    freed = if left == dish.jobs.size and job.effort is :hands_on { end } else { needed }
    var busy = copy day
    for edit minute in busy[end..start] {
      if job.effort is :hands_on { minute.hands += 1 }
    }

    for edit minute in busy[freed..start] {
      if job.place is :burner { minute.burners += 1 }
      if job.place is :burner | :pan { minute.pans += 1 }
    }

    if busy.any(m => m.hands > 1 or m.burners > kitchen.burners or m.pans > kitchen.pans) {
      continue
    }

    now_baking = if job.place is :oven { some((start, baking?.1 else freed)) } else { baking }
    if can_place(kitchen, menu, left - 1, start, now_baking, busy) { return true }
  }

  false
}

fn can_set_oven(kitchen: Kitchen, menu: [Dish], baking: (Int, Int)?, day: [Minute]) -> Bool {
  (goes_in, comes_out) = baking else return can_cook(kitchen, menu[1..], day)
  for set_at in goes_in + 15..day.size {
    if day[comes_out..set_at + 1].any(m => m.oven is some(set) and set != menu[0].degrees) { break }

    // Setting the oven once does for every dish at that temperature.
    if day[set_at].hands > 0 and not day[set_at].is_setting { continue }
    var busy = copy day
    (busy[set_at].hands, busy[set_at].is_setting) = (1, true)
    for edit minute in busy[comes_out..set_at + 1] { minute.oven = menu[0].degrees }
    if can_cook(kitchen, menu[1..], busy) { return true }
  }

  false
}

fn can_cook(kitchen: Kitchen, menu: [Dish], day: [Minute]) -> Bool {
  menu.is_empty() or can_place(kitchen, menu, menu[0].jobs.size, 0, none, day)
}

test "a plan is found exactly when trying every start finds one" (
  tiny: [TinyDish; 3],
  burners: Tiny,
  pans: Tiny,
) {
  set_time_limit(120s)
  menu = tiny.map(dish => dish.full())
  spelled_out =
    menu.map(dish => Dish { ..dish, jobs: with_moves(Course { dish }).map(job => job.0) })
  kitchen = Kitchen { burners, pans }
  for available in [4, 8, 11, 17, 19, 23, 42] {
    is_possible = can_cook(kitchen, spelled_out, List.filled(available, Minute {}))
    expect (find_plan(dinner_of(menu, kitchen, available)) is not none) == is_possible
  }
}
