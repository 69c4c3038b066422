// Dishes and dinners for the tests.
import random
import ./dinner { Course, Dinner, Kitchen }
import ./dishes { Dish, Effort, Job, JobMinutes, Minutes, Place, Way }
import ./first_dishes
import ./plan { Plan }
import ./planner
import ./setback { Lateness, Setback }

pub const six_pm = 18 * 60

pub fn hands(minutes: JobMinutes, place: Place = :counter, may_wait: Minutes = 0) -> Job {
  Job { usual: Way { title: "Work", minutes }, effort: :hands_on, place, may_wait }
}

pub fn wait(minutes: JobMinutes, place: Place = :counter, may_wait: Minutes = 0) -> Job {
  Job { usual: Way { title: "Wait", minutes }, effort: :waiting, place, may_wait }
}

pub fn titled(title: Str, take job: Job) -> Job { Job { ..job, usual: Way { ..job.usual, title } } }

// This has no jobs for putting it in the oven or taking it out.
pub const bread = Dish { name: "Bread", degrees: 400, jobs: [wait(20, :oven), wait(10)] }

pub const cake = Dish {
  name: "Cake",
  degrees: 375,
  jobs: [hands(10), hands(1, :oven), wait(30, :oven), hands(1, :oven), wait(180)],
}

// This may be left for an hour once it has cooled.
pub const patient_cake = Dish { ..cake, jobs: cake.jobs[..4] + [wait(180, may_wait: 60)] }

pub const dough = Dish {
  name: "Dough",
  jobs: [hands(5), wait(20, may_wait: 30), wait(5, may_wait: 30)],
}

// The pie comes out, has these jobs on the counter, and goes back in at 5:49 until dinner.
pub fn twice_baked(between: [Job]) -> Dish {
  Dish { name: "Pie", jobs: [hands(1, :oven)] + between + [wait(10, :oven)] }
}

// The form wrote this notebook before it planned any time for moving food.
pub const bread_and_chops: [u8] = embed "old_notebooks/bread_and_chops.json"

// The position of a dish in the first collection.
pub type Pick = Int where 0 <= it < 12

// Returns these dishes from the first collection.
pub fn named(names: [Str]) -> List<Dish> {
  names.map(name => first_dishes.all.first_where(dish => dish.name == name) else panic("no {name}"))
}

pub fn dinner_of(menu: [Dish], kitchen: Kitchen = Kitchen {}, available: Minutes = 240) -> Dinner {
  Dinner { courses: menu.map(dish => Course { dish }), kitchen, mealtime: six_pm, available }
}

// He starts at 1:00 pm.
pub fn plan_of(menu: [Dish]) -> Plan {
  planner.find_plan(dinner_of(menu, available: 300)) else panic("no plan")
}

// He's late with the job that begins at this time, in minutes from dinner.
pub fn late_at(plan: Plan, at: Int, minutes: Lateness) -> Setback {
  found = plan.slots.first_where(slot => slot.effort is :hands_on and slot.start == at)
  Setback { plan, late_slot: found else panic("no job begins at {at}"), minutes }
}

// What made-up dishes are drawn from. A choice that's there twice is twice as likely.
pub data Mix {
  most_jobs: Int = 5,
  minutes: List<JobMinutes>,
  places: List<Place>,
  may_wait: List<Minutes>,
  // This is added to the last job's wait.
  keeps: List<Minutes> = [0],
}

// Returns one, two or three made-up dishes.
pub fn Mix.any_menu(self, edit rng: random.Rng) -> List<Dish> {
  ["Pie", "Stew", "Tart"][..1 + rng.below(3)].map(name => @any_dish(edit rng, name))
}

fn Mix.any_dish(self, edit rng: random.Rng, name: Str) -> Dish {
  var dish = Dish { name, jobs: [], degrees: [350, 350, 450][rng.below(3)] }
  for _ in 0..=rng.below(@most_jobs) {
    dish.jobs.push(Job {
      usual: Way { title: "Work", minutes: one_of(edit rng, @minutes) },
      effort: one_of(edit rng, Effort.all),
      place: one_of(edit rng, @places),
      may_wait: one_of(edit rng, @may_wait),
    })
  }

  dish.jobs[dish.jobs.size - 1].may_wait += one_of(edit rng, @keeps)
  dish
}

fn one_of<T: Copy>(edit rng: random.Rng, choices: [T]) -> T { choices[rng.below(choices.size)] }
