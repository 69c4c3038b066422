// Dishes and dinners for the tests.
import ./dinner { Course, Dinner, Kitchen }
import ./dishes { Dish, Job, JobMinutes, Minutes, Place, Way }
import ./first_dishes

pub const six_pm = 18 * 60

pub fn hands(minutes: JobMinutes, place: Place = :counter, may_wait: Minutes = 0) -> Job {
  Job { usual: Way { title: "Work", minutes }, effort: :hands_on, place, may_wait }
}

pub fn wait(minutes: JobMinutes, place: Place = :counter, may_wait: Minutes = 0) -> Job {
  Job { usual: Way { title: "Wait", minutes }, effort: :waiting, place, may_wait }
}

// This has no jobs for putting it in the oven or taking it out.
pub const bread = Dish { name: "Bread", degrees: 400, jobs: [wait(20, :oven), wait(10)] }

pub const cake = Dish {
  name: "Cake",
  degrees: 375,
  jobs: [hands(10), hands(1, :oven), wait(30, :oven), hands(1, :oven), wait(180)],
}

// Returns these dishes from the first collection.
pub fn named(names: [Str]) -> List<Dish> {
  names.map(name => first_dishes.all.first_where(dish => dish.name == name) else panic("no {name}"))
}

pub fn dinner_of(menu: [Dish], kitchen: Kitchen = Kitchen {}, available: Minutes = 240) -> Dinner {
  Dinner { courses: menu.map(dish => Course { dish }), kitchen, mealtime: six_pm, available }
}
