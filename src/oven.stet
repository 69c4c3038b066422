// When the oven is set, which is worked out once the jobs and moves of a plan have their times.
import ./dishes { Fahrenheit, minutes_in_day }
import ./heat
import ./plan { Slot, oven_heating }

// Returns the settings to make for the food that goes in from the time `from` on. `set_to` is the
// oven's temperature by then, or none if it's off.
//
// The search leaves a free minute to set the oven for each dish. This uses the last one that will
// do. An oven that's already at the food's temperature is set again only so that it can be off
// while it's empty.
pub fn new_settings(
  jobs: [Slot],
  from: Int = -minutes_in_day,
  set_to: Fahrenheit? = none,
) -> List<Slot> {
  claim every setting in result { setting.late == 0 }

  var settings = List<Slot>(), empty_from: Int = -minutes_in_day
  for food in jobs.filter(job => job.place is :oven).sorted_by(job => job.start) {
    end = last_chance(jobs, food)
    is_hot = (settings.last()?.degrees else set_to) == food.degrees

    // It's too late to turn it off if the line that emptied it has happened.
    can_be_off = food.start - empty_from > heat.longest_empty and end > empty_from >= from
    if food.start >= from and (can_be_off or not is_hot) { settings.push(setting_for(food, end)) }
    empty_from = max(empty_from, heat.leaves_at(jobs, food))
  }

  settings
}

// Returns the end of his last free minute that leaves the oven time to heat for this food.
fn last_chance(jobs: [Slot], food: Slot) -> Int {
  var end: Int = food.start - oven_heating
  while jobs.any(job => job.effort is :hands_on and job.start < end <= job.end) { end -= 1 }
  end
}

fn setting_for(food: Slot, end: Int) -> Slot {
  Slot { ..food, work: :setting, effort: :hands_on, start: end - 1, end, late: 0 }
}

// Has each setting keep the oven until all the food that it heats it for is out. The settings are
// in order of time.
pub fn held_for(jobs: [Slot], take settings: List<Slot>) -> List<Slot> {
  claim if every setting in old settings { setting.late == 0 } {
    every setting in result { setting.late == 0 }
  }

  for food in jobs.filter(job => job.place is :oven) {
    edit used = settings.last_where(setting => setting.end + oven_heating <= food.start)
      else panic("the oven is set before food goes in")
    used.until = max(used.until, food.until)
  }

  settings
}
