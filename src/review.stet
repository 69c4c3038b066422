// Records how long the jobs of a plan really took, so that the next plan allows for it.
import ./dishes { Dish, Way, minutes_in_day }
import ./plan { Plan }

// Where a way of doing a job is in the collection.
data Position { dish: Size, job: Size, is_quicker: Bool }

// A job that was on the list.
pub type Entry {
  pub readonly title: Text,
  pub readonly planned: Int,
  // What it would have been given if he had never added any time.
  pub readonly least: Int,
  // This is none if he has changed or removed the job since.
  position: Position?,
}

// Returns the jobs in the order that he did them.
pub fn entries(plan: Plan, dishes: [Dish]) -> List<Entry> {
  plan.slots.sorted_by(slot => slot.start).filter_map(slot => {
    job = try slot.job
    course = plan.dinner.courses[slot.course]
    way = course.way(job)
    Entry {
      title: "{course.dish.name}: {way.title}",
      planned: slot.end - slot.start,
      least: slot.end - slot.start - way.extra,
      position: find(dishes, course.dish, job, way),
    }
  })
}

// Jobs may have been added or moved since, so this goes by titles. If several jobs of the dish have
// the same one, the first is matched with the first, and so on.
fn find(dishes: [Dish], cooked: Dish, cooked_job: Size, way: Way) -> Position? {
  dish = try dishes.find_where(each => each.name == cooked.name)
  usual = cooked.jobs[cooked_job].usual
  var namesakes = cooked.jobs[..cooked_job].count(job => job.usual.title == usual.title)
  for index, job in dishes[dish].jobs {
    if job.usual.title != usual.title { continue }
    namesakes -= 1
    if namesakes >= 0 { continue }

    is_quicker = way != usual
    current = if is_quicker { try job.quicker } else { job.usual }

    // If he has corrected the written time, adding to it would count the same minutes twice.
    return if current.minutes == way.minutes {
      Position { dish, job: index, is_quicker }
    } else {
      none
    }
  }

  none
}

pub fn Entry.most(self) -> Int { @least + minutes_in_day }

// Returns none if the job is no longer in the collection.
pub fn Entry.took(self, dishes: [Dish]) -> Int? {
  position = try @position
  job = dishes[position.dish].jobs[position.job]
  @least + if position.is_quicker { (try job.quicker).extra } else { job.usual.extra }
}

pub fn Entry.record(self, edit dishes: [Dish], took: Int) {
  require @least <= took <= @most()

  position = @position else panic("only a job that's still there is recorded")
  edit job = dishes[position.dish].jobs[position.job]
  if position.is_quicker and edit job.quicker is some(quicker) {
    quicker.extra = took - @least
  } else {
    job.usual.extra = took - @least
  }
}
