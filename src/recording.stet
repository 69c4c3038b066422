// Records how long the jobs of a plan really took, so that the next plan allows for it.
import ./dinner { Course, Pace, is_cooked, time_due, way_agreed }
import ./dishes { Dish, Extra, Job, Way, minutes_in_day }
import ./plan { Plan, Slot }

// Where a way of doing a job is in the collection.
pub data Position { dish: Size, job: Size, is_quicker: Bool }

// A job that was on the list.
pub type Entry {
  pub readonly title: Text,
  pub readonly planned: Int,
  // How late he said that he'd finish it. It's up to him whether to record that.
  pub readonly late: Int,
  // What it would have been given if he had never recorded a time.
  pub readonly own: Int,
  // This is none if he has changed or removed the job since.
  pub readonly position: Position?,
}

// Returns the jobs in the order that he did them, without those that the plan added.
pub fn entries(plan: Plan, dishes: [Dish]) -> List<Entry> {
  // An entry leads to the way that its title names.
  claim every entry in result {
    if entry.position is some(at) {
      way_at(dishes, at) is some(way) and entry.title == "{dishes[at.dish].name}: {way.title}"
    }
  }

  // The time that's shown for it is what a new list at this pace gives that way. That holds however
  // he has edited the dish since, and whatever he has recorded.
  claim every entry in result {
    if entry.position is some(at) {
      entry.allowed(dishes) is some(time)
        and time == next_time(dishes, at, plan.dinner.kitchen.pace)
    }
  }

  plan.slots.sorted_by(slot => slot.start).filter_map(slot => {
    :job(job) = slot.work else return none
    entry_for(slot, plan.dinner.courses[slot.course], job, plan.dinner.kitchen.pace, dishes)
  })
}

fn entry_for(slot: Slot, course: Course, job: Size, pace: Pace, dishes: [Dish]) -> Entry {
  claim if result.position is some(at) {
    result.allowed(dishes) is some(time) and time == next_time(dishes, at, pace)
  }

  Entry {
    title: "{course.dish.name}: {course.way(job).title}",
    planned: slot.planned(),
    late: slot.late,
    own: course.own_minutes(job, pace),
    position: find(dishes, course, job),
  }
}

// Returns where the collection now has the way that he did this job of the course.
fn find(dishes: [Dish], cooked: Course, cooked_job: Size) -> Position? {
  require cooked_job < cooked.dish.jobs.size

  // Time only goes to a way that has the title and minutes of the one that he did, in that dish,
  // and is cooking just if that was.
  claim if result is some(at) {
    way_at(dishes, at) is some(found)
      and dishes[at.dish].name == cooked.dish.name
      and found.title == way_agreed(cooked, cooked_job).title
      and found.minutes == way_agreed(cooked, cooked_job).minutes
      and is_cooked(dishes[at.dish].jobs[at.job]) == is_cooked(cooked.dish.jobs[cooked_job])
  }

  dish = try dishes.find_where(each => each.name == cooked.dish.name)
  position = try matching_job(dishes[dish].jobs, cooked.dish.jobs, cooked_job)
  job = dishes[dish].jobs[position]

  // His pace doesn't count for cooking, so the difference would be measured from the wrong time.
  if job.is_cooking() != cooked.dish.jobs[cooked_job].is_cooking() { return none }

  // If he has corrected the written time, recording it would count the same minutes twice.
  (was, is_quicker) = (cooked.way(cooked_job), cooked.is_quicker(cooked_job))
  now = if is_quicker { try job.quicker } else { job.usual }
  if now.title != was.title or now.minutes != was.minutes { return none }

  Position { dish, job: position, is_quicker }
}

// Jobs may have been added or moved since, so this goes by titles. If several jobs of the dish have
// the same one, the first is matched with the first, and so on.
fn matching_job(jobs: [Job], cooked: [Job], cooked_job: Size) -> Size? {
  title = cooked[cooked_job].usual.title
  earlier = cooked[..cooked_job].count(job => job.usual.title == title)
  var namesakes = List<Size>()
  for position, job in jobs {
    if job.usual.title == title { namesakes.push(position) }
  }

  namesakes.get(earlier)
}

// Returns the job as it is now, or none if it's no longer in the collection.
pub fn Entry.job(self, dishes: [Dish]) -> Job? {
  position = try @position
  dishes[position.dish].jobs[position.job]
}

pub fn Entry.most(self) -> Int { @own + minutes_in_day }

// Returns its own time with the whole of the difference that's kept, which may be less than the job
// can be given.
pub fn Entry.own_plus_difference(self, dishes: [Dish]) -> Int? {
  job = try @job(dishes)
  @own + if (try @position).is_quicker { (try job.quicker).extra } else { job.usual.extra }
}

// Returns the time that it will be given at this list's pace.
pub fn Entry.allowed(self, dishes: [Dish]) -> Int? {
  max(try @own_plus_difference(dishes), (try @job(dishes)).least_minutes(@own))
}

pub fn Entry.record(self, edit dishes: [Dish], took: Int) {
  require Extra.of(took - @own) is not none

  // That one way of that one job gets the time, and nothing else in the collection changes.
  claim @position is some(at)
    and way_at(dishes, at) is some(way)
    and way.extra == took - @own
    and differs_only_in_time(old dishes, dishes, at)

  position = @position else panic("only a job that's still there is recorded")
  edit job = dishes[position.dish].jobs[position.job]
  if position.is_quicker {
    edit quicker = job.quicker else panic("only a way that's still there is recorded")
    quicker.extra = took - @own
  } else {
    job.usual.extra = took - @own
  }
}

spec fn way_at(dishes: [Dish], at: Position) -> Way? {
  job = try (try dishes.get(at.dish)).jobs.get(at.job)
  if at.is_quicker { job.quicker } else { job.usual }
}

// What a new plan has to give the job at this position, if he asks for that way of doing it.
spec fn next_time(dishes: [Dish], at: Position, pace: Pace) -> Int? {
  dish = try dishes.get(at.dish)
  if at.job >= dish.jobs.size { return none }
  time_due(
    Course { dish, shortcuts: if at.is_quicker { [:quicker(at.job)] } else { [] } },
    at.job,
    pace,
  )
}

// All that's different is the recorded time of the way at this position.
pub spec fn differs_only_in_time(before: [Dish], after: [Dish], at: Position) -> Bool {
  was = way_at(before, at) else return false
  now = way_at(after, at) else return false
  way = Way { ..was, extra: now.extra }
  dish = before[at.dish]
  job = dish.jobs[at.job]
  changed = if at.is_quicker { Job { ..job, quicker: way } } else { Job { ..job, usual: way } }
  after
    == before.with_item_at(at.dish, Dish { ..dish, jobs: dish.jobs.with_item_at(at.job, changed) })
}
