// What the cook has asked for, and how long each job will take him.
import ./dishes { Dish, Job, Minutes, Way, minutes_in_day }

// Minutes after midnight.
pub type TimeOfDay = Int where 0 <= it < minutes_in_day

pub const max_count = 99
pub type Count = Int where 0 <= it <= max_count

// `percent` scales the time for preparation.
pub table Pace | percent: Int | label: Str {
  quick        | 75           | "Quick: a quarter less time to prepare"
  steady       | 100          | "Steady: the times as they're written"
  unhurried    | 150          | "Unhurried: half as long again to prepare"
  slow         | 200          | "Slow: twice as long to prepare"
}

pub data Kitchen { burners: Count = 4, pans: Count = 2, pace: Pace = :steady }

// `quicker` has the position of a job in its dish.
pub type Shortcut = quicker(Size) | keep_warm

// A dish that's for dinner, and the shortcuts that the cook has agreed to for it.
pub data Course { dish: Dish, shortcuts: List<Shortcut> = [] }

pub data Dinner {
  courses: List<Course>,
  kitchen: Kitchen,
  mealtime: TimeOfDay,
  // From when he can start until the mealtime.
  available: Minutes,
}

// Returns true if he'll do the job at this position its quicker way.
pub fn Course.is_quicker(self, job: Size) -> Bool {
  require job < @dish.jobs.size

  written = @dish.jobs[job]
  @shortcuts.has(:quicker(job)) and written.quicker is not none and not written.is_cooking()
}

// Returns the way that he'll do the job at this position.
pub fn Course.way(self, job: Size) -> Way {
  require job < @dish.jobs.size

  // No shortcut is taken unless he has agreed to it.
  claim @shortcuts.has(:quicker(job)) or result == @dish.jobs[job].usual

  // One that he has agreed to is taken, unless the job is cooking.
  claim result == way_agreed(self, job)

  written = @dish.jobs[job]
  if @is_quicker(job) and written.quicker is some(quicker) { quicker } else { written.usual }
}

// Returns the job's own time at this pace, before any that he has recorded.
pub fn Course.own_minutes(self, job: Size, pace: Pace) -> Int {
  require job < @dish.jobs.size

  percent = if @dish.jobs[job].is_cooking() { 100 } else { pace.percent }
  (@way(job).minutes * percent).ceil_div(100)
}

// Returns the time to allow for the job at this position.
pub fn Course.minutes(self, job: Size, pace: Pace) -> Int {
  require job < @dish.jobs.size

  // A cooking job gets its written time and any that he has added, at every pace and with any
  // shortcuts.
  claim if is_cooked(@dish.jobs[job]) {
    result == @dish.jobs[job].usual.minutes + max(@dish.jobs[job].usual.extra, 0)
  }

  // No job vanishes, and the time that he has added is always allowed for.
  claim result >= 1 and result > @way(job).extra

  // Preparation gets just the time for his pace.
  claim result == time_due(self, job, pace)

  own = @own_minutes(job, pace)
  max(own + @way(job).extra, @dish.jobs[job].least_minutes(own))
}

// Returns how long the food may be left after the job at this position.
pub fn Course.may_wait(self, job: Size) -> Int {
  require job < @dish.jobs.size

  // Food waits longer than is written only at the end, and only if he has agreed to keep it warm.
  claim result == @dish.jobs[job].may_wait
    or (job == @dish.jobs.size - 1
      and @shortcuts.has(:keep_warm)
      and result == @dish.jobs[job].may_wait + @dish.keeps_warm)

  // Food that's cooking on the heat is never left there longer, whatever he has agreed to.
  claim if is_left_on_heat(@dish.jobs[job]) { result == @dish.jobs[job].may_wait }

  is_last = job == @dish.jobs.size - 1
  is_kept_warm = is_last and @shortcuts.has(:keep_warm) and @dish.can_keep_warm()
  @dish.jobs[job].may_wait + if is_kept_warm { @dish.keeps_warm } else { 0 }
}

// The rest is what the claims mean. It's kept apart from the code above, which it checks.

pub spec fn is_cooked(job: Job) -> Bool {
  job.effort == :waiting or job.place == :burner or job.place == :oven
}

pub spec fn way_agreed(course: Course, position: Size) -> Way {
  require position < course.dish.jobs.size

  job = course.dish.jobs[position]
  if is_cooked(job) or not course.shortcuts.has(:quicker(position)) { return job.usual }
  job.quicker else job.usual
}

// Preparation goes at his pace, rounded up to a whole minute. Recorded time counts after that,
// but it leaves at least a minute, and is never taken off cooking.
pub spec fn time_due(course: Course, position: Size, pace: Pace) -> Int {
  require position < course.dish.jobs.size

  way = way_agreed(course, position)
  if is_cooked(course.dish.jobs[position]) { return way.minutes + max(way.extra, 0) }
  paced = match pace {
    :quick => way.minutes - way.minutes / 4
    :steady => way.minutes
    :unhurried => way.minutes + (way.minutes + 1) / 2
    :slow => way.minutes * 2
  }

  if paced + way.extra < 1 { 1 } else { paced + way.extra }
}

spec fn is_left_on_heat(job: Job) -> Bool {
  job.effort == :waiting and (job.place == :burner or job.place == :oven)
}

// How much longer than is written the dish may wait for dinner.
pub spec fn time_kept_warm(course: Course) -> Int {
  last = course.dish.jobs.last() else return 0
  if is_left_on_heat(last) or not course.shortcuts.has(:keep_warm) { return 0 }
  course.dish.keeps_warm
}
