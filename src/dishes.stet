// What a dish is: its jobs in order, and what each of them needs.

// The list gives times of day, so nothing on it can last longer than this.
pub const minutes_in_day = 24 * 60

pub const min_degrees = 100
pub const max_degrees = 600

pub type Minutes = Int where 0 <= it <= minutes_in_day
pub type JobMinutes = Int where 1 <= it <= minutes_in_day
pub type Fahrenheit = Int where min_degrees <= it <= max_degrees

pub table Effort | label: Str {
  hands_on       | "Hands-on"
  waiting        | "Only waiting"
}

// Where the food is during a job.
pub table Place | label: Str               | is_heated: Bool | needs_pan: Bool {
  counter       | "On the counter"         | false           | false
  pan           | "In a pan, off the heat" | false           | true
  burner        | "In a pan on a burner"   | true            | true
  oven          | "In the oven"            | true            | false
}

// How much longer the cook has found that a job takes, which is negative if he's quicker. At the
// slowest pace a job's own time can be two days, and he may do it in a minute.
pub type Extra = Int where -2 * minutes_in_day < it <= minutes_in_day

// One way of doing a job.
pub data Way { title: Text, minutes: JobMinutes, extra: Extra = 0 }

pub data Job {
  usual: Way,
  effort: Effort,
  place: Place,
  // How long the food may be left after this job, until the next one or until dinner.
  may_wait: Minutes,
  quicker: Way? = none,
}

// The food decides how long a cooking job takes. Only the rest, the preparation, is up to the cook.
pub fn Job.is_cooking(self) -> Bool { @effort is :waiting or @place.is_heated }

// Returns the least time that it can be given, whatever he has recorded. `own` is its time with
// nothing recorded.
pub fn Job.least_minutes(self, own: Int) -> Int {
  if @is_cooking() { own } else { 1 }
}

pub data Dish {
  name: Text,
  jobs: List<Job>,
  // The temperature for all of its jobs in the oven.
  degrees: Fahrenheit = 400,
  // How much longer than usual it may wait for dinner, if it's kept warm.
  keeps_warm: Minutes = 0,
}

pub fn Dish.uses(self, place: Place) -> Bool { @jobs.any(job => job.place == place) }

// A dish that ends by waiting on the heat would go on cooking, and not just keep warm.
pub fn Dish.can_keep_warm(self) -> Bool {
  is_left_on_heat = @jobs.last() is some(job) and job.effort is :waiting and job.place.is_heated
  @keeps_warm > 0 and not is_left_on_heat
}

// A hands-on job that the plan adds, since food doesn't get onto the heat or off it by itself.
// `place` is the heat that it uses.
pub table Move | title: Str                | place: Place {
  into_oven    | "Put it in the oven"      | :oven
  onto_burner  | "Put it on a burner"      | :burner
  out_of_oven  | "Take it out of the oven" | :oven
  off_burner   | "Take it off the burner"  | :burner
}

pub const move_minutes = 1

// Returns the move that has to come just before the job at this position, if there is one.
pub fn Dish.move_before(self, position: Size) -> Move? {
  job = try @jobs.get(position)
  earlier = @jobs.get(position - 1)
  if job.effort is :hands_on or earlier?.place == job.place { return none }

  match (job.place, earlier) {
    (:oven, _) => :into_oven
    (:burner, _) => :onto_burner
    (_, some(Job { effort: :waiting, place: :oven, .. })) => :out_of_oven
    (_, some(Job { effort: :waiting, place: :burner, .. })) => :off_burner
    else => none
  }
}

// Gives Celsius too, to the nearest 10 degrees, as oven dials are marked.
pub fn describe_temperature(degrees: Fahrenheit) -> Text {
  "{degrees}°F ({(degrees - 32 + 9) / 18 * 10}°C)"
}

expect describe_temperature(350) == "350°F (180°C)"
expect describe_temperature(400) == "400°F (200°C)"
expect describe_temperature(425) == "425°F (220°C)"
