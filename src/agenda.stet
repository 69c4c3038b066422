// A dinner's work as the search sees it: tasks that have no times yet, and the events between them.
import ./dinner { Course, Dinner, Kitchen, Pace }
import ./dishes { Effort, Place, minutes_in_day, move_minutes }
import ./network { Network, deadline }
import ./plan { Slot, Work, oven_heating }
import ./search { Hold, Outcome, Resource }

// The things that there may not be enough of.
pub type Limit = time | hands | burners | pans | oven

// A moment that the search finds a time for, such as the start of a task. Dinner is the network's
// `deadline`, and every other event gets its number from `Agenda.new_event`.
pub type Event = Size

// When a task may begin. Any time here is on the list that he's catching up from.
pub type Timing = free | not_before(Int) | settled(Slot)

pub data Task {
  course: Size,
  work: Work,
  effort: Effort,
  place: Place,
  minutes: Int,
  // The event that it leads to, and the least and most minutes from its own end until then.
  next: Event,
  wait: (Int, Int),
  // How long its pan, burner or oven is in use. That's from the task's start.
  held: Hold,
  timing: Timing = :free,
}

pub fn Task.start(self) -> Event { @held.from }

// Returns its place in a plan, given a time for each event.
pub fn Task.slot(self, dinner: Dinner, times: [Int]) -> Slot {
  Slot {
    course: @course,
    work: @work,
    effort: @effort,
    place: @place,
    degrees: dinner.courses[@course].dish.degrees,
    start: times[@start()],
    end: times[@start()] + @minutes,
    until: @until(times),
  }
}

// Returns when its pan, burner or oven is free again.
pub fn Task.until(self, times: [Int]) -> Int { times[@held.to] + @held.extra }

pub type Agenda { pub tasks: List<Task> = [], last_event: Event = deadline }

// The oven may be set `idle` minutes sooner than it has to be.
pub fn Agenda.new(dinner: Dinner, idle: Int = minutes_in_day) -> Agenda {
  var agenda = Agenda {}
  for index, course in dinner.courses {
    first = agenda.tasks.size
    agenda.add_jobs(index, course, dinner.kitchen.pace)
    agenda.add_setting(first, course.dish.degrees, idle)
  }

  agenda
}

pub fn Agenda.new_event(edit self) -> Event {
  @last_event += 1
  @last_event
}

// Returns a network of its events, in which none is more than `horizon` minutes before dinner.
pub fn Agenda.network(self, horizon: Size) -> Network { Network(@last_event + 1, horizon) }

// Returns its jobs and moves. The oven's settings get their slots once these have theirs.
pub fn Agenda.food_tasks(self) -> List<Task> { @tasks.filter(task => task.work.is_food()) }

// Returns the time for all of its tasks and their longest waits, one after another.
pub fn Agenda.longest(self) -> Int { @tasks.sum(task => task.minutes + task.wait.1) }

// Adds the course's jobs and moves, each of which leads to the start of the next.
fn Agenda.add_jobs(edit self, index: Size, course: Course, pace: Pace) {
  var start = @new_event()
  for position, job in course.dish.jobs {
    if course.dish.move_before(position) is some(move) {
      moved = @new_event()
      @tasks.push(Task {
        course: index,
        work: :move(position),
        effort: :hands_on,
        place: move.place,
        minutes: move_minutes,
        next: moved,
        wait: (0, 0),
        held: Hold { from: start, to: moved },
      })

      start = moved
    }

    is_last = position == course.dish.jobs.size - 1
    next = if is_last { deadline } else { @new_event() }
    minutes = course.minutes(position, pace)

    // Food stays where it is until its next job or dinner, unless he has just dished it up.
    held = if is_last and job.effort is :hands_on {
      Hold { from: start, to: start, extra: minutes }
    } else {
      Hold { from: start, to: next }
    }

    @tasks.push(Task {
      course: index,
      work: :job(position),
      effort: job.effort,
      place: job.place,
      minutes,
      next,
      wait: (0, course.may_wait(position)),
      held,
    })

    start = next
  }
}

// Setting the oven takes his hands for a minute, so it's a task like any other. The oven is kept at
// the dish's temperature from then until its last job there is over. The dish's tasks are those
// from the position `first` on.
fn Agenda.add_setting(edit self, first: Size, degrees: Int, idle: Int) {
  goes_in = @tasks[first..].first_where(task => task.place is :oven) else return
  comes_out = @tasks[first..].last_where(task => task.place is :oven) else return
  start = @new_event()
  @tasks.push(Task {
    course: goes_in.course,
    work: :setting,
    effort: :hands_on,
    place: :oven,
    minutes: 1,
    next: goes_in.start(),
    wait: (oven_heating, oven_heating + idle),
    held: Hold { ..comes_out.held, from: start, setting: degrees },
  })
}

// Finds a time for each event of the network, as if there were plenty of everything but `limits`.
pub fn Agenda.search(self, take network: Network, kitchen: Kitchen, limits: [Limit]) -> Outcome {
  for task in @tasks {
    (least, most) = task.wait
    fits = network.limit(task.next, task.start(), -task.minutes - least)
      and network.limit(task.start(), task.next, task.minutes + most)
    if not fits { return :impossible }
  }

  search.latest_times(network, limits.filter_map(limit => resource(kitchen, @tasks, limit)))
}

fn resource(kitchen: Kitchen, tasks: [Task], limit: Limit) -> Resource? {
  match limit {
    :time => none
    :hands => Resource {
      capacity: 1,
      // Dishes at one temperature can share the minute in which the oven is set. The settled jobs
      // are over before any other begins.
      holds: tasks
        .filter(task => task.effort is :hands_on and task.timing is not :settled(_))
        .map(task => Hold { ..task.held, to: task.start(), extra: task.minutes }),
    }
    :burners => Resource {
      capacity: kitchen.burners,
      holds: joined_holds(tasks.filter(task => task.place is :burner)),
    }
    :pans => Resource {
      capacity: kitchen.pans,
      holds: joined_holds(tasks.filter(task => task.place.needs_pan)),
    }
    :oven => Resource {
      capacity: 1,
      holds: tasks.filter(task => task.work is :setting).map(task => task.held),
    }
  }
}

// Jobs that hand a pan or a burner straight on become one hold, which leaves fewer orders to try.
fn joined_holds(tasks: [Task]) -> List<Hold> {
  var holds = List<Hold>()
  for task in tasks {
    if edit holds.last() is some(last) and last.to == task.start() {
      last = Hold { ..task.held, from: last.from }
    } else {
      holds.push(task.held)
    }
  }

  holds
}
