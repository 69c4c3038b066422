// Turns a dinner into events and holds for the search, and its answer into a plan.
import ./dinner { Course, Dinner, Pace }
import ./dishes { Effort, Place }
import ./network { Network, deadline }
import ./plan { Plan, Slot, oven_heating }
import ./search { Hold, Outcome, Resource }

// The things that there may not be enough of.
pub type Limit = time | hands | burners | pans | oven

// Setting the oven takes his hands for a moment, so it's a job like any other.
const oven_setting_minutes = 1

// The oven may be set this much sooner than it has to be, if he's busy then.
const oven_may_idle = 30

// A job that has no time yet. Its start is the event `held.from`.
data Task {
  course: Size,
  job: Size?,
  effort: Effort,
  place: Place,
  minutes: Int,
  // The event that it leads to, and the least and most minutes from its own end until then.
  next: Size,
  wait: (Int, Int),
  // How long its pan, burner or oven is in use.
  held: Hold,
}

// Returns none if no plan was found.
pub fn find_plan(dinner: Dinner) -> Plan? {
  claim if result is some(plan) { plan.dinner == dinner }

  :found(times) = search_within(dinner, Limit.all) else return none
  slots = tasks_for(dinner).map(task => Slot {
    course: task.course,
    job: task.job,
    effort: task.effort,
    place: task.place,
    degrees: dinner.courses[task.course].dish.degrees,
    start: times[task.held.from],
    end: times[task.held.from] + task.minutes,
    until: times[task.held.to] + task.held.extra,
  })

  Plan.checked(dinner, slots) else panic("the search proposed a plan that breaks a rule")
}

// Searches as if there were plenty of everything but these.
pub fn search_within(dinner: Dinner, limits: [Limit]) -> Outcome {
  tasks = tasks_for(dinner)
  horizon = if limits.has(:time) {
    dinner.available
  } else {
    tasks.sum(task => task.minutes + task.wait.1)
  }

  var network = Network(tasks.size + 1, horizon)
  for task in tasks {
    (least, most) = task.wait
    fits = network.limit(task.next, task.held.from, -task.minutes - least)
      and network.limit(task.held.from, task.next, task.minutes + most)
    if not fits { return :impossible }
  }

  search.latest_times(network, limits.filter_map(limit => resource(dinner, tasks, limit)))
}

fn tasks_for(dinner: Dinner) -> List<Task> {
  var tasks = List<Task>()
  for index, course in dinner.courses { add_course(edit tasks, index, course, dinner.kitchen.pace) }
  tasks
}

fn add_course(edit tasks: List<Task>, index: Size, course: Course, pace: Pace) {
  jobs = course.dish.jobs
  first = tasks.size
  for position, job in jobs {
    event = tasks.size + 1
    is_last = position == jobs.size - 1
    next = if is_last { deadline } else { event + 1 }
    minutes = course.minutes(position, pace)

    // Food stays where it is until its next job or dinner, unless he has just dished it up.
    held = if is_last and job.effort is :hands_on {
      Hold { from: event, to: event, extra: minutes }
    } else {
      Hold { from: event, to: next }
    }

    tasks.push(Task {
      course: index,
      job: position,
      effort: job.effort,
      place: job.place,
      minutes,
      next,
      wait: (0, course.may_wait(position)),
      held,
    })
  }

  // The oven is kept at the dish's temperature from when it's set until its last job there is over.
  goes_in = tasks[first..].first_where(task => task.place is :oven) else return
  comes_out = tasks[first..].last_where(task => task.place is :oven) else return
  tasks.push(Task {
    course: index,
    job: none,
    effort: :hands_on,
    place: :oven,
    minutes: oven_setting_minutes,
    next: goes_in.held.from,
    wait: (oven_heating, oven_heating + oven_may_idle),
    held: Hold { ..comes_out.held, from: tasks.size + 1, setting: course.dish.degrees },
  })
}

fn resource(dinner: Dinner, tasks: [Task], limit: Limit) -> Resource? {
  match limit {
    :time => none
    :hands => Resource {
      capacity: 1,
      holds: tasks
        .filter(task => task.effort is :hands_on)
        .map(task => Hold { from: task.held.from, to: task.held.from, extra: task.minutes }),
    }
    :burners => Resource {
      capacity: dinner.kitchen.burners,
      holds: joined_holds(tasks.filter(task => task.place is :burner)),
    }
    :pans => Resource {
      capacity: dinner.kitchen.pans,
      holds: joined_holds(tasks.filter(task => task.place.needs_pan)),
    }
    :oven => Resource {
      capacity: 1,
      holds: tasks.filter(task => task.job is none).map(task => task.held),
    }
  }
}

// Jobs that hand a pan or a burner straight on become one hold, which leaves fewer orders to try.
fn joined_holds(tasks: [Task]) -> List<Hold> {
  var holds = List<Hold>()
  for task in tasks {
    if edit holds.last() is some(last) and last.to == task.held.from {
      last = Hold { ..task.held, from: last.from }
    } else {
      holds.push(task.held)
    }
  }

  holds
}
