// Turns a dinner into events and holds for the search, and its answer into a plan. After a setback,
// the jobs that are settled keep their times, and the rest are planned around them.
import ./dinner { Course, Dinner, Pace }
import ./dishes { Effort, Place, minutes_in_day, move_minutes }
import ./heat
import ./network { Network, deadline }
import ./plan { Plan, Slot, is_moved_by_hand, oven_heating }
import ./search { Hold, Outcome, Resource }
import ./setback { Setback, keeps_settled, waits_for_him }

// The things that there may not be enough of.
pub type Limit = time | hands | burners | pans | oven

// If he's busy when the oven is due to be set, it's best set no more than this much sooner.
const short_idle = 30

// A job that has no time yet. Its start is the event `held.from`.
data Task {
  course: Size,
  job: Size?,
  is_move: Bool = false,
  effort: Effort,
  place: Place,
  minutes: Int,
  // The event that it leads to, and the least and most minutes from its own end until then.
  next: Size,
  wait: (Int, Int),
  // How long its pan, burner or oven is in use.
  held: Hold,
  // After a setback, it may keep its slot on the old list, or else have a time on that list before
  // which it can't begin.
  settled: Slot? = none,
  soonest: Int? = none,
}

// Returns none if no plan was found.
pub fn find_plan(dinner: Dinner, setback: Setback? = none) -> Plan? {
  claim if result is some(plan) { plan.dinner == dinner }

  // He never has to put food on the heat or take it off, before dinner, except in a hands-on job of
  // that dish.
  claim if result is some(plan) { is_moved_by_hand(plan.slots) }

  // Catching up never changes the time of anything that's settled, and never starts a job for his
  // hands before he has finished the late one. In a fresh plan, nothing is late.
  claim if result is some(plan) {
    if setback is some(late) {
      keeps_settled(late, plan) and waits_for_him(late, plan)
    } else {
      every slot in plan.slots { slot.late == 0 }
    }
  }

  :found(times) = search_within(dinner, Limit.all, setback) else return none
  jobs = tasks_for(dinner, Limit.all, setback).filter(task => task.job is not none).map(task => {
    until = times[task.held.to] + task.held.extra
    if setback is some(late) and task.settled is some(slot) {
      return Slot { ..late.carried_over(slot, dinner), until }
    }

    Slot {
      course: task.course,
      job: task.job,
      is_move: task.is_move,
      effort: task.effort,
      place: task.place,
      degrees: dinner.courses[task.course].dish.degrees,
      start: times[task.held.from],
      end: times[task.held.from] + task.minutes,
      until,
    }
  })

  plan = Plan.checked(dinner, jobs + oven_settings(jobs, dinner, setback))
    else panic("the search proposed a plan that breaks a rule")
  if not plan.has_every_move() {
    panic("the search proposed a plan in which food moves by itself")
  }

  if setback is some(late) and not late.is_kept_by(plan) {
    panic("the search proposed a plan that changes what's settled")
  }

  plan
}

// The search leaves a free minute to set the oven for each dish. This uses the last one that will
// do. An oven that's already at the food's temperature is set again only so that it can be off
// while it's empty.
fn oven_settings(jobs: [Slot], dinner: Dinner, setback: Setback?) -> List<Slot> {
  claim if setback is none {
    every setting in result { setting.late == 0 }
  }

  var settings = List<Slot>(), is_on = false, settled_until: Int = -minutes_in_day
  if setback is some(late) {
    made = late.settled().filter(slot => slot.job is none)
    settings = made.map(slot => late.carried_over(slot, dinner))
    (is_on, settled_until) = (late.oven() is not none, late.end() - late.delay_of(dinner))
  }

  var empty_from: Int = -minutes_in_day
  for food in jobs.filter(job => job.place is :oven).sorted_by(job => job.start) {
    var end: Int = food.start - oven_heating
    while jobs.any(job => job.effort is :hands_on and job.start < end <= job.end) { end -= 1 }

    // It's too late to turn it off if the line that emptied it has happened.
    can_be_off = food.start - empty_from > heat.longest_empty and end > empty_from >= settled_until
    if food.start < settled_until {
      edit used = settings.last_where(setting => setting.end + oven_heating <= food.start)
        else panic("the oven was set for the food that has gone in")
      used.until = max(used.until, food.until)
    } else if is_on
        and not can_be_off
        and edit settings.last() is some(last)
        and last.degrees == food.degrees {
      last.until = max(last.until, food.until)
    } else {
      is_on = true
      settings.push(Slot {
        ..food,
        job: none,
        is_move: false,
        effort: :hands_on,
        start: end - 1,
        end,
        late: 0,
      })
    }

    empty_from = max(empty_from, heat.leaves_at(jobs, food))
  }

  settings
}

// Searches as if there were plenty of everything but these.
pub fn search_within(dinner: Dinner, limits: [Limit], setback: Setback? = none) -> Outcome {
  outcome = search_for(tasks_for(dinner, limits, setback, short_idle), dinner, limits, setback)
  if outcome is :found(_) or not dinner.courses.any(course => course.dish.uses(:oven)) {
    return outcome
  }

  // An oven that stands empty for longer is better than no dinner.
  search_for(tasks_for(dinner, limits, setback), dinner, limits, setback)
}

// Returns true if there's certainly no way to catch up, even with dinner up to `leeway` minutes
// later.
pub fn is_ruled_out(dinner: Dinner, setback: Setback, leeway: Int) -> Bool {
  search_for(tasks_for(dinner, Limit.all, setback), dinner, Limit.all, setback, leeway)
    is :impossible
}

fn search_for(
  tasks: [Task],
  dinner: Dinner,
  limits: [Limit],
  setback: Setback?,
  leeway: Int = 0,
) -> Outcome {
  longest = tasks.sum(task => task.minutes + task.wait.1)
  var network = if setback is some(late) {
    spare = if limits.has(:time) { leeway } else { late.minutes + longest }
    tied_to_list(tasks, dinner, late, spare) else return :impossible
  } else {
    Network(tasks.size + 1, if limits.has(:time) { dinner.available } else { longest })
  }

  for task in tasks {
    (least, most) = task.wait
    fits = network.limit(task.next, task.held.from, -task.minutes - least)
      and network.limit(task.held.from, task.next, task.minutes + most)
    if not fits { return :impossible }
  }

  search.latest_times(network, limits.filter_map(limit => resource(dinner, tasks, limit)))
}

// Returns a network with one more event, the old list's mealtime, to which the tasks are tied.
// Dinner may be up to `leeway` minutes later than it's asked for.
fn tied_to_list(tasks: [Task], dinner: Dinner, setback: Setback, leeway: Int) -> Network? {
  (old_mealtime, delay) = (tasks.size + 1, setback.delay_of(dinner))
  var network = Network(tasks.size + 2, dinner.available + leeway)
  var fits = network.limit(deadline, old_mealtime, -delay)
    and network.limit(old_mealtime, deadline, delay + leeway)
  for task in tasks {
    if task.soonest is some(time) {
      fits = fits and network.limit(task.held.from, old_mealtime, -time)
    }

    if task.settled is some(slot) {
      fits = fits
        and network.limit(task.held.from, old_mealtime, -slot.start)
        and network.limit(old_mealtime, task.held.from, slot.start)
    }
  }

  if fits { network } else { none }
}

// The oven may be set `idle` minutes sooner than it has to be.
fn tasks_for(
  dinner: Dinner,
  limits: [Limit],
  setback: Setback?,
  idle: Int = minutes_in_day,
) -> List<Task> {
  var tasks = List<Task>()
  for index, course in dinner.courses {
    add_course(edit tasks, index, course, dinner.kitchen.pace, idle)
  }

  if setback is some(late) {
    // With plenty of hands, the rest needn't wait for him to finish.
    from = if limits.has(:hands) { late.end() } else { late.job.start }
    settle_jobs(edit tasks, dinner, late, from)
    settle_oven(edit tasks, dinner, late, from)
  }

  tasks
}

// Gives each settled job its slot and its lateness. The others can't begin before `from`.
fn settle_jobs(edit tasks: List<Task>, dinner: Dinner, setback: Setback, from: Int) {
  settled = dinner.courses.map(course => setback.settled_of(course.dish.name))
  for edit task in tasks {
    if task.job is none { continue }
    task.settled = settled[task.course].first_where(
      slot => slot.job == task.job and slot.is_move == task.is_move
    )
    if task.settled is some(slot) {
      task.minutes += slot.late + setback.added_to(slot)
      if task.held.to == task.held.from { task.held.extra = task.minutes }
    } else {
      task.soonest = from
    }
  }
}

// A dish's task for setting the oven may be in the past, where it takes none of the time that's
// left, if the dish has gone in or the oven is on at its temperature.
fn settle_oven(edit tasks: List<Task>, dinner: Dinner, setback: Setback, from: Int) {
  oven = setback.oven()
  for index in 0..tasks.size {
    setting = tasks[index]
    if setting.job is not none { continue }
    edit goes_in = tasks.first_where(task => {
      task.course == setting.course and task.place is :oven and task.soonest is not none
    }) else continue

    event = goes_in.held.from
    if oven is some(set) and set.degrees == dinner.courses[setting.course].dish.degrees {
      goes_in.soonest = max(from, set.end + setback.added_to(set) + oven_heating)
    } else if setting.next == event {
      tasks[index].soonest = from
    } else {
      // He turned it off between the dish's two bakes.
      held = Hold { ..setting.held, from: tasks.size + 1 }
      tasks.push(Task { ..setting, next: event, held, soonest: from })
    }
  }
}

fn add_course(edit tasks: List<Task>, index: Size, course: Course, pace: Pace, idle: Int) {
  jobs = course.dish.jobs
  first = tasks.size
  for position, job in jobs {
    if course.dish.move_before(position) is some(move) {
      event = tasks.size + 1
      tasks.push(Task {
        course: index,
        job: position,
        is_move: true,
        effort: :hands_on,
        place: move.place,
        minutes: move_minutes,
        next: event + 1,
        wait: (0, 0),
        held: Hold { from: event, to: event + 1 },
      })
    }

    event = tasks.size + 1
    is_last = position == jobs.size - 1
    next = if is_last { deadline } else { event + 1 }
    minutes = course.minutes(position, pace)

    // Food stays where it is until its next job or dinner, unless he has just dished it up.
    held = if is_last and job.effort is :hands_on {
      Hold { from: event, to: event, extra: minutes }
    } else {
      Hold { from: event, to: next }
    }

    tasks.push(Task {
      course: index,
      job: position,
      effort: job.effort,
      place: job.place,
      minutes,
      next,
      wait: (0, course.may_wait(position)),
      held,
    })
  }

  // Setting the oven takes his hands for a minute, so it's a job like any other. The oven is kept
  // at the dish's temperature from then until its last job there is over.
  goes_in = tasks[first..].first_where(task => task.place is :oven) else return
  comes_out = tasks[first..].last_where(task => task.place is :oven) else return
  tasks.push(Task {
    course: index,
    job: none,
    effort: :hands_on,
    place: :oven,
    minutes: 1,
    next: goes_in.held.from,
    wait: (oven_heating, oven_heating + idle),
    held: Hold { ..comes_out.held, from: tasks.size + 1, setting: course.dish.degrees },
  })
}

fn resource(dinner: Dinner, tasks: [Task], limit: Limit) -> Resource? {
  match limit {
    :time => none
    :hands => Resource {
      capacity: 1,
      // Dishes at one temperature can share the minute in which the oven is set. The settled jobs
      // are over before any other begins.
      holds: tasks
        .filter(task => task.effort is :hands_on and task.settled is none)
        .map(task => Hold { ..task.held, to: task.held.from, extra: task.minutes }),
    }
    :burners => Resource {
      capacity: dinner.kitchen.burners,
      holds: joined_holds(tasks.filter(task => task.place is :burner)),
    }
    :pans => Resource {
      capacity: dinner.kitchen.pans,
      holds: joined_holds(tasks.filter(task => task.place.needs_pan)),
    }
    :oven => Resource {
      capacity: 1,
      holds: tasks.filter(task => task.job is none).map(task => task.held),
    }
  }
}

// Jobs that hand a pan or a burner straight on become one hold, which leaves fewer orders to try.
fn joined_holds(tasks: [Task]) -> List<Hold> {
  var holds = List<Hold>()
  for task in tasks {
    if edit holds.last() is some(last) and last.to == task.held.from {
      last = Hold { ..task.held, from: last.from }
    } else {
      holds.push(task.held)
    }
  }

  holds
}
