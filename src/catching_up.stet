// Plans a dinner again after a setback. The jobs that are settled keep their times, and the rest
// are planned around them.
import ./agenda { Agenda, Limit, Task }
import ./dinner { Dinner }
import ./network { Network, deadline }
import ./oven
import ./plan { Plan, Slot, is_moved_by_hand, oven_heating }
import ./planner
import ./search { Hold, Outcome }
import ./setback { Setback, keeps_settled, waits_for_him }

// Returns none if no plan was found.
pub fn find_plan(dinner: Dinner, setback: Setback) -> Plan? {
  claim if result is some(plan) { plan.dinner == dinner }

  // As in a fresh plan, food goes on and off the heat only in a hands-on job of its dish.
  claim if result is some(plan) { is_moved_by_hand(plan.slots) }

  // Catching up never changes the time of anything that's settled, and never starts a job for his
  // hands before he has finished the late one.
  claim if result is some(plan) {
    keeps_settled(setback, plan) and waits_for_him(setback, plan)
  }

  :found(times) = search_within(dinner, Limit.all, setback) else return none
  var agenda = Agenda(dinner)
  settle_jobs(edit agenda, dinner, setback, setback.end())
  jobs = agenda.food_tasks().map(task => match task.timing {
    :settled(slot) => Slot { ..setback.carried_over(slot, dinner), until: task.until(times) }
    :free | :not_before(_) => task.slot(dinner, times)
  })

  plan = planner.plan_from(dinner, jobs, settings_after(setback, jobs, dinner))
  if not setback.is_kept_by(plan) {
    panic("the search proposed a plan that changes what's settled")
  }

  plan
}

// He keeps the settings that he has made, and makes more once he has finished his late job.
fn settings_after(setback: Setback, jobs: [Slot], dinner: Dinner) -> List<Slot> {
  made = setback.settled().filter(slot => slot.work is :setting)
  free_from = setback.end() - setback.delay_of(dinner)
  made.map(slot => setback.carried_over(slot, dinner))
    + oven.new_settings(jobs, free_from, setback.oven()?.degrees)
}

// Searches as if there were plenty of everything but these.
pub fn search_within(dinner: Dinner, limits: [Limit], setback: Setback) -> Outcome {
  planner.search_agendas(dinner, agenda => search_after(setback, agenda, dinner, limits))
}

// Returns true if there's certainly no way to catch up, even with dinner up to `leeway` minutes
// later.
pub fn is_ruled_out(dinner: Dinner, setback: Setback, leeway: Int) -> Bool {
  search_after(setback, Agenda(dinner), dinner, Limit.all, leeway) is :impossible
}

fn search_after(
  setback: Setback,
  take agenda: Agenda,
  dinner: Dinner,
  limits: [Limit],
  leeway: Int = 0,
) -> Outcome {
  // With plenty of hands, the rest needn't wait for him to finish.
  from = if limits.has(:hands) { setback.end() } else { setback.late_slot.start }
  settle_jobs(edit agenda, dinner, setback, from)
  settle_oven(edit agenda, dinner, setback, from)

  spare = if limits.has(:time) { leeway } else { setback.minutes + agenda.longest() }
  network = tied_to_list(edit agenda, dinner, setback, spare) else return :impossible
  agenda.search(network, dinner.kitchen, limits)
}

// Gives each settled job its slot and its lateness. The others can't begin before `from`.
fn settle_jobs(edit agenda: Agenda, dinner: Dinner, setback: Setback, from: Int) {
  settled = dinner.courses.map(course => setback.settled_of(course.dish.name))
  for edit task in agenda.tasks {
    if task.work is :setting { continue }
    slot = settled[task.course].first_where(each => each.work == task.work) else {
      task.timing = :not_before(from)
      continue
    }

    task.timing = :settled(slot)
    task.minutes += slot.late + setback.added_to(slot)
    if task.held.to == task.start() { task.held.extra = task.minutes }
  }
}

// A dish's task for setting the oven may be in the past, where it takes none of the time that's
// left, if the dish has gone in or the oven is on at its temperature.
fn settle_oven(edit agenda: Agenda, dinner: Dinner, setback: Setback, from: Int) {
  current = setback.oven()
  for index in 0..agenda.tasks.size {
    setting = agenda.tasks[index]
    if setting.work is not :setting { continue }
    edit goes_in = agenda.tasks.first_where(task => {
      task.course == setting.course and task.place is :oven and task.timing is :not_before(_)
    }) else continue

    next = goes_in.start()
    if current is some(set) and set.degrees == dinner.courses[setting.course].dish.degrees {
      goes_in.timing = :not_before(max(from, set.end + setback.added_to(set) + oven_heating))
    } else if setting.next == next {
      agenda.tasks[index].timing = :not_before(from)
    } else {
      // He turned it off between the dish's two bakes.
      held = Hold { ..setting.held, from: agenda.new_event() }
      agenda.tasks.push(Task { ..setting, next, held, timing: :not_before(from) })
    }
  }
}

// Adds an event for the old list's mealtime, and returns a network in which the tasks are tied to
// that. Dinner may be up to `leeway` minutes later than it's asked for.
fn tied_to_list(edit agenda: Agenda, dinner: Dinner, setback: Setback, leeway: Int) -> Network? {
  (old_mealtime, delay) = (agenda.new_event(), setback.delay_of(dinner))
  var network = agenda.network(dinner.available + leeway)
  if not network.limit(deadline, old_mealtime, -delay) { return none }
  if not network.limit(old_mealtime, deadline, delay + leeway) { return none }
  for task in agenda.tasks {
    fits = match task.timing {
      :free => true
      :not_before(time) => network.limit(task.start(), old_mealtime, -time)
      :settled(slot) => network.limit(task.start(), old_mealtime, -slot.start)
        and network.limit(old_mealtime, task.start(), slot.start)
    }

    if not fits { return none }
  }

  network
}
