// Plans a dinner from the beginning: it searches for the times, and makes them into a plan.
import ./agenda { Agenda, Limit }
import ./dinner { Dinner }
import ./oven
import ./plan { Plan, Slot, is_moved_by_hand }
import ./search { Outcome }

// If he's busy when the oven is due to be set, it's best set no more than this much sooner.
const short_idle = 30

// Returns none if no plan was found.
pub fn find_plan(dinner: Dinner) -> Plan? {
  claim if result is some(plan) { plan.dinner == dinner }

  // He never has to put food on the heat or take it off, before dinner, except in a hands-on job of
  // that dish.
  claim if result is some(plan) { is_moved_by_hand(plan.slots) }

  // In a fresh plan, nothing is late.
  claim if result is some(plan) {
    every slot in plan.slots { slot.late == 0 }
  }

  :found(times) = search_within(dinner, Limit.all) else return none
  jobs = Agenda(dinner).food_tasks().map(task => task.slot(dinner, times))
  plan_from(dinner, jobs, oven.new_settings(jobs))
}

// Makes a plan of the jobs and moves that the search has timed, and the oven's settings for them.
pub fn plan_from(dinner: Dinner, jobs: [Slot], take settings: List<Slot>) -> Plan {
  plan = Plan.checked(dinner, jobs + oven.held_for(jobs, settings))
    else panic("the search proposed a plan that breaks a rule")
  if not plan.has_every_move() {
    panic("the search proposed a plan in which food moves by itself")
  }

  plan
}

// Searches as if there were plenty of everything but these.
pub fn search_within(dinner: Dinner, limits: [Limit]) -> Outcome {
  search_agendas(dinner, agenda => {
    horizon = if limits.has(:time) { dinner.available } else { agenda.longest() }
    agenda.search(agenda.network(horizon), dinner.kitchen, limits)
  })
}

// Searches first with the oven set close to when it's needed, and then with it set at any time,
// since an oven that stands empty for longer is better than no dinner.
pub fn search_agendas(dinner: Dinner, search_one: fn(take Agenda) -> Outcome) -> Outcome {
  outcome = search_one(Agenda(dinner, short_idle))
  if outcome is :found(_) or not dinner.courses.any(course => course.dish.uses(:oven)) {
    return outcome
  }

  search_one(Agenda(dinner))
}
