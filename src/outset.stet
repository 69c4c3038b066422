// Where planning starts from. Advice and clashes are worked out in the same way from either, so
// they ask here for whatever differs.
import ./agenda { Limit }
import ./catching_up
import ./dinner { Dinner }
import ./plan { Plan, Slot }
import ./planner
import ./search { Outcome }
import ./setback { Setback, keeps_settled }

pub type Outset = fresh | catching_up(Setback)

// Returns none if no plan was found.
pub fn Outset.find_plan(self, dinner: Dinner) -> Plan? {
  claim if result is some(plan) { plan.dinner == dinner and starts_from(self, plan) }

  match self {
    :fresh => planner.find_plan(dinner)
    :catching_up(setback) => catching_up.find_plan(dinner, setback)
  }
}

// Searches as if there were plenty of everything but these.
pub fn Outset.search_within(self, dinner: Dinner, limits: [Limit]) -> Outcome {
  match self {
    :fresh => planner.search_within(dinner, limits)
    :catching_up(setback) => catching_up.search_within(dinner, limits, setback)
  }
}

// Returns the settled jobs and moves of the dish with this name.
pub fn Outset.settled_of(self, name: Str) -> List<Slot> {
  match self {
    :fresh => []
    :catching_up(setback) => setback.settled_of(name)
  }
}

// Returns true if he's late with a job or a move of the course at this position.
pub fn Outset.is_late_with(self, course: Size) -> Bool {
  self is :catching_up(setback)
    and setback.late_slot.work.is_food()
    and setback.late_slot.course == course
}

// Returns true if this dish has already gone on or off the heat with no move.
pub fn Outset.has_missed_move(self, name: Str) -> Bool {
  self is :catching_up(setback) and setback.has_missed_move(name)
}

// In a fresh plan nothing is late, and one that's made by catching up keeps what's settled.
pub spec fn starts_from(outset: Outset, plan: Plan) -> Bool {
  match outset {
    :fresh => every slot in plan.slots { slot.late == 0 }
    :catching_up(setback) => keeps_settled(setback, plan)
  }
}
