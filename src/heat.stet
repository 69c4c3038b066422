// When the oven and the burners are turned off. That takes no time, so it has no slot of its own,
// and is worked out from a plan's jobs.
import ./dishes { Place }
import ./plan { Offset, Plan, Slot }

// The oven stays on if it will be empty for no more than this many minutes.
pub const longest_empty = 60

// Returns when the food leaves this slot's place, or else when its next job there begins.
pub fn leaves_at(slots: [Slot], food: Slot) -> Offset {
  if food.effort is :hands_on and not stays(slots, food) { food.end } else { food.until }
}

fn stays(slots: [Slot], food: Slot) -> Bool {
  slots.any(next => food.leads_to(next) and next.place == food.place)
}

// Returns the heat that he turns off as this job begins.
pub fn off_first(plan: Plan, slot: Slot) -> Place? {
  require plan.slots.has(slot)

  claim if result is some(heat) { is_spare(plan.slots, heat, slot.course, slot.start) }

  if slot.effort is :waiting { return none }
  food = try plan.slots.first_where(earlier => earlier.leads_to(slot))
  if food.effort is :hands_on or stays(plan.slots, food) { return none }
  if can_turn_off(plan.slots, food.place, slot, slot.start) { food.place } else { none }
}

// Returns the heat that he turns off as this job ends.
pub fn off_last(plan: Plan, slot: Slot) -> Place? {
  require plan.slots.has(slot)

  claim if result is some(heat) { is_spare(plan.slots, heat, slot.course, slot.end) }

  if slot.effort is :waiting or slot.work is :setting or stays(plan.slots, slot) { return none }
  if can_turn_off(plan.slots, slot.place, slot, slot.end) { slot.place } else { none }
}

// Food leaves `place` at the time `at`, as the hands-on job in `slot` begins or ends.
fn can_turn_off(slots: [Slot], place: Place, slot: Slot, at: Offset) -> Bool {
  if place is not :oven { return place is :burner }

  // What has happened stands, however long the oven turns out to be empty.
  if slot.oven_switch is :left_alone { return false }

  slots.all(food => {
    if food.work is :setting or food.place is not :oven { return true }
    if food.start >= at {
      return (slot.oven_switch is :turned_off or food.start - at > longest_empty)
        and slots.any(setting => setting.start >= at and setting.heats_oven_for(food))
    }

    // Food whose wait is over just as this job ends is still in there, until he takes it out.
    leaves_at(slots, food) <= if food.effort is :waiting { slot.start } else { at }
  })
}

// He's never told to turn off heat that food still needs, and food never goes into an oven that's
// off. So any food that has been on this heat has left it, and the oven is set again, with time to
// get hot, for all that goes in later. A burner is only this course's, but the oven is shared.
spec fn is_spare(slots: [Slot], heat: Place, course: Size, at: Int) -> Bool {
  every food in slots {
    if food.work is not :setting
        and food.place == heat
        and (heat == :oven or food.course == course) {
      if food.start <= at {
        has_left(slots, food, at)
      } else {
        heat == :burner or any setting in slots {
          setting.work is :setting
            and setting.degrees == food.degrees
            and at <= setting.start
            and setting.end + 15 <= food.start
        }
      }
    }
  }
}

// Food that he has finished with isn't left on the heat, unless its next job is there too.
spec fn has_left(slots: [Slot], food: Slot, at: Int) -> Bool {
  food.until <= at
    or (food.effort == :hands_on and food.end <= at and every next in slots {
      if next.course == food.course and next.work is not :setting and next.start == food.until {
        next.place != food.place
      }
    })
}
