// A plan for a dinner, and the rules that every plan keeps. The only way to make one is
// `Plan.checked`, so the search that proposes the times doesn't have to be trusted.
import ./dinner { Course, Dinner, is_cooked, time_due, time_kept_warm }
import ./dishes { Effort, Fahrenheit, Minutes, Place, minutes_in_day, move_minutes }

// The oven is set at least this many minutes before a dish goes in.
pub const oven_heating = 15

// A time in minutes from dinner, so -10 is ten minutes before it.
pub type Offset = Int where -minutes_in_day <= it <= 0

// What a slot is for. A job has its position in its dish, and a move has that of the job that it
// comes just before. The plan adds the moves, and the settings of the oven.
pub type Work = job(Size) | move(Size) | setting

// Returns true for a job or a move, which are what happens to a dish's food.
pub fn Work.is_food(self) -> Bool { self is not :setting }

// Returns the position of the job that this is, or that this move is for.
pub fn Work.position(self) -> Size? {
  match self {
    :job(position) | :move(position) => position
    :setting => none
  }
}

// Whether he turns off the oven in a slot. That's worked out from the plan, unless the slot had
// already happened when he caught up.
pub type OvenSwitch = undecided | turned_off | left_alone

// The place in a plan of one job, move or setting of the oven.
pub data Slot {
  course: Size,
  work: Work,
  effort: Effort,
  place: Place,
  degrees: Fahrenheit,
  start: Offset,
  end: Offset,
  // When its pan, burner or oven is free again. That's after `end` if the food is left there.
  until: Offset,
  // How many of its minutes are only there because he ran late.
  late: Minutes = 0,
  oven_switch: OvenSwitch = :undecided,
}

// Returns the minutes that the job was given before he ran late.
pub fn Slot.planned(self) -> Int { @end - @start - @late }

pub type Plan { pub readonly dinner: Dinner, pub readonly slots: List<Slot> }
  // He's never given two hands-on jobs at once.
  claim every minute in -minutes_in_day..0 { hands_in_use(@slots, minute) <= 1 }

  // He never needs more burners or pans than he has.
  claim every minute in -minutes_in_day..0 {
    burners_in_use(@slots, minute) <= @dinner.kitchen.burners
      and pans_in_use(@slots, minute) <= @dinner.kitchen.pans
  }

  // Dishes share the oven only at the same temperature.
  claim has_one_temperature_at_a_time(@slots)

  // Every job is there as its dish has it, and no cooking time is shortened.
  claim has_every_job_in_full(@dinner, @slots)

  // No job is given less than a minute, even leaving out any that he ran late.
  claim every slot in @slots { slot.end - slot.start - slot.late >= 1 }

  // Each job is there once, with just the time that his pace, his shortcuts and his recorded time
  // give it, and any that he ran late with his hands. All that's added is setting the oven and
  // moving food, which take his hands.
  claim every slot in @slots {
    (slot.work is :setting or times_listed(@slots, slot) == 1) and is_as_asked(@dinner, slot)
  }

  // Every job is done between when he can start and dinner, and after the earlier jobs of its dish.
  claim is_in_order(@dinner, @slots)

  // No food waits longer than it may, for its next job or for dinner. It keeps its pan, burner or
  // oven for all of that wait, unless he has just dished it up. A job follows its move at once.
  claim every slot in @slots { waits_as_it_may(@dinner, @slots, slot) }

  // Food is only ever in an oven that was set to its temperature at least 15 minutes before, and
  // hasn't been set to another since.
  claim every slot in @slots { has_hot_oven(@slots, slot) }

  // So a plan that's saved is never refused when it's loaded.
  claim passes_check(@dinner, @slots)

spec fn hands_in_use(slots: [Slot], minute: Int) -> Int {
  slots.count(slot => slot.effort == :hands_on and slot.start <= minute < slot.end)
}

spec fn burners_in_use(slots: [Slot], minute: Int) -> Int {
  slots.count(slot => slot.place == :burner and slot.start <= minute < slot.until)
}

spec fn pans_in_use(slots: [Slot], minute: Int) -> Int {
  slots.count(slot => {
    (slot.place == :burner or slot.place == :pan) and slot.start <= minute < slot.until
  })
}

spec fn has_one_temperature_at_a_time(slots: [Slot]) -> Bool {
  every a in slots {
    every b in slots {
      if a.place == :oven and b.place == :oven and a.start <= b.start < a.until {
        a.degrees == b.degrees
      }
    }
  }
}

spec fn has_every_job_in_full(dinner: Dinner, slots: [Slot]) -> Bool {
  every c, course in dinner.courses {
    every j, job in course.dish.jobs {
      any slot in slots {
        slot.course == c
          and slot.work == :job(j)
          and slot.effort == job.effort
          and slot.place == job.place
          and slot.degrees == course.dish.degrees
          and (not is_cooked(job) or slot.end - slot.start >= job.usual.minutes)
      }
    }
  }
}

spec fn times_listed(slots: [Slot], slot: Slot) -> Int {
  slots.count(other => other.course == slot.course and other.work == slot.work)
}

spec fn is_as_asked(dinner: Dinner, slot: Slot) -> Bool {
  if slot.late > 0 and (slot.effort == :waiting or slot.late >= slot.end - slot.start) {
    return false
  }

  course = dinner.courses.get(slot.course) else return false
  :job(position) | :move(position) =
    slot.work else return slot.effort == :hands_on and slot.place == :oven

  job = course.dish.jobs.get(position) else return false
  if slot.work is :move(_) {
    return course.dish.move_before(position) is some(move)
      and slot.effort == :hands_on
      and slot.place == move.place
      and slot.degrees == course.dish.degrees
      and slot.end - slot.start == 1 + slot.late
  }

  slot.effort == job.effort
    and slot.place == job.place
    and slot.degrees == course.dish.degrees
    and slot.end - slot.start == time_due(course, position, dinner.kitchen.pace) + slot.late
}

spec fn is_in_order(dinner: Dinner, slots: [Slot]) -> Bool {
  every a in slots {
    -dinner.available <= a.start < a.end <= a.until and every b in slots {
      if a.course == b.course
          and a.work is :job(i) | :move(i)
          and b.work is :job(j) | :move(j)
          and i < j {
        a.until <= b.start
      }
    }
  }
}

spec fn waits_as_it_may(dinner: Dinner, slots: [Slot], slot: Slot) -> Bool {
  :job(position) | :move(position) = slot.work else return true
  course = dinner.courses.get(slot.course) else return false
  job = course.dish.jobs.get(position) else return false
  if slot.work is :move(_) {
    slot.until == slot.end and every next in slots {
      if next.course == slot.course and next.work == :job(position) { next.start == slot.end }
    }
  } else if position == course.dish.jobs.size - 1 {
    -slot.end <= job.may_wait + time_kept_warm(course)
      and (slot.until == 0 or job.effort == :hands_on)
  } else {
    every next in slots {
      if next.course == slot.course
          and next.work is :job(later) | :move(later)
          and later == position + 1 {
        if next.work is :move(_) or not has_move(slots, next.course, later) {
          next.start - slot.end <= job.may_wait and slot.until == next.start
        }
      }
    }
  }
}

spec fn has_move(slots: [Slot], course: Size, position: Size) -> Bool {
  any slot in slots { slot.course == course and slot.work == :move(position) }
}

spec fn has_hot_oven(slots: [Slot], food: Slot) -> Bool {
  if food.work is :setting or food.place != :oven { return true }
  any setting in slots {
    setting.work is :setting
      and setting.degrees == food.degrees
      and setting.end + 15 <= food.start
      and every other in slots {
        if other.work is :setting and setting.start <= other.start < food.until {
          other.degrees == food.degrees
        }
      }
  }
}

// Food that waits on the heat was already there in the job before, so it's a hands-on job that
// first puts it there. It stays until dinner, or until a hands-on job of its dish begins.
pub spec fn is_moved_by_hand(slots: [Slot]) -> Bool {
  every food in slots {
    if food.effort == :waiting and (food.place == :oven or food.place == :burner) {
      (any earlier in slots { comes_next(earlier, food) and earlier.place == food.place })
        and (food.until == 0 or any next in slots {
          comes_next(food, next) and (next.place == food.place or next.effort == :hands_on)
        })
    }
  }
}

spec fn comes_next(a: Slot, b: Slot) -> Bool {
  a.course == b.course and a.work is not :setting and b.work is not :setting and a.until == b.start
}

// Returns none if these slots break a rule. They may lack moves, as a list that an earlier version
// saved does.
pub fn Plan.checked(take dinner: Dinner, take slots: List<Slot>) -> Plan? {
  claim if result is some(plan) { plan.dinner == dinner and plan.slots == slots }

  // The parts of a plan always make a plan again.
  claim every plan: Plan {
    if plan.dinner == dinner and plan.slots == slots { result is not none }
  }

  if passes_check(dinner, slots) { Plan { dinner, slots } } else { none }
}

// Every new plan has to pass this check too.
pub fn Plan.has_every_move(self) -> Bool {
  claim result == is_moved_by_hand(@slots)

  @slots.all(food => {
    if food.effort is :hands_on or not food.place.is_heated { return true }
    @slots.any(earlier => earlier.leads_to(food) and earlier.place == food.place)
      and (food.until == 0 or @slots.any(next => {
        food.leads_to(next) and (next.place == food.place or next.effort is :hands_on)
      }))
  })
}

// Returns true if `next` is the next thing that happens to this slot's food.
pub fn Slot.leads_to(self, next: Slot) -> Bool {
  @course == next.course and @work.is_food() and next.work.is_food() and @until == next.start
}

fn passes_check(dinner: Dinner, slots: [Slot]) -> Bool {
  fits_kitchen(dinner, slots)
    and shares_oven_safely(slots)
    and has_each_job(dinner, slots)
    and keeps_order(dinner, slots)
    and slots.all(slot => is_as_written(dinner, slots, slot))
    and slots.all(slot => is_tended(dinner, slots, slot))
    and slots.all(slot => is_oven_ready(slots, slot))
}

fn fits_kitchen(dinner: Dinner, slots: [Slot]) -> Bool {
  claim if result {
    every minute in -minutes_in_day..0 {
      hands_in_use(slots, minute) <= 1
        and burners_in_use(slots, minute) <= dinner.kitchen.burners
        and pans_in_use(slots, minute) <= dinner.kitchen.pans
    }
  }

  for minute in -minutes_in_day..0 {
    hands = slots.count(slot => slot.effort is :hands_on and slot.start <= minute < slot.end)
    burners = slots.count(slot => slot.place is :burner and slot.start <= minute < slot.until)
    pans = slots.count(slot => slot.place.needs_pan and slot.start <= minute < slot.until)
    if hands > 1 or burners > dinner.kitchen.burners or pans > dinner.kitchen.pans { return false }
  }

  true
}

fn shares_oven_safely(slots: [Slot]) -> Bool {
  slots.all(a => slots.all(b => {
    is_shared = a.place is :oven and b.place is :oven and a.start <= b.start < a.until
    not is_shared or a.degrees == b.degrees
  }))
}

fn has_each_job(dinner: Dinner, slots: [Slot]) -> Bool {
  claim if result and every slot in slots { is_as_asked(dinner, slot) } {
    has_every_job_in_full(dinner, slots)
  }

  for c, course in dinner.courses {
    for j in 0..course.dish.jobs.size {
      is_there = slots.any(slot => slot.course == c and slot.work == :job(j))
      if not is_there { return false }
    }
  }

  true
}

// Checks that the slot is the only one for its job, and has that job as he has asked for it.
fn is_as_written(dinner: Dinner, slots: [Slot], slot: Slot) -> Bool {
  claim result
    == (is_as_asked(dinner, slot) and (slot.work is :setting or times_listed(slots, slot) <= 1))

  if slot.late > 0 and (slot.effort is :waiting or slot.planned() < 1) { return false }
  course = dinner.courses.get(slot.course) else return false
  :job(position) | :move(position) =
    slot.work else return slot.effort is :hands_on and slot.place is :oven
  if slots.count(each => each.course == slot.course and each.work == slot.work) > 1 { return false }

  job = course.dish.jobs.get(position) else return false
  if slot.work is :move(_) {
    return course.dish.move_before(position) is some(move)
      and slot.effort is :hands_on
      and slot.place == move.place
      and slot.degrees == course.dish.degrees
      and slot.planned() == move_minutes
  }

  slot.effort == job.effort
    and slot.place == job.place
    and slot.degrees == course.dish.degrees
    and slot.planned() == course.minutes(position, dinner.kitchen.pace)
}

fn keeps_order(dinner: Dinner, slots: [Slot]) -> Bool {
  slots.all(
    a => -dinner.available <= a.start < a.end <= a.until and slots.all(b => {
      is_earlier = a.course == b.course
        and a.work.position() is some(i)
        and b.work.position() is some(j)
        and i < j
      not is_earlier or a.until <= b.start
    })
  )
}

// Checks that the slot's food isn't left too long, and keeps its place while it's left.
fn is_tended(dinner: Dinner, slots: [Slot], slot: Slot) -> Bool {
  claim if result and is_as_asked(dinner, slot) { waits_as_it_may(dinner, slots, slot) }

  :job(job) | :move(job) = slot.work else return true
  if slot.work is :move(_) {
    return slot.until == slot.end and slots.all(next => {
      is_next = next.course == slot.course and next.work == :job(job)
      not is_next or next.start == slot.end
    })
  }

  course = dinner.courses[slot.course]
  if job == course.dish.jobs.size - 1 {
    until = if slot.effort is :hands_on { slot.end } else { 0 }
    return -slot.end <= course.may_wait(job) and slot.until == until
  }

  // If the next job has a move, the wait runs up to that.
  is_moved = slots.any(each => each.course == slot.course and each.work == :move(job + 1))
  following: Work = if is_moved { :move(job + 1) } else { :job(job + 1) }
  slots.all(next => {
    is_next = next.course == slot.course and next.work == following
    not is_next or (next.start - slot.end <= course.may_wait(job) and slot.until == next.start)
  })
}

fn is_oven_ready(slots: [Slot], slot: Slot) -> Bool {
  claim if result and has_one_temperature_at_a_time(slots) and every each in slots {
    if each.work is :setting { each.place == :oven }
  } {
    has_hot_oven(slots, slot)
  }

  slot.work is :setting or slot.place is not :oven or slots.any(each => each.heats_oven_for(slot))
}

pub fn Slot.heats_oven_for(self, food: Slot) -> Bool {
  @work is :setting
    and @degrees == food.degrees
    and @end + oven_heating <= food.start
    and food.until <= @until
}
