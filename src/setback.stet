// He's running late: what that leaves settled on his list. Times here are in minutes from that
// list's dinner, and may be after it.
import ./dinner { Course, Dinner, TimeOfDay }
import ./heat
import ./plan { OvenSwitch, Plan, Slot }
import ./words

pub const most_late = 60
const usual_late = 5
pub type Lateness = Int where 1 <= it <= most_late

// He'll finish `late_slot` this many minutes late. It's any slot that needs his hands, so his
// "late job" may also be a move or a setting of the oven.
pub data Setback { plan: Plan, late_slot: Slot, minutes: Lateness }

// Returns the setback to suggest: how overdue the job is by the clock, or else the usual.
pub fn Setback.suggested(plan: Plan, slot: Slot, now: TimeOfDay) -> Setback {
  overdue = words.time_after(now, -(plan.dinner.mealtime + slot.end))
  minutes = if usual_late < overdue <= most_late { overdue } else { usual_late }
  Setback { plan, late_slot: slot, minutes }
}

// Returns when his hands are free again.
pub fn Setback.end(self) -> Int { @late_slot.end + @minutes }

// Returns the dinner to plan again. It starts at the list's first line, to leave the most of the
// day for a later mealtime.
pub fn Setback.dinner(self) -> Dinner {
  first = @plan.slots.map(slot => slot.start).min() else panic("his late job is on the list")
  Dinner { ..@plan.dinner, available: -first }
}

// Returns how many minutes later than the list's this dinner is.
pub fn Setback.delay_of(self, dinner: Dinner) -> Int {
  words.time_after(dinner.mealtime, -@plan.dinner.mealtime)
}

// Returns the minutes that the setback adds to this slot of the plan.
pub fn Setback.added_to(self, slot: Slot) -> Int {
  if slot == @late_slot { @minutes } else { 0 }
}

// Returns true if this slot's line is above his late job's.
fn Setback.has_happened(self, slot: Slot) -> Bool {
  slot.start < @late_slot.start or (slot.start == @late_slot.start and slot.effort is :waiting)
}

pub fn Setback.is_settled(self, slot: Slot) -> Bool {
  if slot == @late_slot or @has_happened(slot) { return true }

  // A wait begins by itself, if all that its dish has left until then does too.
  slot.effort is :waiting and slot.start < @end() and @plan.slots.all(step => {
    is_left = step.course == slot.course and step.start <= slot.start and not @has_happened(step)
    not is_left or step.work is :setting or (step.effort is :waiting and not @needs_move(step))
  })
}

// This goes by the dish, since a list that an earlier version saved may lack the move.
fn Setback.needs_move(self, slot: Slot) -> Bool {
  course = @plan.dinner.courses.get(slot.course) else return false
  slot.work.position() is some(job) and course.dish.move_before(job) is not none
}

pub fn Setback.settled(self) -> List<Slot> {
  @plan.slots.filter(slot => @is_settled(slot)).sorted_by(slot => slot.start)
}

// Returns the settled jobs and moves of this dish. It goes by name, since a clash leaves dishes
// out.
pub fn Setback.settled_of(self, name: Str) -> List<Slot> {
  @plan.slots.filter(slot => {
    slot.work.is_food()
      and @plan.dinner.courses[slot.course].dish.name == name
      and @is_settled(slot)
  })
}

// Returns true if this dish has gone on or off the heat with no move, as it may on a list that an
// earlier version saved.
pub fn Setback.has_missed_move(self, name: Str) -> Bool {
  steps = @settled_of(name)
  steps.any(step => {
    step.work is :job(job) and @needs_move(step) and not steps.any(each => each.work == :move(job))
  })
}

// Returns this settled slot as it is in a plan for that dinner. It's held only until its end.
pub fn Setback.carried_over(self, slot: Slot, dinner: Dinner) -> Slot {
  end = slot.end + @added_to(slot) - @delay_of(dinner)
  Slot {
    ..slot,
    start: slot.start - @delay_of(dinner),
    end,
    until: end,
    late: slot.late + @added_to(slot),
    oven_switch: @oven_switch(slot),
  }
}

// Returns what he did about the oven in this settled slot. It's undecided if he would turn it off
// as his late job ends, which is still to come.
fn Setback.oven_switch(self, slot: Slot) -> OvenSwitch {
  if slot.effort is :waiting or (slot == @late_slot and slot.place is :oven) { return :undecided }
  is_off = heat.off_first(@plan, slot) == :oven or heat.off_last(@plan, slot) == :oven
  if is_off { :turned_off } else { :left_alone }
}

// Returns the setting that the oven is at, or none if it's off.
pub fn Setback.oven(self) -> Slot? {
  last =
    try @settled().last_where(slot => slot.work is :setting or @oven_switch(slot) is :turned_off)
  if last.work is :setting { last } else { none }
}

// Every plan that's made by catching up has to pass this check too.
pub fn Setback.is_kept_by(self, plan: Plan) -> Bool {
  claim if result { keeps_settled(self, plan) and waits_for_him(self, plan) }

  // Each line that has happened turns off what it did, and so does the start of his late job.
  claim if result {
    every was in @plan.slots {
      every now in plan.slots {
        if is_carried(self, plan, was, now) and (was == @late_slot or is_above(was, @late_slot)) {
          heat.off_first(plan, now) == heat.off_first(@plan, was)
            and (was == @late_slot or heat.off_last(plan, now) == heat.off_last(@plan, was))
        }
      }
    }
  }

  delay = @delay_of(plan.dinner)
  settled = @plan.slots.filter(slot => @is_settled(slot))
  settled.all(was => plan.slots.any(now => @becomes(was, now, delay)))
    and plan.slots.all(now => {
      (now.start + delay >= @end() and now.late == 0)
        or settled.any(was => @becomes(was, now, delay))
    })
    and settled.all(was => plan.slots.all(now => {
      not @becomes(was, now, delay) or @turns_off_alike(was, plan, now)
    }))
}

fn Setback.becomes(self, was: Slot, now: Slot, delay: Int) -> Bool {
  (now.course, now.work) == (was.course, was.work)
    and (now.effort, now.place, now.degrees) == (was.effort, was.place, was.degrees)
    and now.start + delay == was.start
    and now.end + delay == was.end + @added_to(was)
    and now.late == was.late + @added_to(was)
}

fn Setback.turns_off_alike(self, was: Slot, plan: Plan, now: Slot) -> Bool {
  heat.off_first(plan, now) == heat.off_first(@plan, was)
    and (was == @late_slot or heat.off_last(plan, now) == heat.off_last(@plan, was))
}

pub data Reminder { dish: Text, by: Int }

// Returns the latest time to come back to each dish that he has left on the heat, soonest first.
pub fn Setback.reminders(self) -> List<Reminder> {
  var reminders = List<Reminder>()
  for index, course in @plan.dinner.courses {
    steps = @plan.slots.filter(slot => slot.course == index and slot.work.is_food())
    if @come_back_by(course, steps.sorted_by(step => step.start)) is some(by) {
      reminders.push(Reminder { dish: course.dish.name, by })
    }
  }

  reminders.sorted_by(reminder => reminder.by)
}

fn Setback.come_back_by(self, course: Course, steps: [Slot]) -> Int? {
  reached = try steps.find_last_where(step => @is_settled(step))
  (food, rest) = (steps[reached], steps[reached + 1..])
  is_left = food.effort is :waiting or rest.first()?.place == food.place
  if not is_left or not food.place.is_heated { return none }

  // It goes on from one wait to the next without him.
  var by = food.end + @added_to(food) + wait_after(course, food)
  for step in rest {
    if step.effort is :hands_on or step.place != food.place { break }
    by += step.planned() + wait_after(course, step)
  }

  by
}

fn wait_after(course: Course, slot: Slot) -> Int {
  if slot.work is :job(job) { course.may_wait(job) } else { 0 }
}

// The rest is what the claims mean. It's kept apart from the code above, which it checks.

// All that's settled keeps its time by the clock, and only his late job is longer. Everything else
// begins once he has finished, and isn't late.
pub spec fn keeps_settled(setback: Setback, plan: Plan) -> Bool {
  (every was in setback.plan.slots {
    if must_stay(setback, was) {
      any now in plan.slots { is_carried(setback, plan, was, now) }
    }
  })
    and every now in plan.slots {
      (now.start + put_back(setback, plan) >= setback.late_slot.end + setback.minutes
          and now.late == 0)
        or any was in setback.plan.slots {
          must_stay(setback, was) and is_carried(setback, plan, was, now)
        }
    }
}

// No job for his hands begins while he's still at the late one.
pub spec fn waits_for_him(setback: Setback, plan: Plan) -> Bool {
  every slot in plan.slots {
    slot.effort == :waiting
      or not (setback.late_slot.start
        < slot.start + put_back(setback, plan)
        < setback.late_slot.end + setback.minutes)
  }
}

spec fn put_back(setback: Setback, plan: Plan) -> Int {
  (plan.dinner.mealtime - setback.plan.dinner.mealtime).floor_mod(24 * 60)
}

spec fn is_above(slot: Slot, his: Slot) -> Bool {
  if slot.effort == :waiting { slot.start <= his.start } else { slot.start < his.start }
}

spec fn must_stay(setback: Setback, slot: Slot) -> Bool {
  if slot == setback.late_slot or is_above(slot, setback.late_slot) { return true }
  slot.effort == :waiting
    and slot.start < setback.late_slot.end + setback.minutes
    and every step in setback.plan.slots {
      if step.course == slot.course
          and step.start <= slot.start
          and step.work is :job(job) | :move(job) {
        is_above(step, setback.late_slot)
          or (step.effort == :waiting and not is_moved(setback.plan, step.course, job))
      }
    }
}

spec fn is_moved(plan: Plan, course: Size, job: Size) -> Bool {
  plan.dinner.courses.get(course) is some(found) and found.dish.move_before(job) is not none
}

spec fn is_carried(setback: Setback, plan: Plan, was: Slot, now: Slot) -> Bool {
  added = if was == setback.late_slot { setback.minutes } else { 0 }
  now.start == was.start - put_back(setback, plan)
    and now.end - now.start == was.end - was.start + added
    and now.late == was.late + added
    and was == Slot {
      ..now,
      start: was.start,
      end: was.end,
      until: was.until,
      late: was.late,
      oven_switch: was.oven_switch,
    }
}
