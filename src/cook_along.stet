// Where he should be on the list, by the clock.
import ./dinner { TimeOfDay }
import ./dishes { minutes_in_day }
import ./plan { Offset, Plan, Slot }
import ./timed_list { Line }
import ./words

// He may still be cooking for this long after dinner was due.
const overrun = 120

// There's no date, so a time that's after dinner is taken to be the day before it.
fn offset_of(plan: Plan, now: TimeOfDay) -> Offset { -words.time_after(plan.dinner.mealtime, -now) }

// Returns true if a job for his hands, or dinner, begins in this minute.
pub fn falls_due(plan: Plan, now: TimeOfDay) -> Bool {
  at = offset_of(plan, now)
  at == 0 or plan.slots.any(slot => slot.effort is :hands_on and slot.start == at)
}

// Returns the latest job for his hands that has fallen due. Here a time that's soon after dinner is
// taken to be the same day.
pub fn last_due(plan: Plan, now: TimeOfDay) -> Slot? {
  since_dinner = words.time_after(now, -plan.dinner.mealtime)
  at = if since_dinner < overrun { since_dinner } else { since_dinner - minutes_in_day }
  plan.slots
    .filter(slot => slot.effort is :hands_on and slot.start <= at)
    .max_by(slot => slot.start)
}

// Gives the time. From the first of the plan's lines until dinner, it also says what his hands
// should be doing, and what's next for them.
pub fn describe(plan: Plan, lines: [Line], now: TimeOfDay) -> Text {
  at = offset_of(plan, now)
  time = "It's {words.clock(now)}."
  if at < lines[0].at { return time }

  calls = lines.filter(line => line.kind is :hands_on | :dinner)
  next = calls.first_where(line => line.at > at) else return "{time} It's time for dinner."
  is_busy = plan.slots.any(slot => slot.effort is :hands_on and slot.start <= at < slot.end)
  doing = if is_busy and calls.last_where(line => line.at <= at) is some(line) {
    "Now: {line.text}"
  } else {
    "Your hands are free."
  }

  coming = if next.kind is :dinner { "Dinner" } else { next.text[..] }
  "{time} {doing}\nNext, in {words.minutes(next.at - at)}: {coming}"
}
