// Decides when the terminal's bell rings, while the list's page is open.
import ./cook_along
import ./dinner { TimeOfDay }
import ./plan { Plan }

pub type Bell {
  // The time that the list's page last showed, since it was opened.
  time_shown: TimeOfDay? = none,
  is_due: Bool = false,
}

pub fn Bell.new() -> Bell { Bell {} }

// The bell is only for a minute that begins while the list is open. One that was skipped, as when
// the computer sleeps, has gone by.
pub fn Bell.watch(edit self, plan: Plan, now: TimeOfDay) {
  is_new_minute = @time_shown is some(time) and time != now
  if is_new_minute and cook_along.falls_due(plan, now) { @is_due = true }
  @time_shown = now
}

pub fn Bell.stop_watching(edit self) { @time_shown = none }

// Returns true once for each time that the caller should ring it.
pub fn Bell.take_ring(edit self) -> Bool { replace(edit @is_due, false) }
