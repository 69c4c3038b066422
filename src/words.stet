// How times and lists are put into words.
import ./dinner { TimeOfDay }
import ./dishes { minutes_in_day }

pub const never_shortened = "A cooking time is never shortened."

pub fn time_after(time: TimeOfDay, minutes: Int) -> TimeOfDay {
  (time + minutes).floor_mod(minutes_in_day)
}

pub fn clock(time: TimeOfDay) -> Text {
  hour = (time / 60 + 11) % 12 + 1
  "{hour}:{(time % 60).zero_pad(2)} {if time < 12 * 60 { "am" } else { "pm" }}"
}

pub fn minutes(count: Int) -> Text { count.with_noun("minute", "minutes") }

pub fn hours_and_minutes(count: Int) -> Text {
  if count < 60 { return minutes(count) }
  hours = (count / 60).with_noun("hour", "hours")
  if count % 60 == 0 { hours } else { "{hours} {minutes(count % 60)}" }
}

pub fn listed(names: [Text]) -> Text {
  last = names.last() else return ""
  if names.size == 1 { last } else { "{names[..names.size - 1].join(", ")} and {last}" }
}

expect clock(0) == "12:00 am" and clock(12 * 60) == "12:00 pm" and clock(18 * 60 + 5) == "6:05 pm"
expect clock(time_after(10, -20)) == "11:50 pm"
expect listed(["Rice"]) == "Rice" and listed(["Pie", "Rice", "Peas"]) == "Pie, Rice and Peas"
