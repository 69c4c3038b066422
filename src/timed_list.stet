// A plan as the plain list that he cooks from.
import printf
import unicode
import unicode/wrapping
import ./dinner { way_agreed }
import ./dishes { Place, describe_temperature }
import ./heat
import ./plan { Offset, Plan, Slot }
import ./words

// A shorter pause between hands-on jobs isn't worth a line.
const shortest_pause = 5

const page_width = 79

// This keeps a number on the same row as its unit.
const no_break_space = "\u{a0}"

pub table Kind | label: Str {
  hands_on     | "DO"
  waiting      | "wait"
  free         | "free"
  dinner       | "EAT"
}

pub data Line { at: Offset, kind: Kind, text: Text }

pub fn heading(plan: Plan) -> Text {
  names = plan.dinner.courses.map(course => course.dish.name)
  "Dinner at {clock(plan, 0)}: {words.listed(names)}"
}

pub fn clock(plan: Plan, at: Int) -> Text {
  words.clock(words.time_after(plan.dinner.mealtime, at))
}

pub fn lines(plan: Plan) -> List<Line> {
  // Every job and every setting of the oven has a line at its time, which says whether it needs his
  // hands.
  claim every slot in plan.slots {
    any line in result { is_line_for(plan, slot, line) }
  }

  // He's told to do nothing else.
  claim every line in result {
    line.kind is :free | :dinner or any slot in plan.slots { is_line_for(plan, slot, line) }
  }

  // The lines are in order of time.
  claim every i in 1..result.size { result[i - 1].at <= result[i].at }

  var found = List<Line>(), free_from: Offset? = none
  in_order = plan.slots.sorted_by(slot => slot.start)
  for done, slot in in_order {
    invariant every earlier in in_order[..done] {
      any line in found { is_line_for(plan, earlier, line) }
    }

    invariant every line in found {
      line.kind is :free or any each in plan.slots { is_line_for(plan, each, line) }
    }

    text = match slot.work {
      :job(job) => describe_job(plan, slot, job)
      :move(job) => describe_move(plan, slot, job)
      :setting => describe_setting(slot)
    }

    if slot.effort is :waiting {
      found.push(Line { at: slot.start, kind: :waiting, text })
    } else {
      add_pause(edit found, plan, replace(edit free_from, slot.end), slot.start)
      found.push(Line { at: slot.start, kind: :hands_on, text })
    }
  }

  add_pause(edit found, plan, free_from, 0)
  found.push(Line { at: 0, kind: :dinner, text: last_words(plan) })

  // A wait comes before a job at the same time, since it follows from the job that has just ended.
  found.sort_by(line => (line.at, line.kind is not :waiting))
  found
}

// Returns the position of the line for the hands-on job that begins at this time.
pub fn row_at(plan: Plan, start: Int) -> Size {
  lines(plan).find_where(line => line.kind is :hands_on and line.at == start)
    else panic("every job has a line")
}

spec fn is_line_for(plan: Plan, slot: Slot, line: Line) -> Bool {
  line.at == slot.start
    and line.kind == (if slot.effort == :hands_on { Kind.hands_on } else { Kind.waiting })
    and match slot.work {
      :job(job) => names_job(plan, slot, job, line.text)
      :move(job) => names_move(plan, slot, job, line.text)
      :setting => names_setting(slot, line.text)
    }
}

spec fn names_setting(slot: Slot, text: Str) -> Bool {
  opaque
  text.starts_with("Set the oven to {slot.degrees}°F")
}

spec fn names_job(plan: Plan, slot: Slot, job: Size, text: Str) -> Bool {
  opaque
  course = plan.dinner.courses.get(slot.course) else return false
  job < course.dish.jobs.size
    and names_work(course.dish.name, way_agreed(course, job).title, slot, text)
}

spec fn names_move(plan: Plan, slot: Slot, job: Size, text: Str) -> Bool {
  opaque
  course = plan.dinner.courses.get(slot.course) else return false
  course.dish.move_before(job) is some(move)
    and names_work(course.dish.name, move.title, slot, text)
}

// The text begins with the dish, the move or the way that he has agreed to do the job, and its
// minutes, with any that he ran late.
spec fn names_work(dish: Str, title: Str, slot: Slot, text: Str) -> Bool {
  minutes = slot.end - slot.start - slot.late
  if slot.late == 0 {
    text.starts_with("{dish}: {title} ({minutes}\u{a0}min)")
  } else {
    text.starts_with("{dish}: {title} ({minutes}\u{a0}min,\u{a0}{slot.late}\u{a0}late)")
  }
}

fn add_pause(edit found: List<Line>, plan: Plan, from: Offset?, to: Offset) {
  if from is some(at) and to - at >= shortest_pause {
    found.push(Line { at, kind: :free, text: "Your hands are free until {clock(plan, to)}" })
  }
}

fn describe_job(plan: Plan, slot: Slot, job: Size) -> Text {
  claim names_job(plan, slot, job, result)

  course = plan.dinner.courses[slot.course]
  var text = "{course.dish.name}: {course.way(job).title} ({describe_length(slot)})"
  if job == course.dish.jobs.size - 1 and -slot.end > course.dish.jobs[job].may_wait {
    text.add(", then cover it and keep it warm")
  }

  text + turning_off(plan, slot)
}

fn describe_move(plan: Plan, slot: Slot, job: Size) -> Text {
  claim names_move(plan, slot, job, result)

  dish = plan.dinner.courses[slot.course].dish
  move = dish.move_before(job) else panic("a plan has only the moves that its dishes need")
  "{dish.name}: {move.title} ({describe_length(slot)}){turning_off(plan, slot)}"
}

fn describe_length(slot: Slot) -> Text {
  planned = "{slot.planned()}{no_break_space}min"
  if slot.late == 0 { return planned }
  "{planned},{no_break_space}{slot.late}{no_break_space}late"
}

// Returns the sentences that end a job's line, if it has anything to turn off.
fn turning_off(plan: Plan, slot: Slot) -> Text {
  var text = ""
  if heat.off_first(plan, slot) is some(place) { text.add(" Turn off {heat_name(place)} first.") }
  if heat.off_last(plan, slot) is some(place) { text.add(" Then turn off {heat_name(place)}.") }
  if text.is_empty() { text } else { ".{text}" }
}

fn heat_name(place: Place) -> Str {
  if place is :oven { "the oven" } else { "its burner" }
}

fn describe_setting(slot: Slot) -> Text {
  claim names_setting(slot, result)

  text = "Set the oven to {describe_temperature(slot.degrees)}"
  if slot.late == 0 { text } else { "{text} ({describe_length(slot)})" }
}

fn last_words(plan: Plan) -> Text {
  is_heated = plan.slots.any(slot => slot.place.is_heated)
  if is_heated { "Dinner is ready. Check that the stove is all off." } else { "Dinner is ready." }
}

// Returns the whole list, to be printed.
pub fn to_text(plan: Plan) -> Text {
  var text = "{wrapped("", heading(plan))}\n"
  for line in lines(plan) {
    margin = "{clock(plan, line.at).pad_start(8)}  {line.kind.label.pad_end(4)}  "
    text.add(wrapped(margin, line.text))
  }

  text
}

// Later rows are indented to clear the margin.
fn wrapped(margin: Str, text: Str) -> Text {
  width = F64(page_width - margin.size)
  printable = printf.replace_control_chars(text.replace("\t", " "))
  rows = wrapping.at_spaces(printable, width, part => F64(unicode.display_width(part)))
  "{margin}{rows.join("\n{" ".repeat(margin.size)}")}\n".replace(no_break_space, " ")
}
