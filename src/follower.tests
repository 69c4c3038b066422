// Cooks from a printed list, a minute at a time, and expects every rule to hold. It has only the
// text and what was asked for, and shares no code with the plan or the list.
import ./dinner { Course, Dinner, Pace }
import ./dishes { Job, Place, Way }

// Here a time is in minutes from dinner.
data Row { at: Int, word: Text, text: Text, late: Int = 0 }

data Step {
  dish: Text,
  job: Job,
  degrees: Int,
  start: Int,
  end: Int,
  // The job's place is kept for the food from `start` until this.
  moved: Int,
  // The places that the food leaves as the job begins, and as it ends.
  leaves_first: Place?,
  leaves_last: Place?,
  turns_off_oven: Bool,
}

// When each job that he ran late with begins, and by how much it's late. The last is the one that
// he has just caught up from.
pub type Latenesses = List<(Int, Int)>

const free_until = "Your hands are free until "

pub fn follow(printed: Str, dinner: Dinner, latenesses: Latenesses = []) {
  var rows = read_rows(printed, dinner)
  for (at, minutes) in latenesses {
    edit row = rows.first_where(row => row.word == "DO" and row.at == at) else panic("no late job")
    row.late = minutes
  }

  // What came before this was decided for an earlier list.
  caught_up_at = latenesses.last()?.0 else rows[0].at - 1
  expect rows.map(row => row.at).is_sorted() and rows[0].at >= -dinner.available
  expect rows.last() is some(last) and last.word == "EAT" and last.at == 0

  steps = dinner.courses.flat_map(course => cook(course, dinner.kitchen.pace, rows))
  settings = rows.filter(row => row.word == "DO" and row.text.starts_with("Set the oven to "))
  pauses = rows.filter(row => row.word == "free")
  expect rows.size == steps.size + settings.size + pauses.size + 1

  for minute in rows[0].at..0 {
    hands = settings.count(row => row.at <= minute <= row.at + row.late)
      + steps.count(step => step.job.effort is :hands_on and step.start <= minute < step.end)
    is_free =
      pauses.any(row => row.at <= minute < time_of(row.text.trim_prefix(free_until), dinner))
    expect hands <= if is_free { 0 } else { 1 }

    food = steps.filter(step => step.start <= minute < step.moved)
    expect food.count(step => step.job.place is :burner) <= dinner.kitchen.burners
    expect food.count(step => step.job.place is :burner | :pan) <= dinner.kitchen.pans
    for step in food.filter(step => step.job.place is :oven) {
      expect settings.last_where(row => row.at <= minute) is some(set)
        and set.text.contains(" {step.degrees}°F")
    }
  }

  tend_oven(steps, settings, rows[0].at, caught_up_at)

  // The oven is only set for the next dish to go in, at the last chance that he has to heat it.
  for set in settings {
    expect set.text.ends_with(if set.late == 0 { "°C)" } else { "°C) (1 min, {set.late} late)" })
    if set.at <= caught_up_at { continue }
    baking = steps.filter(step => step.job.place is :oven and step.start > set.at)
    next = baking.min_by(step => step.start) else panic("the oven is set for nothing")
    expect set.text.contains(" {next.degrees}°F") and next.start - (set.at + 1) >= 15
    for minute in set.at + 1..next.start - 15 {
      expect steps.any(step => step.job.effort is :hands_on and step.start <= minute < step.end)
    }
  }
}

// Turns the oven on and off as he's told to. It has to be hot whenever there's food in it, and off
// whenever it can be spared.
fn tend_oven(steps: [Step], settings: [Row], from: Int, caught_up_at: Int) {
  var set: Row? = none, inside = Set<Text>()
  for minute in from..=0 {
    ending = steps.filter(step => step.end == minute and step.leaves_last == :oven)
    beginning = steps.filter(step => step.start == minute and step.leaves_first == :oven)
    for step in ending + beginning {
      expect inside.swap_remove(step.dish)
      if minute <= caught_up_at {
        expect inside.is_empty() or not step.turns_off_oven
      } else {
        expect step.turns_off_oven == (inside.is_empty() and can_spare_oven(steps, minute))
      }

      if step.turns_off_oven { set = none }
    }

    for row in settings.filter(row => row.at == minute) {
      expect set is not some(was) or was.text.cut(')').0 != row.text.cut(')').0
      set = row
    }

    for step in steps.filter(step => step.start == minute and step.job.place is :oven) {
      inside.add(step.dish)
    }

    expect inside.is_empty() or (set is some(row) and row.at + 1 + row.late + 15 <= minute)
  }
}

// It's empty until dinner, or for over an hour in which he has a free minute to set it again.
fn can_spare_oven(steps: [Step], now: Int) -> Bool {
  later = steps.filter(step => step.job.place is :oven and step.start >= now)
  needed = later.map(step => step.start).min() else return true
  if needed - now <= 60 { return false }
  for minute in now..needed - 15 {
    if not steps.any(step => step.job.effort is :hands_on and step.start <= minute < step.end) {
      return true
    }
  }

  false
}

// Expects the dish's rows to be its jobs in order, each done as he agreed and never left too long.
fn cook(course: Course, pace: Pace, all_rows: [Row]) -> List<Step> {
  dish = course.dish
  rows = all_rows.filter(row => row.text.starts_with("{dish.name}: "))
  jobs = with_moves(course)
  expect rows.size == jobs.size

  var steps = List<Step>()
  for index, (job, is_agreed) in jobs {
    row = rows[index]
    is_preparation = job.effort is :hands_on and job.place is :counter | :pan
    is_hurried = is_preparation and is_agreed
    way = if is_hurried { job.quicker else job.usual } else { job.usual }
    minutes = if is_preparation {
      max((way.minutes * quarters(pace) + 3) / 4 + way.extra, 1)
    } else {
      way.minutes + max(way.extra, 0)
    }

    is_last = index == jobs.size - 1
    (end, needed) = (row.at + minutes + row.late, if is_last { 0 } else { rows[index + 1].at })
    is_on_heat = job.effort is :waiting and job.place is :burner | :oven
    may_keep_warm = is_last and not is_on_heat and course.shortcuts.has(:keep_warm)
    expect 0 <= needed - end <= job.may_wait + if may_keep_warm { dish.keeps_warm } else { 0 }

    warming = if needed - end > job.may_wait { ", then cover it and keep it warm" } else { "" }

    // A burner is always turned off as it's left. Whether the oven should be depends on the other
    // dishes.
    before = steps.last().map(step => step.job)
    is_moved_first = before?.effort == :waiting and before?.place != job.place
    is_moved_last = job.effort is :hands_on and jobs.get(index + 1)?.0.place != job.place
    leaves_first = if is_moved_first { before?.place } else { none }
    leaves_last: Place? = if is_moved_last { job.place } else { none }
    turns_off_oven = row.text.contains("urn off the oven")

    var notes = ""
    if leaves_first == :burner { notes.add(" Turn off its burner first.") }
    if leaves_first == :oven and turns_off_oven { notes.add(" Turn off the oven first.") }
    if leaves_last == :burner { notes.add(" Then turn off its burner.") }
    if leaves_last == :oven and turns_off_oven { notes.add(" Then turn off the oven.") }
    stop = if notes.is_empty() { "" } else { "." }
    late = if row.late == 0 { "" } else { ", {row.late} late" }
    expect row.text == "{dish.name}: {way.title} ({minutes} min{late}){warming}{stop}{notes}"
    expect row.word == if job.effort is :hands_on { "DO" } else { "wait" }

    moved = if is_last and job.effort is :hands_on { end } else { needed }
    steps.push(Step {
      dish: dish.name,
      job,
      degrees: dish.degrees,
      start: row.at,
      end,
      moved,
      leaves_first,
      leaves_last,
      turns_off_oven,
    })
  }

  expect_moved_by_hand(steps)
  steps
}

// Returns the dish's jobs and the ones that move it, each with whether he has agreed to hurry it.
pub fn with_moves(course: Course) -> List<(Job, Bool)> {
  var jobs = List<(Job, Bool)>(), place = Place.counter, was_waiting = false
  for index, job in course.dish.jobs {
    if job.effort is :waiting and job.place != place {
      if job.place is :oven {
        jobs.push(moving("Put it in the oven", :oven))
      } else if job.place is :burner {
        jobs.push(moving("Put it on a burner", :burner))
      } else if was_waiting and place is :oven {
        jobs.push(moving("Take it out of the oven", :oven))
      } else if was_waiting and place is :burner {
        jobs.push(moving("Take it off the burner", :burner))
      }
    }

    jobs.push((job, course.shortcuts.has(:quicker(index))))
    (place, was_waiting) = (job.place, job.effort is :waiting)
  }

  jobs
}

fn moving(title: Str, place: Place) -> (Job, Bool) {
  (Job { usual: Way { title, minutes: 1 }, effort: :hands_on, place, may_wait: 0 }, false)
}

// Food doesn't get onto the heat by itself, or off it before dinner.
fn expect_moved_by_hand(steps: [Step]) {
  for index, step in steps {
    if step.job.effort is :hands_on { continue }
    before = steps.get(index - 1)
    if before?.job.place == step.job.place { continue }
    expect step.job.place is not :burner | :oven
    expect before?.job.place is not some(:burner | :oven) or before?.job.effort == :hands_on
  }
}

table quarters(pace: Pace) -> Int {
  :quick     => 3
  :steady    => 4
  :unhurried => 6
  :slow      => 8
}

// Joins up the rows that were wrapped.
fn read_rows(printed: Str, dinner: Dinner) -> List<Row> {
  (heading, some(body)) = printed.cut_text("\n\n") else panic("no heading")
  expect time_of(heading.trim_prefix("Dinner at ").cut_text(": ").0, dinner) == 0

  var rows = List<Row>()
  for line in body.lines() {
    (time, word, text) = (line[..8], line[8..16].trim(), line[16..])
    if time.is_blank() and edit rows.last() is some(row) {
      row.text.add(" {text}")
    } else {
      rows.push(Row { at: time_of(time, dinner), word, text })
    }
  }

  rows
}

// Reads a time such as "5:27 pm", which is in the day that leads up to dinner.
fn time_of(clock: Str, dinner: Dinner) -> Int {
  [hour, minute, half] = clock.replace(":", " ").words().map(word => "{word}") else panic("no time")
  hours = (hour.to_int() else panic("no hour")) % 12 + if half == "pm" { 12 } else { 0 }
  -(dinner.mealtime - hours * 60 - (minute.to_int() else panic("no minute"))).floor_mod(24 * 60)
}
