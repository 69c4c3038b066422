import ./cook { Cook, backspace, erase_line, escape, left, planning, right, with_list }
import ./dishes { Job, JobMinutes, Minutes, Way }
import ./first_dishes
import ./samples

const title_row = "What's the job?"
const minutes_row = "How long does it take?"
const effort_row = "Does it need your hands?"
const place_row = "Where is the food?"
const wait_row = "Then it may be left for"
const extra_row = "Extra time that you need"
const quicker_title_row = "Is there a quicker way?"
const quicker_minutes_row = "The quicker way takes"
const quicker_extra_row = "Extra time for that way"

const chicken = "Roast chicken thighs"

// The editor numbers a dish's jobs.
fn Cook.edit_first_job(edit self, dish: Str) { @edit_job(dish, "1. ") }

fn editing_first_job(dish: Str) -> Cook {
  var cook = Cook()
  cook.tick([dish])
  cook.edit_first_job(dish)
  cook
}

test "a new dish can be written, and then cooked" {
  var cook = Cook()
  cook.press("n")
  cook.answer("Name", "Crème quiche")
  cook.answer("Oven temperature", "350")
  cook.answer("It can be kept warm for")

  cook.answer("Add a job")
  cook.answer(title_row, "Put it in")
  cook.answer(minutes_row, "1")
  cook.answer(effort_row)
  cook.answer(place_row, left)
  cook.answer(wait_row, "0")
  cook.answer(extra_row)

  cook.answer("Add a job")
  cook.answer(title_row, "Bake")
  cook.answer(minutes_row, "30")
  cook.answer(effort_row, right)
  cook.press_on(place_row, "{left}{escape}")
  expect cook.sees("1. Put it in 1 min hands-on 2. Bake 30 min only waiting")
  cook.keep_changes()
  cook.press(" ")
  cook.plan()
  expect cook.sees("5:13 pm DO Set the oven to 350°F")
  expect cook.sees(
    "5:29 pm DO Crème quiche: Put it in (1 min) 5:30 pm wait Crème quiche: Bake (30 min)"
  )
}

test "a job can be inserted, with a quicker way" {
  var cook = Cook()
  cook.tick(["Peas"])
  cook.edit_dish("Peas")
  cook.press_on("Put the frozen peas", "i")
  cook.press_on(title_row, "Shell the peas")
  cook.press_on(minutes_row, "9")
  cook.press_on(wait_row, "30")
  cook.press_on(quicker_title_row, " Buy them shelled")
  cook.press_on(quicker_minutes_row, "2")
  cook.keep_changes()
  shelling = Job {
    usual: Way { title: "Shell the peas", minutes: 9 },
    effort: :hands_on,
    place: :counter,
    may_wait: 30,
    quicker: Way { title: "Buy them shelled", minutes: 2 },
  }

  expect cook.app.menu()[0].jobs == [shelling] + samples.named(["Peas"])[0].jobs
}

test "a quicker way is hidden while its job is cooking, and lost only if he rubs it out" {
  var cook = editing_first_job("Green beans")
  (row, pressed, is_kept) =
    each((effort_row, right, true), (place_row, left, true), (quicker_title_row, erase_line, false))
  before = cook.app.menu()[0].jobs[0].quicker
  cook.press_on(row, pressed)
  expect not cook.sees("The quicker way takes")
  cook.keep_changes()
  expect cook.app.menu()[0].jobs[0].quicker == if is_kept { before } else { none }
}

test "a quicker way and its time aren't offered while the job is cooking, but come back after" {
  var cook = with_list(["Mashed potatoes"])
  cook.plan(start: "528")
  cook.press("yr2")
  cook.edit_job("Mashed potatoes", "Peel")
  cook.press_on(place_row, right.repeat(2))
  cook.keep_changes()
  cook.come_back()
  cook.tick(["Mashed potatoes"])
  cook.plan(start: "528")
  expect cook.sees("I found no shortcut left") and not cook.sees("skins")
  cook.press("y")
  expect cook.sees("Peel and cut up the potatoes (8 min)")

  cook.edit_job("Mashed potatoes", "Peel")
  cook.press_on(place_row, left.repeat(2))
  expect cook.sees("< On the counter >") and cook.sees("Leave the skins on")
  expect cook.sees("Extra time for that way 1 minute less")
  cook.keep_changes()
  cook.plan(mealtime: "6", start: "529")
  expect cook.sees("would you do it this way? Leave the skins on")
  cook.press("y")
  expect cook.sees(
    "5:29 pm DO Mashed potatoes: Leave the skins on, and just cut up the potatoes (2 min)"
  )
}

test "a quicker way whose title looks blank isn't asked about, and is dropped if it's only spaces" {
  (title, is_kept) = each((" ", false), ("\u{a0}", false), ("\u{200b}", true))
  var cook = editing_first_job(chicken)
  cook.press_on(quicker_title_row, "{erase_line}{title}")
  expect not cook.sees("The quicker way takes")
  cook.keep_changes()
  expect (cook.app.notebook.dishes[0].jobs[0].quicker is not none) == is_kept
}

test "a job needs a title" {
  var cook = editing_first_job("Rice")
  cook.answer(title_row, erase_line)
  cook.press(escape)
  expect cook.sees("Please say what the job is.") and cook.app.page is :job(_, _)
}

test "a new dish or job that he backs out of leaves nothing behind" {
  var cook = Cook()
  cook.press("n")
  cook.press_on("Add a job", "\r{escape}{escape}")
  expect cook.sees("What's for dinner?") and cook.app.notebook.dishes == first_dishes.all
}

test "recorded times come through the editor, but for that of a way whose minutes he changes" {
  var cook = Cook()
  for edit job in cook.app.notebook.dishes[0].jobs { job.usual.extra = 4 }
  cook.app.notebook.dishes[0].jobs[0].quicker = Way { title: "Hurry", minutes: 2, extra: 3 }
  before = cook.app.notebook.dishes[0]

  job = each(0, 4)
  (row, pressed) = each((title_row, "s"), (minutes_row, right), (wait_row, right))
  cook.edit_job(chicken, before.jobs[job].usual.title)
  cook.press_on(row, pressed)
  cook.keep_changes()
  after = cook.app.notebook.dishes[0]
  expect after.jobs[job] != before.jobs[job] and after.jobs.size == 5
  expect after.jobs[0].quicker?.extra == 3
  for index, kept in after.jobs {
    expect kept.usual.extra == if index == job and row == minutes_row { 0 } else { 4 }
  }
}

test "a digit that he rubs out doesn't shorten a cooking time" {
  var cook = Cook()
  cook.edit_job(chicken, "The chicken roasts")
  cook.press_on(minutes_row, "4{backspace}{escape}")
  expect cook.sees("The chicken roasts 35 min")
}

test "a job's time is refused unless it's just digits" {
  typed = each("1 hour", "1:30", "10-12")
  var cook = Cook()
  cook.edit_job("Baked potatoes", "The potatoes bake")
  cook.press_on(minutes_row, typed)
  expect cook.sees("< {typed}_ >") and cook.sees("whole minutes")
  cook.press(escape)
  expect cook.sees("The potatoes bake 55 min")
}

test "time that's recorded for a quicker way can be taken off, so that it's offered again" {
  var cook = planning(["Green beans"], mealtime: "320")
  cook.press("yr25")
  cook.plan()
  expect cook.sees("I found no shortcut left")

  cook.press("d")
  cook.edit_job("Green beans", "Trim")
  cook.press_on(quicker_title_row, "{erase_line}Use frozen beans")
  cook.press_on(quicker_minutes_row, "1")
  cook.press_on(quicker_extra_row, "0")
  cook.keep_changes()
  cook.plan()
  expect cook.sees("would you do it this way? Use frozen beans")
}

// He has recorded 5 minutes for peeling, which is written as 8, and opens that job in the editor.
fn editing_quick_peeling() -> Cook {
  var cook = with_list(["Mashed potatoes"])
  cook.press("r5")
  cook.edit_job("Mashed potatoes", "Peel")
  cook.move_to(extra_row)
  expect cook.sees("Extra time that you need < 3 minutes less >")
  cook
}

test "a quicker time is shown in the editor, where the arrows go through 0" {
  var cook = editing_quick_peeling()
  for (pressed, shown) in [
    (right.repeat(2), "1 minute less"),
    (right, "0 minutes"),
    (right, "1 minute"),
    (left.repeat(2), "1 minute less"),
    (right, "0 minutes"),
  ] {
    cook.press(pressed)
    expect cook.sees("< {shown} >")
  }

  cook.keep_changes()
  cook.plan()
  expect cook.sees("5:23 pm DO Mashed potatoes: Peel and cut up the potatoes (8 min)")
}

test "a number that he types is extra time, and a quicker time stands if that's refused" {
  var cook = editing_quick_peeling()
  (typed, shown, minutes) = each(
    ("2", "< 2 minutes >", 10),
    ("-2", "< -2_ >", 5),
    ("2{backspace}", "< 3 minutes less >", 5),
    ("1441", "Type a number from 0 to 1440.", 5),
  )
  cook.press(typed)
  expect cook.sees(shown)
  cook.keep_changes()
  cook.plan()
  expect cook.sees("Peel and cut up the potatoes ({minutes} min)")
}

test "the arrows go a day either way, for both ways of doing a job, and don't lose a larger time" {
  (was, pressed, shown) = each(
    (1439, right.repeat(2), "1,440 minutes"),
    (-1439, left.repeat(2), "1,440 minutes less"),
    (-2000, left, "2,000 minutes less"),
    (-2000, right, "1,999 minutes less"),
  )
  var cook = Cook()
  way = Way { title: "Chop", minutes: 5, extra: was }
  cook.app.notebook.dishes[0].jobs[0] = Job { ..samples.hands(5), usual: way, quicker: way }
  cook.edit_first_job(chicken)
  cook.press_on(each(extra_row, quicker_extra_row), pressed)
  expect cook.sees("< {shown} >")
}

test "the editor can't take time off cooking, and says why" {
  var cook = editing_first_job("Peas")
  cook.press_on(extra_row, right + left.repeat(3))
  expect cook.sees("< 0 minutes >") and cook.sees("A cooking time is never shortened.")
}

test "a quicker time doesn't count once its job is cooking, but does if he changes it back" {
  var cook = editing_quick_peeling()
  (row, there, back) = each(
    (effort_row, right, left),
    (place_row, left, right),
    (place_row, right.repeat(2), left.repeat(2)),
  )
  cook.press_on(row, there)
  cook.press_on(extra_row, left)
  expect cook.sees("< 3 minutes less, but not for cooking >")
  cook.keep_changes()
  cook.plan()
  expect cook.sees("Peel and cut up the potatoes (8 min)")
  cook.press("r")
  expect cook.sees("planned 8 < as planned >")

  cook.edit_job("Mashed potatoes", "Peel")
  cook.press_on(row, back)
  cook.keep_changes()
  cook.plan()
  expect cook.sees("Peel and cut up the potatoes (5 min)")
}

const cleared = "so the time that you recorded for it is cleared"

// He has recorded 30 minutes for boiling, which is written as 22, and is on that job's minutes.
fn correcting_boiling() -> Cook {
  var cook = with_list(["Mashed potatoes"])
  cook.press("r")
  cook.press_on("come to a boil", "30")
  cook.edit_job("Mashed potatoes", "come to a boil")
  cook.move_to(minutes_row)
  expect cook.sees("< 22 minutes >") and cook.sees("Extra time that you need 8 minutes")
  cook
}

test "correcting a written time clears what he recorded, and says why" {
  var cook = correcting_boiling()
  cook.press("30")
  expect cook.sees("Extra time that you need 0 minutes") and cook.sees(cleared)
  cook.keep_changes()
  cook.plan()
  expect cook.sees("Dinner at 6:00 pm: Mashed potatoes 5:15 pm DO")
  expect cook.sees("come to a boil and cook (30 min)")
}

test "correcting a quicker way's minutes clears what he recorded for that way, and says why" {
  var cook = Cook()
  cook.now = 13 * 60
  cook.tick(["Mashed potatoes"])
  cook.plan(start: "528")
  cook.press("yr2")
  cook.edit_job("Mashed potatoes", "Peel")
  cook.press_on(quicker_minutes_row, "4")
  expect cook.sees("Extra time for that way 0 minutes")
  expect cook.sees("You've changed the quicker way's minutes from 3, {cleared}.")
}

test "a correction that he throws away, or that's refused, leaves both times" {
  var cook = correcting_boiling()
  before = cook.app.notebook
  cook.press(each("30{escape}{escape}n", "30.5{escape}{escape}", "22{escape}{escape}"))
  expect cook.sees("What's for dinner?") and cook.app.notebook == before
}

test "a recorded time stays unless that way's own minutes end up different" {
  var cook = editing_quick_peeling()
  (row, pressed) =
    each((minutes_row, right + left), (title_row, " again"), (quicker_minutes_row, "2"))
  cook.press_on(row, pressed)
  expect cook.sees("Extra time that you need 3 minutes less") and not cook.sees(cleared)
  cook.keep_changes()
  cook.plan()
  expect cook.sees("5:26 pm DO Mashed potatoes: Peel") and cook.sees("(5 min) 5:31 pm")
}

test "a difference that he sets in the same visit stays, before or after the correction" {
  var cook = editing_quick_peeling()
  (steps, start, minutes): (List<(Text, Text)>, Text, Int) = each(
    ([(minutes_row, "5")], "5:26", 5),
    ([(minutes_row, "5"), (extra_row, "2")], "5:24", 7),
    ([(extra_row, "2"), (minutes_row, "5")], "5:24", 7),
    ([(extra_row, "2{backspace}"), (minutes_row, "5")], "5:26", 5),
  )
  for (row, pressed) in steps { cook.press_on(row, pressed) }
  cook.keep_changes()
  cook.plan()
  expect cook.sees("{start} pm DO Mashed potatoes: Peel and cut up the potatoes ({minutes} min)")
}

test "an arrow that changes nothing doesn't count as setting a difference" {
  var cook = correcting_boiling()
  cook.press("30")
  cook.press_on(extra_row, left)
  cook.press_on(minutes_row, "22")
  expect cook.sees("Extra time that you need 8 minutes") and not cook.sees(cleared)
}

test "he's told that a time is cleared even if its row is out of view" {
  var cook = correcting_boiling()
  cook.session.resize((60, 14))
  cook.press("30")
  expect cook.sees("< 30 minutes >") and cook.sees(cleared) and not cook.sees("Extra time")
}

data Times { minutes: JobMinutes, extra: Minutes }

fn Times.way(self, title: Str) -> Way { Way { title, minutes: @minutes, extra: @extra } }

// Erasing the line wouldn't do, since a title from the file may have several.
fn rub_out(way: Way) -> Text { backspace.repeat(way.title.size) }

test "a job is just what he answers, and nothing of the job that it was is left unseen" (
  was: Job,
  usual: Times,
  quicker: Times,
  may_wait: Minutes,
) {
  var cook = Cook()
  cook.app.notebook.dishes[0].jobs[0] = was
  cook.edit_first_job(chicken)
  cook.answer(title_row, "{rub_out(was.usual)}Chop")
  cook.answer(minutes_row, "{usual.minutes}")
  cook.answer(effort_row, left.repeat(Int(was.effort)))
  cook.answer(place_row, left.repeat(Int(was.place)))
  cook.answer(wait_row, "{may_wait}")
  cook.answer(extra_row, "{usual.extra}")
  cook.answer(quicker_title_row, "{was.quicker.map(rub_out) else ""}Buy")
  cook.answer(quicker_minutes_row, "{quicker.minutes}")
  cook.answer(quicker_extra_row, "{quicker.extra}")
  cook.press("{escape}y")
  expect cook.app.notebook.dishes[0].jobs[0] == Job {
    usual: usual.way("Chop"),
    effort: :hands_on,
    place: :counter,
    may_wait,
    quicker: quicker.way("Buy"),
  }
}

type Which = usual | quicker
type Few = Int where 1 <= it <= 3
type Difference = Int where -2 <= it <= 2

type Edit =
  | minutes(Which, Few)
  | extra(Which, Few)
  | nudge_extra(Which, Bool)
  // He types a difference that's refused, and rubs it out.
  | slip(Which)
  | retitle(Which)
  | reopen

// A model of one way of the job, which goes by "Recorded times" in NOTES.md.
data Visit { opened: Way, way: Way, has_set_extra: Bool = false }

fn Visit.new(way: Way) -> Visit { Visit { opened: way, way } }

fn Visit.is_cleared(self) -> Bool { not @has_set_extra and @way.minutes != @opened.minutes }

// These have the usual way's row, and then the quicker way's.
const title_rows = [title_row, quicker_title_row]
const minutes_rows = [minutes_row, quicker_minutes_row]
const extra_rows = [extra_row, quicker_extra_row]

fn apply(edit cook: Cook, edit visits: List<Visit>, change: Edit) {
  match change {
    :minutes(which, minutes) => {
      cook.press_on(minutes_rows[Int(which)], "{minutes}")
      edit visit = visits[Int(which)]
      visit.way.minutes = minutes
      if visit.has_set_extra { return }
      visit.way.extra = if visit.is_cleared() { 0 } else { visit.opened.extra }
    }
    :extra(which, few) => {
      cook.press_on(extra_rows[Int(which)], "{few - 1}")
      (visits[Int(which)].way.extra, visits[Int(which)].has_set_extra) = (few - 1, true)
    }
    :nudge_extra(which, is_more) => {
      cook.press_on(extra_rows[Int(which)], if is_more { right } else { left })
      visits[Int(which)].way.extra += if is_more { 1 } else { -1 }
      visits[Int(which)].has_set_extra = true
    }
    :slip(which) => cook.press_on(extra_rows[Int(which)], "7.{backspace}{backspace}")
    :retitle(which) => {
      cook.press_on(title_rows[Int(which)], "s")
      visits[Int(which)].way.title.add("s")
    }
    :reopen => {
      cook.press("{escape}\r")
      visits = visits.map(visit => Visit(visit.way))
    }
  }
}

test "whatever he edits, each way is as he left it, and loses its time only if he's told" (
  extras: [Difference; 2],
  changes: [Edit; 8],
) {
  set_time_limit(120s)
  var cook = Cook(), visits = extras.map(extra => Visit(Way { title: "Chop", minutes: 2, extra }))
  cook.app.notebook.dishes[0].jobs[0] = Job {
    ..samples.hands(2),
    usual: visits[0].way,
    quicker: visits[1].way,
  }

  cook.edit_first_job(chicken)
  for change in changes {
    apply(edit cook, edit visits, change)
    expect cook.sees(cleared) == visits.any(it => it.is_cleared() and it.opened.extra != 0)
  }

  cook.keep_changes()
  expect cook.app.notebook.dishes[0].jobs[0]
    == Job { ..samples.hands(2), usual: visits[0].way, quicker: visits[1].way }
}
