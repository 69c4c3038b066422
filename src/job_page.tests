import ./cook { Cook, down, erase_line, escape, left, right, up, with_list }
import ./dishes { Job, JobMinutes, Minutes, Way }
import ./first_dishes
import ./samples

fn editing_first_job(name: Str) -> Cook {
  var cook = Cook()
  cook.tick([name])
  cook.press("e\r\r\r\r")
  cook
}

test "a new dish can be written, and then cooked" {
  var cook = Cook()
  cook.press("nCrème quiche\r350\r\r")
  cook.press("\rPut it in\r1\r\r{left}\r0\r\r")
  cook.press("\rBake\r30\r{right}\r{left}{escape}")
  expect cook.sees("1. Put it in 1 min hands-on 2. Bake 30 min only waiting")
  cook.press("{escape}y \r\r\r\r\r\r")
  expect cook.sees("5:13 pm DO Set the oven to 350°F")
  expect cook.sees(
    "5:29 pm DO Crème quiche: Put it in (1 min) 5:30 pm wait Crème quiche: Bake (30 min)"
  )
}

test "a job can be inserted, with a quicker way" {
  var cook = Cook()
  cook.tick(["Peas"])
  cook.press("e\r\r\riShell the peas\r9\r\r\r30\r\r Buy them shelled\r2\r\r{escape}y")
  shelling = Job {
    usual: Way { title: "Shell the peas", minutes: 9 },
    effort: :hands_on,
    place: :counter,
    may_wait: 30,
    quicker: Way { title: "Buy them shelled", minutes: 2 },
  }

  expect cook.app.menu()[0].jobs == [shelling] + samples.named(["Peas"])[0].jobs
}

test "a quicker way is hidden while its job is cooking, and lost only if he rubs it out" {
  var cook = editing_first_job("Green beans")
  (pressed, is_kept) =
    each(("\r\r{right}", true), ("\r\r\r{left}", true), ("{down.repeat(6)}{erase_line}", false))
  before = cook.app.menu()[0].jobs[0].quicker
  cook.press(pressed)
  expect not cook.sees("The quicker way takes")
  cook.press("{escape}{escape}y")
  expect cook.app.menu()[0].jobs[0].quicker == if is_kept { before } else { none }
}

test "a quicker way and its time aren't offered while the job is cooking, but come back after" {
  var cook = with_list(["Mashed potatoes"])
  cook.press("{escape}\r\r528\r\r\r\ryr2{escape}")
  cook.press("e\r\r\r\r\r\r\r{right}{right}{escape}{escape}y")
  cook.come_back()
  cook.tick(["Mashed potatoes"])
  cook.press("\r\r528\r\r\r\r")
  expect cook.sees("I found no shortcut left") and not cook.sees("skins")
  cook.press("y")
  expect cook.sees("Peel and cut up the potatoes (8 min)")

  cook.press("{escape}e\r\r\r\r\r\r\r{left}{left}")
  expect cook.sees("< On the counter >") and cook.sees("Leave the skins on")
  expect cook.sees("Extra time for that way 1 minute less")
  cook.press("{escape}{escape}y\r6\r529\r\r\r\r")
  expect cook.sees("would you do it this way? Leave the skins on")
  cook.press("y")
  expect cook.sees(
    "5:29 pm DO Mashed potatoes: Leave the skins on, and just cut up the potatoes (2 min)"
  )
}

test "a quicker way whose title looks blank isn't asked about, and is dropped if it's only spaces" {
  (title, is_kept) = each((" ", false), ("\u{a0}", false), ("\u{200b}", true))
  var cook = Cook()
  cook.edit_job("Roast chicken thighs", "Oil and season")
  cook.press_on("Is there a quicker way?", "{erase_line}{title}")
  expect not cook.sees("The quicker way takes")
  cook.keep_changes()
  expect (cook.app.notebook.dishes[0].jobs[0].quicker is not none) == is_kept
}

test "a job needs a title" {
  var cook = editing_first_job("Rice")
  cook.press("{erase_line}\r{escape}")
  expect cook.sees("Please say what the job is.") and cook.app.page is :job(_, _)
}

test "a new dish or job that he backs out of leaves nothing behind" {
  var cook = Cook()
  cook.press("n\r\r\r\r{escape}{escape}")
  expect cook.sees("What's for dinner?") and cook.app.notebook.dishes == first_dishes.all
}

test "recorded times come through the editor, but for that of a way whose minutes he changes" {
  var cook = Cook()
  for edit job in cook.app.notebook.dishes[0].jobs { job.usual.extra = 4 }
  cook.app.notebook.dishes[0].jobs[0].quicker = Way { title: "Hurry", minutes: 2, extra: 3 }
  before = cook.app.notebook.dishes[0]

  (job, change) = (each(0, 4), each("s", "\r{right}", "\r\r\r\r{right}"))
  cook.press("e\r\r\r{down.repeat(job)}\r{change}{escape}{escape}y")
  after = cook.app.notebook.dishes[0]
  expect after.jobs[job] != before.jobs[job] and after.jobs.size == 5
  expect after.jobs[0].quicker?.extra == 3
  for index, kept in after.jobs {
    expect kept.usual.extra == if index == job and change == "\r{right}" { 0 } else { 4 }
  }
}

test "a digit that he rubs out doesn't shorten a cooking time" {
  var cook = Cook()
  cook.press("e\r\r\r{down}{down}\r\r4\x7f{escape}")
  expect cook.sees("The chicken roasts 35 min")
}

test "a job's time is refused unless it's just digits" {
  typed = each("1 hour", "1:30", "10-12")
  var cook = Cook()
  cook.select("Baked potatoes")
  cook.press("e\r\r\r{down}{down}\r\r{typed}")
  expect cook.sees("< {typed}_ >") and cook.sees("whole minutes")
  cook.press(escape)
  expect cook.sees("The potatoes bake 55 min")
}

test "time that's recorded for a quicker way can be taken off, so that it's offered again" {
  var cook = Cook()
  cook.tick(["Green beans"])
  cook.press("\r320\r\r\r\r\ryr25{escape}\r\r\r\r\r\r")
  expect cook.sees("I found no shortcut left")

  cook.press("de\r\r\r\r{down.repeat(6)}{erase_line}Use frozen beans\r1\r0{escape}{escape}y")
  cook.press("\r\r\r\r\r\r")
  expect cook.sees("would you do it this way? Use frozen beans")
}

// He has recorded 5 minutes for peeling, which is written as 8, and opens that job in the editor.
fn editing_quick_peeling() -> Cook {
  var cook = with_list(["Mashed potatoes"])
  cook.press("r5{escape}e\r\r\r\r{down.repeat(5)}")
  expect cook.sees("Extra time that you need < 3 minutes less >")
  cook
}

test "a quicker time is shown in the editor, where the arrows go through 0" {
  var cook = editing_quick_peeling()
  for (pressed, shown) in [
    (right.repeat(2), "1 minute less"),
    (right, "0 minutes"),
    (right, "1 minute"),
    (left.repeat(2), "1 minute less"),
    (right, "0 minutes"),
  ] {
    cook.press(pressed)
    expect cook.sees("< {shown} >")
  }

  cook.keep_changes()
  cook.plan()
  expect cook.sees("5:23 pm DO Mashed potatoes: Peel and cut up the potatoes (8 min)")
}

test "a number that he types is extra time, and a quicker time stands if that's refused" {
  var cook = editing_quick_peeling()
  (typed, shown, minutes) = each(
    ("2", "< 2 minutes >", 10),
    ("-2", "< -2_ >", 5),
    ("2\x7f", "< 3 minutes less >", 5),
    ("1441", "Type a number from 0 to 1440.", 5),
  )
  cook.press(typed)
  expect cook.sees(shown)
  cook.keep_changes()
  cook.plan()
  expect cook.sees("Peel and cut up the potatoes ({minutes} min)")
}

test "the arrows go a day either way, for both ways of doing a job, and don't lose a larger time" {
  (was, pressed, shown) = each(
    (1439, right.repeat(2), "1,440 minutes"),
    (-1439, left.repeat(2), "1,440 minutes less"),
    (-2000, left, "2,000 minutes less"),
    (-2000, right, "1,999 minutes less"),
  )
  var cook = Cook()
  way = Way { title: "Chop", minutes: 5, extra: was }
  cook.app.notebook.dishes[0].jobs[0] = Job { ..samples.hands(5), usual: way, quicker: way }
  cook.press("e\r\r\r\r{down.repeat(each(5, 8))}{pressed}")
  expect cook.sees("< {shown} >")
}

test "the editor can't take time off cooking, and says why" {
  var cook = editing_first_job("Peas")
  cook.press("{down.repeat(5)}{right}{left.repeat(3)}")
  expect cook.sees("< 0 minutes >") and cook.sees("A cooking time is never shortened.")
}

test "a quicker time doesn't count once its job is cooking, but does if he changes it back" {
  var cook = editing_quick_peeling()
  (row, there, back) =
    each((2, right, left), (3, left, right), (3, right.repeat(2), left.repeat(2)))
  cook.press("{up.repeat(5 - row)}{there}{down.repeat(5 - row)}{left}")
  expect cook.sees("< 3 minutes less, but not for cooking >")
  cook.keep_changes()
  cook.plan()
  expect cook.sees("Peel and cut up the potatoes (8 min)")
  cook.press("r")
  expect cook.sees("planned 8 < as planned >")

  cook.press("{escape}e\r\r\r\r{down.repeat(row)}{back}")
  cook.keep_changes()
  cook.plan()
  expect cook.sees("Peel and cut up the potatoes (5 min)")
}

const cleared = "so the time that you recorded for it is cleared"

// He has recorded 30 minutes for boiling, which is written as 22, and is on that job's minutes.
fn correcting_boiling() -> Cook {
  var cook = with_list(["Mashed potatoes"])
  cook.press("r{down}{down}30{escape}e\r\r\r{down}{down}\r\r")
  expect cook.sees("< 22 minutes >") and cook.sees("Extra time that you need 8 minutes")
  cook
}

test "correcting a written time clears what he recorded, and says why" {
  var cook = correcting_boiling()
  cook.press("30")
  expect cook.sees("Extra time that you need 0 minutes") and cook.sees(cleared)
  cook.keep_changes()
  cook.plan()
  expect cook.sees("Dinner at 6:00 pm: Mashed potatoes 5:15 pm DO")
  expect cook.sees("come to a boil and cook (30 min)")
}

test "correcting a quicker way's minutes clears what he recorded for that way, and says why" {
  var cook = Cook()
  cook.now = 13 * 60
  cook.tick(["Mashed potatoes"])
  cook.plan(start: "528")
  cook.press("yr2{escape}")
  cook.edit_job("Mashed potatoes", "Peel")
  cook.press_on("The quicker way takes", "4")
  expect cook.sees("Extra time for that way 0 minutes")
  expect cook.sees("You've changed the quicker way's minutes from 3, {cleared}.")
}

test "a correction that he throws away, or that's refused, leaves both times" {
  var cook = correcting_boiling()
  before = cook.app.notebook
  cook.press(each("30{escape}{escape}n", "30.5{escape}{escape}", "22{escape}{escape}"))
  expect cook.sees("What's for dinner?") and cook.app.notebook == before
}

test "a recorded time stays unless that way's own minutes end up different" {
  var cook = editing_quick_peeling()
  cook.press(each("{up.repeat(4)}{right}{left}", "{up.repeat(5)} again", "{down}{down}2"))
  expect cook.sees("Extra time that you need 3 minutes less") and not cook.sees(cleared)
  cook.keep_changes()
  cook.plan()
  expect cook.sees("5:26 pm DO Mashed potatoes: Peel") and cook.sees("(5 min) 5:31 pm")
}

test "a difference that he sets in the same visit stays, before or after the correction" {
  var cook = editing_quick_peeling()
  (pressed, start, minutes) = each(
    ("{up.repeat(4)}5", "5:26", 5),
    ("{up.repeat(4)}5{down.repeat(4)}2", "5:24", 7),
    ("2{up.repeat(4)}5", "5:24", 7),
    ("2\x7f{up.repeat(4)}5", "5:26", 5),
  )
  cook.press(pressed)
  cook.keep_changes()
  cook.plan()
  expect cook.sees("{start} pm DO Mashed potatoes: Peel and cut up the potatoes ({minutes} min)")
}

test "an arrow that changes nothing doesn't count as setting a difference" {
  var cook = correcting_boiling()
  cook.press("30{down.repeat(4)}{left}{up.repeat(4)}22")
  expect cook.sees("Extra time that you need 8 minutes") and not cook.sees(cleared)
}

test "he's told that a time is cleared even if its row is out of view" {
  var cook = correcting_boiling()
  cook.session.resize((60, 14))
  cook.press("30")
  expect cook.sees("< 30 minutes >") and cook.sees(cleared) and not cook.sees("Extra time")
}

data Times { minutes: JobMinutes, extra: Minutes }

fn Times.way(self, title: Str) -> Way { Way { title, minutes: @minutes, extra: @extra } }

// Erasing the line wouldn't do, since a title from the file may have several.
fn rub_out(way: Way) -> Text { "\x7f".repeat(way.title.size) }

test "a job is just what he answers, and nothing of the job that it was is left unseen" (
  was: Job,
  usual: Times,
  quicker: Times,
  may_wait: Minutes,
) {
  var cook = Cook()
  cook.app.notebook.dishes[0].jobs[0] = was
  cook.press("e\r\r\r\r")
  answers: List<Text> = [
    "{rub_out(was.usual)}Chop",
    "{usual.minutes}",
    left.repeat(Int(was.effort)),
    left.repeat(Int(was.place)),
    "{may_wait}",
    "{usual.extra}",
    "{was.quicker.map(rub_out) else ""}Buy",
    "{quicker.minutes}",
    "{quicker.extra}",
  ]
  for answer in answers {
    if cook.sees("Tell me about job 1.") { cook.press("{answer}\r") }
  }

  cook.press("{escape}y")
  expect cook.app.notebook.dishes[0].jobs[0] == Job {
    usual: usual.way("Chop"),
    effort: :hands_on,
    place: :counter,
    may_wait,
    quicker: quicker.way("Buy"),
  }
}

type Which = usual | quicker
type Few = Int where 1 <= it <= 3
type Difference = Int where -2 <= it <= 2

type Edit =
  | minutes(Which, Few)
  | extra(Which, Few)
  | nudge_extra(Which, Bool)
  // He types a difference that's refused, and rubs it out.
  | slip(Which)
  | retitle(Which)
  | reopen

// One way of the job, by the ticket's words.
data Visit { opened: Way, way: Way, has_set_extra: Bool = false }

fn Visit.new(way: Way) -> Visit { Visit { opened: way, way } }

fn Visit.is_cleared(self) -> Bool { not @has_set_extra and @way.minutes != @opened.minutes }

// These have the usual way's row, and then the quicker way's.
const title_rows = ["What's the job?", "Is there a quicker way?"]
const minutes_rows = ["How long does it take?", "The quicker way takes"]
const extra_rows = ["Extra time that you need", "Extra time for that way"]

fn apply(edit cook: Cook, edit visits: List<Visit>, change: Edit) {
  match change {
    :minutes(which, minutes) => {
      cook.press_on(minutes_rows[Int(which)], "{minutes}")
      edit visit = visits[Int(which)]
      visit.way.minutes = minutes
      if visit.has_set_extra { return }
      visit.way.extra = if visit.is_cleared() { 0 } else { visit.opened.extra }
    }
    :extra(which, few) => {
      cook.press_on(extra_rows[Int(which)], "{few - 1}")
      (visits[Int(which)].way.extra, visits[Int(which)].has_set_extra) = (few - 1, true)
    }
    :nudge_extra(which, is_more) => {
      cook.press_on(extra_rows[Int(which)], if is_more { right } else { left })
      visits[Int(which)].way.extra += if is_more { 1 } else { -1 }
      visits[Int(which)].has_set_extra = true
    }
    :slip(which) => cook.press_on(extra_rows[Int(which)], "7.\x7f\x7f")
    :retitle(which) => {
      cook.press_on(title_rows[Int(which)], "s")
      visits[Int(which)].way.title.add("s")
    }
    :reopen => {
      cook.press("{escape}\r")
      visits = visits.map(visit => Visit(visit.way))
    }
  }
}

test "whatever he edits, each way is as he left it, and loses its time only if he's told" (
  extras: [Difference; 2],
  changes: [Edit; 8],
) {
  set_time_limit(120s)
  var cook = Cook(), visits = extras.map(extra => Visit(Way { title: "Chop", minutes: 2, extra }))
  cook.app.notebook.dishes[0].jobs[0] = Job {
    ..samples.hands(2),
    usual: visits[0].way,
    quicker: visits[1].way,
  }

  cook.press("e\r\r\r\r")
  for change in changes {
    apply(edit cook, edit visits, change)
    expect cook.sees(cleared) == visits.any(it => it.is_cleared() and it.opened.extra != 0)
  }

  cook.press("{escape}{escape}y")
  expect cook.app.notebook.dishes[0].jobs[0]
    == Job { ..samples.hands(2), usual: visits[0].way, quicker: visits[1].way }
}
