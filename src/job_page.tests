import ./cook { Cook, down, escape, left, right }
import ./dishes { Job, JobMinutes, Minutes, Way }
import ./first_dishes
import ./samples

const erase_line = "\x15"

fn editing_first_job(name: Str) -> Cook {
  var cook = Cook()
  cook.tick([name])
  cook.press("e\r\r\r\r")
  cook
}

test "a new dish can be written, and then cooked" {
  var cook = Cook()
  cook.press("nCrème quiche\r350\r\r")
  cook.press("\rPut it in\r1\r\r{left}\r0\r\r")
  cook.press("\rBake\r30\r{right}\r{left}{escape}")
  expect cook.sees("1. Put it in 1 min hands-on 2. Bake 30 min only waiting")
  cook.press("{escape}y \r\r\r\r\r\r")
  expect cook.sees("5:13 pm DO Set the oven to 350°F")
  expect cook.sees(
    "5:29 pm DO Crème quiche: Put it in (1 min) 5:30 pm wait Crème quiche: Bake (30 min)"
  )
}

test "a job can be inserted, with a quicker way" {
  var cook = Cook()
  cook.tick(["Peas"])
  cook.press("e\r\r\riShell the peas\r9\r\r\r30\r\r Buy them shelled\r2\r\r{escape}y")
  shelling = Job {
    usual: Way { title: "Shell the peas", minutes: 9 },
    effort: :hands_on,
    place: :counter,
    may_wait: 30,
    quicker: Way { title: "Buy them shelled", minutes: 2 },
  }

  expect cook.app.menu()[0].jobs == [shelling] + samples.named(["Peas"])[0].jobs
}

test "a job that becomes cooking loses its quicker way, as does one whose way is rubbed out" {
  var cook = editing_first_job("Green beans")
  cook.press(each("\r\r{right}", "\r\r\r{left}", "{down.repeat(6)}{erase_line}"))
  expect not cook.sees("The quicker way takes")
  cook.press("{escape}{escape}y")
  expect cook.app.menu()[0].jobs[0].quicker is none
}

test "a job needs a title" {
  var cook = editing_first_job("Rice")
  cook.press("{erase_line}\r{escape}")
  expect cook.sees("Please say what the job is.") and cook.app.page is :job(_, _)
}

test "a new dish or job that he backs out of leaves nothing behind" {
  var cook = Cook()
  cook.press("n\r\r\r\r{escape}{escape}")
  expect cook.sees("What's for dinner?") and cook.app.notebook.dishes == first_dishes.all
}

test "recorded times come through the editor, whichever job and field he changes" {
  var cook = Cook()
  for edit job in cook.app.notebook.dishes[0].jobs { job.usual.extra = 4 }
  cook.app.notebook.dishes[0].jobs[0].quicker = Way { title: "Hurry", minutes: 2, extra: 3 }
  before = cook.app.notebook.dishes[0]

  (job, change) = (each(0, 4), each("s", "\r{right}", "\r\r\r\r{right}"))
  cook.press("e\r\r\r{down.repeat(job)}\r{change}{escape}{escape}y")
  after = cook.app.notebook.dishes[0]
  expect after.jobs[job] != before.jobs[job] and after.jobs.size == 5
  expect after.jobs.all(it => it.usual.extra == 4) and after.jobs[0].quicker?.extra == 3
}

test "a digit that he rubs out doesn't shorten a cooking time" {
  var cook = Cook()
  cook.press("e\r\r\r{down}{down}\r\r4\x7f{escape}")
  expect cook.sees("The chicken roasts 35 min")
}

test "time that's recorded for a quicker way can be taken off, so that it's offered again" {
  var cook = Cook()
  cook.tick(["Green beans"])
  cook.press("\r320\r\r\r\r\ryr25{escape}\r\r\r\r\r\r")
  expect cook.sees("I found no shortcut left")

  cook.press("de\r\r\r\r{down.repeat(6)}{erase_line}Use frozen beans\r1\r0{escape}{escape}y")
  cook.press("\r\r\r\r\r\r")
  expect cook.sees("would you do it this way? Use frozen beans")
}

data Times { minutes: JobMinutes, extra: Minutes }

fn Times.way(self, title: Str) -> Way { Way { title, minutes: @minutes, extra: @extra } }

// Erasing the line wouldn't do, since a title from the file may have several.
fn rub_out(way: Way) -> Text { "\x7f".repeat(way.title.size) }

test "a job is just what he answers, and nothing of the job that it was is left unseen" (
  was: Job,
  usual: Times,
  quicker: Times,
  may_wait: Minutes,
) {
  var cook = Cook()
  cook.app.notebook.dishes[0].jobs[0] = was
  cook.press("e\r\r\r\r")
  answers: List<Text> = [
    "{rub_out(was.usual)}Chop",
    "{usual.minutes}",
    left.repeat(Int(was.effort)),
    left.repeat(Int(was.place)),
    "{may_wait}",
    "{usual.extra}",
    "{was.quicker.map(rub_out) else ""}Buy",
    "{quicker.minutes}",
    "{quicker.extra}",
  ]
  for answer in answers {
    if cook.sees("Tell me about job 1.") { cook.press("{answer}\r") }
  }

  cook.press("{escape}y")
  expect cook.app.notebook.dishes[0].jobs[0] == Job {
    usual: usual.way("Chop"),
    effort: :hands_on,
    place: :counter,
    may_wait,
    quicker: quicker.way("Buy"),
  }
}
