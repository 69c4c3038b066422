import ./cook { Cook, Stroke, backspace, down, escape, left, pasted, planning, right, with_list }
import ./dinner { Pace }
import ./plan { Plan }
import ./samples { bread, hands }

fn recording_for(name: Str) -> Cook {
  var cook = planning([name])
  cook.press("r")
  cook
}

test "what took longer is allowed for in the next list" {
  var cook = recording_for("Peas")
  cook.answer("Put the frozen peas", right.repeat(2))
  cook.press("10")
  expect cook.sees("planned 1 took 3") and cook.sees("planned 6 < took 10 >")
  cook.plan()
  expect cook.sees("5:46 pm DO Peas: Put the frozen peas on in a little water (3 min)")
  expect cook.sees("5:49 pm wait Peas: The peas come to a boil and cook (10 min)")
}

test "a cooking time can't be recorded as shorter than it's written" {
  var cook = recording_for("Peas")
  cook.press_on("come to a boil", "{left}{left}3")
  expect cook.sees("Type a number from 6")
  cook.press("{escape}r")
  expect cook.sees("planned 6 as planned")
    and cook.app.notebook.dishes == Cook().app.notebook.dishes
}

test "a time that he rubs out, or that's refused, doesn't replace the one that he recorded" {
  var cook = recording_for("Peas")
  cook.press("9{escape}r")
  cook.press(each("5{backspace}", "2000"))
  cook.press("{escape}r")
  expect cook.sees("planned 1 < took 9 >")
}

test "the moves that the plan adds can't be recorded, and don't change his dish" {
  var cook = Cook()
  cook.app.notebook.dishes = [bread]
  cook.tick(["Bread"])
  cook.plan()
  expect cook.sees("Put it in the oven") and cook.app.notebook.dishes == [bread]
  cook.press("r")
  expect cook.screen.count("Bread:") == 2 and not cook.sees("the oven")
  cook.press_on("planned 10", "12")
  cook.edit_dish("Bread")
  expect cook.screen.count("Wait") == 2 and not cook.sees("Put it") and not cook.sees("Take it")
  expect cook.app.notebook.dishes[0].jobs.map(job => Int(job.usual.extra)) == [0, 2]
}

test "lateness is shown beside its job, and only what he then enters is recorded" {
  var cook = recording_for("Peas")
  plan = cook.app.notebook.last_plan else panic("no plan")
  var slots = copy plan.slots
  (slots[0].start, slots[0].late) = (-13, 5)
  cook.app.notebook.last_plan = Plan.checked(plan.dinner, slots)
  cook.press("{escape}r")
  expect cook.sees("(5 minutes late)") and cook.sees("planned 1 < as planned >")
  expect cook.app.notebook.dishes == Cook().app.notebook.dishes
  cook.press("4")
  cook.plan()
  expect cook.sees("5:49 pm DO Peas: Put the frozen peas on in a little water (4 min)")
}

const peeling = "DO Mashed potatoes: Peel and cut up the potatoes"

test "a quicker time leaves the last list as it is, and counts after his pace in the next" {
  var cook = with_list(["Mashed potatoes"])
  expect cook.sees("5:23 pm {peeling} (8 min)") and cook.sees("R record your times")
  cook.press("r{left.repeat(3)}")
  expect cook.sees("How long did the jobs take?") and cook.sees("planned 8 < took 5 >")
  cook.press("{escape}l")
  expect cook.sees("5:23 pm {peeling} (8 min)")

  for (pace, line) in [
    (Pace.steady, "5:26 pm {peeling} (5 min)"),
    (Pace.slow, "5:13 pm {peeling} (13 min)"),
    (Pace.quick, "5:29 pm {peeling} (3 min)"),
  ] {
    cook.plan(pace: pace)
    expect cook.sees(line)
  }
}

test "he can record as little as a minute, and is told why he can't record less" {
  var cook = with_list(["Green salad"])
  cook.press("r0")
  expect cook.sees("A job takes at least a minute. Type a number from 1 to 1447.")
  expect cook.app.notebook.dishes == Cook().app.notebook.dishes
  cook.press(each("1", "{backspace}1"))
  expect cook.sees("planned 7 < took 1 >") and not cook.sees("at least a minute")
  cook.press(left)
  expect cook.sees("planned 7 < took 1 >") and cook.sees("A job takes at least a minute.")

  cook.plan()
  expect cook.sees("5:58 pm DO Green salad: Wash and cut up the lettuce and tomato (1 min)")
  cook.press("r9")
  cook.plan()
  expect cook.sees("5:50 pm DO Green salad: Wash and cut up the lettuce and tomato (9 min)")
}

test "he's told why he can't record more than a day extra" {
  var cook = with_list(["Green salad"])
  cook.press("r1447{right}")
  expect cook.sees("planned 7 < took 1447 >") and cook.sees("more than a day longer")
}

// He peeled in 4 minutes at a slow pace, and is now recording a list at a steady one.
fn with_a_minute_to_peel() -> Cook {
  var cook = with_list(["Mashed potatoes"])
  cook.plan(pace: :slow)
  expect cook.sees("{peeling} (16 min)")
  cook.press("r4")
  cook.plan(pace: :steady)
  expect cook.sees("{peeling} (1 min)")
  cook.press("r")
  expect cook.sees("planned 1 < as planned >")
  cook
}

test "a difference that would leave less than a minute is kept, unless he records another time" {
  var cook = with_a_minute_to_peel()
  cook.press(each("", "\r", left, "0", "3{backspace}", "2000", backspace))
  cook.plan(pace: :slow)
  expect cook.sees("{peeling} (4 min)")
}

test "a time that he records for a job that was given a minute is measured from its own time" {
  var cook = with_a_minute_to_peel()
  (pressed, steady, slow) = each(("3", 3, 11), ("{right}{right}", 3, 11), ("1", 1, 9))
  cook.press(pressed)
  cook.plan(pace: :steady)
  expect cook.sees("{peeling} ({steady} min)")
  cook.plan(pace: :slow)
  expect cook.sees("{peeling} ({slow} min)")
}

test "a quicker time for a shortcut belongs to the shortcut" {
  var cook = with_list(["Mashed potatoes"])
  cook.plan(start: "528")
  cook.press("y")
  expect cook.sees("just cut up the potatoes (3 min)")
  cook.press("r2")
  cook.plan(start: "529")
  expect cook.sees("would you do it this way? Leave the skins on")
  cook.press("y")
  expect cook.sees(
    "5:29 pm DO Mashed potatoes: Leave the skins on, and just cut up the potatoes (2 min)"
  )

  cook.plan(start: "1")
  expect cook.sees("5:23 pm {peeling} (8 min)")
}

test "he's told why cooking can't be quicker, whether it's hands-on or only waiting" {
  var cook = with_list(["Mashed potatoes"])
  cook.press("r")
  cook.press_on(each("Put the potatoes on", "come to a boil"), each(left, "1"))
  expect cook.sees("A cooking time is never shortened.")
  expect cook.app.notebook.dishes == Cook().app.notebook.dishes
}

test "a job that he has changed into cooking since the list was made can't be recorded" {
  var cook = with_list(["Green salad"])
  cook.edit_job("Green salad", "Wash")
  cook.press_on("Does it need your hands?", right)
  cook.keep_changes()
  cook.press("r{each(left, right, "1", "9")}")
  expect cook.sees("planned 7 < since edited >")
  expect cook.app.menu()[0].jobs[0].usual.extra == 0
}

test "a job that has become cooking can be recorded once he changes it back" {
  var cook = with_list(["Onions"], [Dish { name: "Onions", jobs: [hands(10)] }])
  cook.plan(pace: :slow)
  cook.edit_job("Onions", "Work")
  cook.press_on("Where is the food?", right.repeat(2))
  cook.keep_changes()
  cook.press("r")
  before = cook.app.notebook
  cook.press("24")
  expect cook.sees("planned 20 < since edited >") and cook.app.notebook == before

  cook.edit_job("Onions", "Work")
  cook.press_on("Where is the food?", left.repeat(2))
  cook.keep_changes()
  cook.press("r24")
  expect cook.sees("planned 20 < took 24 >")
  cook.plan(pace: :slow)
  expect cook.sees("Onions: Work (24 min)")
}

test "a job that has stopped being cooking can't be recorded, but the others can" {
  var cook = with_list(["Mashed potatoes"])
  cook.plan(pace: each(Pace.all))
  cook.edit_job("Mashed potatoes", "Put the potatoes on")
  cook.press_on("Where is the food?", left)
  cook.keep_changes()
  cook.press("r")
  cook.answer("Peel", "30")
  cook.answer("Put the potatoes on", "31")
  cook.answer("come to a boil", "32")
  cook.press("33")
  expect cook.sees("salted water planned 2 since edited") and cook.screen.count("since edited") == 1
  expect cook.sees("took 30") and cook.sees("took 32") and cook.sees("took 33")
  expect cook.app.menu()[0].jobs[1].usual.extra == 0
}

test "a dish that he has renamed can't be recorded until he renames it back" {
  var cook = with_list(["Mashed potatoes"])
  cook.edit_dish("Mashed potatoes")
  cook.press_on("Name", "!")
  cook.keep_changes()
  cook.press("r")
  expect cook.screen.count("since edited") == 4

  cook.edit_dish("Mashed potatoes!")
  cook.press_on("Name", backspace)
  cook.keep_changes()
  cook.press("r")
  expect cook.screen.count("as planned") == 4
}

test "a job whose title he has changed can't be recorded, but the others can" {
  var cook = with_list(["Mashed potatoes"])
  cook.edit_job("Mashed potatoes", "Peel")
  cook.press_on("What's the job?", "!")
  cook.keep_changes()
  cook.press("r")
  expect cook.sees("Peel and cut up the potatoes planned 8 < since edited >")
  expect cook.screen.count("as planned") == 3
}

test "a time that the terminal marks as pasted is ignored" {
  var cook = with_list(["Mashed potatoes"])
  cook.press("r")
  before = cook.screen
  cook.press(pasted("12"))
  expect cook.sees("planned 8 < as planned >") and cook.screen == before
}

test "the longest job, at the slowest pace, can be recorded as a minute" {
  var job = hands(1440)
  job.usual.extra = -2800
  var cook = with_list(["Chores"], [Dish { name: "Chores", jobs: [job] }])
  cook.plan(pace: :slow)
  cook.press("r1")
  expect cook.sees("planned 80 < took 1 >")
  cook.plan(pace: :slow)
  expect cook.sees("5:59 pm DO Chores: Work (1 min)")
}

test "a time with anything but digits in it is refused, and the next list is as it was" {
  typed = each("4.5", "4,5", "4:30", "-3", "4 1/2", "12 min", "½")
  var cook = with_list(["Mashed potatoes"])
  cook.press("r{typed}")
  expect cook.sees("< {typed}_ >") and cook.sees("whole minutes")

  if each(true, false) {
    cook.plan()
  } else {
    cook.press("q")
    expect cook.session.has_quit()
    cook.come_back()
    cook.tick(["Mashed potatoes"])
    cook.plan(start: "1")
  }

  expect cook.sees("5:23 pm {peeling} (8 min)")
}

test "rubbing out what isn't a digit ends the refusal" {
  var cook = with_list(["Mashed potatoes"])
  cook.press(
    "r{each("4.5{backspace}{backspace}", "4½{backspace}", "4 minutes{backspace.repeat(8)}")}"
  )
  expect cook.sees("planned 8 < took 4 >") and not cook.sees("whole minutes")
  cook.plan()
  expect cook.sees("5:27 pm {peeling} (4 min)")
}

type Arrow = less | more
type Press = typed(Stroke) | arrow(Arrow)
type Row = Int where 0 <= it <= 3
type Earlier = Int where -20 <= it <= 3

// The model goes by "Recorded times" in NOTES.md. Of the four jobs, the middle two are cooking.
test "whatever he presses, only that job's difference changes, to the last time that's accepted" (
  pace: Pace,
  row: Row,
  earlier: Earlier,
  presses: [Press; 6],
) {
  set_time_limit(120s)
  var cook = with_list(["Mashed potatoes"])
  for edit job in cook.app.notebook.dishes[5].jobs { job.usual.extra = earlier }
  cook.plan(pace: pace)
  cook.press("r{down.repeat(row)}")

  own = match pace {
    :quick => [6, 2, 22, 4][row]
    :steady => [8, 2, 22, 5][row]
    :unhurried => [12, 2, 22, 8][row]
    :slow => [16, 2, 22, 10][row]
  }

  (least, most) = (if row is 1 | 2 { own } else { 1 }, own + 1440)
  var expected = copy cook.app.notebook, typed = "", untyped: Int = earlier, kept: Int = earlier
  for press in presses {
    match press {
      :typed(stroke) => {
        cook.press(stroke.key())
        if stroke is :rub_out { _ = typed.pop() } else { typed.add(stroke.key()) }
      }
      :arrow(arrow) => {
        cook.press(if arrow is :less { left } else { right })
        asked = max(own + kept, least) + if arrow is :less { -1 } else { 1 }
        (typed, untyped) = ("", if least <= asked <= most { asked - own } else { kept })
      }
    }

    kept = if typed.to_int() is some(took) and least <= took <= most { took - own } else { untyped }
    expected.dishes[5].jobs[row].usual.extra = kept
    expect cook.app.notebook == expected
  }
}
