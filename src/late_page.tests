// Running late, from the keys to the new list.
import random
import ./cook { Cook, backspace, down, escape, left, right, up, with_list }
import ./dishes { Dish }
import ./notebook { Notebook }
import ./samples { dough, hands, patient_cake, titled, wait }
import ./storage
import ./timed_list

// Moves the highlight to the first line that has this text, and presses L.
fn Cook.late_with(edit self, text: Str) {
  :list(plan) = @app.page else panic("he isn't on the list")
  row = timed_list.lines(plan).find_where(line => line.text.contains(text)) else panic("no {text}")
  @press(up.repeat(@app.cursor.row) + down.repeat(row) + "l")
}

fn Cook.is_on(self, text: Str) -> Bool {
  @app.page is :list(plan) and timed_list.lines(plan)[@app.cursor.row].text.contains(text)
}

test "the answer starts at 5, or at how overdue the job is if that's 6 to 60" {
  (hour, minute, expected) = each(
    (5, 30, "< 5 minutes, finishing at 5:48 pm >"),
    (5, 45, "< 5 minutes, finishing at 5:48 pm >"),
    (5, 49, "< 6 minutes, finishing at 5:49 pm >"),
    (5, 51, "< 8 minutes, finishing at 5:51 pm >"),
    (6, 43, "< 60 minutes, finishing at 6:43 pm >"),
    (6, 44, "< 5 minutes, finishing at 5:48 pm >"),
  )
  var cook = with_list(["Baked salmon", "Peas"])
  cook.wait_until(hour, minute)
  cook.late_with("Lay the salmon")
  if cook.now >= 17 * 60 + 43 { cook.press("n") }  // The next job has fallen due.
  expect cook.sees(expected)
}

const later_jobs = "Have you begun any job below this one?"
const how_late = "How many minutes late will you finish this job?"

fn with_chicken_and_mash(hour: Int, minute: Int) -> Cook {
  var cook = with_list(roast[..2])
  cook.now = (12 + hour) * 60 + minute
  cook.look()
  cook
}

test "L on a line that the clock has left behind asks about later jobs first" {
  var cook = with_chicken_and_mash(5, 40)
  cook.late_with("Set the oven")
  expect cook.sees(later_jobs) and cook.sees("5:01 pm Set the oven")
  expect cook.sees("5:31 pm Mashed potatoes: Put the potatoes on")

  cook.press("\r")
  expect cook.sees(later_jobs)
  cook.press(each("n", "N"))
  expect cook.sees(how_late) and cook.sees("5:01 pm Set the oven") and cook.sees("< 38 minutes,")
}

test "Y or Esc leaves the list, its highlight and the notebook as they were" {
  var cook = with_chicken_and_mash(5, 40)
  before = cook.app.notebook
  line = each("Set the oven", "Peel and cut up")
  cook.late_with(line)
  answer = each("y", "\ry", escape)
  cook.press(answer)
  expect cook.is_on(line) and cook.app.notebook == before
  expect cook.sees("Choose the job that you're on") == (answer != escape)
}

test "he's asked about later jobs from when one falls due until two hours after dinner" {
  (hour, minute, is_asked) =
    each((1, 0, false), (5, 30, false), (5, 31, true), (7, 59, true), (8, 0, false))
  var cook = with_chicken_and_mash(hour, minute)
  cook.late_with("Peel and cut up")
  expect cook.sees("5:23 pm Mashed") and cook.sees(if is_asked { later_jobs } else { how_late })

  cook.press(escape)
  cook.late_with("Drain, mash")
  expect cook.sees(how_late)
}

test "the question about later jobs scrolls in a small window" {
  var cook = with_chicken_and_mash(5, 40)
  cook.session.resize((40, 12))
  cook.press("l")
  expect cook.sees(later_jobs) and cook.sees("5:01 pm Set the oven")
  cook.press(down.repeat(4))
  expect cook.sees("5:31 pm Mashed potatoes: Put the potatoes on")
}

test "time that passes while he thinks about later jobs is counted" {
  var cook = with_chicken_and_mash(5, 40)
  cook.press("l")
  cook.wait_until(5, 42)
  cook.press("n")
  expect cook.sees("< 40 minutes,")
}

test "he's asked about later jobs on either side of midnight" {
  (now, due) = each(
    (23 * 60 + 57, ""),
    (23 * 60 + 58, "11:58 pm Chores"),
    (3, "12:03 am Chores"),
    (2 * 60 + 4, "12:03 am Chores"),
    (2 * 60 + 5, ""),
  )
  var cook = Cook()
  cook.app.notebook.dishes = [Dish { name: "Chores", jobs: [hands(5), hands(5), hands(2)] }]
  cook.tick(["Chores"])
  cook.plan(mealtime: "1205a")
  cook.press("y")
  cook.now = now
  cook.press("l")
  expect cook.sees(if due.is_empty() { how_late } else { later_jobs }) and cook.sees(due)
}

test "on a list of over 22 hours, he's asked about later jobs as if it were after dinner" {
  curing = [
    titled("Salt it", hands(5)),
    titled("It cures", wait(1380)),
    titled("Slice it", hands(5)),
  ]
  var cook = Cook()
  cook.now = 13 * 60
  cook.app.notebook.dishes.push(Dish { name: "Ham", jobs: curing })
  cook.tick(["Ham"])
  cook.plan(start: "630")
  cook.press("y")
  expect cook.sees("Dinner at 6:00 pm: Ham 6:50 pm DO Ham: Salt it")

  cook.now = each(18 * 60 + 52, 19 * 60 + 59, 20 * 60)
  cook.late_with("Salt it")
  if cook.now < 20 * 60 {
    expect cook.sees(later_jobs) and cook.sees("5:55 pm Ham: Slice it")
  } else {
    expect cook.sees(how_late) and cook.sees("< 5 minutes,")
  }
}

test "L on the latest job that has fallen due goes straight to how late he is" {
  var cook = with_chicken_and_mash(5, 40)
  cook.late_with("Put the potatoes on")
  expect cook.sees(how_late) and cook.sees("< 7 minutes,")
}

test "L on a line that isn't a job for his hands is refused, whatever has fallen due" {
  var cook = with_chicken_and_mash(5, 40)
  cook.late_with("The chicken roasts")
  expect cook.sees("Choose a DO line") and cook.is_on("The chicken roasts")
}

test "he can be late only with a DO line, by 1 to 60 minutes" {
  var cook = with_list(["Peas"])
  cook.late_with(each("come to a boil", "hands are free", "Dinner is ready"))
  expect cook.sees("Choose a DO line") and cook.sees("Dinner at 6:00 pm")
  cook.late_with("Put the frozen peas")
  cook.press(each("0\r", "61\r"))
  expect cook.sees("Type a number from 1 to 60")
  cook.press("{backspace.repeat(2)}{left.repeat(9)}{right}")
  expect cook.sees("< 2 minutes, finishing at 5:55 pm >")
}

test "how late he is has to be whole minutes" {
  var cook = with_list(["Peas"])
  cook.press("l2.5\r")
  expect cook.sees("< 2.5_ >") and cook.sees("whole minutes")
  cook.press(backspace.repeat(3))
  expect cook.sees("< 5 minutes, finishing at 5:58 pm >")
}

test "Esc at any point, or N to the later mealtime, returns to the list as it was" {
  var cook = with_list(["Pork chops", "Peas"])
  before = cook.app.notebook
  cook.late_with("Put the frozen peas")
  cook.press(each(escape, "61{escape}", "\r{escape}", "\rn", "\ry{escape}", "\ryn{escape}"))
  expect cook.sees("Dinner at 6:00 pm") and cook.is_on("Put the frozen peas")
  expect cook.app.notebook == before

  // His answers are forgotten.
  cook.press("l\r")
  expect cook.sees("It could be ready at 6:05 pm.")
}

test "lateness adds up, and changes nothing but the list" {
  var cook = with_list(["Peas"])
  cook.late_with("Put the frozen peas")
  cook.press("3\r")
  expect cook.sees("It could be ready at 6:03 pm.")
  cook.press("y")
  expect cook.sees("(1 min, 3 late) 5:56 pm wait Peas") and cook.sees("6:02 pm DO Peas: Drain")
  cook.press("l2\ry")
  expect cook.sees("(1 min, 5 late)") and cook.sees("Dinner at 6:05 pm")

  cook.press("r")
  expect cook.sees("(5 minutes late) planned 1 < as planned >")
  expect cook.app.notebook.dishes == Cook().app.notebook.dishes
  cook.press("{escape}\r")
  expect cook.sees("When is dinner? < 6:00 pm >")
  cook.finish_form()
  expect cook.sees("Dinner at 6:00 pm: Peas 5:52 pm DO") and not cook.sees("late)")
}

test "he can be late with a move, which isn't on the page for recording" {
  jobs = [titled("It bakes", wait(20, :oven)), titled("It cools", wait(10))]
  var cook = with_list(["Bread"], [Dish { name: "Bread", degrees: 400, jobs }])
  cook.late_with("Put it in the oven")
  cook.press("3\r")
  expect cook.sees("It could be ready at 6:03 pm.")
  cook.press("y")
  expect cook.sees("5:28 pm DO Bread: Put it in the oven (1 min, 3 late)")
  expect cook.sees("5:32 pm wait Bread: It bakes") and cook.sees("5:52 pm DO Bread: Take it out")
  cook.press("r")
  expect cook.sees("It bakes") and cook.sees("It cools") and cook.screen.count("Bread:") == 2
  expect not cook.sees("late")
}

const roast = ["Roast chicken thighs", "Mashed potatoes", "Green beans"]

test "if dinner can stay at its time, he's asked nothing more" {
  var cook = with_list(roast)
  cook.late_with("Set the oven")
  cook.press("3\r")
  expect cook.sees("Dinner at 6:00 pm") and cook.screen.count("Set the oven") == 1
  expect cook.sees("4:58 pm DO Set the oven to 400°F (200°C) (1 min, 3 late)")
  expect cook.sees("5:17 pm DO Roast chicken thighs: Put the chicken in")
}

test "the chicken that's roasting keeps its time, while the potatoes are put back" {
  var cook = with_list(roast)
  cook.late_with("Peel and cut up")
  expect cook.sees("5:21 pm Mashed potatoes: Peel")
  cook.press("\r")
  expect cook.sees("It could be ready at 6:03 pm.")
  cook.press("y")
  expect cook.is_on("Peel and cut up") and cook.sees("(8 min, 5 late)")
  expect cook.sees("5:15 pm wait Roast chicken thighs: The chicken roasts")
  expect [50, 51, 52, 53, 54, 55].any(
    minute => cook.sees("5:{minute} pm DO Roast chicken thighs: Check")
  )
  expect cook.sees("5:34 pm DO Mashed potatoes: Put the potatoes on")
  expect cook.sees("5:58 pm DO Mashed potatoes: Drain")
}

test "a later mealtime's shortcut is asked about once he accepts it" {
  var cook = with_list(["Pork chops", "Peas"])
  cook.late_with("Put the frozen peas")
  cook.press("\r")
  expect cook.sees("It could be ready at 6:05 pm.")
  cook.press("y")
  expect cook.sees("Pork chops: would you keep it warm")
  if each(true, false) {
    cook.press("y")
    expect cook.sees(
      "5:52 pm wait Pork chops: The chops rest on a plate (3 min), then cover it and keep it warm"
    )
    expect cook.sees("6:04 pm DO Peas: Drain")
  } else {
    cook.press("n")
    expect cook.sees("couldn't find a plan") and cook.sees("Pork chops and Peas clash.")
    expect cook.app.notebook.last_plan?.dinner.mealtime == 18 * 60
  }
}

test "if there's no plan, he's told what clashes and when to come back to the heat" {
  var cook = with_list(roast[..2])
  before = cook.app.notebook
  cook.late_with("and take it out")
  expect cook.sees("5:53 pm Roast chicken thighs: Check")
  cook.press("\ry")
  expect cook.sees("Roast chicken thighs and Mashed potatoes clash.")
  expect cook.sees("Come back to Mashed potatoes by 5:59 pm.")
    and cook.screen.count("Come back") == 1
  cook.press(escape)
  expect cook.app.notebook == before
  cook.press("l3\r")
  expect cook.sees("It could be ready at 6:03 pm.")
}

test "dough goes on to rest while he's late with the salad" {
  var cook = with_list(["Dough", "Green salad"], [dough])
  cook.late_with("Wash and cut up")
  expect cook.sees("5:52 pm Green salad")
  cook.press("\ry")
  expect cook.sees("Dinner at 6:05 pm") and cook.sees("5:55 pm wait Dough: Wait (5 min)")
  expect cook.sees("6:04 pm DO Green salad: Dress")
}

test "the cake's line still turns off the oven that he's late setting again" {
  var cook = with_list(["Cake", "Baked salmon"], [patient_cake])
  while not cook.is_on("Lay the salmon") { cook.press(down) }
  cook.press("{up}{up}l")
  expect cook.sees("5:27 pm Set the oven")
  cook.press("\ry")
  expect cook.sees("Dinner at 6:05 pm")
  expect cook.sees("2:59 pm DO Cake: Work (1 min). Then turn off the oven.")
  expect cook.sees("5:48 pm DO Baked salmon: Put the salmon in")
}

test "he catches up with the list's dishes and kitchen, whatever is on the form by now" {
  var cook = with_list(["Pork chops", "Peas"])
  cook.press("{escape}\r")
  cook.press_on("When is dinner?", "4")
  cook.press_on("How many burners", "0{escape}")
  cook.select("Pork chops")
  cook.press("xyl")
  cook.wait_until(6, 1)
  cook.late_with("Put the frozen peas")
  cook.press("n5\ry")
  expect cook.sees("Pork chops: would you keep it warm")
  cook.press("y")
  expect cook.sees("Dinner at 6:05 pm: Pork chops and Peas")

  // The bell goes by the new list.
  cook.bells.clear()
  cook.wait_until(6, 9)
  expect cook.bells == ["6:04 pm", "6:05 pm"]
}

test "a quicker way that keeps the mealtime is taken after a yes, and stays on the list" {
  var cook = with_list(["Cheese omelet", "Green salad"])
  :list(plan) = cook.app.page else panic("no list")
  expect timed_list.lines(plan)[0].text.starts_with("Green salad: Wash")
  cook.press("l2\r")
  expect cook.sees("Use ready-grated cheese, and beat the eggs instead of Grate the cheese")
  if each(true, false) {
    cook.press("y")
    expect cook.sees("Dinner at 6:00 pm") and cook.sees("Use ready-grated cheese")
    cook.press("l1\r")
    expect cook.sees("(7 min, 3 late)") and cook.sees("Use ready-grated cheese")
  } else {
    cook.press("ny")
    expect cook.sees("Dinner at 6:02 pm") and cook.sees("Grate the cheese")
  }
}

test "no keys upset the form while he cooks, and they change only his list" (seed: u64) {
  set_time_limit(120s)
  keys: List<Text> = [down, down, up, "l", "l", "\r", "\r", "y", "y", "n", "1", "7", right, escape]
  var cook = with_list(roast), rng = random.new(seed)
  before = cook.app.notebook
  cook.session.resize((rng.below(100), rng.below(40)))
  cook.now = 17 * 60
  for _ in 0..60 {
    cook.now += rng.below(3)
    cook.press(if cook.app.page is :menu { "l" } else { keys[rng.below(keys.size)][..] })
    expect Notebook { ..cook.app.notebook, last_plan: before.last_plan } == before
    expect storage.decode(storage.encode(cook.app.notebook)) == cook.app.notebook
  }
}
