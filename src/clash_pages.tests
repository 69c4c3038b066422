import ./cook { Cook, down, escape, planning }
import ./dinner { Course, Dinner, Shortcut }
import ./first_dishes
import ./follower { follow }
import ./samples { Pick, bread, dinner_of }
import ./timed_list

test "a shortcut is used only after a yes" {
  var cook = planning(["Green beans"], "320")
  expect cook.sees("more time than the 20 minutes before dinner")
  expect cook.sees("Use ready-trimmed beans instead of Trim the beans")
  cook.press("\r ")
  expect cook.app.notebook.last_plan is none
  cook.press("y")
  expect cook.sees("3:04 pm DO Green beans: Use ready-trimmed beans (1 min)")
}

test "he's told how many more shortcuts it would take, and the list has them all" {
  var cook = Cook()
  cook.now = 13 * 60
  cook.tick(["Cheese omelet", "Green salad"])
  cook.plan(start: "551")
  expect cook.sees("Use ready-grated cheese") and cook.sees("It would take 1 more shortcut too.")
  cook.press("y")
  expect cook.sees("Use a bag of washed salad") and not cook.sees("It would take")
  cook.press("y")
  expect cook.screen.count(" DO ") == 4
  expect cook.sees("5:51 pm DO Green salad: Use a bag of washed salad")
  expect cook.sees("5:52 pm DO Cheese omelet: Use ready-grated cheese, and beat the eggs")
  expect cook.sees("5:54 pm DO Green salad: Dress the salad")
  expect cook.sees("5:55 pm DO Cheese omelet: Cook the omelet")
}

test "after a no, the clash is named and dinner can be later" {
  var cook = planning(["Green beans"], "320")
  cook.press("n")
  expect cook.sees("Green beans doesn't fit.") and cook.sees("It could be ready at 3:25 pm.")
  cook.press("y")
  expect cook.sees("Dinner at 3:25 pm") and cook.sees("3:04 pm DO Green beans: Trim the beans")
}

test "an oven clash is named, and no later time is offered for it" {
  var cook = planning(["Baked salmon", "Baked potatoes"], "6")
  expect cook.sees("Baked potatoes: would you finish this up to 40 minutes sooner")
  cook.press("ny")
  expect cook.sees("(Baked salmon at 375°F, Baked potatoes at 425°F)")
  expect cook.sees("swap or leave out a dish") and not cook.sees("eat later")
  cook.press("d")
  expect cook.sees("What's for dinner?")
}

test "he isn't left to take the bread out while he's frying" {
  var cook = Cook()
  cook.app.notebook.dishes.push(bread)
  cook.tick(["Pork chops", "Bread"])
  cook.plan(start: "1")
  expect cook.sees("Pork chops and Bread clash") and cook.sees("your hands for two jobs at once")
  expect cook.sees("Pork chops: would you finish this up to 10 minutes sooner")
  cook.press("y")
  expect cook.sees("5:12 pm DO Set the oven") and cook.sees("5:28 pm DO Bread: Put it in the oven")
  expect cook.sees("5:37 pm DO Pork chops: Fry the chops")
  expect cook.sees("5:49 pm DO Bread: Take it out of the oven")
}

test "his answers about shortcuts aren't carried over to the next plan" {
  var cook = planning(["Green beans"], "320")
  cook.press(each("y{escape}\r", "n{escape}"))
  cook.finish_form()
  expect cook.sees("would you do it this way?")
}

test "time that passes while he thinks is counted" {
  var cook = planning(["Green beans"], "320")
  cook.now += 10
  cook.press("y")
  expect cook.sees("more time than the 10 minutes") and cook.sees("ready at 3:30 pm")
}

test "a mealtime that passes while he thinks doesn't become tomorrow's" {
  var cook = planning(["Green beans"], "320")
  cook.now += 30
  cook.press("y")
  expect cook.sees("The mealtime has gone by") and cook.app.notebook.last_plan is none
}

// Works out from the words on the screen which shortcut he's being asked about.
fn asked_about(cook: Cook, courses: [Course]) -> (Size, Shortcut)? {
  for index, course in courses {
    dish = course.dish
    if cook.sees("{dish.name}: would you finish this up to {dish.keeps_warm} minutes sooner") {
      return (index, :keep_warm)
    }

    for position, job in dish.jobs {
      quicker = job.quicker else continue
      ways = "{quicker.title} instead of {job.usual.title}"
      if cook.sees("{dish.name}: would you do it this way? {ways}") {
        return (index, :quicker(position))
      }
    }
  }

  none
}

// Answers each question in turn, and says yes to a later dinner. Returns the dinner that he expects
// a list for, or none if he's only told what clashes.
fn answer_questions(edit cook: Cook, take dinner: Dinner, answers: [Bool]) -> Dinner? {
  var asked = 0
  while not cook.sees("Dinner at") {
    expect cook.sees("Every order of the jobs would need")
    if asked_about(cook, dinner.courses) is some((course, shortcut)) {
      if answers[asked] { dinner.courses[course].shortcuts.push(shortcut) }
      cook.press(if answers[asked] { "y" } else { "n" })
      asked += 1
    } else {
      if not cook.sees("Would you like to eat then?") { return none }
      cook.press("y")
      dinner.mealtime = cook.app.notebook.mealtime
      dinner.available = dinner.mealtime - cook.now
    }
  }

  dinner
}

// Plans these first dishes for this many minutes from now, and cooks from the list if there's one.
fn is_cooked_as_answered(picks: [Pick], available: Available, answers: [Bool]) -> Bool {
  menu = Set.of(picks).keys().sorted().map(pick => first_dishes.all[pick])
  var cook = Cook()
  cook.session.resize((120, 60))
  cook.app.notebook.mealtime = cook.now + available
  cook.tick(menu.map(dish => dish.name[..]))
  cook.plan()

  asked = Dinner { ..dinner_of(menu, available: available), mealtime: cook.now + available }
  expected = answer_questions(edit cook, asked, answers) else return false
  printed = timed_list.to_text(cook.app.notebook.last_plan else panic("no plan was kept"))
  follow(printed, expected)
  expect cook.sees(printed.words().list().join(" "))
  true
}

type Available = Int where 0 <= it <= 60

test "the list, on the screen and printed, takes just the shortcuts that he said yes to" (
  picks: [Pick; 3],
  available: Available,
  answers: [Bool; 6],
) {
  set_time_limit(120s)
  _ = is_cooked_as_answered(picks, available, answers)
}

test "any mix of answers about an omelet, beans and a salad ends in a list that follows them" {
  answers = [each(true, false), each(true, false), each(true, false), each(true, false)]
  expect is_cooked_as_answered([4, 9, 11], 20, answers)
}

test "a small window shows the whole of the shortcut that he's asked about" {
  var cook = planning(["Baked salmon", "Baked potatoes"], "6")
  cook.session.resize((50, 14))
  cook.look()
  expect cook.sees("up to 40 minutes sooner, and keep it warm under foil or a lid?")
}

type Columns = Int where 40 <= it <= 80
type Rows = Int where 12 <= it <= 24

test "every word of a question or a clash can be read in a small window" (
  columns: Columns,
  rows: Rows,
) {
  for (names, mealtime, answers) in [
    (["Baked salmon", "Baked potatoes"], "6", ""),
    (["Baked salmon", "Baked potatoes"], "6", "n"),
    (["Mashed potatoes", "Green beans"], "335", ""),
    (["Mashed potatoes", "Green beans"], "335", "n"),
  ] {
    var cook = planning(names, mealtime)
    cook.press(answers)
    expect cook.sees("Every order")
    whole = cook.words()

    cook.session.resize((columns, rows))
    cook.look()
    var seen = Set<Text>()
    for _ in 0..20 {
      seen.extend(cook.words())
      cook.press(down)
    }

    expect whole.filter(word => not seen.has(word)) == []
  }
}
