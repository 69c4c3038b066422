import ./cook { Cook, escape }

// It's 3 pm, and he takes the kitchen as it is.
fn planning(names: [Str], mealtime: Str) -> Cook {
  var cook = Cook()
  cook.tick(names)
  cook.press("\r{mealtime}\r\r\r\r\r")
  cook
}

test "a shortcut is used only after a yes" {
  var cook = planning(["Green beans"], "320")
  expect cook.sees("more time than the 20 minutes before dinner")
  expect cook.sees("Use ready-trimmed beans instead of Trim the beans")
  cook.press("\r ")
  expect cook.app.notebook.last_plan is none
  cook.press("y")
  expect cook.sees("3:04 pm DO Green beans: Use ready-trimmed beans (1 min)")
}

test "after a no, the clash is named and dinner can be later" {
  var cook = planning(["Green beans"], "320")
  cook.press("n")
  expect cook.sees("Green beans doesn't fit.") and cook.sees("It could be ready at 3:25 pm.")
  cook.press("y")
  expect cook.sees("Dinner at 3:25 pm") and cook.sees("3:04 pm DO Green beans: Trim the beans")
}

test "an oven clash is named, and no later time is offered for it" {
  var cook = planning(["Baked salmon", "Baked potatoes"], "6")
  expect cook.sees("Baked potatoes: would you finish this up to 40 minutes sooner")
  cook.press("ny")
  expect cook.sees("(Baked salmon at 375°F, Baked potatoes at 425°F)")
  expect cook.sees("swap or leave out a dish") and not cook.sees("eat later")
  cook.press("d")
  expect cook.sees("What's for dinner?")
}

test "his answers about shortcuts aren't carried over to the next plan" {
  var cook = planning(["Green beans"], "320")
  cook.press(each("y{escape}\r", "n{escape}"))
  cook.press("\r\r\r\r\r")
  expect cook.sees("would you do it this way?")
}

test "time that passes while he thinks is counted" {
  var cook = planning(["Green beans"], "320")
  cook.now += 10
  cook.press("y")
  expect cook.sees("more time than the 10 minutes") and cook.sees("ready at 3:30 pm")
}

test "a mealtime that passes while he thinks doesn't become tomorrow's" {
  var cook = planning(["Green beans"], "320")
  cook.now += 30
  cook.press("y")
  expect cook.sees("The mealtime has gone by") and cook.app.notebook.last_plan is none
}
