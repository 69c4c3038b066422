import ./cook { Cook, down, erase_line, escape, left, pasted, right }
import ./first_dishes

fn editing(name: Str) -> Cook {
  var cook = Cook()
  cook.tick([name])
  cook.edit_dish(name)
  cook
}

test "a dish can be renamed, and stays ticked" {
  var cook = editing("Baked salmon")
  cook.answer("Name", "{erase_line}Quick fish ")
  cook.answer("Oven temperature", right)
  cook.answer("It can be kept warm for", "25")
  cook.keep_changes()
  expect cook.sees("[x] Quick fish the oven at 400°F") and cook.app.ticked.size == 1
  expect cook.app.notebook.dishes[1]
    == Dish { ..first_dishes.all[1], name: "Quick fish", degrees: 400, keeps_warm: 25 }
}

test "a name can be pasted" {
  var cook = Cook()
  cook.press("n")
  cook.press_on("Name", pasted("Fish pie"))
  expect cook.app.page is :dish(draft) and draft.dish.name == "Fish pie"
}

test "the arrows move a temperature by 25 degrees, and stop at 100 and 600" {
  var cook = editing("Roast chicken thighs")
  for (pressed, shown) in [
    ("590{right}", "600°F (320°C)"),
    (left, "575°F (300°C)"),
    ("110{left}", "100°F (40°C)"),
    (left, "100°F (40°C)"),
    (right, "125°F (50°C)"),
  ] {
    cook.press_on("Oven temperature", pressed)
    expect cook.sees("< {shown} >")
  }
}

test "a temperature in Celsius is refused" {
  var cook = editing("Roast chicken thighs")
  cook.press_on("Oven temperature", "200C")
  expect cook.sees("< 200C_ >") and cook.sees("degrees Fahrenheit")
  cook.press(escape)
  expect cook.sees("[x] Roast chicken thighs the oven at 400°F")
}

test "jobs can be moved and removed" {
  var cook = editing("Green beans")
  cook.press_on("Trim the beans", "udd")
  expect cook.highlight.contains("Trim the beans")
  cook.press_on("Drain the beans", "dx")
  cook.keep_changes()
  expect cook.app.menu()[0].jobs == [1, 2, 0, 3, 4].map(job => first_dishes.all[9].jobs[job])
}

test "changes can be thrown away, and he isn't asked if there are none" {
  var cook = editing("Rice")
  if each(true, false) {
    cook.press_on("Name", "s")
    cook.press_on("Rinse the rice", "x{escape}n")
  } else {
    cook.press(escape)
  }

  expect cook.sees("What's for dinner?") and cook.app.notebook.dishes == first_dishes.all
}

test "a dish needs a name of its own and a job, and a refusal loses no typing" {
  (row, keys, refusal) = each(
    ("Name", "{erase_line} ", "Please give the dish a name."),
    ("Name", "{erase_line}PEAS", "You already have a dish with that name."),
    ("Rinse the rice", "xxxx", "A dish needs at least one job."),
  )
  var cook = editing("Rice")
  cook.press_on(row, keys)
  before = cook.app.page
  cook.keep_changes()
  expect cook.sees(refusal) and cook.app.page == before
  expect cook.app.notebook.dishes == first_dishes.all
}

test "a dish is removed only after a yes, and the collection can be emptied" {
  var cook = Cook()
  cook.press(" x\rn")
  expect cook.app.notebook.dishes == first_dishes.all
  cook.press("xy")
  expect not cook.sees("chicken") and cook.app.ticked.is_empty()
  cook.press("{down.repeat(20)}{"xy".repeat(20)} e\r")
  expect cook.app.notebook.dishes.is_empty() and cook.sees("What's for dinner?")
}

test "the dish that he's asked about is the one that's removed" {
  var cook = Cook()
  cook.select("Rice")
  cook.press("x")
  expect cook.sees("for good? Rice Y")
  cook.press("y")
  expect cook.app.notebook.dishes == first_dishes.all.filter(dish => dish.name != "Rice")
}
