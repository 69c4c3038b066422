import ./cook { Cook, down, escape }

test "the form leads to the list, which scrolls to its end" {
  var cook = Cook()
  cook.tick(["Roast chicken thighs", "Mashed potatoes", "Green beans"])
  cook.press("\r\r\r\r\r\r")
  expect cook.sees("Dinner at 6:00 pm: Roast chicken thighs, Mashed potatoes and Green beans")
  expect cook.sees("4:58 pm DO Set the oven to 400°F (200°C)") and not cook.sees("Dinner is ready")
  cook.press(down.repeat(30))
  expect cook.sees("6:00 pm EAT Dinner is ready.")
}

test "the last list can be seen again" {
  var cook = Cook()
  cook.press("l")
  expect cook.sees("What's for dinner?") and not cook.sees("last list")
  cook.press(" \r\r\r\r\r\r{escape}")
  expect cook.sees("L last list")
  cook.press("l")
  expect cook.sees("Dinner at 6:00 pm: Roast chicken thighs")
}
