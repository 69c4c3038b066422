import ./cook { Cook, down, up }

test "Space ticks a dish, and unticks it" {
  var cook = Cook()
  cook.press(" {down} ")
  expect cook.sees("[x] Roast chicken thighs the oven at 400°F [x] Baked salmon")
  cook.press("{up} ")
  expect cook.app.ticked == Set.of(["Baked salmon"])
}

test "Q quits, in either case" {
  var cook = Cook()
  cook.press(each("q", "Q"))
  expect cook.session.has_quit()
}

test "he can't go on with nothing ticked" {
  var cook = Cook()
  cook.press("\r")
  expect cook.sees("Tick a dish first")
  cook.press(" ")
  expect not cook.sees("Tick a dish first")
}
