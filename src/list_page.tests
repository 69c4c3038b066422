import ./cook { Cook, down, escape, planning, up, with_list }

test "the form leads to the list, which scrolls to its end" {
  var cook = planning(["Roast chicken thighs", "Mashed potatoes", "Green beans"])
  expect cook.sees("Dinner at 6:00 pm: Roast chicken thighs, Mashed potatoes and Green beans")
  expect cook.sees("4:58 pm DO Set the oven to 400°F (200°C)") and not cook.sees("Dinner is ready")
  cook.press(down.repeat(30))
  expect cook.sees("6:00 pm EAT Dinner is ready.")
}

test "the last list can be seen again" {
  var cook = Cook()
  cook.press("l")
  expect cook.sees("What's for dinner?") and not cook.sees("last list")
  cook.tick(["Roast chicken thighs"])
  cook.plan()
  cook.press(escape)
  expect cook.sees("L last list")
  cook.press("l")
  expect cook.sees("Dinner at 6:00 pm: Roast chicken thighs")
}

test "the page shows the time, and what's due for his hands, but leaves the highlight alone" {
  var cook = with_list(["Baked salmon", "Peas"])
  cook.press(down)
  cook.wait_until(5, 26)
  expect cook.sees("It's 5:26 pm.") and not cook.sees("Now:") and not cook.sees("Next,")
  cook.wait_until(5, 27)
  expect cook.sees("It's 5:27 pm. Now: Set the oven to 375°F (190°C) Next, in 12 minutes")
  cook.wait_until(5, 30)
  expect cook.sees("Your hands are free. Next, in 9 minutes: Baked salmon: Lay the salmon on foil")
  cook.wait_until(5, 59)
  expect cook.sees("Now: Baked salmon: Check that") and cook.sees("Next, in 1 minute: Dinner")
  expect cook.app.cursor.row == 1
}

test "the bell rings once for each job of his hands, and for dinner" {
  var cook = with_list(["Baked salmon", "Peas"])
  cook.wait_until(5, 27)
  cook.press("{down}{down}")
  cook.wait_until(6, 30)
  expect cook.bells == ["5:27 pm", "5:39 pm", "5:43 pm", "5:51 pm", "5:58 pm", "5:59 pm", "6:00 pm"]
}

test "the bell doesn't ring on another page, or for what fell due before he opened the list" {
  var cook = with_list(["Baked salmon", "Peas"])
  cook.press(escape)
  cook.wait_until(5, each(39, 41))
  cook.press("l")
  cook.wait_until(5, 44)
  expect cook.bells == ["5:43 pm"]
}

test "the bell doesn't ring for the times that went by while the computer slept" {
  var cook = with_list(["Baked salmon", "Peas"])
  cook.now = 17 * 60 + 44
  cook.look()
  expect cook.sees("It's 5:44 pm.") and cook.bells == []
}

test "a small window still has room for the whole of the line that he's on" {
  var cook = with_list(["Roast chicken thighs", "Mashed potatoes"])
  cook.session.resize((50, 14))
  cook.wait_until(5, 53)
  cook.press("\x1b[F{up}{up}{up}")
  expect cook.sees(
    "Check it's 165°F (74°C) inside, and take it out (2 min). Then turn off the oven."
  )
  expect cook.sees("It's 5:53 pm. Now: Roast") and cook.sees("Next, in 2 minutes: Mashed potatoes")
}
