import ./cook { Cook, backspace, down, escape, form_keys, left, planning, right, up }
import ./dinner { Kitchen, TimeOfDay }
import ./timed_list

fn in_kitchen() -> Cook {
  var cook = Cook()
  cook.press(" \r")
  cook
}

test "the answers can be typed" {
  var cook = in_kitchen()
  cook.answer("When is dinner?", "715")
  cook.answer("When can you start?", "5")
  cook.answer("How many burners", "2")
  cook.answer("How many pans", "3")
  cook.press(right)
  expect cook.sees("When is dinner? 7:15 pm When can you start? 5:00 pm, 2 hours 15 minutes before")
  expect cook.app.notebook.kitchen == Kitchen { burners: 2, pans: 3, pace: :unhurried }
}

test "the arrows move a time to the next five minutes, and stop a count at 0" {
  var cook = in_kitchen()
  cook.press("612{left}")
  expect cook.sees("< 6:10 pm >")
  cook.press("1158{right}")
  expect cook.sees("< 12:00 am >")
  cook.press(left)
  cook.press_on("How many burners", left.repeat(6))
  expect cook.sees("11:55 pm") and cook.app.notebook.kitchen.burners == 0
}

test "a half-typed answer has to be finished or rubbed out" {
  var cook = in_kitchen()
  cook.press("63\r{down}")
  expect cook.sees("< 63_ >") and cook.sees("Type a time such as 630")
  cook.answer("When is dinner?", "0")
  cook.press_on("How many burners", "100{up}")
  expect cook.sees("6:30 pm") and cook.sees("< 100_ >") and cook.sees("from 0 to 99")
  cook.answer("How many burners", backspace.repeat(2))
  expect cook.app.notebook.kitchen.burners == 1 and cook.highlight.contains("How many pans")
}

test "a count is refused unless it's just digits" {
  var cook = in_kitchen()
  cook.press_on("How many burners", "1-2\r")
  expect cook.sees("How many burners work? < 1-2_ >") and cook.sees("a whole number")
  expect cook.app.notebook.kitchen.burners == 4
}

test "a time of day can be typed as it's written" {
  (typed, meant) = each(
    ("6:30", "6:30 pm"),
    ("6.30", "6:30 pm"),
    ("6:30 pm", "6:30 pm"),
    ("11:30 a.m.", "11:30 am"),
  )
  var cook = in_kitchen()
  cook.press(typed)
  expect cook.sees("When is dinner? < {meant} >")
}

test "he starts now unless he says otherwise, and is shown how long that is before dinner" {
  var cook = in_kitchen()
  expect cook.sees("Now, 3 hours before dinner")
  cook.answer("When is dinner?", "2")
  cook.press_on("When can you start?", "1n")
  expect cook.sees("Now, 23 hours before dinner")
}

test "Esc goes back to the dishes, which are still ticked" {
  var cook = in_kitchen()
  cook.press(escape)
  expect cook.sees("[x] Roast chicken")
}

fn last_list(cook: Cook) -> Text? { cook.app.notebook.last_plan.map(timed_list.to_text) }

test "he's asked before a dinner that has gone by is planned for the next day" {
  var cook = planning(["Peas"], start: "1")
  cook.press(escape)
  earlier = last_list(cook)

  cook.now = 18 * 60 + 10
  cook.tick(["Baked salmon"])
  cook.press(form_keys(start: each("610", "n"), pans: "3"))
  expect cook.sees("6:00 pm comes before your start at 6:10 pm. Is dinner the next day?")

  cook.press(each("n", escape))
  expect cook.sees("You're making Baked salmon and Peas.")
  expect cook.sees("When is dinner? < 6:00 pm >") and cook.sees("23 hours 50 minutes before")
  expect cook.sees("How many pans do you have? 3") and last_list(cook) == earlier

  cook.finish_form()
  cook.press("y")
  expect cook.sees("Dinner at 6:00 pm: Baked salmon and Peas 5:27 pm DO Set the oven")
}

test "he's asked about a dinner just after midnight" {
  var cook = planning(["Peas"], mealtime: "1220a", start: "1130")
  expect cook.sees("12:20 am comes before your start at 11:30 pm. Is dinner the next day?")
  cook.press("y")
  expect cook.sees("Dinner at 12:20 am: Peas 12:12 am DO")
}

test "he isn't asked about a later mealtime that the form offered" {
  var cook = planning(["Peas"], mealtime: "1158", start: "1155")
  expect cook.sees("It could be ready at 12:03 am.")
  cook.press("y")
  expect cook.sees("Dinner at 12:03 am: Peas 11:55 pm DO")
}

test "he's asked about the day just when the mealtime is earlier than his start, typed or now" (
  mealtime: TimeOfDay,
  other: TimeOfDay,
  now: TimeOfDay,
) {
  set_time_limit(120s)
  for start in [other, mealtime, words.time_after(mealtime, 1), words.time_after(mealtime, -1)] {
    for is_typed in [true, false] {
      var cook = in_kitchen()
      cook.app.notebook.mealtime = mealtime
      (cook.app.start, cook.now) = if is_typed { (some(start), now) } else { (none, start) }
      cook.finish_form()
      expect cook.sees("Is dinner the next day?") == (mealtime < start)
      if mealtime >= start { continue }

      expect cook.sees("{words.clock(mealtime)} comes before your start at {words.clock(start)}.")
      expect cook.app.notebook.last_plan is none
    }
  }
}

test "time that passes while he thinks about the day is counted" {
  var cook = Cook()
  cook.now = 23 * 60 + 55
  cook.tick(["Peas"])
  cook.plan(mealtime: "1220a")

  cook.now = each(5, 25)
  cook.press("\r")
  expect cook.sees("12:20 am comes before your start at 11:55 pm.")
  cook.press("y")
  expect cook.sees(if cook.now == 5 { "12:12 am DO Peas" } else { "The mealtime has gone by" })
}

test "a small window shows the whole question about the day" {
  var cook = planning(["Peas"], mealtime: "1220a", start: "1130")
  cook.session.resize((40, 12))
  cook.look()
  expect cook.sees("12:20 am comes before your start at 11:30 pm. Is dinner the next day?")
}
