import ./cook { Cook, down, escape, left, right, up }
import ./dinner { Kitchen }

fn in_kitchen() -> Cook {
  var cook = Cook()
  cook.press(" \r")
  cook
}

test "the answers can be typed" {
  var cook = in_kitchen()
  cook.press("715\r5\r2\r3\r{right}")
  expect cook.sees("When is dinner? 7:15 pm When can you start? 5:00 pm, 2 hours 15 minutes before")
  expect cook.app.notebook.kitchen == Kitchen { burners: 2, pans: 3, pace: :unhurried }
}

test "the arrows move a time to the next five minutes, and stop a count at 0" {
  var cook = in_kitchen()
  cook.press("612{left}")
  expect cook.sees("< 6:10 pm >")
  cook.press("1158{right}")
  expect cook.sees("< 12:00 am >")
  cook.press("{left}{down}{down}{left.repeat(6)}")
  expect cook.sees("11:55 pm") and cook.app.notebook.kitchen.burners == 0
}

test "a half-typed answer has to be finished or rubbed out" {
  var cook = in_kitchen()
  cook.press("63\r{down}")
  expect cook.sees("< 63_ >") and cook.sees("Type a time such as 630")
  cook.press("0\r\r100{up}")
  expect cook.sees("6:30 pm") and cook.sees("< 100_ >") and cook.sees("from 0 to 99")
  cook.press("\x7f\x7f\r")
  expect cook.app.notebook.kitchen.burners == 1 and cook.app.cursor.row == 3
}

test "he starts now unless he says otherwise, and a mealtime that has passed is tomorrow's" {
  var cook = in_kitchen()
  expect cook.sees("Now, 3 hours before dinner")
  cook.press("2\r1n")
  expect cook.sees("Now, 23 hours before dinner")
}

test "Esc goes back to the dishes, which are still ticked" {
  var cook = in_kitchen()
  cook.press(escape)
  expect cook.sees("[x] Roast chicken")
}
