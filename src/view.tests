// The whole form, with keys pressed at random.
import random
import ./cook { Cook, down, escape, left, right, up }

// The likelier keys are there more than once, so that the later pages are reached.
const keys: List<Text> = [
  "\r",
  "\r",
  "\r",
  "\r\r\r\r\r",
  " ",
  " ",
  down,
  down,
  up,
  left,
  right,
  escape,
  "\x7f",
  "\t",
  "\x1b[F",
  "y",
  "y",
  "n",
  "e",
  "x",
  "d",
  "u",
  "i",
  "l",
  "r",
  "a",
  "0",
  "1",
  "3",
  "99",
  "é",
]

test "no keys upset the form, on a screen of any size" (seed: u64, columns: u8, rows: u8) {
  set_time_limit(120s)
  var cook = Cook(), rng = random.new(seed)
  cook.session.resize((Int(columns), Int(rows)))
  for _ in 0..60 {
    cook.press(keys[rng.below(keys.size)])
    dishes = cook.app.notebook.dishes
    expect dishes.all(dish => not dish.name.is_blank() and not dish.jobs.is_empty())
    expect cook.app.menu().size == cook.app.ticked.size
  }
}

// The keys that lead to each row on which a number or a time is typed.
const typed_rows: List<Text> = [
  " \r",
  " \r\r",
  " \r\r\r",
  " \r\r\r\r",
  " \r\r\r\r\r\rr",
  "e\r",
  "e\r\r",
  "e\r\r\r\r\r",
  "e\r\r\r\r\r\r\r\r",
  "e\r\r\r\r\r\r\r\r\r",
  "e\r\r\r\r\r\r\r\r\r\r\r",
  "e\r\r\r\r\r\r\r\r\r\r\r\r",
]

type Digit = Int where 0 <= it <= 9
type Stroke = digit(Digit) | rub_out

test "an answer is all that he has left typed if that's accepted, and otherwise stays as it was" (
  strokes: [Stroke; 5],
) {
  set_time_limit(120s)
  for way_there in typed_rows {
    var cook = Cook(), careful = Cook(), left_typed = ""
    cook.press(way_there)
    for stroke in strokes {
      match stroke {
        :digit(digit) => {
          cook.press("{digit}")
          left_typed.add("{digit}")
        }
        :rub_out => {
          cook.press("\x7f")
          _ = left_typed.pop()
        }
      }
    }

    careful.press(way_there + if cook.sees("Backspace rubs out") { "" } else { left_typed[..] })
    cook.press(escape)
    careful.press(escape)
    expect cook.app == careful.app
  }
}
