// The whole form, with keys pressed at random.
import random
import ./cook { Cook, backspace, down, escape, left, right, up }

// The likelier keys are there more than once, so that the later pages are reached.
const keys: List<Text> = [
  "\r",
  "\r",
  "\r",
  "\r\r\r\r\r",
  " ",
  " ",
  down,
  down,
  up,
  left,
  right,
  escape,
  backspace,
  "\t",
  "\x1b[F",
  "y",
  "y",
  "n",
  "e",
  "x",
  "d",
  "u",
  "i",
  "l",
  "r",
  "a",
  "0",
  "1",
  "3",
  "99",
  "é",
]

test "no keys upset the form, on a screen of any size" (seed: u64, columns: u8, rows: u8) {
  set_time_limit(120s)
  var cook = Cook(), rng = random.new(seed)
  cook.session.resize((Int(columns), Int(rows)))
  for _ in 0..60 {
    cook.press(keys[rng.below(keys.size)])
    dishes = cook.app.notebook.dishes
    expect dishes.all(dish => not dish.name.is_blank() and not dish.jobs.is_empty())
    expect cook.app.menu().size == cook.app.ticked.size
  }
}
