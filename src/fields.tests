// Typing on every row that asks for a number.
import ./app { App }
import ./cook { Cook }

// `keys` lead there from the first page. The dish is the chicken, and the job is seasoning it.
table NumberRow   | keys: Str                   | low: Int | high: Int | wanted: Str          | lists_q: Bool {
  burners         | " \r\r\r"                   | 0        | 99        | "a whole number"     | true
  pans            | " \r\r\r\r"                 | 0        | 99        | "a whole number"     | true
  late            | " \r\r\r\r\r\rl"            | 1        | 60        | "whole minutes"      | true
  took            | " \r\r\r\r\r\rr"            | 1        | 1446      | "whole minutes"      | true
  degrees         | "e\r"                       | 100      | 600       | "degrees Fahrenheit" | false
  keeps_warm      | "e\r\r"                     | 0        | 1440      | "whole minutes"      | false
  minutes         | "e\r\r\r\r\r"               | 1        | 1440      | "whole minutes"      | false
  may_wait        | "e\r\r\r\r\r\r\r\r"         | 0        | 1440      | "whole minutes"      | false
  extra           | "e\r\r\r\r\r\r\r\r\r"       | 0        | 1440      | "whole minutes"      | false
  quicker_minutes | "e\r\r\r\r\r\r\r\r\r\r\r"   | 1        | 1440      | "whole minutes"      | false
  quicker_extra   | "e\r\r\r\r\r\r\r\r\r\r\r\r" | 0        | 1440      | "whole minutes"      | false
}

fn NumberRow.answer(self, app: App) -> Int {
  match (self, app.page) {
    (:burners, :kitchen) => app.notebook.kitchen.burners
    (:pans, :kitchen) => app.notebook.kitchen.pans
    (:late, :late(asked)) => asked.minutes
    (:took, :recording(_)) => 6 + app.notebook.dishes[0].jobs[0].usual.extra
    (:degrees, :dish(draft)) => draft.dish.degrees
    (:keeps_warm, :dish(draft)) => draft.dish.keeps_warm
    (:minutes, :job(_, edited)) => edited.usual.minutes
    (:may_wait, :job(_, edited)) => edited.may_wait
    (:extra, :job(_, edited)) => edited.usual.extra()
    (:quicker_minutes, :job(_, edited)) => edited.quicker.minutes
    (:quicker_extra, :job(_, edited)) => edited.quicker.extra()
    else => panic("he isn't on the page for {@name}")
  }
}

// Presses each key, and checks the answer against all that he has left typed.
fn check_typing(row: NumberRow, keys: Str) {
  var cook = Cook(), typed = ""
  cook.press(row.keys)
  before = row.answer(cook.app)
  for key in keys.chars {
    cook.press("{key}")
    is_quitting = row.lists_q and key is 'q' | 'Q'
    expect cook.session.has_quit() == is_quitting
    if key == '\x7f' { _ = typed.pop() } else if not is_quitting { typed.push_char(key) }

    is_digits = typed.bytes.all(byte => byte is '0'..='9')
    if is_digits and typed.to_int() is some(number) and row.low <= number <= row.high {
      expect row.answer(cook.app) == number and not cook.sees("rubs out")
    } else {
      expect row.answer(cook.app) == before and cook.sees("rubs out") == not typed.is_empty()
      expect typed.words().all(word => cook.screen.contains(word))
      expect is_digits or cook.sees(row.wanted)
    }

    if is_quitting { return }
  }
}

type Digit = Int where 0 <= it <= 9
type Typed = Char where it is ' '..='~' | '°' | '½' | '–' | '٣' | '５'
type Stroke = zero | digit(Digit) | other(Typed) | rub_out

test "a number is taken as he typed it, or refused with what he typed and what's wanted" (
  strokes: [Stroke; 8],
) {
  set_time_limit(120s)
  keys: List<Text> = strokes.map(stroke => match stroke {
    :zero => "0"
    :digit(digit) => "{digit}"
    :other(char) => "{char}"
    :rub_out => "\x7f"
  })

  for row in NumberRow.all { check_typing(row, keys.join("")) }
}

test "no key is dropped, however much he types" {
  typed = each("0000012", "+12", "1_0", "1e1", "9".repeat(25), "12 minutes or thereabouts", "1.q")
  check_typing(each(NumberRow.all), typed + "\x7f".repeat(typed.size))
}
