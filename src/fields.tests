// Typing on every row that asks for a number or a time of day.
import ./app { App }
import ./cook { Cook, Stroke, backspace, escape, planning }

const chicken = "Roast chicken thighs"

// The pages that have such rows. The dish is the chicken, and the job is seasoning it.
table Page  | lists_q: Bool {
  kitchen   | true
  late      | true
  recording | true
  dish      | false
  job       | false
}

fn cook_on(page: Page, label: Str) -> Cook {
  var cook = if page is :late | :recording { planning([chicken]) } else { Cook() }
  match page {
    :kitchen => {
      cook.tick([chicken])
      cook.press("\r")
    }
    :late => cook.press("l")
    :recording => cook.press("r")
    :dish => cook.edit_dish(chicken)
    :job => cook.edit_job(chicken, "Oil and season")
  }

  cook.move_to(label)
  cook
}

table NumberRow   | page: Page | label: Str                | low: Int | high: Int | wanted: Str {
  burners         | :kitchen   | "How many burners"        | 0        | 99        | "a whole number"
  pans            | :kitchen   | "How many pans"           | 0        | 99        | "a whole number"
  late            | :late      | "finishing at"            | 1        | 60        | "whole minutes"
  took            | :recording | "planned 6"               | 1        | 1446      | "whole minutes"
  degrees         | :dish      | "Oven temperature"        | 100      | 600       | "degrees Fahrenheit"
  keeps_warm      | :dish      | "kept warm for"           | 0        | 1440      | "whole minutes"
  minutes         | :job       | "How long does it take?"  | 1        | 1440      | "whole minutes"
  may_wait        | :job       | "may be left for"         | 0        | 1440      | "whole minutes"
  extra           | :job       | "Extra time that you"     | 0        | 1440      | "whole minutes"
  quicker_minutes | :job       | "The quicker way takes"   | 1        | 1440      | "whole minutes"
  quicker_extra   | :job       | "Extra time for that way" | 0        | 1440      | "whole minutes"
}

fn NumberRow.answer(self, app: App) -> Int {
  match (self, app.page) {
    (:burners, :kitchen) => app.notebook.kitchen.burners
    (:pans, :kitchen) => app.notebook.kitchen.pans
    (:late, :late(asked)) => asked.minutes
    (:took, :recording(_)) => 6 + app.notebook.dishes[0].jobs[0].usual.extra
    (:degrees, :dish(draft)) => draft.dish.degrees
    (:keeps_warm, :dish(draft)) => draft.dish.keeps_warm
    (:minutes, :job(_, edited)) => edited.usual.minutes
    (:may_wait, :job(_, edited)) => edited.may_wait
    (:extra, :job(_, edited)) => edited.usual.extra()
    (:quicker_minutes, :job(_, edited)) => edited.quicker.minutes
    (:quicker_extra, :job(_, edited)) => edited.quicker.extra()
    else => panic("he isn't on the page for {@name}")
  }
}

// Presses each key, and checks the answer against all that he has left typed.
fn check_typing(row: NumberRow, keys: Str) {
  var cook = cook_on(row.page, row.label), typed = ""
  before = row.answer(cook.app)
  for key in keys.chars {
    cook.press("{key}")
    is_quitting = row.page.lists_q and key is 'q' | 'Q'
    expect cook.session.has_quit() == is_quitting
    if key == '\x7f' { _ = typed.pop() } else if not is_quitting { typed.push_char(key) }

    is_digits = typed.bytes.all(byte => byte is '0'..='9')
    if is_digits and typed.to_int() is some(number) and row.low <= number <= row.high {
      expect row.answer(cook.app) == number and not cook.sees("rubs out")
    } else {
      expect row.answer(cook.app) == before and cook.sees("rubs out") == not typed.is_empty()
      expect typed.words().all(word => cook.screen.contains(word))
      expect is_digits or cook.sees(row.wanted)
    }

    if is_quitting { return }
  }

  check_leaving(cook, cook_on(row.page, row.label), typed)
}

// Once he leaves the page, the whole form is as if he had been careful: he had pressed only the
// keys that are left typed if they're accepted, and otherwise none.
fn check_leaving(take cook: Cook, take careful: Cook, left_typed: Str) {
  if not cook.sees("Backspace rubs out") { careful.press(left_typed) }
  cook.press(escape)
  careful.press(escape)
  expect cook.app == careful.app
}

type Typed = Char where it is ' '..='~' | '°' | '½' | '–' | '٣' | '５'
type OddStroke = zero | other(Typed)
type AnyStroke = usual(Stroke) | odd(OddStroke)

fn AnyStroke.key(self) -> Text {
  match self {
    :usual(stroke) => stroke.key()
    :odd(:zero) => "0"
    :odd(:other(char)) => "{char}"
  }
}

// Most runs of any keys are refused, so this tries a run of just digits and Backspace too.
test "a number is taken as he typed it, or refused with what he typed and what's wanted" (
  any_keys: [AnyStroke; 8],
  usual_keys: [Stroke; 5],
) {
  set_time_limit(120s)
  for row in NumberRow.all {
    check_typing(row, any_keys.map(stroke => stroke.key()).join(""))
    check_typing(row, usual_keys.map(stroke => stroke.key()).join(""))
  }
}

test "a time of day is all that he has left typed if that's accepted, and otherwise stays" (
  strokes: [Stroke; 5],
) {
  for label in ["When is dinner?", "When can you start?"] {
    var cook = cook_on(:kitchen, label), typed = ""
    for stroke in strokes {
      cook.press(stroke.key())
      if stroke is :rub_out { _ = typed.pop() } else { typed.add(stroke.key()) }
    }

    check_leaving(cook, cook_on(:kitchen, label), typed)
  }
}

test "no key is dropped, however much he types" {
  typed = each("0000012", "+12", "1_0", "1e1", "9".repeat(25), "12 minutes or thereabouts", "1.q")
  check_typing(each(NumberRow.all), typed + backspace.repeat(typed.size))
}
