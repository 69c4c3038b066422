// A page of questions, one to a row. The arrow keys change the selected answer, and so does typing.
import extra/term_ui as ui
import extra/tui { Style }
import ./dinner { TimeOfDay }
import ./dishes { minutes_in_day }
import ./words

const label_width = 27
const time_step = 5

// "1230p" is the longest time that's typed.
const longest_time = 5
const time_keys = "0123456789apAP"

// What a number counts.
pub table Unit | wanted: Str {
  minutes      | "whole minutes"
  degrees      | "degrees Fahrenheit"
  count        | "a whole number"
}

// The numbers that a row takes. An arrow moves its answer by `step`, and `why_not_less` is the
// reason that he's given if he types one that's too low.
pub data Range { low: Int, high: Int, unit: Unit, step: Int = 1, why_not_less: Str = "" }

pub fn minutes_from(low: Int) -> Range { Range { low, high: minutes_in_day, unit: :minutes } }

// A row's number or time of day. On some rows the form supplies one until he gives his own, as it
// does with the present time for his start.
pub data Answer { value: Int, is_given: Bool = true }

pub fn Answer.given_or(given: Int?, supplied: Int) -> Answer {
  Answer { value: given else supplied, is_given: given is not none }
}

pub fn Answer.if_given(self) -> Int? {
  if @is_given { @value } else { none }
}

// What a key has done on a row for a number. An arrow is stopped at either end of the range.
pub type Change = unchanged | to(Answer) | stopped_low | stopped_high

type Reading = accepted(Int) | refused(Text)

// What he has typed on a row and not rubbed out. It's the answer whenever it makes sense.
pub type Typing {
  text: Text,
  // While it doesn't, this says what's wanted, and he can't leave the row.
  problem: Text? = none,
  // The answer before he began. It stands if the typing is refused or all rubbed out.
  earlier: Answer,
}

pub data Cursor { row: Size = 0, typing: Typing? = none }

fn Cursor.is_refused(self) -> Bool { @typing is some(typing) and typing.problem is not none }

// Forgets what he has typed, so that the answer stays as it is and the next key begins another.
pub fn Cursor.end_typing(edit self) { @typing = none }

pub fn Cursor.select(edit self, row: Size) {
  if row != @row and not @is_refused() { self = Cursor { row } }
}

// Has Enter go on to the next of `count` rows. Returns true if it's pressed on the last.
pub fn Cursor.is_finished(edit self, count: Size) -> Bool {
  if not is_enter_pressed() or @is_refused() { return false }
  if @row == count - 1 { return true }
  @select(@row + 1)
  false
}

// A text input would take Enter for itself, so this gets to it first.
fn is_enter_pressed() -> Bool {
  var is_pressed = false
  ui.intercept_keys(event => {
    is_pressed = event is :key(:enter, :plain)
    is_pressed
  })

  is_pressed
}

// Draws the rows, and below them the hint for the selected one. Returns the row to select.
pub fn list(cursor: Cursor, count: Size, hint: Str, draw_row: fn(Size)) -> Size {
  selected = ui.list("fields", count, cursor.row, takes_focus: false, item: draw_row)
  if cursor.typing is some(typing) and typing.problem is some(problem) {
    ui.text(problem, style: Style { color: :yellow })
  } else {
    ui.text(hint)
  }

  selected
}

pub fn row(cursor: Cursor, index: Size, label: Str, answer: Str) {
  ui.row(() => {
    ui.label(label, width: :fixed(label_width))
    ui.label(marked(cursor, index, answer), width: :fill)
  })
}

pub fn text_row(cursor: Cursor, index: Size, label: Str, edit answer: Text) {
  if index != cursor.row { return row(cursor, index, label, answer) }
  ui.row(gap: 2, () => {
    ui.label(label, width: :fixed(label_width))
    _ = ui.text_input(label, edit answer)
  })
}

// Returns the answer on this row as it's shown, with arrows if it's selected.
pub fn marked(cursor: Cursor, index: Size, answer: Str) -> Text {
  if index != cursor.row { return "  {answer}" }
  if cursor.is_refused() and cursor.typing is some(typing) { return "< {typing.text}_ >" }
  "< {answer} >"
}

// Returns -1 for the left arrow, 1 for the right, and none for any other key.
fn arrow() -> Int? {
  if ui.is_pressed(:left) { -1 } else if ui.is_pressed(:right) { 1 } else { none }
}

// Returns the choice that the keys have moved to.
pub fn choose<T: Equal + Copy>(choices: [T], chosen: T) -> T {
  at = choices.find(chosen) else panic("the answer is one of the choices")
  direction = arrow() else return chosen
  choices[(at + direction).floor_mod(choices.size)]
}

// Takes any character, but for a Q that the page has taken.
fn typed_char() -> Char? {
  var typed: Char? = none
  ui.on_event(event => {
    if event is :key(:char(char), :plain) { typed = char }
    typed is not none
  })

  typed
}

// If he has just typed `key`, or pressed Backspace, returns the answer that this leaves.
fn Cursor.take_typing(edit self, key: Char?, answer: Answer, read: fn(Str) -> Reading) -> Answer? {
  if key is none and not ui.is_pressed(:backspace) { return none }

  var typing = @typing.take() else Typing { text: "", earlier: answer }
  if key is some(char) { typing.text.push_char(char) } else { _ = typing.text.pop() }
  if typing.text.is_empty() { return typing.earlier }

  match read(typing.text) {
    :accepted(value) => {
      @typing = Typing { ..typing, problem: none }
      Answer { value }
    }
    :refused(problem) => {
      @typing = Typing { ..typing, problem }
      typing.earlier
    }
  }
}

// Takes the keys for a number. The arrows start from the one that's `shown`, and if that's already
// below the range it can only go up.
pub fn Cursor.change_number(edit self, answer: Answer, shown: Int, range: Range) -> Change {
  if @take_typing(typed_char(), answer, text => range.read(text)) is some(typed) {
    return :to(typed)
  }

  direction = arrow() else return :unchanged
  @end_typing()
  value = (shown + direction * range.step).clamp(min(range.low, shown), range.high)
  if value != shown { return :to(Answer { value }) }
  if direction < 0 { :stopped_low } else { :stopped_high }
}

// Returns the number as the keys have left it, for a row that shows just what it keeps.
pub fn Cursor.number(edit self, value: Int, range: Range) -> Int {
  if @change_number(Answer { value }, value, range) is :to(answer) { answer.value } else { value }
}

fn Range.read(self, typed: Str) -> Reading {
  parsed = typed.parse_digits(10)
  if parsed is some(number) and @low <= number <= @high { return :accepted(number) }

  // This repeats his typing, since the row may have no room for all of it.
  reason: Text = if not typed.bytes.all(byte => byte.is_digit()) {
    "I need {@unit.wanted}, in digits only, and not \"{typed}\"."
  } else if parsed is some(number) and number < @low {
    @why_not_less
  } else {
    "{typed} is too high."
  }

  // A minus sign is refused too.
  wanted = "Type a number from {max(@low, 0)} to {@high}. Backspace rubs out."
  :refused("{reason} {wanted}".trim_start())
}

// Returns the time of day as the keys have left it. Other characters are passed over, so that
// "6:30 p.m." is read as "630p".
pub fn Cursor.time(edit self, answer: Answer) -> Answer {
  has_room = @typing is not some(typing) or typing.text.size < longest_time
  keys = time_keys.char_list()
  key = keys.first_where(char => has_room and ui.is_pressed(:char(char)))
  if @take_typing(key.map(char => char.lower_ascii()), answer, read_time) is some(typed) {
    return typed
  }

  direction = arrow() else return answer
  @end_typing()
  if direction < 0 {
    Answer { value: words.time_after(answer.value, -1) / time_step * time_step }
  } else {
    Answer { value: words.time_after(answer.value / time_step * time_step, time_step) }
  }
}

fn read_time(typed: Str) -> Reading {
  time =
    parse_time(typed) else return :refused("Type a time such as 630 or 1130a. Backspace rubs out.")
  :accepted(time)
}

// Reads "6", "630", "1130a" or "1830". This is about dinner, so a time is pm unless it ends in "a"
// or begins with 0.
fn parse_time(typed: Str) -> TimeOfDay? {
  digits = typed.strip_suffix("a") else typed.strip_suffix("p") else typed
  number = try digits.parse_digits(10)
  (hour, minute) = if digits.size <= 2 { (number, 0) } else { (number / 100, number % 100) }
  if digits.size > 4 or minute >= 60 { return none }

  has_suffix = digits.size < typed.size
  if not has_suffix and (hour > 12 or digits.starts_with("0")) {
    return TimeOfDay.of(hour * 60 + minute)
  }

  if not (1 <= hour <= 12) { return none }
  TimeOfDay.of((hour % 12 + if typed.ends_with("a") { 0 } else { 12 }) * 60 + minute)
}

test "times are read as they'd be said" {
  for (typed, meant) in [
    ("6", "6:00 pm"),
    ("630", "6:30 pm"),
    ("630p", "6:30 pm"),
    ("1130a", "11:30 am"),
    ("12", "12:00 pm"),
    ("12a", "12:00 am"),
    ("1830", "6:30 pm"),
    ("0630", "6:30 am"),
    ("0", "12:00 am"),
  ] {
    expect parse_time(typed).map(words.clock) == "{meant}"
  }

  expect parse_time(each("", "a", "63", "660", "2400", "13a", "0p", "6a3", "6ap", "00630")) is none
}
