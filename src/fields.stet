// A page of questions, one to a row. The arrow keys change the selected answer, and so does typing.
import extra/term_ui as ui
import extra/tui { Style }
import ./dinner { TimeOfDay }
import ./words

const label_width = 27
const time_step = 5

// "1230p" is the longest time that's typed.
const longest_time = 5
const time_keys = "0123456789apAP"

// What a number counts.
pub table Unit | wanted: Str {
  minutes      | "whole minutes"
  degrees      | "degrees Fahrenheit"
  count        | "a whole number"
}

pub data Cursor {
  row: Size = 0,
  // What has been typed on this row. It's the answer whenever it makes sense.
  typed: Text = "",
  // While it doesn't, this says what's wanted, and he can't leave the row.
  problem: Text? = none,
  // The answer before he began typing. It stands if the typing is refused or all rubbed out.
  earlier: Int? = none,
}

pub fn Cursor.select(edit self, row: Size) {
  if row != @row and @problem is none { self = Cursor { row } }
}

// Has Enter go on to the next of `count` rows. Returns true if it's pressed on the last.
pub fn Cursor.is_finished(edit self, count: Size) -> Bool {
  if not is_enter_pressed() or @problem is not none { return false }
  if @row == count - 1 { return true }
  @select(@row + 1)
  false
}

// A text input would take Enter for itself, so this gets to it first.
fn is_enter_pressed() -> Bool {
  var is_pressed = false
  ui.intercept_keys(event => {
    is_pressed = event is :key(:enter, :plain)
    is_pressed
  })

  is_pressed
}

// Draws the rows, and below them the hint for the selected one. Returns the row to select.
pub fn list(cursor: Cursor, count: Size, hint: Str, draw_row: fn(Size)) -> Size {
  selected = ui.list("fields", count, cursor.row, takes_focus: false, item: draw_row)
  if cursor.problem is some(problem) {
    ui.text(problem, style: Style { color: :yellow })
  } else {
    ui.text(hint)
  }

  selected
}

pub fn row(cursor: Cursor, index: Size, label: Str, answer: Str) {
  ui.row(() => {
    ui.label(label, width: :fixed(label_width))
    ui.label(marked(cursor, index, answer), width: :fill)
  })
}

pub fn text_row(cursor: Cursor, index: Size, label: Str, edit answer: Text) {
  if index != cursor.row { return row(cursor, index, label, answer) }
  ui.row(gap: 2, () => {
    ui.label(label, width: :fixed(label_width))
    _ = ui.text_input(label, edit answer)
  })
}

// Returns the answer on this row as it's shown, with arrows if it's selected.
pub fn marked(cursor: Cursor, index: Size, answer: Str) -> Text {
  if index != cursor.row { return "  {answer}" }
  if cursor.problem is none { "< {answer} >" } else { "< {cursor.typed}_ >" }
}

// Returns -1 for the left arrow, 1 for the right and otherwise 0.
pub fn Cursor.arrow(edit self) -> Int {
  direction = if ui.is_pressed(:left) { -1 } else if ui.is_pressed(:right) { 1 } else { 0 }
  if direction != 0 { self = Cursor { row: @row } }
  direction
}

// Takes any character, so a page has to look for its own letters first.
fn typed_char() -> Char? {
  var typed: Char? = none
  ui.on_event(event => {
    if event is :key(:char(char), :plain) { typed = char }
    typed is not none
  })

  typed
}

// Returns true if he has just typed `key`, or pressed Backspace.
fn Cursor.takes_typing(edit self, key: Char?, answer: Int?) -> Bool {
  if key is none and not ui.is_pressed(:backspace) { return false }

  if @typed.is_empty() { @earlier = answer }
  if key is some(char) { @typed.push_char(char) } else { _ = @typed.pop() }
  true
}

// Returns the choice that the keys have moved to.
pub fn Cursor.choose<T: Equal + Copy>(edit self, choices: [T], chosen: T) -> T {
  at = choices.find(chosen) else panic("the answer is one of the choices")
  choices[(at + @arrow()).floor_mod(choices.size)]
}

// Returns the number as the keys have changed it. One that's already below `low` can only go up.
pub fn Cursor.number(edit self, value: Int, low: Int, high: Int, unit: Unit, step: Int = 1) -> Int {
  @typed_number(value, low, high, unit) else @stepped(value, low, high, step)
}

// The same, for an answer that's none until he gives one. The arrows start from what's `shown`.
pub fn Cursor.optional_number(
  edit self,
  answer: Int?,
  shown: Int,
  low: Int,
  high: Int,
  unit: Unit,
) -> Int? {
  if @takes_typing(typed_char(), answer) { return @accepted_number(low, high, unit) else @earlier }
  moved = @stepped(shown, low, high, 1)
  if moved == shown { answer } else { moved }
}

fn Cursor.stepped(edit self, value: Int, low: Int, high: Int, step: Int) -> Int {
  (value + @arrow() * step).clamp(min(low, value), high)
}

// Returns the number as typing has changed it, or none if he hasn't just typed. `why_not_less` is
// the reason that he's given if it's too low.
pub fn Cursor.typed_number(
  edit self,
  value: Int,
  low: Int,
  high: Int,
  unit: Unit,
  why_not_less: Str = "",
) -> Int? {
  if not @takes_typing(typed_char(), value) { return none }
  @accepted_number(low, high, unit, why_not_less)
    else @earlier
    else panic("a number was there before he typed")
}

// Returns what's typed if that will do. If it won't, the cursor gets the problem.
fn Cursor.accepted_number(
  edit self,
  low: Int,
  high: Int,
  unit: Unit,
  why_not_less: Str = "",
) -> Int? {
  @problem = none
  if @typed.is_empty() { return none }

  number = @typed.parse_digits(10)
  if number is some(typed) and low <= typed <= high { return typed }

  // This repeats his typing, since the row may have no room for all of it.
  reason: Text = if not @typed.bytes.all(byte => byte.is_digit()) {
    "I need {unit.wanted}, in digits only, and not \"{@typed}\"."
  } else if number is some(typed) and typed < low {
    why_not_less
  } else {
    "{@typed} is too high."
  }

  // A minus sign is refused too.
  wanted = "Type a number from {max(low, 0)} to {high}. Backspace rubs out."
  @problem = "{reason} {wanted}".trim_start()
  none
}

// Returns the time as the keys have changed it. Here none stands for now. Other characters are
// passed over, so that "6:30 p.m." is read as "630p".
pub fn Cursor.time(edit self, answer: TimeOfDay?, now: TimeOfDay) -> TimeOfDay? {
  keys = time_keys.char_list()
  key = keys.first_where(char => @typed.size < longest_time and ui.is_pressed(:char(char)))
  if @takes_typing(key.map(char => char.lower_ascii()), answer) {
    typed = parse_time(@typed)
    is_fine = typed is not none or @typed.is_empty()
    @problem = if is_fine { none } else { "Type a time such as 630 or 1130a. Backspace rubs out." }
    return typed else @earlier
  }

  time = answer else now
  match @arrow() {
    -1 => words.time_after(time, -1) / time_step * time_step
    1 => words.time_after(time / time_step * time_step, time_step)
    else => answer
  }
}

// Reads "6", "630", "1130a" or "1830". This is about dinner, so a time is pm unless it ends in "a"
// or begins with 0.
fn parse_time(typed: Str) -> TimeOfDay? {
  digits = typed.strip_suffix("a") else typed.strip_suffix("p") else typed
  number = try digits.parse_digits(10)
  (hour, minute) = if digits.size <= 2 { (number, 0) } else { (number / 100, number % 100) }
  if digits.size > 4 or minute >= 60 { return none }

  has_suffix = digits.size < typed.size
  if not has_suffix and (hour > 12 or digits.starts_with("0")) {
    return TimeOfDay.of(hour * 60 + minute)
  }

  if not (1 <= hour <= 12) { return none }
  TimeOfDay.of((hour % 12 + if typed.ends_with("a") { 0 } else { 12 }) * 60 + minute)
}

test "times are read as they'd be said" {
  for (typed, meant) in [
    ("6", "6:00 pm"),
    ("630", "6:30 pm"),
    ("630p", "6:30 pm"),
    ("1130a", "11:30 am"),
    ("12", "12:00 pm"),
    ("12a", "12:00 am"),
    ("1830", "6:30 pm"),
    ("0630", "6:30 am"),
    ("0", "12:00 am"),
  ] {
    expect parse_time(typed).map(words.clock) == "{meant}"
  }

  expect parse_time(each("", "a", "63", "660", "2400", "13a", "0p", "6a3", "6ap", "00630")) is none
}
