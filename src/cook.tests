// A cook at a keyboard, for the tests of the pages. A Session runs the view with no terminal.
import extra/term_ui as ui
import ./app { App }
import ./dinner { Pace, TimeOfDay }
import ./dishes { Dish }
import ./notebook { Notebook }
import ./storage
import ./view
import ./words

pub const up = "\x1b[A"
pub const down = "\x1b[B"
pub const right = "\x1b[C"
pub const left = "\x1b[D"
pub const escape = "\x1b"
pub const backspace = "\x7f"
pub const erase_line = "\x15"

// Returns what a terminal sends when it marks this text as pasted.
pub fn pasted(text: Str) -> Text { "\x1b[200~{text}\x1b[201~" }

pub data Cook {
  app: App,
  session: ui.Session,
  now: TimeOfDay = 15 * 60,
  screen: Text = "",
  // The part of the screen that shows the selected row.
  highlight: Text = "",
  // Each time at which the bell has rung.
  bells: List<Text> = [],
}

pub fn Cook.new(take notebook: Notebook = Notebook()) -> Cook {
  var cook = Cook { app: App { notebook }, session: ui.Session.new((80, 24)) }
  cook.look()
  cook
}

pub fn Cook.look(edit self) {
  frame =
    @session.render((edit provider) => with ui.View = edit provider { view.show(edit @app, @now) })
  (@screen, @highlight) = (frame.text(), ui.highlighted_text(frame))
  if @app.bell.take_ring() { @bells.push(words.clock(@now)) }
}

pub fn Cook.press(edit self, keys: Str) {
  @session.send_keys(keys, uses_alt: false)
  @look()
}

// Opens the form again, with what was saved.
pub fn Cook.come_back(edit self) {
  @app = App { notebook: storage.decode(storage.encode(@app.notebook)) }
  @session = ui.Session.new((160, 50))
  @look()
}

// Lets the clock run until this time in the afternoon, with no key pressed.
pub fn Cook.wait_until(edit self, hour: Int, minute: Int) {
  while @now < (12 + hour) * 60 + minute {
    @now += 1
    @look()
  }
}

// On the first page, moves to the dish with this name.
pub fn Cook.select(edit self, name: Str) {
  row = @app.notebook.dishes.find_where(dish => dish.name == name) else panic("no {name}")
  @press(up.repeat(@app.selected_dish) + down.repeat(row))
}

pub fn Cook.tick(edit self, names: [Str]) {
  for name in names {
    @select(name)
    @press(" ")
  }
}

// Moves the highlight to the first row that has this text.
pub fn Cook.move_to(edit self, text: Str) {
  @press(up.repeat(@app.cursor.row))
  while not @highlight.contains(text) {
    row = @app.cursor.row
    @press(down)
    if @app.cursor.row == row { panic("he can't get to a row with {text}") }
  }
}

pub fn Cook.press_on(edit self, row: Str, keys: Str) {
  @move_to(row)
  @press(keys)
}

// Expects to be on this row already, and presses Enter after the keys.
pub fn Cook.answer(edit self, row: Str, keys: Str = "") {
  expect @highlight.contains(row)
  @press("{keys}\r")
}

// Presses Esc, unless he's on the first page already, and expects that to take him there.
pub fn Cook.go_to_menu(edit self) {
  if @app.page is not :menu { @press(escape) }
  expect @app.page is :menu
}

// Goes back to the first page, and opens the dish with this name in the editor.
pub fn Cook.edit_dish(edit self, name: Str) {
  @go_to_menu()
  @select(name)
  @press("e")
}

// The same, and then opens its first job that has this text in its title.
pub fn Cook.edit_job(edit self, dish: Str, title: Str) {
  @edit_dish(dish)
  @press_on(title, "\r")
}

// Leaves the job that he's editing, if there is one, and then the dish, and says to keep it.
pub fn Cook.keep_changes(edit self) {
  if @app.page is :job(_, _) { @press(escape) }
  @press("{escape}y")
}

// Returns the keys that go from the first page through the form. A blank answer stays as it is.
pub fn form_keys(mealtime: Str = "", start: Str = "", pans: Str = "") -> Text {
  (burners, pace) = ("", "")
  "\r{mealtime}\r{start}\r{burners}\r{pans}\r{pace}\r"
}

// Goes back to the first page, and then through the form, for the dishes that are ticked.
pub fn Cook.plan(edit self, mealtime: Str = "", start: Str = "", pace: Pace? = none) {
  if pace is some(chosen) { @app.notebook.kitchen.pace = chosen }
  @go_to_menu()
  @press(form_keys(mealtime, start))
}

// On the page about his kitchen, goes on from the last question.
pub fn Cook.finish_form(edit self) { @press_on("What's your pace today?", "\r") }

// Ticks these dishes, and goes through the form at 3:00 pm.
pub fn planning(names: [Str], mealtime: Str = "", start: Str = "") -> Cook {
  var cook = Cook()
  cook.tick(names)
  cook.plan(mealtime, start)
  cook
}

// Plans these dishes for 6:00 pm, with a start at 1:00 pm, in a window that shows the whole list.
// `own` are added to his collection.
pub fn with_list(names: [Str], own: [Dish] = []) -> Cook {
  var cook = Cook()
  cook.session.resize((160, 50))
  cook.app.notebook.dishes.extend(own)
  cook.tick(names)
  cook.plan(start: "1")
  expect cook.sees("Dinner at 6:00 pm")
  cook
}

// Ignores how the text is wrapped and lined up, and any scroll bar.
pub fn Cook.words(self) -> List<Text> {
  @screen.replace("\u{a0}", " ").replace("┃", " ").words().map(word => "{word}")
}

pub fn Cook.sees(self, text: Str) -> Bool { @words().join(" ").contains(text) }

pub type Digit = Int where 0 <= it <= 9

// The keys that a number is typed with, for tests that draw them.
pub type Stroke = digit(Digit) | rub_out

pub fn Stroke.key(self) -> Text {
  match self {
    :digit(digit) => "{digit}"
    :rub_out => backspace
  }
}
