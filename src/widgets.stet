// The parts that every page of the form is made from.
import extra/term_ui as ui
import extra/tui { Run, Style }

pub const quit_key: (Str, Str) = ("Q", "quit")

// Draws a page: its question, its body, and then the keys, each with what it does. If they include
// `quit_key`, this takes Q and quits, before any row can take it as typing.
pub fn page(question: Str, keys: [(Str, Str)], body: fn()) {
  ui.column(height: :fill, gap: 1, () => {
    ui.text(question, style: Style { bold: true, color: :cyan })

    // Each page is a component of its own, so that it doesn't inherit another's scroll position.
    ui.column(height: :fill, gap: 1, () => ui.component(question, body))
    key_line(keys)
  })

  if keys.has(quit_key) and is_letter_pressed('q') { ui.quit() }
}

// The paragraphs scroll if they don't fit, and start from the top again when `subject` changes.
pub fn text_page(title: Str, subject: Str, keys: [(Str, Str)], paragraphs: fn()) {
  page(title, [("↑↓", "scroll")] + keys, () => {
    ui.scroll(subject, () => ui.column(gap: 1, paragraphs))
  })
}

// Unlike `ui.key_help`, this wraps, and it can name the arrow keys.
fn key_line(keys: [(Str, Str)]) {
  var runs = List<Run>()
  for (key, action) in keys {
    runs.push(Run { text: key, style: Style { bold: true } })

    // No-break spaces keep a key on the same row as its action.
    runs.push(Run { text: " {action}".replace(" ", "\u{a0}") + "   " })
  }

  ui.styled_text(runs)
}

// A letter works with Caps Lock on too.
pub fn is_letter_pressed(letter: Char) -> Bool {
  claim if result { was_pressed(letter) }

  ui.is_pressed(:char(letter)) or ui.is_pressed(:char(letter.upper_ascii()))
}

// For claims: the terminal has reported this small letter, or its capital, during this call.
pub spec fn was_pressed(letter: Char) -> Bool {
  any ui.is_pressed(key, _, _) returned true {
    key is :char(char) and char.lower_ascii() == letter.lower_ascii()
  }
}
