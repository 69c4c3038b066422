// The timed list, and the clock. The highlight keeps his place, and only he moves it.
import extra/term_ui as ui
import extra/tui { Style }
import ./app { App }
import ./cook_along
import ./dinner { TimeOfDay }
import ./late_page
import ./plan { Plan }
import ./promises { asks_about_his_list, opens_job_left_behind, plans_as_told }
import ./timed_list { Line }
import ./widgets { quit_key }

const keys: List<(Str, Str)> = [
  ("↑↓", "keep your place"),
  ("R", "record your times"),
  ("L", "running late"),
  ("Esc", "dishes"),
  quit_key,
]

// With fewer rows than this for the list and the clock, the clock's sentences aren't wrapped.
const roomy_rows = 12

pub fn show(edit app: App, plan: Plan, now: TimeOfDay) {
  claim plans_as_told(old app, app, now)
  claim if old app.page == :list(plan) { asks_about_his_list(old app.page, app.page) }
  claim not opens_job_left_behind(old app.page, app.page, now)

  app.bell.watch(plan, now)
  lines = timed_list.lines(plan)
  widgets.page(timed_list.heading(plan), keys, () => ui.with_size((_, rows) => {
    is_roomy = rows >= roomy_rows
    ui.column(height: :fill, gap: if is_roomy { 1 } else { 0 }, () => {
      app.cursor.row =
        ui.list("lines", lines.size, app.cursor.row, index => show_line(plan, lines[index]))
      show_clock(cook_along.describe(plan, lines, now), is_roomy)
    })
  }))

  if widgets.is_letter_pressed('l') { late_page.open(edit app, plan, lines[app.cursor.row], now) }
  if widgets.is_letter_pressed('r') { app.go_to(:recording(plan)) }
  if ui.is_pressed(:escape) { app.go_to(:menu) }
}

fn show_line(plan: Plan, line: Line) {
  ui.row(gap: 2, padding: (1, 0), () => {
    style = Style { bold: line.kind is :hands_on | :dinner }
    ui.label(timed_list.clock(plan, line.at), align: :right, width: :fixed(8))
    ui.label(line.kind.label, style: style, width: :fixed(4))
    ui.text(line.text, style: style, width: :fill)
  })
}

fn show_clock(text: Str, is_roomy: Bool) {
  style = Style { color: :green }
  if is_roomy { return ui.text(text, style: style) }
  ui.column(() => {
    for sentence in text.lines() { ui.label(sentence, style: style) }
  })
}
