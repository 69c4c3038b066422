// The first page: ticking the dishes for dinner.
import extra/term_ui as ui
import ./app { App }
import ./dishes { Dish }
import ./drafts
import ./editor
import ./widgets { quit_key }

pub fn show(edit app: App) {
  has_plan = app.notebook.last_plan is not none
  widgets.page("What's for dinner?", keys(has_plan), () => {
    app.selected_dish = ui.list("dishes", app.notebook.dishes.size, app.selected_dish, index => {
      dish = app.notebook.dishes[index]
      ui.row(gap: 1, () => {
        ui.label(if app.ticked.has(dish.name) { "[x]" } else { "[ ]" }, width: :fixed(3))
        ui.label(dish.name, width: :fill)
        ui.label(equipment(dish), width: :fill)
      })
    })
  })

  if not app.notebook.dishes.is_empty() {
    if ui.is_pressed(:char(' ')) { app.toggle_selected() }
    if widgets.is_letter_pressed('e') { editor.open_selected(edit app) }
    if widgets.is_letter_pressed('x') { app.go_to(:remove_dish) }
  }

  if widgets.is_letter_pressed('n') { app.go_to(:dish(drafts.new_dish)) }
  if ui.is_pressed(:enter) { app.finish_menu() }
  if app.notebook.last_plan is some(plan) {
    if widgets.is_letter_pressed('l') { return app.go_to(:list(plan)) }
    if widgets.is_letter_pressed('r') { return app.go_to(:recording(plan)) }
  }
}

fn keys(has_plan: Bool) -> List<(Str, Str)> {
  var all: List<(Str, Str)> = [
    ("↑↓", "move"),
    ("Space", "tick"),
    ("Enter", "next"),
    ("N", "new dish"),
    ("E", "edit"),
    ("X", "remove"),
  ]
  if has_plan { all += [("L", "last list"), ("R", "record your times")] }

  all + [quit_key]
}

fn equipment(dish: Dish) -> Text {
  var needs = List<Text>()
  if dish.uses(:burner) { needs.push("a burner") }
  if dish.uses(:oven) { needs.push("the oven at {dish.degrees}°F") }
  needs.join(" and ")
}
