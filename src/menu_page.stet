// The first page: ticking the dishes for dinner.
import extra/term_ui as ui
import ./app { App }
import ./dishes { Dish }
import ./widgets

const keys: List<(Str, Str)> = [("↑↓", "move"), ("Space", "tick"), ("Enter", "next"), ("Q", "quit")]

pub fn show(edit app: App) {
  widgets.page("What's for dinner?", keys, () => {
    app.selected_dish = ui.list("dishes", app.notebook.dishes.size, app.selected_dish, index => {
      dish = app.notebook.dishes[index]
      ui.row(gap: 1, () => {
        ui.label(if app.ticked.has(dish.name) { "[x]" } else { "[ ]" }, width: :fixed(3))
        ui.label(dish.name, width: :fill)
        ui.label(equipment(dish), width: :fill)
      })
    })
  })

  if not app.notebook.dishes.is_empty() and ui.is_pressed(:char(' ')) { app.toggle_selected() }
  if ui.is_pressed(:enter) { app.finish_menu() }
  if widgets.is_letter_pressed('q') { ui.quit() }
}

fn equipment(dish: Dish) -> Text {
  var needs = List<Text>()
  if dish.uses(:burner) { needs.push("a burner") }
  if dish.uses(:oven) { needs.push("the oven at {dish.degrees}°F") }
  needs.join(" and ")
}
