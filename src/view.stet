// Shows the page that the form is on.
import ./app { App }
import ./menu_page

pub fn show(edit app: App) { menu_page.show(edit app) }
