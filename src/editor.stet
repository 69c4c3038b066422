// What he can do to his collection: opening a dish, leaving it, and keeping or removing it.
import unicode
import ./app { App }
import ./dishes { Dish }
import ./drafts { Draft, JobDraft }

pub fn open_selected(edit app: App) {
  app.go_to(:dish(Draft {
    position: app.selected_dish,
    dish: app.notebook.dishes[app.selected_dish],
  }))
}

// Goes back to the dish. After a new job, the cursor is on the row below it, ready for another.
pub fn leave_job(edit app: App, take draft: Draft, edited: JobDraft) {
  draft.close_job(edited) catch _ {
    app.notice = "Please say what the job is."
    return app.go_to(:job(draft, edited))
  }

  job = min(edited.position + if edited.is_new { 1 } else { 0 }, draft.dish.jobs.size)
  app.go_to(:dish(draft))
  app.cursor.select(drafts.first_job_row + job)
}

pub fn leave_dish(edit app: App, take draft: Draft) {
  before = if draft.position is some(at) { app.notebook.dishes[at] } else { drafts.new_dish.dish }
  app.go_to(if draft.dish == before { :menu } else { :keep_changes(draft) })
}

pub fn keep(edit app: App, draft: Draft) {
  // The dish is kept as he wrote it, or else he's left with it in the editor.
  claim if app.page is :menu {
    is_kept(draft, old app.notebook.dishes, app.notebook.dishes)
  } else {
    app.page == :dish(draft) and app.notebook.dishes == old app.notebook.dishes
  }

  old_name = draft.position.map(at => app.notebook.dishes[at].name)
  name: Text = unicode.trim(draft.dish.name)
  app.selected_dish = app.notebook.put_dish(draft.position, Dish {
    ..draft.dish,
    name,
  }) catch refusal {
    app.notice = refusal.message
    return app.go_to(:dish(draft))
  }

  if old_name is some(was) and app.ticked.swap_remove(was) { app.ticked.add(name) }
  app.go_to(:menu)
}

pub fn remove_selected(edit app: App) {
  // Every other dish stays as it was, with its recorded times.
  claim app.notebook.dishes == (old app.notebook.dishes).without(old app.selected_dish)

  _ = app.ticked.swap_remove(app.notebook.dishes[app.selected_dish].name)
  app.notebook.dishes.remove(app.selected_dish)
  app.go_to(:menu)
}

// The collection has the draft in its place, or at the end if it's new, and is otherwise the same.
// Only the name may differ from the draft's.
pub spec fn is_kept(draft: Draft, before: [Dish], after: [Dish]) -> Bool {
  at = draft.position else before.size
  kept = after.get(at) else return false
  Dish { ..kept, name: draft.dish.name } == draft.dish
    and after == if at < before.size { before.with_item_at(at, kept) } else { before + [kept] }
}
