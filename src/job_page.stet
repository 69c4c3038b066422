// Editing one job of a dish.
import extra/term_ui as ui
import extra/tui { Style }
import ./app { App }
import ./dishes { Effort, Place, minutes_in_day }
import ./drafts { Draft, JobDraft, WayDraft }
import ./editor
import ./fields { Answer, Cursor, minutes_from }
import ./widgets
import ./words

table Field       | label: Str                 | hint: Str {
  title           | "What's the job?"          | "Type it as you'd like it on the list."
  minutes         | "How long does it take?"   | "Give the recipe's time. Your pace is allowed for later."
  effort          | "Does it need your hands?" | "Putting food on the heat and taking it off are hands-on jobs of their own."
  place           | "Where is the food?"       | "It stays there until the next job begins."
  may_wait        | "Then it may be left for"  | "How long could the next job, or dinner, be put off without harm?"
  extra           | "Extra time that you need" | "This is what you've recorded after cooking it."
  quicker_title   | "Is there a quicker way?"  | "Type a shortcut, such as a frozen kind, or leave this blank."
  quicker_minutes | "The quicker way takes"    | "You'll always be asked before it's used."
  quicker_extra   | "Extra time for that way"  | "This is what you've recorded after doing it that way."
}

const keys: List<(Str, Str)> = [
  ("↑↓", "move"),
  ("←→", "change"),
  ("Enter", "next"),
  ("Esc", "done"),
]

// Cooking can't use a quicker way, so any that the job has is hidden until it stops being cooking.
fn fields_for(edited: JobDraft) -> List<Field> {
  Field.all.filter(field => match field {
    :quicker_title => not edited.is_cooking()
    :quicker_minutes | :quicker_extra => not edited.is_cooking() and edited.shows_quicker_way()
    else => true
  })
}

pub fn show(edit app: App, take draft: Draft, take edited: JobDraft) {
  shown = fields_for(edited)
  field = shown[app.cursor.row]
  widgets.page("Tell me about job {edited.position + 1}.", keys, () => {
    selected = fields.list(app.cursor, shown.size, hint(field, edited), index => {
      draw_row(app.cursor, index, shown[index], edit edited)
    })

    app.cursor.select(selected)
    tell_if_cleared(edited.usual, "the job's")
    if edited.shows_quicker_way() { tell_if_cleared(edited.quicker, "the quicker way's") }
  })

  change(edit app.cursor, field, edit edited)
  if app.cursor.is_finished(shown.size) or ui.is_pressed(:escape) {
    return editor.leave_job(edit app, draft, edited)
  }

  app.page = :job(draft, edited)
}

fn hint(field: Field, edited: JobDraft) -> Text {
  if field is :extra and edited.is_cooking() { return "{field.hint} {words.never_shortened}" }
  field.hint
}

// This is below the rows, since the one for extra time may be out of view.
fn tell_if_cleared(way: WayDraft, whose: Str) {
  if not way.is_cleared() { return }
  reason = "You've changed {whose} minutes from {way.opened.minutes}"
  ui.text("{reason}, so the time that you recorded for it is cleared.", style: Style {
    color: :yellow,
  })
}

// A job that he has changed into cooking keeps its quicker time, in case he changes it back.
fn describe_extra(way: WayDraft, is_cooking: Bool) -> Text {
  extra = way.extra()
  if extra >= 0 { return words.minutes(extra) }
  "{words.minutes(-extra)} less{if is_cooking { ", but not for cooking" } else { "" }}"
}

fn draw_row(cursor: Cursor, index: Size, field: Field, edit edited: JobDraft) {
  answer: Text = match field {
    :title => return fields.text_row(cursor, index, field.label, edit edited.usual.title)
    :quicker_title => return fields.text_row(cursor, index, field.label, edit edited.quicker.title)
    :minutes => words.minutes(edited.usual.minutes)
    :effort => edited.effort.label
    :place => edited.place.label
    :may_wait => words.minutes(edited.may_wait)
    :extra => describe_extra(edited.usual, edited.is_cooking())
    :quicker_minutes => words.minutes(edited.quicker.minutes)
    :quicker_extra => describe_extra(edited.quicker, edited.is_cooking())
  }

  fields.row(cursor, index, field.label, answer)
}

fn change(edit cursor: Cursor, field: Field, edit edited: JobDraft) {
  least_extra = if edited.is_cooking() { 0 } else { -minutes_in_day }
  match field {
    :title | :quicker_title => {}
    :minutes => change_minutes(edit cursor, edit edited.usual)
    :effort => edited.effort = fields.choose(Effort.all, edited.effort)
    :place => edited.place = fields.choose(Place.all, edited.place)
    :may_wait => edited.may_wait = cursor.number(edited.may_wait, minutes_from(0))
    :extra => change_extra(edit cursor, edit edited.usual, least_extra)
    :quicker_minutes => change_minutes(edit cursor, edit edited.quicker)
    :quicker_extra => change_extra(edit cursor, edit edited.quicker, least_extra)
  }
}

fn change_minutes(edit cursor: Cursor, edit way: WayDraft) {
  way.minutes = cursor.number(way.minutes, minutes_from(1))
}

fn change_extra(edit cursor: Cursor, edit way: WayDraft, least: Int) {
  extra = Answer.given_or(way.given_extra, way.extra())
  if cursor.change_number(extra, extra.value, minutes_from(least)) is :to(answer) {
    way.given_extra = answer.if_given()
  }
}
