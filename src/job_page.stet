// Editing one job of a dish.
import extra/term_ui as ui
import ./app { App }
import ./dishes { Effort, Extra, Job, Place, minutes_in_day }
import ./drafts { Draft, JobDraft }
import ./fields { Cursor }
import ./widgets
import ./words

table Field       | label: Str                 | hint: Str {
  title           | "What's the job?"          | "Type it as you'd like it on the list."
  minutes         | "How long does it take?"   | "Give the recipe's time. Your pace is allowed for later."
  effort          | "Does it need your hands?" | "Putting food on the heat and taking it off are hands-on jobs of their own."
  place           | "Where is the food?"       | "It stays there until the next job begins."
  may_wait        | "Then it may be left for"  | "How long could the next job, or dinner, be put off without harm?"
  extra           | "Extra time that you need" | "This is what you've recorded after cooking it."
  quicker_title   | "Is there a quicker way?"  | "Type a shortcut, such as a frozen kind, or leave this blank."
  quicker_minutes | "The quicker way takes"    | "You'll always be asked before it's used."
  quicker_extra   | "Extra time for that way"  | "This is what you've recorded after doing it that way."
}

const keys: List<(Str, Str)> = [
  ("↑↓", "move"),
  ("←→", "change"),
  ("Enter", "next"),
  ("Esc", "done"),
]

// Cooking has no quicker way.
fn fields_for(edited: JobDraft) -> List<Field> {
  Field.all.filter(field => match field {
    :quicker_title => not edited.job.is_cooking()
    :quicker_minutes | :quicker_extra =>
      not edited.job.is_cooking() and not edited.quicker.title.is_blank()
    else => true
  })
}

pub fn show(edit app: App, take draft: Draft, take edited: JobDraft) {
  shown = fields_for(edited)
  field = shown[app.cursor.row]
  widgets.page("Tell me about job {edited.position + 1}.", keys, () => {
    selected = fields.list(app.cursor, shown.size, hint(field, edited.job), index => {
      draw_row(app.cursor, index, shown[index], edit edited)
    })

    app.cursor.select(selected)
  })

  change(edit app.cursor, field, edit edited)
  if app.cursor.is_finished(shown.size) or ui.is_pressed(:escape) {
    return app.leave_job(draft, edited)
  }

  app.page = :job(draft, edited)
}

fn hint(field: Field, job: Job) -> Text {
  if field is :extra and job.is_cooking() { return "{field.hint} {words.never_shortened}" }
  field.hint
}

// A job that he has changed into cooking keeps its quicker time, in case he changes it back.
fn describe_extra(extra: Extra, job: Job) -> Text {
  if extra >= 0 { return words.minutes(extra) }
  "{words.minutes(-extra)} less{if job.is_cooking() { ", but not for cooking" } else { "" }}"
}

fn draw_row(cursor: Cursor, index: Size, field: Field, edit edited: JobDraft) {
  answer: Text = match field {
    :title => return fields.text_row(cursor, index, field.label, edit edited.job.usual.title)
    :quicker_title => return fields.text_row(cursor, index, field.label, edit edited.quicker.title)
    :minutes => words.minutes(edited.job.usual.minutes)
    :effort => edited.job.effort.label
    :place => edited.job.place.label
    :may_wait => words.minutes(edited.job.may_wait)
    :extra => describe_extra(edited.job.usual.extra, edited.job)
    :quicker_minutes => words.minutes(edited.quicker.minutes)
    :quicker_extra => describe_extra(edited.quicker.extra, edited.job)
  }

  fields.row(cursor, index, field.label, answer)
}

fn change(edit cursor: Cursor, field: Field, edit edited: JobDraft) {
  edit job = edited.job
  least_extra = if job.is_cooking() { 0 } else { -minutes_in_day }
  match field {
    :title | :quicker_title => {}
    :minutes => job.usual.minutes = cursor.number(job.usual.minutes, 1, minutes_in_day, :minutes)
    :effort => job.effort = cursor.choose(Effort.all, job.effort)
    :place => job.place = cursor.choose(Place.all, job.place)
    :may_wait => job.may_wait = cursor.number(job.may_wait, 0, minutes_in_day, :minutes)
    :extra =>
      job.usual.extra = cursor.number(job.usual.extra, least_extra, minutes_in_day, :minutes)
    :quicker_minutes =>
      edited.quicker.minutes = cursor.number(edited.quicker.minutes, 1, minutes_in_day, :minutes)
    :quicker_extra => edited.quicker.extra =
      cursor.number(edited.quicker.extra, least_extra, minutes_in_day, :minutes)
  }
}
