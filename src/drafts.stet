// A dish or a job while it's being edited. The collection doesn't change until he keeps the dish.
import unicode
import ./dishes { Dish, Effort, Extra, Job, JobMinutes, Minutes, Place, Way }

// `position` is where the dish is in the collection, and is none if it's new.
pub data Draft { position: Size?, dish: Dish }

pub const new_dish = Draft { position: none, dish: Dish { name: "", jobs: [] } }

// The questions about the dish come before its jobs.
pub const first_job_row = 3

// One way of doing a job, from when he opens the job until he leaves it.
pub data WayDraft {
  opened: Way,
  title: Text,
  minutes: JobMinutes,
  // This is none until he sets a difference himself.
  given_extra: Extra? = none,
}

fn WayDraft.new(way: Way) -> WayDraft {
  WayDraft { opened: way, title: way.title, minutes: way.minutes }
}

// A recorded difference was measured from the old minutes, so it would count a correction twice.
pub fn WayDraft.extra(self) -> Extra {
  @given_extra else if @minutes == @opened.minutes { @opened.extra } else { 0 }
}

// Returns true if changing the minutes has cost him a recorded time.
pub fn WayDraft.is_cleared(self) -> Bool { @given_extra is none and @extra() != @opened.extra }

fn WayDraft.way(self) -> Way { Way { title: @title, minutes: @minutes, extra: @extra() } }

// Returns the way as it would be kept, with its title trimmed. It's none if that leaves no title.
fn WayDraft.titled_way(self) -> Way? {
  title = unicode.trim(@title)
  if title.is_empty() { none } else { Way { title, minutes: @minutes, extra: @extra() } }
}

pub data JobDraft {
  position: Size,
  is_new: Bool,
  usual: WayDraft,
  effort: Effort,
  place: Place,
  may_wait: Minutes,
  // These are the answers on the quicker way's rows. `quicker_way` says whether they make one.
  quicker: WayDraft,
}

pub data Untitled {}

const blank_way = Way { title: "", minutes: 1 }

const blank_job = Job {
  usual: Way { title: "", minutes: 5 },
  effort: :hands_on,
  place: :counter,
  may_wait: 2,
}

fn JobDraft.new(position: Size, job: Job, is_new: Bool) -> JobDraft {
  JobDraft {
    position,
    is_new,
    usual: WayDraft(job.usual),
    effort: job.effort,
    place: job.place,
    may_wait: job.may_wait,
    quicker: WayDraft(job.quicker else blank_way),
  }
}

// He has given the job a quicker way just if he has given that a title.
fn JobDraft.quicker_way(self) -> Way? { @quicker.titled_way() }

// Returns true if it has a quicker way to ask about. One whose title is all zero-width characters
// is kept, but looks like none.
pub fn JobDraft.shows_quicker_way(self) -> Bool {
  @quicker_way() is some(way) and not way.title.is_blank()
}

fn JobDraft.job(self) -> Job {
  Job {
    usual: @usual.way(),
    effort: @effort,
    place: @place,
    may_wait: @may_wait,
    quicker: @quicker_way(),
  }
}

pub fn JobDraft.is_cooking(self) -> Bool { @job().is_cooking() }

fn JobDraft.is_blank(self) -> Bool {
  @is_new and @job() == blank_job and @quicker.way() == blank_way
}

pub fn new_job(position: Size) -> JobDraft { JobDraft(position, blank_job, is_new: true) }

pub fn Draft.open_job(self, position: Size) -> JobDraft {
  JobDraft(position, @dish.jobs[position], is_new: false)
}

// Puts the job in the dish. A new job that he hasn't changed at all is dropped.
pub fn Draft.close_job(edit self, edited: JobDraft) {
  // The dish's other jobs stay as they were, and this one is as he left it in the editor.
  claim if fails or edited.is_blank() {
    self == old self
  } else {
    holds_job(old @dish.jobs, @dish.jobs, edited)
  }

  // It has a quicker way just if he has left that a title, whatever else he has changed.
  claim if succeeds and not edited.is_blank() {
    @dish.jobs.get(edited.position) is some(job)
      and (job.quicker is none) == unicode.trim(edited.quicker.title).is_empty()
  }

  if edited.is_blank() { return }

  usual = edited.usual.titled_way() else fail Untitled {}
  job = Job { ..edited.job(), usual }
  if edited.is_new {
    @dish.jobs.insert(edited.position, job)
  } else {
    @dish.jobs[edited.position] = job
  }
}

// This leaves out the titles, which are trimmed.
spec fn holds_job(before: [Job], after: [Job], edited: JobDraft) -> Bool {
  at = edited.position
  job = after.get(at) else return false
  after.without(at)
      == (if edited.is_new { before } else if at < before.size { before.without(at) } else { [] })
    and (job.effort, job.place, job.may_wait) == (edited.effort, edited.place, edited.may_wait)
    and has_times(job.usual, edited.usual)
    and if job.quicker is some(quicker) { has_times(quicker, edited.quicker) }
}

spec fn has_times(way: Way, edited: WayDraft) -> Bool {
  way.minutes == edited.minutes and way.extra == edited.extra()
}
