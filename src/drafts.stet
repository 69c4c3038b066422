// A dish or a job while it's being edited. The collection doesn't change until he keeps the dish.
import unicode
import ./dishes { Dish, Job, Way }

// `position` is where the dish is in the collection, and is none if it's new.
pub data Draft { position: Size?, dish: Dish }

pub const new_dish = Draft { position: none, dish: Dish { name: "", jobs: [] } }

// The questions about the dish come before its jobs.
pub const first_job_row = 3

// `quicker` has a blank title if there's no quicker way.
pub data JobDraft { position: Size, is_new: Bool, job: Job, quicker: Way }

pub data Untitled {}

const blank_way = Way { title: "", minutes: 1 }

pub fn new_job(position: Size) -> JobDraft {
  job = Job {
    usual: Way { title: "", minutes: 5 },
    effort: :hands_on,
    place: :counter,
    may_wait: 2,
  }

  JobDraft { position, is_new: true, job, quicker: blank_way }
}

pub fn Draft.open_job(self, position: Size) -> JobDraft {
  job = @dish.jobs[position]
  JobDraft { position, is_new: false, job, quicker: job.quicker else blank_way }
}

// Puts the job in the dish. A new job that he hasn't changed at all is dropped.
pub fn Draft.close_job(edit self, edited: JobDraft) {
  // The dish's other jobs stay as they were, and this one is as he left it in the editor.
  claim if fails or edited == new_job(edited.position) {
    self == old self
  } else {
    holds_job(old @dish.jobs, @dish.jobs, edited)
  }

  if edited == new_job(edited.position) { return }

  usual = trimmed(edited.job.usual)
  if usual.title.is_empty() { fail Untitled {} }

  quicker = trimmed(edited.quicker)
  has_quicker = not quicker.title.is_empty() and not edited.job.is_cooking()
  job = Job { ..edited.job, usual, quicker: if has_quicker { quicker } else { none } }
  if edited.is_new {
    @dish.jobs.insert(edited.position, job)
  } else {
    @dish.jobs[edited.position] = job
  }
}

// This leaves out the titles, which are trimmed, and whether there's still a quicker way.
spec fn holds_job(before: [Job], after: [Job], edited: JobDraft) -> Bool {
  at = edited.position
  job = after.get(at) else return false
  after.without(at)
      == (if edited.is_new { before } else if at < before.size { before.without(at) } else { [] })
    and job == Job {
      ..edited.job,
      usual: Way { ..edited.job.usual, title: job.usual.title },
      quicker: job.quicker,
    }
    and if job.quicker is some(quicker) {
      quicker == Way { ..edited.quicker, title: quicker.title }
    }
}

fn trimmed(way: Way) -> Way { Way { ..way, title: unicode.trim(way.title) } }
