// The check is tried on plans that are written by hand: a good one, and then one fault at a time.
import ./dinner { Kitchen }
import ./dishes { Dish, Way }
import ./samples { bread, dinner_of, hands, wait }

fn pie_and_peas() -> Dinner {
  dinner_of([
    Dish { name: "Pie", degrees: 400, jobs: [hands(2, :oven), wait(20, :oven, may_wait: 5)] },
    Dish { name: "Peas", jobs: [wait(6, :burner, may_wait: 2), hands(3, :pan, may_wait: 30)] },
  ])
}

fn slot(course: Size, work: Work, effort: Effort, place: Place, times: [Offset; 3]) -> Slot {
  Slot {
    course,
    work,
    effort,
    place,
    degrees: 400,
    start: times[0],
    end: times[1],
    until: times[2],
  }
}

fn good_slots() -> List<Slot> {
  [
    slot(0, :setting, :hands_on, :oven, [-38, -37, 0]),
    slot(0, :job(0), :hands_on, :oven, [-22, -20, -20]),
    slot(0, :job(1), :waiting, :oven, [-20, 0, 0]),
    slot(1, :job(0), :waiting, :burner, [-9, -3, -3]),
    slot(1, :job(1), :hands_on, :pan, [-3, 0, 0]),
  ]
}

fn accepts(change: fn(edit Dinner, edit List<Slot>)) -> Bool {
  var asked = pie_and_peas(), slots = good_slots()
  change(edit asked, edit slots)
  Plan.checked(asked, slots) is not none
}

fn move(edit slots: [Slot], minutes: Int) {
  for edit each in slots {
    each.start += minutes
    each.end += minutes
    each.until += minutes
  }
}

expect Plan.checked(pie_and_peas(), good_slots()) is not none

test "hands-on jobs may follow each other at once, but not overlap" {
  expect accepts((edit _, edit slots) => move(edit slots[3..], -17))
  expect not accepts((edit _, edit slots) => move(edit slots[3..], -18))
}

test "the kitchen and the time have to be enough" {
  expect accepts((edit asked, edit _) => asked.kitchen = Kitchen { burners: 1, pans: 1 })
  expect not accepts((edit asked, edit _) => asked.kitchen.burners = 0)
  expect not accepts((edit asked, edit _) => asked.kitchen.pans = 0)
  expect accepts((edit asked, edit _) => asked.available = 38)
  expect not accepts((edit asked, edit _) => asked.available = 37)
}

test "a second dish may be in the oven only at the same temperature" {
  degrees: Fahrenheit = each(400, 425)
  is_accepted = accepts((edit asked, edit slots) => {
    asked.courses.push(Course { dish: Dish { name: "Rolls", degrees, jobs: [wait(1, :oven)] } })
    slots.push(Slot { ..slot(2, :setting, :hands_on, :oven, [-17, -16, 0]), degrees })
    slots.push(Slot { ..slot(2, :job(0), :waiting, :oven, [-1, 0, 0]), degrees })
  })

  expect is_accepted == (degrees == 400)
}

test "a job can't be shortened, left out, repeated or passed off as waiting" {
  expect not accepts((edit _, edit slots) => slots[2].end = -1)
  expect not accepts((edit _, edit slots) => slots.remove(each(0..5)))
  expect not accepts((edit _, edit slots) => slots.push(good_slots()[2]))
  expect not accepts((edit _, edit slots) => slots[4].effort = :waiting)
}

test "a job or a dish that isn't in the dinner can't be added" {
  (course, job) = each((1, 2), (2, 0))
  expect not accepts((edit _, edit slots) => {
    slots.push(slot(course, :job(job), :waiting, :counter, [-1, 0, 0]))
  })
}

test "a job gets the time for his pace, and all that he has recorded" {
  expect not accepts((edit asked, edit _) => asked.kitchen.pace = :slow)
  (course, job) = each((0, 1), (1, 1))
  expect not accepts((edit asked, edit _) => asked.courses[course].dish.jobs[job].usual.extra = 1)
}

test "a quicker time shortens preparation, but not cooking" {
  (job, is_preparation) = each((0, false), (1, true))
  is_accepted = accepts((edit asked, edit slots) => {
    asked.courses[1].dish.jobs[job].usual.extra = -1
    slots[3 + job].end -= 1
    if is_preparation { slots[4].until -= 1 }
  })

  expect is_accepted == is_preparation
}

test "a job gets the time of its quicker way only if he has agreed to it" {
  is_agreed = each(true, false)
  is_accepted = accepts((edit asked, edit _) => {
    edit peas = asked.courses[1]
    peas.dish.jobs[1].usual.minutes = 9
    peas.dish.jobs[1].quicker = Way { title: "Hurry", minutes: 2, extra: 1 }
    if is_agreed { peas.shortcuts = [:quicker(1)] }
  })

  expect is_accepted == is_agreed
}

test "only a job for his hands can run late, and that's on top of its own time" {
  expect accepts((edit _, edit slots) => (slots[0].start, slots[0].late) = (-40, 2))
  expect not accepts((edit _, edit slots) => slots[each(0..5)].late = 1)

  at = each(3, 4)
  is_accepted = accepts((edit _, edit slots) => {
    move(edit slots[3..at], -2)
    slots[at].start -= 2
    slots[at].late = 2
  })

  expect is_accepted == (at == 4)
}

test "the oven needs its time to heat" {
  expect not accepts((edit _, edit slots) => (slots[0].start, slots[0].end) = (-37, -36))
}

test "food waits no longer than it may, and keeps its burner while it does" {
  expect accepts((edit _, edit slots) => (slots[3].start, slots[3].end) = (-11, -5))
  expect not accepts((edit _, edit slots) => (slots[3].start, slots[3].end) = (-12, -6))
  expect not accepts((edit _, edit slots) => move(edit slots[3..4], -2))
  expect not accepts((edit _, edit slots) => move(edit slots[3..], -31))
}

test "food waits longer only if he has agreed to keep it warm, and never on the heat" {
  (course, is_agreed) = (each(0, 1), each(true, false))
  is_accepted = accepts((edit asked, edit slots) => {
    asked.courses[course].dish.keeps_warm = 1
    if is_agreed { asked.courses[course].shortcuts = [:keep_warm] }
    if course == 0 {
      move(edit slots[..3], -6)
      (slots[0].until, slots[2].until) = (0, 0)
    } else {
      move(edit slots[3..], -31)
    }
  })

  expect is_accepted == (is_agreed and course == 1)
}

test "food that's left in the oven keeps it until dinner" {
  until: Offset = each(-5, 0)
  is_accepted = accepts((edit _, edit slots) => {
    move(edit slots[..3], -5)
    (slots[0].until, slots[2].until) = (until, until)
  })

  expect is_accepted == (until == 0)
}

test "the oven has to be set to the dish's temperature, and stay there" {
  expect not accepts((edit _, edit slots) => slots[0].degrees = 425)
  expect not accepts((edit _, edit slots) => slots[0].until = -1)
  expect not accepts((edit _, edit slots) => {
    slots.push(Slot { ..slot(1, :setting, :hands_on, :oven, [-30, -29, -29]), degrees: 425 })
  })
}

fn bread_slots() -> List<Slot> {
  [
    slot(0, :setting, :hands_on, :oven, [-60, -59, 0]),
    slot(0, :move(0), :hands_on, :oven, [-32, -31, -31]),
    slot(0, :job(0), :waiting, :oven, [-31, -11, -11]),
    slot(0, :move(1), :hands_on, :oven, [-11, -10, -10]),
    slot(0, :job(1), :waiting, :counter, [-10, 0, 0]),
  ]
}

fn accepts_bread(change: fn(edit List<Slot>)) -> Bool {
  var slots = bread_slots()
  change(edit slots)
  Plan.checked(dinner_of([bread]), slots) is some(plan) and plan.has_every_move()
}

expect accepts_bread((edit _) => {})

test "a move takes his hands and the heat for one minute, just before its job" {
  at = each(1, 3)
  expect not accepts_bread((edit slots) => slots[at].effort = :waiting)
  expect not accepts_bread((edit slots) => slots[at].place = :burner)
  expect not accepts_bread((edit slots) => slots[1].start -= 1)
  expect not accepts_bread((edit slots) => move(edit slots[..at + 1], -1))
  expect not accepts_bread((edit slots) => slots.remove(at + 1))
}

test "food waits no longer for a move than it may for the job" {
  expect not accepts_bread((edit slots) => {
    move(edit slots[..3], -1)
    slots[2].until = -11
  })
}

test "a new plan can't leave out a move, or have one that isn't needed" {
  expect not accepts_bread((edit slots) => slots.remove(1))
  expect not accepts_bread((edit slots) => {
    slots.remove(3)
    move(edit slots[1..3], 1)
  })

  expect not accepts((edit _, edit slots) => {
    move(edit slots[..2], -1)
    slots[0].until = 0
    slots.push(slot(0, :move(1), :hands_on, :oven, [-21, -20, -20]))
  })
}
