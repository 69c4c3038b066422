// Decides what to tell him about a dinner: its plan, a shortcut to ask about, or why there's
// neither.
import ./catching_up
import ./clash { Clash, is_clash_of }
import ./dinner { Course, Dinner, Pace, Shortcut, is_cooked }
import ./dishes { Dish, minutes_in_day }
import ./outset { Outset, starts_from }
import ./plan { Plan }
import ./setback { Setback }
import ./words

// A later mealtime is suggested in steps of this many minutes.
const delay_step = 5

// When he's catching up it's suggested to the minute, and at most this much later than his list's.
const most_delay = 120

// Each risky shortcut doubles the searches, so only this many are tried both ways.
const max_risky = 6

// A shortcut for the course at this position.
pub data Offer { course: Size, shortcut: Shortcut }

pub type Advice =
  | ready(Plan)
  // These shortcuts would make it fit, and he's asked about the first.
  | ask(Clash, Offers)
  // It would fit if dinner were this many minutes later, perhaps with shortcuts.
  | stuck(Clash, Int?)

pub type Offers = List<Offer> where it.size > 0

pub fn advise(dinner: Dinner, declined: [Offer], outset: Outset = :fresh) -> Advice {
  // A plan is for just what he asked for, so it takes no shortcut that he hasn't agreed to.
  claim if result is :ready(plan) { plan.dinner == dinner }

  // After a setback it keeps what's settled, and otherwise nothing in it is late.
  claim if result is :ready(plan) { starts_from(outset, plan) }

  // A clash is in the dinner as he asked for it, and not in one with other shortcuts.
  claim if result is :ask(clash, _) | :stuck(clash, _) { is_clash_of(dinner, outset, clash) }

  if outset.find_plan(dinner) is some(plan) { return :ready(plan) }

  offers = open_offers(dinner, declined, outset)
  if offers_that_help(dinner, offers, outset) is some(helpful) {
    return :ask(clash.find(dinner, outset), helpful)
  }

  // The clash that matters is one that the shortcuts wouldn't solve.
  lasting = clash.find(with_shortcuts(dinner, offers), outset).found_in(dinner)
    else clash.find(dinner, outset)
  :stuck(lasting, match outset {
    :fresh => delay_that_helps(dinner) else delay_with_shortcuts(dinner, offers)
    :catching_up(setback) => delay_to_catch_up(dinner, offers, setback)
  })
}

pub fn with_shortcuts(dinner: Dinner, offers: [Offer]) -> Dinner {
  // It's the same dinner, and the shortcuts that it gains are just these.
  claim result == Dinner { ..dinner, courses: result.courses }
  claim result.courses.size == dinner.courses.size and every c, course in result.courses {
    course.dish == dinner.courses[c].dish and every shortcut: Shortcut {
      course.shortcuts.has(shortcut)
        == (dinner.courses[c].shortcuts.has(shortcut) or offers.has(Offer { course: c, shortcut }))
    }
  }

  var quicker = copy dinner
  for offer in offers { quicker.courses[offer.course].shortcuts.push(offer.shortcut) }
  quicker
}

fn fits(dinner: Dinner, outset: Outset = :fresh) -> Bool { outset.find_plan(dinner) is not none }

// Returns the shortcuts that he has neither agreed to nor declined. A settled job can't change its
// way.
fn open_offers(dinner: Dinner, declined: [Offer], outset: Outset = :fresh) -> List<Offer> {
  var offers = List<Offer>()
  for index, course in dinner.courses {
    settled = outset.settled_of(course.dish.name)
    for shortcut in shortcuts_for(course.dish, dinner.kitchen.pace) {
      if shortcut is :quicker(job) and settled.any(slot => slot.work.position() == job) { continue }
      offer = Offer { course: index, shortcut }
      if not course.shortcuts.has(shortcut) and not declined.has(offer) { offers.push(offer) }
    }
  }

  offers
}

fn shortcuts_for(dish: Dish, pace: Pace) -> List<Shortcut> {
  // A cooking job may have a quicker way from before, but that's never offered.
  claim every shortcut in result {
    if shortcut is :quicker(job) { dish.jobs.get(job) is some(found) and not is_cooked(found) }
  }

  usual = Course { dish }
  hurried = Course { dish, shortcuts: List.filled_by(dish.jobs.size, job => Shortcut.quicker(job)) }
  var shortcuts = List<Shortcut>()
  for index in 0..dish.jobs.size {
    // With the time that he has recorded, a job's quicker way may have become its slower one.
    if hurried.minutes(index, pace) < usual.minutes(index, pace) { shortcuts.push(:quicker(index)) }
  }

  if dish.can_keep_warm() { shortcuts.push(:keep_warm) }
  shortcuts
}

// A quicker way for any job but the first moves the jobs before it later, which can cause a clash.
fn Offer.is_risky(self) -> Bool { @shortcut is :quicker(job) and job > 0 }

// Returns the choices that are worth trying. Each has all of the offers that can do no harm.
fn choices_from(offers: [Offer]) -> List<List<Offer>> {
  var choices: List<List<Offer>> = [copy offers]
  for risky in offers.filter(offer => offer.is_risky()).first_items(max_risky) {
    choices += choices.map(choice => choice.filter(offer => offer != risky))
  }

  choices
}

// Returns one shortcut if one is enough, and otherwise several, after trying to do without each.
fn offers_that_help(dinner: Dinner, offers: [Offer], outset: Outset) -> Offers? {
  for offer in offers {
    if fits(with_shortcuts(dinner, [offer]), outset) { return [offer] }
  }

  enough =
    try choices_from(offers).first_where(choice => fits(with_shortcuts(dinner, choice), outset))
  var needed = copy enough
  for offer in reverse enough {
    others = needed.filter(other => other != offer)
    if fits(with_shortcuts(dinner, others), outset) { needed = others }
  }

  needed
}

fn delay_with_shortcuts(dinner: Dinner, offers: [Offer]) -> Int? {
  for choice in choices_from(offers) {
    if delay_that_helps(with_shortcuts(dinner, choice)) is some(delay) { return delay }
  }

  none
}

fn delay_that_helps(dinner: Dinner) -> Int? {
  // He has to start less than a day before dinner, or its time would be ambiguous.
  var too_few = 0, enough = (minutes_in_day - 1 - dinner.available) / delay_step
  if not fits(delayed(dinner, enough * delay_step)) { return none }

  while enough - too_few > 1 {
    steps = (too_few + enough) / 2
    if fits(delayed(dinner, steps * delay_step)) { enough = steps } else { too_few = steps }
  }

  enough * delay_step
}

// Returns the least delay that needs none of the offers, or else the least that any of them allow.
fn delay_to_catch_up(dinner: Dinner, offers: [Offer], setback: Setback) -> Int? {
  var most = min(most_delay - setback.delay_of(dinner), minutes_in_day - 1 - dinner.available)
  if least_delay(dinner, setback, 1, most) is some(delay) { return delay }
  if offers.is_empty() { return none }

  var best: Int? = none
  for choice in choices_from(offers) {
    delay = least_delay(with_shortcuts(dinner, choice), setback, 1, most) else continue
    (best, most) = (delay, delay - 1)
  }

  best
}

// Settled food can't wait for ever, so a delay may fail where a shorter one wouldn't. This goes
// through them in order, but rules out whole stretches at once.
fn least_delay(dinner: Dinner, setback: Setback, least: Int, most: Int) -> Int? {
  if least > most { return none }
  soonest = delayed(dinner, least)
  if least == most {
    return if catching_up.find_plan(soonest, setback) is not none { least } else { none }
  }

  if catching_up.is_ruled_out(soonest, setback, most - least) { return none }

  middle = (least + most) / 2
  least_delay(dinner, setback, least, middle) else least_delay(dinner, setback, middle + 1, most)
}

pub fn delayed(dinner: Dinner, minutes: Int) -> Dinner {
  Dinner {
    ..dinner,
    mealtime: words.time_after(dinner.mealtime, minutes),
    available: dinner.available + minutes,
  }
}
