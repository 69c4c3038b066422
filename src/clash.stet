// Names what's in the way of a dinner that has no plan.
import ./agenda { Limit }
import ./dinner { Count, Dinner }
import ./outset { Outset }
import ./search { Outcome }
import ./words

// `dinner` has just the dishes that clash, and `limits` just the things that they clash over. It
// isn't certain if the search gave up.
pub data Clash { dinner: Dinner, outset: Outset, limits: List<Limit>, is_certain: Bool }

// The clash's dishes are in this dinner, with the same shortcuts, kitchen and time. The search
// finds no times for them within the clash's limits, and the clash is certain only if it didn't
// give up.
pub spec fn is_clash_of(dinner: Dinner, outset: Outset, clash: Clash) -> Bool {
  clash.dinner == Dinner { ..dinner, courses: clash.dinner.courses }
    and clash.outset == outset
    and every course in clash.dinner.courses { dinner.courses.has(course) }
    and outcome_of(clash.dinner, clash.limits, outset)
      == some(if clash.is_certain { Outcome.impossible } else { Outcome.gave_up })
}

// The result is optional so that a spec function can call it without knowing that the search ends.
fn outcome_of(dinner: Dinner, limits: [Limit], outset: Outset) -> Outcome? {
  outset.search_within(dinner, limits)
}

// Leaves out each limit and each dish in turn, and puts it back if the rest would fit without it.
// The dish that he's late with always stays, since it's the cause.
pub fn find(dinner: Dinner, outset: Outset = :fresh) -> Clash {
  claim is_clash_of(dinner, outset, result)

  outcome = outset.search_within(dinner, Limit.all)
  if outcome is :found(_) { panic("this dinner has a plan") }
  var clash = Clash { dinner, outset, limits: Limit.all.list(), is_certain: outcome is :impossible }

  for limit in Limit.all {
    clash.narrow_to(copy clash.dinner, clash.limits.filter(it => it != limit))
  }

  for index in reverse 0..dinner.courses.size {
    if outset.is_late_with(index) { continue }
    var smaller = clash.dinner
    smaller.courses.remove(index)
    clash.narrow_to(smaller, copy clash.limits)
  }

  clash
}

// Returns the clash between the same dishes in a dinner that has other shortcuts, if it's there
// too.
pub fn Clash.found_in(self, dinner: Dinner) -> Clash? {
  claim if result is some(clash) { is_clash_of(dinner, @outset, clash) }

  courses = dinner.courses.filter(course => @dinner.courses.any(each => each.dish == course.dish))
  same_dishes = Dinner { ..dinner, courses }
  outcome = @outset.search_within(same_dishes, @limits)
  if outcome is :found(_) { return none }
  Clash { ..self, dinner: same_dishes, is_certain: outcome is :impossible }
}

// A clash that's certain is never traded for a smaller one that isn't.
fn Clash.narrow_to(edit self, take dinner: Dinner, take limits: List<Limit>) {
  match @outset.search_within(dinner, limits) {
    :found(_) => {}
    :impossible => self = Clash { ..self, dinner, limits, is_certain: true }
    :gave_up => if not @is_certain { self = Clash { ..self, dinner, limits, is_certain: false } }
  }
}

pub fn Clash.describe(self) -> Text {
  names = @dinner.courses.map(course => course.dish.name)
  verb = if names.size == 1 { "doesn't fit" } else { "clash" }
  orders = if @is_certain { "Every order of the jobs" } else { "Every order that I tried" }
  needs = if @limits.is_empty() {
    [too_late(@outset, names)]
  } else {
    @limits.reversed().map(limit => @too_much(limit))
  }

  "{words.listed(names)} {verb}. {orders} would need {needs.join(", or ")}."
}

// Once some jobs are settled, dishes can clash though there's plenty of everything.
fn too_late(outset: Outset, names: [Text]) -> Text {
  if names.any(name => outset.has_missed_move(name)) {
    "a minute for food that has already been moved, which this older list didn't allow"
  } else {
    "food to wait longer than it may"
  }
}

fn Clash.too_much(self, limit: Limit) -> Text {
  match limit {
    :time => match @outset {
      :fresh => "more time than the {words.minutes(@dinner.available)} before dinner"
      :catching_up(_) => "dinner to be later than {words.clock(@dinner.mealtime)}"
    }
    :hands => "your hands for two jobs at once"
    :burners => more_than(@dinner.kitchen.burners, "burner", "burners")
    :pans => more_than(@dinner.kitchen.pans, "pan", "pans")
    :oven => {
      baked = @dinner.courses.filter(course => course.dish.uses(:oven))
      settings = baked.map(course => "{course.dish.name} at {course.dish.degrees}°F")
      "the oven at two temperatures at once ({settings.join(", ")})"
    }
  }
}

fn more_than(count: Count, one: Str, many: Str) -> Text {
  if count == 0 { "a {one}" } else { "more than your {count.with_noun(one, many)} at once" }
}
