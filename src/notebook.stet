// All that's remembered from one dinner to the next.
import unicode
import ./dinner { Kitchen, TimeOfDay }
import ./dishes { Dish }
import ./first_dishes
import ./plan { Plan }

pub data Notebook {
  dishes: List<Dish>,
  kitchen: Kitchen,
  mealtime: TimeOfDay,
  last_plan: Plan? = none,
}

pub fn Notebook.new() -> Notebook {
  Notebook { dishes: first_dishes.all, kitchen: Kitchen {}, mealtime: 18 * 60 }
}

pub table Refusal | message: Str {
  no_name         | "Please give the dish a name."
  name_taken      | "You already have a dish with that name."
  no_jobs         | "A dish needs at least one job."
}

// Replaces the dish at this position, or adds it if that's none. Returns where it is.
pub fn Notebook.put_dish(edit self, position: Size?, take dish: Dish) -> Size {
  require if position is some(at) { at < @dishes.size }

  // No other dish is lost or changed.
  claim @dishes.size >= (old @dishes).size
  claim every i in 0..(old @dishes).size { position == some(i) or @dishes[i] == (old @dishes)[i] }
  claim if succeeds { @dishes.get(result) == some(old dish) } else { @dishes == old @dishes }
  claim keeps_names_distinct(old @dishes, @dishes)

  key = unicode.name_key(dish.name)
  if key.is_empty() { fail Refusal.no_name }
  for index, other in @dishes {
    if position != some(index) and unicode.name_key(other.name) == key { fail Refusal.name_taken }
  }

  if dish.jobs.is_empty() { fail Refusal.no_jobs }

  if position is some(at) { @dishes[at] = dish } else { @dishes.push(dish) }
  position else @dishes.size - 1
}

pub spec fn has_distinct_names(dishes: [Dish]) -> Bool {
  opaque
  every i, a in dishes {
    every j, b in dishes { i == j or key_of(a.name) != key_of(b.name) }
  }
}

pub spec fn keeps_names_distinct(before: [Dish], after: [Dish]) -> Bool {
  if has_distinct_names(before) { has_distinct_names(after) }
}

// The result is optional so that a spec function can call it without knowing that it returns.
fn key_of(name: Str) -> Text? { unicode.name_key(name) }

// Returns a name that two of these dishes have, if there is one.
pub fn repeated_name(dishes: [Dish]) -> Text? {
  claim (result is none) == has_distinct_names(dishes)

  var keys = Set<Text>()
  for index, dish in dishes {
    invariant every key in keys {
      any earlier in dishes[..index] { key_of(earlier.name) == key }
    }

    invariant every earlier in dishes[..index] {
      key_of(earlier.name) is some(key) and keys.has(key)
    }

    invariant has_distinct_names(dishes[..index])

    if not keys.add(unicode.name_key(dish.name)) { return dish.name }
  }

  none
}
