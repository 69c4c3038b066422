type Event = Int where 0 <= it <= 3
type Gap = Int where -4 <= it <= 4

const horizon = 5

// Tries every time for each of three events.
fn solutions(limits: [(Event, Event, Gap)]) -> List<[Int; 4]> {
  var found = List<[Int; 4]>()
  for a in -horizon..=0 {
    for b in -horizon..=0 {
      for c in -horizon..=0 {
        times = [0, a, b, c]
        if limits.all(((from, to, gap)) => times[to] - times[from] <= gap) { found.push(times) }
      }
    }
  }

  found
}

test "a network agrees with trying every time" (limits: List<(Event, Event, Gap)>) {
  var network = Network(4, horizon), kept = List<(Event, Event, Gap)>()
  for (from, to, gap) in limits {
    kept.push((from, to, gap))
    is_possible = not solutions(kept).is_empty()
    expect network.limit(from, to, gap) == is_possible
    if not is_possible { _ = kept.pop() }
  }

  all = solutions(kept)
  for from in 0..4 {
    for to in 0..4 {
      expect all.map(times => times[to] - times[from]).max() == network.most(from, to)
    }
  }
}

test "limits can be taken back" (limits: List<(Event, Event, Gap)>) {
  var network = Network(4, horizon)
  _ = network.limit(1, 2, -2)
  before = network
  for (from, to, gap) in limits { _ = network.limit(from, to, gap) }

  network.undo_to(before.mark())
  expect network == before
}
