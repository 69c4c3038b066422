// Finds times for events that compete for things, such as a cook's hands.
//
// It works backward from the deadline. Every event starts as late as it can be. While something is
// wanted by too many at once, one of them has to finish before another starts, so the search tries
// each such order in turn. That covers every schedule, unless it runs out of patience.
import ./network { Network }

// Something is in use from the event `from` until `extra` minutes after the event `to`. Holds that
// have the same setting don't compete.
pub data Hold { from: Size, to: Size, extra: Int = 0, setting: Int? = none }

// If its holds have settings, its capacity has to be 1.
pub data Resource { capacity: Size, holds: List<Hold> }

// `found` has a time for each event.
pub type Outcome = found(List<Int>) | impossible | gave_up

// One hold ends before another starts. `room` is the most minutes that could be between them.
data Order { first: Hold, second: Hold, room: Int }

// The search gives up after this many dead ends, so that the form doesn't freeze.
const patience = 500

pub fn latest_times(take network: Network, resources: [Resource]) -> Outcome {
  var dead_ends = 0
  explore(edit network, resources, edit dead_ends)
}

fn explore(edit network: Network, resources: [Resource], edit dead_ends: Int) -> Outcome {
  if not resources.any(resource => is_overbooked(network, resource)) {
    orders = tightest_conflict(network, resources) else return :found(network.latest_times())
    for order in orders {
      mark = network.mark()
      if network.limit(order.second.from, order.first.to, -order.first.extra) {
        outcome = explore(edit network, resources, edit dead_ends)
        if outcome is not :impossible { return outcome }
        network.undo_to(mark)
      }

      // That order is ruled out, so the others needn't come back to it.
      if not network.limit(order.first.to, order.second.from, order.first.extra - 1) { break }
    }
  }

  dead_ends += 1
  if dead_ends > patience { :gave_up } else { :impossible }
}

// Looks at the latest times for holds that can't all be at once, and returns the orders that could
// part those with the least room. The roomiest order is first. Returns none if there's no conflict.
fn tightest_conflict(network: Network, resources: [Resource]) -> List<Order>? {
  var tightest: List<Order>? = none
  for resource in resources {
    for index in 0..resource.holds.size {
      conflict = conflict_at(network, resource, index) else continue
      orders = possible_orders(network, conflict)
      if orders.is_empty() { return orders }
      if tightest is some(best) and best[0].room <= orders[0].room { continue }
      tightest = orders
    }
  }

  tightest
}

// If there's no place for this hold when it starts, returns it and enough others to fill the
// places.
fn conflict_at(network: Network, resource: Resource, index: Size) -> List<Hold>? {
  hold = resource.holds[index]
  start = network.latest(hold.from)
  var rivals = List<Hold>()
  for other_index, other in resource.holds {
    competes = other_index != index and (hold.setting is none or hold.setting != other.setting)
    if competes and network.latest(other.from) <= start < network.latest(other.to) + other.extra {
      rivals.push(other)
    }
  }

  if rivals.size < resource.capacity { return none }
  rivals.sort_by(other => max(room(network, hold, other), room(network, other, hold)))
  rivals.truncate(resource.capacity)
  rivals.push(hold)
  rivals
}

fn room(network: Network, first: Hold, second: Hold) -> Int {
  network.most(first.to, second.from) - first.extra
}

fn possible_orders(network: Network, holds: [Hold]) -> List<Order> {
  var orders = List<Order>()
  for first in holds {
    for second in holds {
      orders.push(Order { first, second, room: room(network, first, second) })
    }
  }

  orders.retain(order => order.room >= 0)
  orders.sort_by(order => -order.room)
  orders
}

// Returns true if the holds that have to be within some stretch of time add up to more than it has.
// This saves trying every order of jobs that can't fit in any order.
fn is_overbooked(network: Network, resource: Resource) -> Bool {
  // Holds with the same setting may all be at once, so only one of them is counted.
  var settings = Set<Int>(), by_end = List<Hold>()
  for hold in resource.holds {
    if hold.setting is some(setting) and not settings.add(setting) { continue }
    by_end.push(hold)
  }

  by_end.sort_by(hold => network.latest(hold.to) + hold.extra)
  for opening in by_end {
    opens_at = network.earliest(opening.from)
    var booked = 0
    for hold in by_end {
      if network.earliest(hold.from) < opens_at { continue }
      booked += hold.extra - network.most(hold.to, hold.from)
      closes_at = network.latest(hold.to) + hold.extra
      if booked > (closes_at - opens_at) * resource.capacity { return true }
    }
  }

  false
}
