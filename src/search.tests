import ./network { deadline }

// Schedules jobs of these lengths, which have to be over by the deadline and share one resource.
fn schedule(lengths: [Int], horizon: Size, capacity: Size, settings: [Int] = []) -> Outcome {
  var network = Network(lengths.size + 1, horizon), holds = List<Hold>()
  for index, length in lengths {
    event = index + 1
    if not network.limit(deadline, event, -length) { return :impossible }
    holds.push(Hold { from: event, to: event, extra: length, setting: settings.get(index) })
  }

  latest_times(network, [Resource { capacity, holds }])
}

test "jobs are as late as they can be" {
  expect schedule([5, 5], 60, 2) == :found([0, -5, -5])
  expect schedule([5, 5, 5], 60, 1) is :found(times) and times.sorted() == [-15, -10, -5, 0]
}

test "a tight packing is found, and a tighter one is impossible" {
  expect schedule([3, 3, 2, 2, 2], 6, 2) is :found(_)
  expect schedule([4, 4, 4], 7, 2) is :impossible
  expect schedule([1], 60, 0) is :impossible
}

test "holds with the same setting share" {
  expect schedule([5, 5], 5, 1, [400, 400]) is :found(_)
  expect schedule([5, 5], 9, 1, [400, 425]) is :impossible
  expect schedule([5, 5], 10, 1, [400, 425]) is :found(_)
}

test "too much work is seen without trying each order" {
  expect schedule(List.filled(30, 2), 59, 1) is :impossible
  expect schedule(List.filled(30, 2), 60, 1) is :found(_)
}

test "the search gives up on a packing that has too many orders to try" {
  expect schedule(List.filled(21, 2), 21, 2) is :gave_up
}
