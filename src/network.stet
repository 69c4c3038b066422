// Events, and limits on the minutes between them. This is a simple temporal network: it keeps the
// tightest limit for every pair, so it always knows how late each event can be.

// Event 0 is the deadline, at time 0. No event is after it.
pub const deadline: Size = 0

pub type Network {
  size: Size,
  // The most minutes from each event to each other, a row at a time.
  gaps: List<Int>,
  // Each position in `gaps` that has changed, and what it held.
  changes: List<(Size, Int)> = [],
}

// No event may be more than `horizon` minutes before the deadline.
pub fn Network.new(size: Size, horizon: Size) -> Network {
  var gaps = List<Int>()
  for from in 0..size {
    for to in 0..size {
      gaps.push(if from == to or from == deadline { 0 } else { horizon })
    }
  }

  Network { size, gaps }
}

// Returns the most minutes that `to` can be after `from`.
pub fn Network.most(self, from: Size, to: Size) -> Int { @gaps[from * @size + to] }

pub fn Network.latest(self, event: Size) -> Int { @most(deadline, event) }

// All of the events can be at their latest times at once.
pub fn Network.latest_times(self) -> List<Int> { List.filled_by(@size, event => @latest(event)) }

pub fn Network.earliest(self, event: Size) -> Int { -@most(event, deadline) }

// Has `to` be at most `minutes` after `from`. Returns false, and changes nothing, if it can't be.
pub fn Network.limit(edit self, from: Size, to: Size, minutes: Int) -> Bool {
  if minutes + @most(to, from) < 0 { return false }

  for source in 0..@size {
    by_new_limit = @most(source, from) + minutes
    if by_new_limit >= @most(source, to) { continue }

    // Most of a search's time is spent in this loop, so the two rows are found before it.
    (onward, row) = (to * @size, source * @size)
    for target in 0..@size {
      (gap, at) = (by_new_limit + @gaps[onward + target], row + target)
      if gap < @gaps[at] { @changes.push((at, replace(edit @gaps[at], gap))) }
    }
  }

  true
}

// Returns a mark for `undo_to`.
pub fn Network.mark(self) -> Size { @changes.size }

// Takes back the limits that were added since the mark.
pub fn Network.undo_to(edit self, mark: Size) {
  while @changes.size > mark and @changes.pop() is some((at, gap)) { @gaps[at] = gap }
}
