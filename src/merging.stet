// Sorts tickets from the latest to the earliest.
//
// Tickets are outbid in that order, so a level is mostly a few sorted runs, one for each level that
// its tickets came from. Merging those is several times quicker than sorting from scratch.
import masks
import sorted/numbers
import ./palette { Ticket }

const width = 16
type Row = [u32; width]

// Shorter runs are put together and sorted from scratch.
const shortest_run = 32

pub fn sort_latest_first(edit tickets: [Ticket]) {
  claim terminates

  if tickets.size <= 2 * shortest_run { return sort_from_scratch(edit tickets) }

  // Each of these starts a sorted run, which is longer than the next.
  var starts = List<Size>(), scratch = List<u32>(), at = 0
  while at < tickets.size {
    starts.push(at)
    at += sort_next_run(edit tickets[at..])
    while starts.size > 1 {
      (first, second) = (starts[starts.size - 2], starts[starts.size - 1])
      if at < tickets.size and second - first > 2 * (at - second) { break }
      merge(edit tickets[first..at], second - first, edit scratch)
      starts.pop()
    }
  }
}

fn sort_from_scratch(edit tickets: [Ticket]) {
  numbers.sort_u32s(edit tickets)
  tickets.reverse()
}

// Puts some of the first tickets in order, and returns how many.
simd fn sort_next_run(edit tickets: [Ticket]) -> Size {
  var end = run_size(tickets)
  if end >= shortest_run {
    if tickets[0] < tickets[1] { tickets[..end].reverse() }
    return end
  }

  // Look for a long run only now and then, as most levels that begin like this go on like this.
  end = 0
  loop {
    end = min(end + shortest_run + end / 4, tickets.size)
    if end == tickets.size or run_size(tickets[end..].first_items(shortest_run)) == shortest_run {
      break
    }
  }

  sort_from_scratch(edit tickets[..end])
  end
}

// Returns how many of the first tickets only rise, or only fall.
inline fn run_size(tickets: [Ticket]) -> Size {
  if tickets.size < 2 { return tickets.size }

  flip = if tickets[0] < tickets[1] { u32.max_value() } else { 0 }
  var at = 0
  while at + width < tickets.size {
    turns = masks.bitmask_x16(lane => (tickets[at + lane] ^ flip) < (tickets[at + lane + 1] ^ flip))
    if turns != 0 { return at + turns.trailing_zeros() + 1 }
    at += width
  }

  while at + 1 < tickets.size and (tickets[at] ^ flip) >= (tickets[at + 1] ^ flip) { at += 1 }
  at + 1
}

// Merges the sorted runs before and from `middle`.
fn merge(edit tickets: [Ticket], middle: Size, edit scratch: List<u32>) {
  // Those at each end that are in the right order already are left alone.
  (last_of_first, first_of_second) = (tickets[middle - 1], tickets[middle])
  if last_of_first >= first_of_second { return }
  start = tickets[..middle].partition_point(ticket => ticket > first_of_second)
  end = middle + tickets[middle..].partition_point(ticket => ticket > last_of_first)

  // Each run is padded with zeros, which sort to the end.
  scratch.clear()
  scratch.reserve(tickets.size + 4 * width)
  scratch.extend(tickets[start..middle])
  scratch.extend([u32(0); 2 * width])
  second = scratch.size
  scratch.extend(tickets[middle..end])
  scratch.extend([u32(0); 2 * width])
  merge_padded(scratch, second, edit tickets[start..end])
}

// Keeps the lower half of each two rows, and merges it with the next row of the run that's ahead.
simd fn merge_padded(runs: [u32], second: Size, edit merged: [u32]) {
  var kept = row_at(runs, 0), a = width, b = second, at = 0
  a_end = second - width
  b_end = runs.size - width
  loop {
    takes_b = Int(runs[b] > runs[a])
    next = row_at(runs, a + takes_b * (b - a))
    a = min(a + width * (1 - takes_b), a_end)
    b = min(b + width * takes_b, b_end)

    var high: Row = [0; width], low: Row = [0; width]
    for lane in 0..width {
      (high[lane], low[lane]) =
        (max(kept[lane], next[width - 1 - lane]), min(kept[lane], next[width - 1 - lane]))
    }

    sorted_high = sort_bitonic(high)
    kept = sort_bitonic(low)
    if at + width >= merged.size {
      return merged[at..].copy_from(sorted_high[..merged.size - at])
    }

    for lane in 0..width { merged[at + lane] = sorted_high[lane] }
    at += width
  }
}

inline fn row_at(tickets: [Ticket], at: Size) -> Row {
  require at + width <= tickets.size

  var row: Row = [0; width]
  for lane in 0..width { row[lane] = tickets[at + lane] }
  row
}

// Sorts a row that falls and then rises, or the other way around.
inline fn sort_bitonic(row: Row) -> Row { exchange(exchange(exchange(exchange(row, 8), 4), 2), 1) }

inline fn exchange(row: Row, gap: Size) -> Row {
  var other: Row = [0; width], ordered: Row = [0; width]
  for lane in 0..width { other[lane] = row[lane ^ gap] }
  for lane in 0..width {
    ordered[lane] = if lane & gap == 0 {
      max(row[lane], other[lane])
    } else {
      min(row[lane], other[lane])
    }
  }

  ordered
}
