// Sorts places from the latest to the earliest.
//
// Places are outbid in that order, so a level is mostly a few sorted runs, one for each level that
// its places came from. Merging those is several times quicker than sorting from scratch.
import masks
import sorted/numbers

const width = 16
type Row = [u32; width]

// Shorter runs are put together and sorted from scratch.
const shortest_run = 32

pub fn sort_latest_first(edit places: [u32]) {
  claim terminates

  if places.size <= 2 * shortest_run { return sort_from_scratch(edit places) }

  // Each of these starts a sorted run, which is longer than the next.
  var starts = List<Size>(), scratch = List<u32>(), at = 0
  while at < places.size {
    starts.push(at)
    at += sort_next_run(edit places[at..])
    while starts.size > 1 {
      (first, second) = (starts[starts.size - 2], starts[starts.size - 1])
      if at < places.size and second - first > 2 * (at - second) { break }
      merge(edit places[first..at], second - first, edit scratch)
      starts.pop()
    }
  }
}

fn sort_from_scratch(edit places: [u32]) {
  numbers.sort_u32s(edit places)
  places.reverse()
}

// Puts some of the first places in order, and returns how many.
simd fn sort_next_run(edit places: [u32]) -> Size {
  var end = run_size(places)
  if end >= shortest_run {
    if places[0] < places[1] { places[..end].reverse() }
    return end
  }

  // Look for a long run only now and then, as most levels that begin like this go on like this.
  end = 0
  loop {
    end = min(end + shortest_run + end / 4, places.size)
    if end == places.size or run_size(places[end..].first_items(shortest_run)) == shortest_run {
      break
    }
  }

  sort_from_scratch(edit places[..end])
  end
}

// Returns how many of the first places only rise, or only fall.
inline fn run_size(places: [u32]) -> Size {
  if places.size < 2 { return places.size }

  flip = if places[0] < places[1] { u32.max_value() } else { 0 }
  var at = 0
  while at + width < places.size {
    turns = masks.bitmask_x16(lane => (places[at + lane] ^ flip) < (places[at + lane + 1] ^ flip))
    if turns != 0 { return at + turns.trailing_zeros() + 1 }
    at += width
  }

  while at + 1 < places.size and (places[at] ^ flip) >= (places[at + 1] ^ flip) { at += 1 }
  at + 1
}

// Merges the sorted runs before and from `middle`.
fn merge(edit places: [u32], middle: Size, edit scratch: List<u32>) {
  // Those at each end that are in the right place already are left alone.
  (last_of_first, first_of_second) = (places[middle - 1], places[middle])
  if last_of_first >= first_of_second { return }
  start = places[..middle].partition_point(place => place > first_of_second)
  end = middle + places[middle..].partition_point(place => place > last_of_first)

  // Each run is padded with zeros, which sort to the end.
  scratch.clear()
  scratch.reserve(places.size + 4 * width)
  scratch.extend(places[start..middle])
  scratch.extend([u32(0); 2 * width])
  second = scratch.size
  scratch.extend(places[middle..end])
  scratch.extend([u32(0); 2 * width])
  merge_padded(scratch, second, edit places[start..end])
}

// Keeps the lower half of each two rows, and merges it with the next row of the run that's ahead.
simd fn merge_padded(runs: [u32], second: Size, edit merged: [u32]) {
  var kept = row_at(runs, 0), a = width, b = second, at = 0
  a_end = second - width
  b_end = runs.size - width
  loop {
    takes_b = Int(runs[b] > runs[a])
    next = row_at(runs, a + takes_b * (b - a))
    a = min(a + width * (1 - takes_b), a_end)
    b = min(b + width * takes_b, b_end)

    var high: Row = [0; width], low: Row = [0; width]
    for lane in 0..width {
      (high[lane], low[lane]) =
        (max(kept[lane], next[width - 1 - lane]), min(kept[lane], next[width - 1 - lane]))
    }

    sorted_high = sort_bitonic(high)
    kept = sort_bitonic(low)
    if at + width >= merged.size {
      return merged[at..].copy_from(sorted_high[..merged.size - at])
    }

    for lane in 0..width { merged[at + lane] = sorted_high[lane] }
    at += width
  }
}

inline fn row_at(places: [u32], at: Size) -> Row {
  require at + width <= places.size

  var row: Row = [0; width]
  for lane in 0..width { row[lane] = places[at + lane] }
  row
}

// Sorts a row that falls and then rises, or the other way around.
inline fn sort_bitonic(row: Row) -> Row { exchange(exchange(exchange(exchange(row, 8), 4), 2), 1) }

inline fn exchange(row: Row, gap: Size) -> Row {
  var other: Row = [0; width], ordered: Row = [0; width]
  for lane in 0..width { other[lane] = row[lane ^ gap] }
  for lane in 0..width {
    ordered[lane] = if lane & gap == 0 {
      max(row[lane], other[lane])
    } else {
      min(row[lane], other[lane])
    }
  }

  ordered
}
