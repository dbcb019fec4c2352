import random

test "it sorts any mix of rising, falling and shuffled stretches" (seed: u32) {
  var rng = random.new(seed), tickets = List<u32>()
  (most, top) = (1 << rng.between(1, 8), 1 << rng.between(4, 32))
  for _ in 0..rng.below(7) {
    var stretch = List.filled_by(rng.below(most), _ => u32(rng.below(top)))
    order = rng.below(4)
    if order > 0 { stretch.sort() }
    if order > 1 { stretch.reverse() }
    tickets.extend(stretch)
  }

  expected = tickets.sorted().reversed()
  sort_latest_first(edit tickets)
  expect tickets == expected
}

test "two runs are merged wherever they meet, with the first ticket in either" {
  (middle, zero_is_first) = (each(32, 33, 47, 48, 49, 68), each(false, true))
  evens = List.filled_by(if zero_is_first { middle } else { 100 - middle }, at => u32(2 * at))
  odds = List.filled_by(100 - evens.size, at => u32(2 * at + 1))
  var tickets = if zero_is_first { evens + odds.reversed() } else { odds + evens.reversed() }
  sort_latest_first(edit tickets)
  expect tickets == (evens + odds).sorted().reversed()
}
