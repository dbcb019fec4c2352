import random

test "levels come out from the lowest, with their tickets in order" (seed: u32, spread: u8) {
  var rng = random.new(seed), levels = Levels.new(), held = List<(u32, u32)>(), floor = 0
  for ticket in 0..300 {
    amount = u32(floor + 1 + rng.below(1 + Int(spread)))
    levels.at(amount).push(u32(ticket))
    held.push((amount, u32(ticket)))
    if not rng.chance(0.2) { continue }

    lowest = held.sorted()[0].0
    expect levels.remove_lowest() == (lowest, held.filter(bid => bid.0 == lowest).map(bid => bid.1))
    held.retain(bid => bid.0 != lowest)
    floor = lowest
  }

  var left = List<u32>()
  levels.each_ticket(ticket => left.push(ticket))
  expect left.sorted() == held.map(bid => bid.1)
}
