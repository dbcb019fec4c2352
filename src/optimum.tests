import random
import ./exhaustive { Greys, Stock, least_mismatch, total_mismatch }
import ./tiles { complete_set }
import ./wins { run_auction }

test "it agrees with exhaustive search" (stock: Stock, greys: Greys, seed: u32, swaps: u8) {
  var rng = random.new(seed)
  places = greys.places(stock.kinds * stock.copies, edit rng)
  var tiles = run_auction(places, rng.sample(complete_set(), stock.kinds)).0
  for _ in 0..Int(swaps % 3) { tiles.swap(rng.below(tiles.size), rng.below(tiles.size)) }
  is_least = total_mismatch(places, tiles) == least_mismatch(places, tiles)
  expect is_optimal(places, tiles) == is_least
}

test "it refuses the smallest slip in a whole set" {
  var rng = random.new(1)
  places = Greys.nearly_flat.places(3 * 55, edit rng)
  var tiles = run_auction(places, complete_set()).0
  expect is_optimal(places, tiles)

  // Of the swaps that add to the mismatch, make the one that adds least.
  var slips = List<(Int, Int, Int)>()
  for a in 0..places.size {
    for b in 0..a {
      pair = [places[a], places[b]]
      added =
        total_mismatch(pair, [tiles[b], tiles[a]]) - total_mismatch(pair, [tiles[a], tiles[b]])
      if added > 0 { slips.push((added, a, b)) }
    }
  }

  (_, first, second) = slips.sorted()[0]
  tiles.swap(first, second)
  expect not is_optimal(places, tiles)
}
