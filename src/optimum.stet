// Confirms that an assignment has the least mismatch, without trusting the auction.
//
// It looks for a price for each kind at which every place has the cheapest tile that it could get.
// Any other arrangement of the same tiles pays the same in prices, so it can't save on mismatch.
import ./tiles { Shades, Tile, cell_mismatch, complete_set, mismatch, tiles_per_set }

// Indexed by a tile's high end and then its low end.
type ByTile = [[Int; 10]; 10]

// True if no order of these tiles has less mismatch, whichever way around each one is turned.
pub spec fn is_unbeatable(places: [Shades], tiles: [Tile]) -> Bool {
  every rival: List<Tile>, turned: Set<Int> {
    if is_permutation(rival, tiles) {
      total(places, tiles, Set(), places.size) <= total(places, rival, turned, places.size)
    }
  }
}

// The mismatch of the first `count` places. A turned tile has its low end on the brighter cell.
spec fn total(places: [Shades], tiles: [Tile], turned: Set<Int>, count: Int) -> Int {
  if count <= 0 or count > places.size or count > tiles.size { return 0 }
  (shades, tile) = (places[count - 1], tiles[count - 1])
  total(places, tiles, turned, count - 1)
    + if turned.has(count - 1) {
      cell_mismatch(shades.bright, tile.low) + cell_mismatch(shades.dark, tile.high)
    } else {
      cell_mismatch(shades.bright, tile.high) + cell_mismatch(shades.dark, tile.low)
    }
}

pub fn is_optimal(places: [Shades], tiles: [Tile]) -> Bool {
  require tiles.size == places.size
  claim if result { is_unbeatable(places, tiles) }

  kinds = Set.of(tiles).keys()
  prices = propose_prices(places, tiles, kinds)
  if not all_are_content(places, tiles, kinds, prices) { return false }

  prove every rival: List<Tile>, turned: Set<Int> {
    if is_permutation(rival, tiles) {
      total(places, tiles, Set(), places.size) <= total(places, rival, turned, places.size)
    }
  } by {
    no_rival_is_better(places, tiles, kinds, prices, rival, turned)
  }

  true
}

fn price_of(prices: ByTile, tile: Tile) -> Int { prices[tile.high][tile.low] }

spec fn is_content(shades: Shades, tile: Tile, kinds: [Tile], prices: ByTile) -> Bool {
  every other in kinds {
    mismatch(shades, tile) + price_of(prices, tile)
      <= mismatch(shades, other) + price_of(prices, other)
  }
}

fn all_are_content(places: [Shades], tiles: [Tile], kinds: [Tile], prices: ByTile) -> Bool {
  require tiles.size == places.size
  claim if result {
    every at in 0..places.size { is_content(places[at], tiles[at], kinds, prices) }
  }

  for at, shades in places {
    paid = mismatch(shades, tiles[at]) + price_of(prices, tiles[at])
    if kinds.any(other => mismatch(shades, other) + price_of(prices, other) < paid) { return false }
  }

  true
}

// Raises each kind's price until no holder of another kind prefers it, by Bellman and Ford's
// method. If the assignment is optimal, that takes no more passes than there are kinds.
fn propose_prices(places: [Shades], tiles: [Tile], kinds: [Tile]) -> ByTile {
  // For each kind, the most that one of its holders would gain from each of the kinds.
  var gains = Map<Tile, List<Int>>()
  for at, shades in places {
    own = mismatch(shades, tiles[at])
    edit best = gains.get_or_insert_by(tiles[at], () => List.filled(kinds.size, Int.min_value()))
    for kind, other in kinds { best[kind] = max(best[kind], own - mismatch(shades, other)) }
  }

  var prices: ByTile = [[0; 10]; 10]
  for _ in kinds {
    for held, best in gains {
      for kind, other in kinds {
        needed = price_of(prices, held) + best[kind]
        prices[other.high][other.low] = max(price_of(prices, other), needed)
      }
    }
  }

  prices
}

proof fn no_rival_is_better(
  places: [Shades],
  tiles: [Tile],
  kinds: [Tile],
  prices: ByTile,
  rival: [Tile],
  turned: Set<Int>,
) {
  require tiles.size == places.size, is_permutation(rival, tiles)
  require every tile in tiles { kinds.has(tile) }
  require every at in 0..places.size { is_content(places[at], tiles[at], kinds, prices) }
  claim total(places, tiles, Set(), places.size) <= total(places, rival, turned, places.size)

  // Both arrangements have the same tiles, so their prices cancel out.
  permutation_sum(rival, tiles, tile => price_of(prices, tile))
  rival_pays_no_less(places, tiles, kinds, prices, rival, turned, places.size)
}

proof fn rival_pays_no_less(
  places: [Shades],
  tiles: [Tile],
  kinds: [Tile],
  prices: ByTile,
  rival: [Tile],
  turned: Set<Int>,
  count: Int,
) {
  require tiles.size == places.size, rival.size == places.size, 0 <= count <= places.size
  require every tile in rival { kinds.has(tile) }
  require every at in 0..places.size { is_content(places[at], tiles[at], kinds, prices) }
  claim total(places, tiles, Set(), count) + tiles[..count].sum(tile => price_of(prices, tile))
    <= total(places, rival, turned, count) + rival[..count].sum(tile => price_of(prices, tile))

  if count > 0 {
    rival_pays_no_less(places, tiles, kinds, prices, rival, turned, count - 1)
  }
}
