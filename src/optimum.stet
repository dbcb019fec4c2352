// Confirms that an assignment has the least mismatch, without trusting the auction.
//
// It looks for a price for each kind at which every place has the cheapest tile that it could get.
// Any other arrangement of the same tiles pays the same in prices, so it can't save on mismatch.
part proofs/optimum

import ./tiles { Pips, Shades, Tile, cell_mismatch, mismatch }
import ./valuation { lanes }

// Indexed by a tile's high end and then its low end.
type ByTile = [[Int; 10]; 10]

// A tile on a place of these shades.
data Holding { shades: Shades, tile: Tile }

// True if no order of these tiles has less mismatch, whichever way around each one is turned.
pub spec fn is_unbeatable(places: [Shades], tiles: [Tile]) -> Bool {
  every rival: List<Tile>, turned: Set<Int> {
    if is_permutation(rival, tiles) {
      total(places, tiles, Set(), places.size) <= total(places, rival, turned, places.size)
    }
  }
}

// The mismatch of the first `count` places. A turned tile has its low end on the brighter cell.
pub spec fn total(places: [Shades], tiles: [Tile], turned: Set<Int>, count: Int) -> Int {
  if count <= 0 or count > places.size or count > tiles.size { return 0 }
  (shades, tile) = (places[count - 1], tiles[count - 1])
  total(places, tiles, turned, count - 1)
    + if turned.has(count - 1) {
      cell_mismatch(shades.bright, tile.low) + cell_mismatch(shades.dark, tile.high)
    } else {
      cell_mismatch(shades.bright, tile.high) + cell_mismatch(shades.dark, tile.low)
    }
}

pub fn is_optimal(places: [Shades], tiles: [Tile]) -> Bool {
  require tiles.size == places.size
  claim if result { is_unbeatable(places, tiles) }

  holdings = different_holdings(places, tiles)
  kinds = Set.of(holdings.map(holding => holding.tile)).keys()
  prices = propose_prices(holdings, kinds)
  if not all_are_content(holdings, kinds, prices) { return false }

  prove every rival: List<Tile>, turned: Set<Int> {
    if is_permutation(rival, tiles) {
      total(places, tiles, Set(), places.size) <= total(places, rival, turned, places.size)
    }
  } by {
    no_rival_is_better(places, tiles, kinds, prices, rival, turned)
  }

  true
}

// Most places are just like some other, and only one of them has to be looked at.
fn different_holdings(places: [Shades], tiles: [Tile]) -> List<Holding> {
  require tiles.size == places.size
  claim every at in 0..places.size { result.has(Holding { shades: places[at], tile: tiles[at] }) }

  var holdings = Set<Holding>()
  for at, shades in places { holdings.add(Holding { shades, tile: tiles[at] }) }
  holdings.keys()
}

fn price_of(prices: ByTile, tile: Tile) -> Int { prices[tile.high][tile.low] }

spec fn is_content(shades: Shades, tile: Tile, kinds: [Tile], prices: ByTile) -> Bool {
  every other in kinds {
    mismatch(shades, tile) + price_of(prices, tile)
      <= mismatch(shades, other) + price_of(prices, other)
  }
}

fn all_are_content(holdings: [Holding], kinds: [Tile], prices: ByTile) -> Bool {
  claim if result {
    every holding in holdings { is_content(holding.shades, holding.tile, kinds, prices) }
  }

  for holding in holdings {
    Holding { shades, tile } = holding
    paid = mismatch(shades, tile) + price_of(prices, tile)
    if kinds.any(other => mismatch(shades, other) + price_of(prices, other) < paid) { return false }
  }

  true
}

// Raises each kind's price until no holder of another kind prefers it, by Bellman and Ford's
// method. If the assignment is optimal, that takes no more passes than there are kinds.
//
// The kinds' ends are kept in arrays with a lane for each kind, so that the inner loops run as
// whole vectors. The spare lanes are worked out too, but their prices are never used.
simd fn propose_prices(holdings: [Holding], kinds: [Tile]) -> ByTile {
  var highs = [Pips(0); lanes], lows = [Pips(0); lanes], positions: ByTile = [[0; 10]; 10]
  for kind, tile in kinds {
    (highs[kind], lows[kind], positions[tile.high][tile.low]) = (tile.high, tile.low, kind)
  }

  // For each kind, the most that one of its holders would gain from each of the kinds.
  var gains = List.filled(kinds.size, [i32.min_value(); lanes])
  for holding in holdings {
    Holding { shades, tile } = holding
    own = i32(mismatch(shades, tile))
    edit best = gains[positions[tile.high][tile.low]]
    for kind in 0..lanes {
      other = cell_mismatch(shades.bright, highs[kind]) + cell_mismatch(shades.dark, lows[kind])
      best[kind] = max(best[kind], own - i32(other))
    }
  }

  var by_kind = [0; lanes], prices: ByTile = [[0; 10]; 10]
  for _ in kinds {
    for held, best in gains {
      price = by_kind[held]
      for kind in 0..lanes { by_kind[kind] = max(by_kind[kind], price + best[kind]) }
    }
  }

  for kind, tile in kinds { prices[tile.high][tile.low] = by_kind[kind] }
  prices
}
