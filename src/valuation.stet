// What each kind of tile would cost a place, counting both its mismatch and its price.
import ./tiles { Shades, Tile, cell_mismatch, tiles_per_set }

// The auction ends with every place within 1 of its best choice. A trade that improved on that
// would pass tiles around a ring of at most 55 kinds, and so gain at most 55. Costs are mismatches
// times 56, so any real gain would be at least 56, and there is none.
pub const cost_scale = tiles_per_set + 1

// An auction's prices stay below this. See `Auction.start_phase`.
pub const max_price = 1 << 29

pub type Price = u32 where it <= max_price

// One lane for each kind, padded to whole vectors. A spare lane costs too much to be chosen.
pub const lanes = 64

type Key = u32 where it <= 1 << 30

// A cost and a price add up to more bits than would leave room for the kind. So a price is split
// into whole mismatches and a remainder, and the kinds are ranked by their remainders. A kind's key
// is then its mismatches times 64 plus its rank. Keys are in the same order as the exact totals, no
// two are equal, and each says which kind it's for.
pub type Market {
  // The parts of the keys for each end's mismatch on each grey, and for the price and the rank.
  of_high_end: List<[Key; lanes]>,
  of_low_end: List<[Key; lanes]>,
  of_price: [Key; lanes],
  // Each kind's remainder times 64, plus the kind itself, which breaks ties.
  remainders: [u32; lanes],
  kind_by_rank: [u8; lanes],
  pub readonly prices: [Price; lanes] = [0; lanes],
} where of_high_end.size == 256, of_low_end.size == 256

// A place's cheapest kind, the next cheapest, and how much less mismatch the first has. That's
// negative if the first is only cheaper for its price.
pub data Choice { kind: u8, rival: u8, saving: Int }

// Every price starts at 0.
pub fn Market.new(kinds: [Tile]) -> Market {
  require 2 <= kinds.size <= tiles_per_set

  var of_high_end = List<[Key; lanes]>.filled(256, [1 << 30; lanes]), of_low_end = of_high_end
  for grey in 0..256 {
    for kind, tile in kinds {
      of_high_end[grey][kind] = u32(lanes * cell_mismatch(u8(grey), tile.high))
      of_low_end[grey][kind] = u32(lanes * cell_mismatch(u8(grey), tile.low))
    }
  }

  var of_price: [Key; lanes] = [0; lanes]
  var remainders = [u32(0); lanes]
  var kind_by_rank = [u8(0); lanes]
  for kind in 0..lanes {
    (of_price[kind], remainders[kind], kind_by_rank[kind]) = (u32(kind), u32(kind), u8(kind))
  }

  Market { of_high_end, of_low_end, of_price, remainders, kind_by_rank }
}

pub simd fn Market.set_price(edit self, kind: Size, price: Price) {
  if price == @prices[kind] { return }

  (before, after) = (@remainders[kind], price % cost_scale * lanes + u32(kind))
  var new_rank = u32(0)
  for lane in 0..lanes { new_rank += u32(@remainders[lane] < after) }
  new_rank -= u32(before < after)
  old_rank = @of_price[kind] % lanes
  for lane in 0..lanes {
    remainder = @remainders[lane]
    @of_price[lane] = @of_price[lane] + u32(after < remainder) - u32(before < remainder)
  }

  if old_rank < new_rank {
    @kind_by_rank.copy_items(old_rank + 1, old_rank, new_rank - old_rank)
  } else {
    @kind_by_rank.copy_items(new_rank, new_rank + 1, old_rank - new_rank)
  }

  @kind_by_rank[new_rank] = u8(kind)
  @of_price[kind] = price / cost_scale * lanes + new_rank
  @remainders[kind] = after
  @prices[kind] = price
}

// Of kinds that cost the same, the first is chosen. Each loop here becomes a few vector operations.
pub simd fn Market.choose(self, shades: Shades) -> Choice {
  high = @of_high_end[shades.bright]
  low = @of_low_end[shades.dark]
  var keys = [u32(0); lanes], best = u32.max_value(), gap = u32.max_value()
  for lane in 0..lanes { keys[lane] = high[lane] + low[lane] + @of_price[lane] }
  for lane in 0..lanes { best = min(best, keys[lane]) }

  // The best key's own gap wraps around to the largest number.
  for lane in 0..lanes { gap = min(gap, keys[lane] -% (best +% 1)) }
  next_best = Int(best) + 1 + gap

  (kind, rival) = (@kind_by_rank[best % lanes], @kind_by_rank[next_best % lanes])
  saving = (next_best - @of_price[rival] - (Int(best) - @of_price[kind])) >> 6
  Choice { kind, rival, saving }
}
