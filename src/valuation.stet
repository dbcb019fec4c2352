// What each kind of tile would cost a place, counting both its mismatch and its price.
part proofs/valuation

import ./tiles { Shades, Tile, cell_mismatch, max_cell_mismatch, mismatch, tiles_per_set }

// The auction ends with every place within 1 of its best choice. A trade that improved on that
// would pass tiles around a ring of at most 55 kinds, and so gain at most 55. Costs are mismatches
// times 56, so any real gain would be at least 56, and there is none.
pub const cost_scale = tiles_per_set + 1

pub const max_cost = cost_scale * 2 * max_cell_mismatch

// An auction's prices stay below this. `ceilings_are_in_range` in proofs/auction.stet says why.
pub const max_price = 1 << 29

pub type Price = u32 where it <= max_price

// One lane for each kind, padded to whole vectors. A spare lane costs too much to be chosen.
pub const lanes = 64

type Key = u32 where it <= 1 << 30

// A cost and a price add up to more bits than would leave room for the kind. So a price is split
// into whole mismatches and a remainder, and the kinds are ranked by their remainders. A kind's key
// is then its mismatches times 64 plus its rank. Keys are in the same order as the exact totals, no
// two are equal, and each says which kind it's for.
pub type Market {
  pub readonly kinds: ProofOnly<List<Tile>>,
  // The parts of the keys for each end's mismatch on each grey, and for the price and the rank.
  of_high_end: List<[Key; lanes]>,
  of_low_end: List<[Key; lanes]>,
  of_price: [Key; lanes],
  // Each kind's remainder times 64, plus the kind itself, which breaks ties.
  remainders: [u32; lanes],
  kind_by_rank: [u8; lanes],
  pub readonly prices: [Price; lanes] = [0; lanes],
} where of_high_end.size == 256, of_low_end.size == 256
  claim 2 <= @kinds.size <= tiles_per_set
  claim every grey in 0..256 {
    is_for_grey(@of_high_end[grey], @of_low_end[grey], u8(grey), @kinds)
  }
  claim every kind in 0..lanes {
    rank = rank_among(@remainders, @remainders[kind])
    @remainders[kind] == @prices[kind] % cost_scale * lanes + kind
      and @of_price[kind] == @prices[kind] / cost_scale * lanes + rank
      and rank < lanes
      and @kind_by_rank[rank] == kind
  }

spec fn is_for_grey(high: [Key; lanes], low: [Key; lanes], grey: u8, kinds: [Tile]) -> Bool {
  every kind in 0..lanes {
    if kinds.get(kind) is some(tile) {
      high[kind] == lanes * cell_mismatch(grey, tile.high)
        and low[kind] == lanes * cell_mismatch(grey, tile.low)
    } else {
      high[kind] == 1 << 30 and low[kind] == 1 << 30
    }
  }
}

spec fn rank_among(remainders: [u32], remainder: u32) -> Int {
  remainders.count(other => other < remainder)
}

// A place's cheapest kind, the next cheapest, and how much less mismatch the first has. That's
// negative if the first is only cheaper for its price.
pub data Choice { kind: u8, rival: u8, saving: Int }

// The plain numbers that the keys stand for.
pub spec fn Market.mismatch(self, shades: Shades, kind: Int) -> Int {
  if @kinds.get(kind) is some(tile) { mismatch(shades, tile) } else { 0 }
}

pub spec fn Market.cost(self, shades: Shades, kind: Int) -> Int {
  cost_scale * @mismatch(shades, kind) + (@prices.get(kind) else 0)
}

// Of kinds that cost the same, the first is preferred.
pub spec fn Market.prefers(self, shades: Shades, kind: Int, other: Int) -> Bool {
  @cost(shades, kind) + Int(kind > other) <= @cost(shades, other)
}

pub spec fn Market.are_best_two(self, shades: Shades, kind: Int, rival: Int) -> Bool {
  0 <= kind < @kinds.size
    and 0 <= rival < @kinds.size
    and kind != rival
    and @prefers(shades, kind, rival)
    and every other in 0..@kinds.size { other == kind or @prefers(shades, rival, other) }
}

pub spec fn Market.has_risen_from(self, earlier: Market) -> Bool {
  @kinds == earlier.kinds and every kind in 0..lanes { @prices[kind] >= earlier.prices[kind] }
}

// The lowest price of any other kind.
pub spec fn Market.lowest_but(self, kind: Int) -> Int {
  opaque

  claim every other in 0..@kinds.size { other == kind or result <= @prices[other] }
  claim any other in 0..@kinds.size { other != kind and result == @prices[other] }

  var at = if kind == 0 { 1 } else { 0 }
  for other in 0..@kinds.size {
    invariant 0 <= at < @kinds.size and at != kind
    invariant every done in 0..other { done == kind or @prices[at] <= @prices[done] }

    if other != kind and @prices[other] < @prices[at] { at = other }
  }

  @prices[at]
}

// Every price starts at 0.
pub fn Market.new(kinds: [Tile]) -> Market {
  require 2 <= kinds.size <= tiles_per_set
  claim result.kinds == kinds and result.prices == [0; lanes]

  var of_high_end = List<[Key; lanes]>.filled(256, [1 << 30; lanes]), of_low_end = of_high_end
  for grey in 0..256 {
    for kind, tile in kinds {
      of_high_end[grey][kind] = u32(lanes * cell_mismatch(u8(grey), tile.high))
      of_low_end[grey][kind] = u32(lanes * cell_mismatch(u8(grey), tile.low))
    }
  }

  var of_price: [Key; lanes] = [0; lanes]
  var remainders = [u32(0); lanes]
  var kind_by_rank = [u8(0); lanes]
  for kind in 0..lanes {
    (of_price[kind], remainders[kind], kind_by_rank[kind]) = (u32(kind), u32(kind), u8(kind))
  }

  proof ranks_start_in_order(remainders, lanes)
  Market { kinds: proof_only(kinds), of_high_end, of_low_end, of_price, remainders, kind_by_rank }
}

pub simd fn Market.set_price(edit self, kind: Size, price: Price) {
  require kind < lanes
  claim never panics
  claim @kinds == old @kinds and @prices[..] == (old @prices).with_item_at(kind, price)

  if price == @prices[kind] { return }

  (before, after) = (@remainders[kind], price % cost_scale * lanes + u32(kind))
  var new_rank = u32(0)
  for lane in 0..lanes {
    invariant new_rank == rank_among(@remainders[..lane], after)

    new_rank += u32(@remainders[lane] < after)
  }

  spec moved = @remainders.with_item_at(kind, after)
  proof ranks_move(@remainders, kind, after)
  proof ranks_are_in_order(@remainders)
  proof ranks_are_in_order(moved)
  new_rank -= u32(before < after)
  prove new_rank == rank_among(moved, after)
  old_rank = @of_price[kind] % lanes
  for lane in 0..lanes {
    remainder = @remainders[lane]
    @of_price[lane] = @of_price[lane] + u32(after < remainder) - u32(before < remainder)
  }

  if old_rank < new_rank {
    @kind_by_rank.copy_items(old_rank + 1, old_rank, new_rank - old_rank)
  } else {
    @kind_by_rank.copy_items(new_rank, new_rank + 1, old_rank - new_rank)
  }

  @kind_by_rank[new_rank] = u8(kind)
  @of_price[kind] = price / cost_scale * lanes + new_rank
  @remainders[kind] = after
  @prices[kind] = price
}

// Each loop here becomes a few vector operations.
pub simd fn Market.choose(self, shades: Shades) -> Choice {
  claim never panics
  claim @are_best_two(shades, result.kind, result.rival)
  claim result.saving == @mismatch(shades, result.rival) - @mismatch(shades, result.kind)

  high = @of_high_end[shades.bright]
  low = @of_low_end[shades.dark]
  var keys = [u32(0); lanes], best = u32.max_value(), gap = u32.max_value()
  for lane in 0..lanes { keys[lane] = high[lane] + low[lane] + @of_price[lane] }
  prove every lane in 0..lanes { keys[lane] == @key(shades, lane) }
  proof keys_rank_as_costs(self, shades)
  for lane in 0..lanes {
    invariant every done in 0..lane { best <= keys[done] }
    invariant if lane == 0 {
      best == u32.max_value()
    } else {
      any done in 0..lane { best == keys[done] }
    }

    best = min(best, keys[lane])
  }

  // The best key's own gap wraps around to the largest number.
  for lane in 0..lanes {
    invariant every done in 0..lane { keys[done] == best or Int(best) + 1 + gap <= keys[done] }
    invariant gap == u32.max_value() or any done in 0..lane { Int(best) + 1 + gap == keys[done] }

    gap = min(gap, keys[lane] -% (best +% 1))
  }

  next_best = Int(best) + 1 + gap

  (kind, rival) = (@kind_by_rank[best % lanes], @kind_by_rank[next_best % lanes])
  prove keys[0] != keys[1] and keys[0] < 1 << 31 and keys[1] < 1 << 31
  prove kind < @kinds.size and keys[kind] == best
  prove rival < @kinds.size and keys[rival] == next_best
  prove every other in 0..@kinds.size { other == kind or next_best <= keys[other] }
  saving = (next_best - @of_price[rival] - (Int(best) - @of_price[kind])) >> 6
  Choice { kind, rival, saving }
}
