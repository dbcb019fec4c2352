// Why the keys are in the same order as the costs.
part of valuation

spec fn Market.key(self, shades: Shades, kind: Int) -> Int {
  require 0 <= kind < lanes

  @of_high_end[shades.bright][kind] + @of_low_end[shades.dark][kind] + @of_price[kind]
}

proof fn keys_rank_as_costs(market: Market, shades: Shades) {
  claim every kind in 0..lanes {
    market.kind_by_rank[market.key(shades, kind) % lanes] == kind
      and (market.key(shades, kind) < 1 << 31) == (kind < market.kinds.size)
  }

  claim every kind in 0..market.kinds.size {
    market.key(shades, kind) == lanes * market.mismatch(shades, kind) + market.of_price[kind]
  }

  claim every a in 0..market.kinds.size {
    every b in 0..market.kinds.size {
      (market.key(shades, a) <= market.key(shades, b)) == market.prefers(shades, a, b)
    }
  }

  prove every a in 0..market.kinds.size {
    every b in 0..market.kinds.size {
      (market.key(shades, a) <= market.key(shades, b)) == market.prefers(shades, a, b)
    }
  } by {
    two_keys_rank_as_costs(market, shades, a, b)
  }
}

proof fn two_keys_rank_as_costs(market: Market, shades: Shades, a: Int, b: Int) {
  require 0 <= a < market.kinds.size, 0 <= b < market.kinds.size
  claim (market.key(shades, a) <= market.key(shades, b)) == market.prefers(shades, a, b)

  (remainders, prices) = (market.remainders, market.prices)
  (rank_a, rank_b) = (rank_among(remainders, remainders[a]), rank_among(remainders, remainders[b]))
  whole_a = market.mismatch(shades, a) + prices[a] / cost_scale
  whole_b = market.mismatch(shades, b) + prices[b] / cost_scale
  ranks_are_in_order(remainders)
  prove (remainders[a] <= remainders[b]) == (rank_a <= rank_b)
  prove market.key(shades, a) == lanes * whole_a + rank_a and rank_a < lanes
  prove market.key(shades, b) == lanes * whole_b + rank_b and rank_b < lanes
  prove market.cost(shades, a) == cost_scale * whole_a + prices[a] % cost_scale
  prove market.cost(shades, b) == cost_scale * whole_b + prices[b] % cost_scale
  cases whole_a == whole_b
}

proof fn ranks_are_in_order(remainders: [u32]) {
  claim every remainder in remainders { rank_among(remainders, remainder) < remainders.size }
  claim every a in remainders {
    every b in remainders {
      (a < b) == (rank_among(remainders, a) < rank_among(remainders, b))
    }
  }
}

proof fn ranks_move(remainders: [u32], kind: Int, after: u32) {
  require 0 <= kind < remainders.size
  claim every remainder: u32 {
    rank_among(remainders.with_item_at(kind, after), remainder)
      == rank_among(remainders, remainder)
        + Int(after < remainder)
        - Int(remainders[kind] < remainder)
  }
}

proof fn ranks_start_in_order(remainders: [u32], count: Int) {
  require 0 <= count <= remainders.size, every kind, remainder in remainders { remainder == kind }
  claim every remainder: u32 {
    rank_among(remainders[..count], remainder) == min(remainder, count)
  }

  if count > 0 { ranks_start_in_order(remainders, count - 1) }
}
