// Why the prices stay in range, and the auction comes to an end.
part of auction

// While a place has no tile, some kind has a free copy and its opening price, which is at most
// `most_apart`. So no other kind's price is above twice that, and no bid is above three times.
proof fn ceilings_are_in_range(market: Market, lots: [Lot]) {
  require lists_prices(market, lots), lots.sum(lot => lot.free) > 0
  require every kind, lot in lots {
    lot.price <= ceiling(market, kind) and (lot.free == 0 or lot.price <= most_apart)
  }

  claim every kind in 0..lots.size { ceiling(market, kind) <= 3 * most_apart <= max_price }

  // This is the kind that holds the others down.
  prove any lot in lots { lot.free > 0 }
}

proof fn ceilings_rise(earlier: Market, later: Market) {
  require later.has_risen_from(earlier)
  claim every kind in 0..lanes { ceiling(earlier, kind) <= ceiling(later, kind) }
}

proof fn sizes_add_up(lists: [List<Bid>], sizes: [Size]) {
  require lists.size == sizes.size, every at, size in sizes { lists[at].size == size }
  claim lists.sum(bids => bids.size) == sizes.sum()
}

// Each of these bids beats its kind's price, and isn't above its ceiling.
spec fn are_fair(bids: [Bid], market: Market, kind: Int) -> Bool {
  every bid in bids {
    0 <= kind < market.kinds.size and market.prices[kind] < amount_of(bid) <= ceiling(market, kind)
  }
}

spec fn are_in_range(lots: [Lot], won: [List<Bid>; lanes], market: Market) -> Bool {
  lots.size <= lanes and every kind, lot in lots {
    lot.is_under(won[kind], ceiling(market, kind)) and (lot.free == 0 or lot.price <= most_apart)
  }
}

// `wanted` has a bit for each kind that has bids which aren't settled yet.
spec fn are_waiting(
  bids: [List<Bid>; lanes],
  settled: [Size; lanes],
  wanted: u64,
  kinds: Int,
) -> Bool {
  every kind in 0..lanes {
    settled[kind] <= bids[kind].size
      and (kind < kinds or bids[kind].size == 0)
      and ((wanted >> kind) & 1 == 1) == (settled[kind] < bids[kind].size)
  }
}

// Each bid either took a free copy or left one place without a tile, and the price stayed put
// unless the last free copy went. The bids were all above the price `beaten`.
spec fn has_taken(before: Lot, after: Lot, losers: Int, bids: Int, beaten: Int) -> Bool {
  losers + before.free - after.free == bids
    and after.price >= before.price
    and (after.free == 0 or (before.free > 0 and after.price == before.price))
    and (bids > 0 or after.price == before.price)
    and after.work_left() + Int(bids > 0 and before.price == beaten) <= before.work_left()
}

proof fn bids_join_up(terms: Terms, bidders: [Ticket], start: Int, end: Int) {
  require 0 <= start <= end <= bidders.size
  claim every kind in 0..lanes {
    terms.bids_for(kind, bidders[..end]).size
      == terms.bids_for(kind, bidders[..start]).size
        + terms.bids_for(kind, bidders[start..end]).size
  }
}

proof fn losers_are_few(
  before: [Lot],
  after: [Lot],
  outcomes: [Outcome],
  terms: Terms,
  bidders: [Ticket],
) {
  require after.size == before.size, outcomes.size == before.size
  require every kind, lot in after {
    has_taken(
      before[kind],
      lot,
      outcomes[kind].losers.size,
      terms.bids_for(kind, bidders).size,
      before[kind].price,
    )
  }

  claim outcomes.sum(outcome => outcome.losers.size)
      + before.sum(lot => lot.free)
      - after.sum(lot => lot.free)
    <= bidders.size

  terms.bids_are_few(after.size, bidders)
  prove every count in 0..=after.size {
    outcomes[..count].sum(outcome => outcome.losers.size)
        + before[..count].sum(lot => lot.free)
        - after[..count].sum(lot => lot.free)
      == terms.bid_count(count, bidders)
  }
}

proof fn work_falls(before: [Lot], after: [Lot], kind: Int) {
  require after.size == before.size,
    every at, lot in after { lot.work_left() <= before[at].work_left() }
  claim work_left(after)
      + Int(0 <= kind < after.size and after[kind].work_left() < before[kind].work_left())
    <= work_left(before)

  last = after.size - 1
  if last >= 0 { work_falls(before[..last], after[..last], kind) }
}
