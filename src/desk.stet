// Works out the bids of a batch of places, and sorts them by lot.
//
// A photograph's places have only a few thousand different shades, and a price changes only once in
// hundreds of bids. So a desk remembers its last choice for each shade, for as long as that holds.
part proofs/desk

import ./ledger { Bid, amount_of, bid_of }
import ./palette { Palette, Ticket }
import ./tiles { Shades, max_cell_mismatch }
import ./valuation { Choice, Market, Price, cost_scale, lanes, max_cost, max_price }

// A choice, and its rival's price at the time. Prices only rise during a phase, so the choice holds
// until the rival's price changes or the chosen kind becomes the dearer of the two.
//
// It's one word, so that bidders with the same quote can be found quickly. From the top, it has 22
// bits for the saving, 30 for the rival's price, and 6 each for the rival and the kind.
type Quote { bits: Int }

// This never holds, since no price is as high as its rival's.
const no_quote = Quote { bits: -1 }

fn Quote.new(market: Market, shades: Shades) -> Quote {
  claim result.is_sound(market, shades) and result.holds(market)

  Choice { kind, rival, saving } = market.choose(shades)
  Quote.of(kind, rival, market.prices[rival], saving)
}

inline fn Quote.of(kind: u8, rival: u8, rival_price: Price, saving: Int) -> Quote {
  proved require kind < lanes, rival < lanes, saving.abs() <= 2 * max_cell_mismatch
  claim never panics
  claim result.kind() == kind and result.rival() == rival
  claim result.rival_price() == rival_price and result.saving() == saving

  Quote { bits: (saving << 42) | (Int(rival_price) << 12) | (Int(rival) << 6) | Int(kind) }
}

fn Quote.kind(self) -> Int { @bits & 63 }
fn Quote.rival(self) -> Int { (@bits >> 6) & 63 }
fn Quote.rival_price(self) -> Int { (@bits >> 12) & 0x3fff_ffff }
fn Quote.saving(self) -> Int { @bits >> 42 }

// The price at which a place would as soon have the rival.
fn Quote.limit(self) -> Int { @rival_price() + cost_scale * @saving() }

inline fn Quote.holds(self, market: Market) -> Bool {
  @rival_price() == market.prices[@rival()]
    and market.prices[@kind()] + Int(@kind() > @rival()) <= @limit()
}

// What stays true of a quote as prices rise: at its price then, the rival beats all the rest.
spec fn Quote.is_sound(self, market: Market, shades: Shades) -> Bool {
  (kind, rival, count) = (@kind(), @rival(), market.kinds.size)
  rival_cost = cost_scale * market.mismatch(shades, rival) + @rival_price()
  self == no_quote
    or (kind < count
      and rival < count
      and kind != rival
      and @saving() == market.mismatch(shades, rival) - market.mismatch(shades, kind)
      and every other in 0..count {
        other == kind or rival_cost + Int(rival > other) <= market.cost(shades, other)
      })
}

spec fn are_sound(quotes: [Quote], terms: Terms) -> Bool {
  quotes.size == terms.palette.shades.size and every index, quote in quotes {
    quote.is_sound(terms.market, terms.palette.shades[index])
      and (index != terms.palette.tag_mask() or quote == no_quote)
  }
}

pub type Desk {
  // There's one for each of the palette's shades.
  quotes: List<Quote>,
  // The bids for each kind.
  pub bids: [List<Bid>; lanes],
}

// What the bids depend on.
pub data Terms { palette: Palette, market: Market, epsilon: u32 }

// The kind that a place bids for and the amount, when they're worked out afresh.
pub spec fn Terms.offer(self, ticket: Ticket) -> (Int, Int) {
  opaque

  shades = @palette.shades.get(@palette.index_for(ticket)) else return (-1, 0)
  Choice { kind, rival, .. } = @market.choose(shades)
  margin = @market.cost(shades, rival) - @market.cost(shades, kind)
  (kind, (@market.prices.get(kind) else 0) + margin + @epsilon)
}

pub spec fn Terms.bids_for(self, kind: Int, bidders: [Ticket]) -> [Bid] {
  bidders
    .filter(ticket => @offer(ticket).0 == kind)
    .map(ticket => bid_of(u32.of(@offer(ticket).1) else 0, ticket))
}

// A bid always beats its kind's price, and is never far above the lowest of the other prices.
pub proof fn Terms.bids_are_in_range(self, kind: Int, bidders: [Ticket]) {
  require 0 <= kind < lanes, 1 <= @epsilon <= max_price
  claim kind < @market.kinds.size or @bids_for(kind, bidders).size == 0
  claim every bid in @bids_for(kind, bidders) {
    @market.prices[kind] < amount_of(bid) <= @market.lowest_but(kind) + max_cost + @epsilon
  }

  prove every ticket in bidders {
    if @offer(ticket).0 == kind {
      kind < @market.kinds.size
        and @market.prices[kind]
          < @offer(ticket).1
          <= @market.lowest_but(kind) + max_cost + @epsilon
    }
  } by {
    offer_is_in_range(self, kind, ticket)
  }
}

pub spec fn Terms.bid_count(self, kinds: Int, bidders: [Ticket]) -> Int {
  range_list(0, kinds).sum(kind => @bids_for(kind, bidders).size)
}

// No place bids twice in a round.
pub proof fn Terms.bids_are_few(self, kinds: Int, bidders: [Ticket]) {
  require kinds >= 0
  claim @bid_count(kinds, bidders) == bidders.count(ticket => 0 <= @offer(ticket).0 < kinds)

  if kinds > 0 { @bids_are_few(kinds - 1, bidders) }
}

pub spec fn Desk.is_sound(self, terms: Terms) -> Bool { are_sound(@quotes, terms) }

pub spec fn Desk.quote_count(self) -> Int { @quotes.size }

pub proof fn Desk.stays_sound(self, earlier: Terms, later: Terms) {
  require @is_sound(earlier)
  require identical(later.palette, earlier.palette), later.market.has_risen_from(earlier.market)
  claim @is_sound(later)
}

pub fn Desk.new(palette: Palette) -> Desk {
  Desk { quotes: List.filled(palette.shades.size, no_quote), bids: [List<Bid>(); lanes] }
}

// Prices fall between phases, so nothing that's remembered can be kept.
pub fn Desk.start_phase(edit self) {
  claim every terms: Terms {
    @is_sound(terms) == (terms.palette.shades.size == old @quote_count())
  }

  @quotes.fill(no_quote)
}

// Adds each bid to its kind's list, and returns a bit for each kind that got any.
pub inline fn Desk.collect(edit self, terms: Terms, bidders: [Ticket]) -> u64 {
  proved require @is_sound(terms)
  claim terminates
  claim bidders.size == 0 or 0 <= terms.offer(bidders[0]).0 < terms.market.kinds.size
  claim @is_sound(terms)

  // What the desk remembers makes no difference to any bid.
  claim every kind in 0..lanes {
    @bids[kind] == (old @bids)[kind] + terms.bids_for(kind, bidders)
  }

  claim every kind in 0..lanes {
    ((result >> kind) & 1 == 1) == (@bids[kind].size > (old @bids)[kind].size)
  }

  claim @bids.sum(bids => bids.size) == (old @bids).sum(bids => bids.size) + bidders.size

  edit quotes = @quotes[..]
  tag_mask = terms.palette.tag_mask()
  var wanted = u64(0), at = 0
  while at < bidders.size {
    decreases bidders.size - at
    invariant are_sound(quotes, terms)
    invariant at == 0 or 0 <= terms.offer(bidders[0]).0 < terms.market.kinds.size
    invariant every kind in 0..lanes {
      ((wanted >> kind) & 1 == 1) == (@bids[kind].size > (old @bids)[kind].size)
    }

    invariant @bids.sum(bids => bids.size) == (old @bids).sum(bids => bids.size) + at
    invariant every kind in 0..lanes {
      @bids[kind] == (old @bids)[kind] + terms.bids_for(kind, bidders[..at])
    }

    var quote = quotes[bidders[at] & tag_mask]
    if not quote.holds(terms.market) { quote = requote(edit quotes, terms, bidders[at]) }

    proof held_quote_is_fresh(quotes, terms, quote, bidders[at])
    wanted |= u64(1) << quote.kind()
    amount = u32(quote.limit() + terms.epsilon)
    spec first = at
    edit bids = @bids[quote.kind()]
    loop {
      invariant first <= at < bidders.size
        and terms.offer(bidders[at]) == (quote.kind(), Int(amount))
      invariant bids == (old @bids)[quote.kind()] + terms.bids_for(quote.kind(), bidders[..at])
      invariant every kind in 0..lanes {
        kind == quote.kind()
          or terms.bids_for(kind, bidders[..at]) == terms.bids_for(kind, bidders[..first])
      }

      proof one_more_bidder(terms, bidders, at)
      bids.push(bid_of(amount, bidders[at]))
      at += 1
      if at >= bidders.size or quotes[bidders[at] & tag_mask] != quote { break }
      proof held_quote_is_fresh(quotes, terms, quote, bidders[at])
    }
  }

  wanted
}

// Every ticket with the spare tag comes here, even if its quote holds.
fn requote(edit quotes: [Quote], terms: Terms, ticket: Ticket) -> Quote {
  proved require are_sound(quotes, terms)
  claim are_sound(quotes, terms) and result.holds(terms.market)
  claim quotes.get(terms.palette.index_for(ticket)) == result

  index = terms.palette.index_of(ticket)
  if index < terms.palette.tag_mask() or not quotes[index].holds(terms.market) {
    quotes[index] = Quote.new(terms.market, terms.palette.shades[index])
  }

  quotes[index]
}

const smallest_crowd = 32

// Replaces the desk's bids with those of a batch.
pub fn Desk.collect_batch(edit self, terms: Terms, bidders: [Ticket]) {
  proved require @is_sound(terms)
  claim terminates
  claim bidders.size == 0 or 0 <= terms.offer(bidders[0]).0 < terms.market.kinds.size
  claim @is_sound(terms)
  claim every kind in 0..lanes { @bids[kind] == terms.bids_for(kind, bidders) }

  // A crowd of bidders moves from kind to kind, and a list that's only cleared keeps the room that
  // it needed for them. So a list is freed if its last batch was small, which shows that any crowd
  // has moved on. If that batch was large, the room is likely to be needed again.
  for edit bids in @bids {
    if bids.size < smallest_crowd { bids = [] } else { bids.clear() }
  }

  _ = @collect(terms, bidders)
}
