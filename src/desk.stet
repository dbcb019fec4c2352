// Works out the bids of a batch of places, and sorts them by lot.
//
// A photograph's places have only a few thousand different shades, and a price changes only once in
// hundreds of bids. So a desk remembers its last choice for each shade, for as long as that holds.
import ./ledger { Bid, bid_of }
import ./palette { Palette, Ticket }
import ./tiles { Shades }
import ./valuation { Choice, Market, cost_scale, lanes }

// A choice, and its rival's price at the time. Prices only rise during a phase, so the choice holds
// until the rival's price changes or the chosen kind becomes the dearer of the two.
//
// It's one word, so that bidders with the same quote can be found quickly. From the top, it has 22
// bits for the saving, 30 for the rival's price, and 6 each for the rival and the kind.
type Quote { bits: Int }

// This never holds, since no price is as high as its rival's.
const no_quote = Quote { bits: -1 }

fn Quote.new(market: Market, shades: Shades) -> Quote {
  Choice { kind, rival, saving } = market.choose(shades)
  Quote { bits: (saving << 42) | (Int(market.prices[rival]) << 12) | (Int(rival) << 6) | Int(kind) }
}

fn Quote.kind(self) -> Int { @bits & 63 }
fn Quote.rival(self) -> Int { (@bits >> 6) & 63 }
fn Quote.rival_price(self) -> Int { (@bits >> 12) & 0x3fff_ffff }

// The price at which a place would as soon have the rival.
fn Quote.limit(self) -> Int { @rival_price() + cost_scale * (@bits >> 42) }

inline fn Quote.holds(self, market: Market) -> Bool {
  @rival_price() == market.prices[@rival()]
    and market.prices[@kind()] + Int(@kind() > @rival()) <= @limit()
}

pub type Desk {
  // There's one for each of the palette's shades.
  quotes: List<Quote>,
  // The bids for each kind.
  pub bids: [List<Bid>; lanes],
}

// What the bids depend on.
pub data Terms { palette: Palette, market: Market, epsilon: u32 }

pub fn Desk.new(palette: Palette) -> Desk {
  Desk { quotes: List.filled(palette.shades.size, no_quote), bids: [List<Bid>(); lanes] }
}

pub fn Desk.start_phase(edit self) { @quotes.fill(no_quote) }

// Adds each bid to its kind's list, and returns a bit for each kind that got any.
pub inline fn Desk.collect(edit self, terms: Terms, bidders: [Ticket]) -> u64 {
  edit quotes = @quotes[..]
  tag_mask = terms.palette.tag_mask()
  var wanted = u64(0), at = 0
  while at < bidders.size {
    var quote = quotes[bidders[at] & tag_mask]
    if not quote.holds(terms.market) { quote = requote(edit quotes, terms, bidders[at]) }

    wanted |= u64(1) << quote.kind()
    amount = u32(quote.limit() + terms.epsilon)
    edit bids = @bids[quote.kind()]
    loop {
      bids.push(bid_of(amount, bidders[at]))
      at += 1
      if at >= bidders.size or quotes[bidders[at] & tag_mask] != quote { break }
    }
  }

  wanted
}

// Every ticket with the spare tag comes here, even if its quote holds.
fn requote(edit quotes: [Quote], terms: Terms, ticket: Ticket) -> Quote {
  index = terms.palette.index_of(ticket)
  if index < terms.palette.tag_mask() or not quotes[index].holds(terms.market) {
    quotes[index] = Quote.new(terms.market, terms.palette.shades[index])
  }

  quotes[index]
}

// Replaces the desk's bids with those of a batch.
pub fn Desk.collect_batch(edit self, terms: Terms, bidders: [Ticket]) {
  // A crowd of bidders moves from kind to kind, and mustn't leave a large list behind at each.
  for edit bids in @bids {
    if bids.size < 32 { bids = [] } else { bids.clear() }
  }

  _ = @collect(terms, bidders)
}
