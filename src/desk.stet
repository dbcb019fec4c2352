// Works out the bids of a batch of places, and sorts them by lot.
//
// A photograph's places have only a few thousand different shades, and a price changes only once in
// hundreds of bids. So a desk remembers its last choice for each shade, for as long as that holds.
import arrays
import hint
import ./ledger { Bid, bid_of }
import ./tiles { Shades }
import ./valuation { Choice, Market, cost_scale, lanes }

// Numbers the different shades that the places have.
pub type Palette { shades: List<Shades>, index_by_place: List<u16> }

pub fn Palette.of(places: [Shades]) -> Palette {
  var shades = List<Shades>(), counts_up_to = List.filled(1 << 16, u16(0))
  index_by_place = places.map(place => {
    edit count = counts_up_to[256 * Int(place.bright) + place.dark]
    if count == 0 {
      shades.push(place)
      count = u16(shades.size)
    }

    count - 1
  })

  Palette { shades, index_by_place }
}

// A choice, and its rival's price at the time. Prices only rise during a phase, so the choice holds
// until the rival's price changes or the chosen kind becomes the dearer of the two.
//
// It's one word, so that bidders with the same quote can be found quickly. From the top, it has 22
// bits for the saving, 30 for the rival's price, and 6 each for the rival and the kind.
type Quote { bits: Int }

// No price is as high as this one's rival's.
const no_quote = Quote { bits: -1 }

fn Quote.new(market: Market, shades: Shades) -> Quote {
  hint.no_inline()
  Choice { kind, rival, saving } = market.choose(shades)
  Quote { bits: (saving << 42) | (Int(market.prices[rival]) << 12) | (Int(rival) << 6) | Int(kind) }
}

fn Quote.kind(self) -> Int { @bits & 63 }
fn Quote.rival(self) -> Int { (@bits >> 6) & 63 }
fn Quote.rival_price(self) -> Int { (@bits >> 12) & 0x3fff_ffff }

// The price at which a place would as soon have the rival.
fn Quote.limit(self) -> Int { @rival_price() + cost_scale * (@bits >> 42) }

pub type Desk {
  quotes: List<Quote>,
  // The bids for each kind.
  pub bids: [List<Bid>; lanes],
}

pub fn Desk.new(palette: Palette) -> Desk {
  Desk { quotes: List.filled(palette.shades.size, no_quote), bids: arrays.filled_by(_ => []) }
}

pub fn Desk.start_phase(edit self) { @quotes.fill(no_quote) }

// What the bids depend on.
pub data Terms { palette: Palette, market: Market, epsilon: u32 }

// Adds each bid to its kind's list, and returns a bit for each kind that got any.
pub inline fn Desk.collect(edit self, terms: Terms, bidders: [u32]) -> u64 {
  edit quotes = @quotes[..]
  (indexes, prices) = (terms.palette.index_by_place[..], terms.market.prices[..])
  var wanted = u64(0), at = 0
  while at < bidders.size {
    index = indexes[bidders[at]]
    var quote = quotes[index], kind = quote.kind(), limit = quote.limit()
    price = Int(prices[kind])
    if quote.rival_price() != prices[quote.rival()]
        or (price >= limit and (price > limit or kind > quote.rival())) {
      quote = Quote.new(terms.market, terms.palette.shades[index])
      quotes[index] = quote
      (kind, limit) = (quote.kind(), quote.limit())
    }

    wanted |= u64(1) << kind
    amount = u32(limit + terms.epsilon)
    edit bids = @bids[kind]
    loop {
      bids.push(bid_of(amount, bidders[at]))
      at += 1
      if at >= bidders.size or quotes[indexes[bidders[at]]] != quote { break }
    }
  }

  wanted
}

// Replaces the desk's bids with those of a batch.
pub fn Desk.collect_batch(edit self, terms: Terms, bidders: [u32]) {
  for edit bids in @bids { bids.clear() }
  _ = @collect(terms, bidders)
}
