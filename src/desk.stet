// Works out the bids of a batch of places, and sorts them by lot.
//
// A photograph's places have only a few thousand different shades, and a price changes only once in
// hundreds of bids. So a desk remembers its last choice for each shade, for as long as that holds.
import arrays
import ./lot { Price, Run }
import ./tiles { Shades }
import ./valuation { Choice, Costs, Prices, cost_scale, lanes }

// Numbers the different shades that the places have.
pub type Palette { shades: List<Shades>, index_by_place: List<u16> }

pub fn Palette.of(places: [Shades]) -> Palette {
  var shades = List<Shades>(), counts_up_to = List.filled(1 << 16, u16(0))
  index_by_place = places.map(place => {
    edit count = counts_up_to[256 * Int(place.bright) + place.dark]
    if count == 0 {
      shades.push(place)
      count = u16(shades.size)
    }

    count - 1
  })

  Palette { shades, index_by_place }
}

// A choice, and its rival's price at the time. Prices only rise during a phase, so the choice holds
// until the rival's price changes or the chosen kind becomes the dearer of the two.
//
// It's one word, so that bidders with the same quote can be found quickly. From the top, it has 30
// bits for the rival's price, 22 for the saving, and 6 each for the rival and the kind.
type Quote { bits: u64 }

const no_quote = Quote { bits: u64.max_value() }
const saving_offset = 1 << 21

inline fn Quote.new(choice: Choice, prices: Prices) -> Quote {
  Quote {
    bits: (u64(prices[choice.rival]) << 34)
      | (u64(choice.saving + saving_offset) << 12)
      | (u64(choice.rival) << 6)
      | u64(choice.kind),
  }
}

fn Quote.kind(self) -> Int { Int(@bits & 63) }
fn Quote.rival(self) -> Int { Int((@bits >> 6) & 63) }
fn Quote.rival_price(self) -> Int { Int(@bits >> 34) }

// The price at which a place would as soon have the rival.
fn Quote.limit(self) -> Int {
  @rival_price() + cost_scale * (Int((@bits >> 12) & 0x3f_ffff) - saving_offset)
}

inline fn Quote.holds(self, prices: Prices) -> Bool {
  @rival_price() == prices[@rival()] and prices[@kind()] + Int(@kind() > @rival()) <= @limit()
}

pub type Desk {
  quotes: List<Quote>,
  // The bids for each kind. `wanted` has a bit for each kind that has any.
  pub runs: [List<Run>; lanes],
}

pub fn Desk.new(palette: Palette) -> Desk {
  Desk { quotes: List.filled(palette.shades.size, no_quote), runs: arrays.filled_by(_ => []) }
}

pub fn Desk.start_phase(edit self) { @quotes.fill(no_quote) }

// Adds the bids of `bidders[first..]` to the runs, and returns a bit for each kind that they're
// for.
pub inline fn Desk.collect(
  edit self,
  bidders: [u32],
  first: Size,
  palette: Palette,
  costs: Costs,
  prices: Prices,
  epsilon: i32,
) -> u64 {
  edit quotes = @quotes[..]
  indexes = palette.index_by_place[..]
  var wanted = u64(0), at = first
  while at < bidders.size {
    index = indexes[bidders[at]]
    var quote = quotes[index]
    if not quote.holds(prices) {
      quote = Quote.new(costs.choose(palette.shades[index], prices), prices)
      quotes[index] = quote
    }

    start = at
    at += 1
    while at < bidders.size and quotes[indexes[bidders[at]]] == quote { at += 1 }
    amount = i32(quote.limit() + epsilon)
    @runs[quote.kind()].push(Run { start: u32(start), count: u32(at - start), amount })
    wanted |= u64(1) << quote.kind()
  }

  wanted
}
