// Gives each place a tile by the auction algorithm, with identical tiles sold as one kind
// (Bertsekas and Castañón, "The auction algorithm for the transportation problem", 1989).
//
// In a round, every place without a tile bids for its cheapest kind, against the same prices. It
// bids the price at which it would as soon have its second choice, plus epsilon. A phase ends when
// every place has a tile, and the next starts over from those prices with a smaller epsilon.
//
// Threads share the bidders, and then the lots. Each writes only to its own part, and the parts are
// read back in a fixed order, so nothing depends on how many threads there are.
import masks
import parallel
import ./desk { Desk, Terms }
import ./ledger { Bid, Entry, Page }
import ./lot { Lot }
import ./palette { Palette, TagBits, Ticket }
import ./tiles { Shades, Tile, max_cell_mismatch, tiles_per_set }
import ./valuation { Market, cost_scale, lanes, max_price }

// These were chosen by timing. The first epsilon is about a thirtieth of the largest cost.
const first_epsilon = 1 << 21
const epsilon_divisor = 4

// A large round's bidders are split this many ways, however many threads there are.
const desk_count = 4

// How the work is cut up, which changes no bid. Tests make these small.
pub data Batching {
  // A round with no more bidders than this stays on one thread, where it's quicker.
  most_alone: Size = 8192,
  // A larger round is taken this many bidders at a time, to save memory.
  slice: Size = 16_384,
  // About how many winning bids are handed over at once.
  page: Size = 16_384,
  // Fewer are used if the places' numbers need the room.
  most_tag_bits: TagBits = 16,
} where slice > 0, page > 0

// A lot's part in a round that's shared among threads.
data Outcome { losers: List<Ticket> = [], won: List<Bid> = [] }

type Auction {
  terms: Terms,
  copies: Size,
  batching: Batching,
  desks: List<Desk>,
  lots: List<Lot>,
  unfilled: List<Ticket> = [],
  round: Size = 0,
}

// The market has each lot's price, and nothing that a desk remembers is out of date.
spec fn Auction.is_sound(self) -> Bool {
  lists_prices(@terms.market, @lots) and every desk in @desks { desk.is_sound(@terms) }
}

spec fn lists_prices(market: Market, lots: [Lot]) -> Bool {
  lots.size == market.kinds.size and every kind, lot in lots { market.prices[kind] == lot.price }
}

// Returns a tile for each place, using each kind equally often, with the least total mismatch.
// `record` is given the winning bids in order, on another thread while the auction goes on.
pub fn assign<Log: Owned>(
  places: [Shades],
  kinds: [Tile],
  edit log: Log,
  record: pure fn(edit Log, Page),
  batching: Batching = Batching {},
) -> List<Tile> {
  require 2 <= kinds.size <= tiles_per_set
  require 0 < places.size <= u32.max_value(), places.size % kinds.size == 0

  palette = Palette.of(places, batching.most_tag_bits)
  var auction = Auction {
    desks: List.filled(desk_count, Desk.new(palette)),
    terms: Terms { palette, market: Market.new(kinds), epsilon: first_epsilon },
    copies: places.size / kinds.size,
    batching,
    lots: List.filled(kinds.size, Lot.new()),
  }

  auction.start_phase()
  var played = auction.play()
  while played is some(page) {
    invariant auction.is_sound()

    (next, _) = parallel.both_complete(() => auction.play(), () => record(edit log, page))
    played = next
  }

  tag_bits = auction.terms.palette.tag_bits
  var tiles = List.filled(places.size, kinds[0])
  for kind, lot in auction.lots {
    lot.each_holder(ticket => { tiles[ticket >> tag_bits] = kinds[kind] })
  }

  tiles
}

// Plays one or more rounds, and returns their winning bids. It's none once all are over.
fn Auction.play(edit self) -> Page? {
  proved require @is_sound()
  claim @is_sound()

  if @unfilled.is_empty() {
    if @terms.epsilon == 1 { return none }
    @terms.epsilon = max(@terms.epsilon / epsilon_divisor, 1)
    @start_phase()
  }

  if @unfilled.size > @batching.most_alone { @play_shared_round() } else { @play_rounds_alone() }
}

// Takes every tile back. Only the differences between prices matter, so the lowest is reset to 0.
//
// That keeps prices in range. With D for the largest cost plus epsilon, a phase leaves no two
// prices more than D apart. Until the next one ends, some kind has a free copy and its opening
// price, so no other kind gets a bid above 2 D, and it gets none above 3 D.
fn Auction.start_phase(edit self) {
  proved require lists_prices(@terms.market, @lots)
  proved require every desk in @desks { desk.quote_count() == @terms.palette.shades.size }
  claim @is_sound()

  lowest = @terms.market.prices[..@lots.size].min() else panic("there are no kinds")
  for kind, edit lot in @lots {
    lot.restock(@copies, lot.price - lowest)
    @terms.market.set_price(kind, lot.price)
  }

  for edit desk in @desks { desk.start_phase() }
  @unfilled = @terms.palette.tickets()
}

expect 3 * (cost_scale * 2 * max_cell_mismatch + first_epsilon) <= max_price

// Plays until the phase ends or a page is full. The first desk's lists become the page's.
simd fn Auction.play_rounds_alone(edit self) -> Page {
  proved require @is_sound()
  claim @is_sound()

  edit desk = @desks[0]
  edit lots = @lots[..]
  var entries = List<Entry>(), losers = List<Ticket>(), settled = [Size(0); lanes], bid_count = 0
  while not @unfilled.is_empty() and bid_count < @batching.page {
    invariant lists_prices(@terms.market, lots) and desk.is_sound(@terms)
    invariant @terms.market.has_risen_from(old @terms.market)

    spec opening = @terms
    @round += 1
    bid_count += @unfilled.size
    var wanted = desk.collect(@terms, @unfilled)
    while wanted != 0 {
      invariant lists_prices(@terms.market, lots) and desk.is_sound(opening)
      invariant @terms.market.has_risen_from(opening.market)

      kind = masks.first_set_bit(wanted)
      wanted = masks.clear_first_set_bit(wanted)
      edit lot = lots[kind]
      edit won = desk.bids[kind]
      start = settled[kind]
      if not lot.try_exchange(won.size - start, edit losers) {
        lot.take_bids(won.split_off(start), edit won, edit losers)
        lot.end_round(edit won, start)
        @terms.market.set_price(kind, lot.price)
      }

      entries.push(Entry { round: @round, count: u32(won.size - start), kind: u32(kind) })
      settled[kind] = won.size
    }

    proof desk.stays_sound(opening, @terms)
    swap(edit @unfilled, edit losers)
    losers.clear()
  }

  for kind, edit lot in lots { lot.end_page(desk.bids[kind]) }
  prove every idle in (old @desks)[1..] { idle.is_sound(@terms) } by {
    idle.stays_sound(old @terms, @terms)
  }

  Page {
    tag_bits: @terms.palette.tag_bits,
    entries,
    bids: List.filled_by(lots.size, kind => desk.bids[kind].take()),
  }
}

// The desks work out a slice of the bids side by side, and then the lots take them side by side.
fn Auction.play_shared_round(edit self) -> Page {
  proved require @is_sound()
  claim @is_sound()

  @round += 1
  var outcomes = List.filled(@lots.size, Outcome {})
  count = @unfilled.size
  slices = count.ceil_div(@batching.slice)
  batch = count.ceil_div(slices * desk_count)
  for slice in 0..slices {
    invariant every desk in @desks { desk.is_sound(@terms) }
    invariant every kind, lot in @lots { lot.price >= @terms.market.prices[kind] }

    @desks.parallel_each((index, edit desk) => {
      start = min((slice * desk_count + index) * batch, count)
      desk.collect_batch(@terms, @unfilled[start..].first_items(batch))
    })

    edit lots = @lots[..]
    desks = @desks[..]
    parallel.each_index(lots.size, kind => {
      edit lot = lots[kind]
      edit outcome = outcomes[kind]
      for desk in desks {
        lot.take_bids(desk.bids[kind], edit outcome.won, edit outcome.losers)
      }

      if slice == slices - 1 {
        lot.end_round(edit outcome.won, 0)
        lot.end_page(outcome.won)
      }
    })
  }

  // Rounds on one thread start from empty lists.
  for edit bids in @desks[0].bids { bids.clear() }
  @unfilled = []
  @unfilled.reserve_exact(outcomes.sum(outcome => outcome.losers.size))
  var page = Page { tag_bits: @terms.palette.tag_bits, entries: [], bids: [] }
  for kind, outcome in take outcomes {
    @terms.market.set_price(kind, @lots[kind].price)
    @unfilled.extend(outcome.losers)
    page.entries.push(Entry { round: @round, count: u32(outcome.won.size), kind: u32(kind) })
    page.bids.push(outcome.won)
  }

  prove @terms.market.has_risen_from(old @terms.market)
  prove every desk in @desks { desk.is_sound(@terms) } by { desk.stays_sound(old @terms, @terms) }
  page
}
