// Gives each place a tile by the auction algorithm, with identical tiles sold as one kind
// (Bertsekas and Castañón, "The auction algorithm for the transportation problem", 1989).
//
// In a round, every place without a tile bids for its cheapest kind, against the same prices. It
// bids the price at which it would as soon have its second choice, plus epsilon. A phase ends when
// every place has a tile, and the next starts over from those prices with a smaller epsilon.
//
// Threads share the bidders, and then the lots. Each writes only to its own part, and the parts are
// read back in a fixed order, so nothing depends on how many threads there are.
import hint
import masks
import parallel
import ./desk { Desk, Palette, Terms }
import ./ledger { Page }
import ./lot { Lot }
import ./tiles { Shades, Tile, max_cell_mismatch, tiles_per_set }
import ./valuation { Market, cost_scale, max_price }

// These were chosen by timing. The first epsilon is about a thirtieth of the largest cost.
const first_epsilon = 1 << 21
const epsilon_divisor = 4

const desk_count = 4

// How the work is cut up, which changes no bid. Tests make these small.
pub data Batching {
  // A round with no more bidders than this stays on one thread, where it's quicker.
  most_alone: Size = 4096,
  // A larger round is taken this many bidders at a time, to save memory.
  slice: Size = 32_768,
  // About how many winning bids are handed over at once.
  page: Size = 16_384,
} where slice > 0, page > 0

// A lot's part in a round that's shared among threads.
data Outcome { losers: List<u32> = [], page: Page = Page.new() }

type Auction {
  terms: Terms,
  copies: Size,
  batching: Batching,
  desks: List<Desk>,
  lots: List<Lot>,
  unfilled: List<u32> = [],
  round: Size = 0,
}

// Returns a tile for each place, using each kind equally often, with the least total mismatch.
// `record` is given the winning bids in order, on another thread while the auction goes on.
pub fn assign<Log: Owned>(
  places: [Shades],
  kinds: [Tile],
  edit log: Log,
  record: pure fn(edit Log, Page),
  batching: Batching = Batching {},
) -> List<Tile> {
  require 2 <= kinds.size <= tiles_per_set
  require 0 < places.size <= u32.max_value(), places.size % kinds.size == 0

  palette = Palette.of(places)
  var auction = Auction {
    desks: List.filled(desk_count, Desk.new(palette)),
    terms: Terms { palette, market: Market.new(kinds), epsilon: first_epsilon },
    copies: places.size / kinds.size,
    batching,
    lots: List.filled(kinds.size, Lot.new()),
  }

  auction.start_phase()
  var pages = auction.play()
  while not pages.is_empty() {
    (next, _) = parallel.both_complete(
      () => auction.play(),
      () => {
        for page in pages { record(edit log, page) }
      },
    )

    pages = next
  }

  var tiles = List.filled(places.size, kinds[0])
  for kind, lot in auction.lots {
    lot.each_holder(place => { tiles[place] = kinds[kind] })
  }

  tiles
}

// Plays one or more rounds, and returns their winning bids. There are no pages once it's all over.
fn Auction.play(edit self) -> List<Page> {
  if @unfilled.is_empty() {
    if @terms.epsilon == 1 { return [] }
    @terms.epsilon = max(@terms.epsilon / epsilon_divisor, 1)
    @start_phase()
  }

  if @unfilled.size > @batching.most_alone { return @play_shared_round() }

  var page = Page.new(), losers = List<u32>()
  while not @unfilled.is_empty() and page.size() < @batching.page {
    @play_round_alone(edit losers, edit page)
    swap(edit @unfilled, edit losers)
    losers.clear()
  }

  [page]
}

// Takes every tile back. Only the differences between prices matter, so the lowest is reset to 0.
//
// That keeps prices in range. With D for the largest cost plus epsilon, a phase leaves no two
// prices more than D apart. Until the next one ends, some kind has a free copy and its opening
// price, so no other kind gets a bid above 2 D, and it gets none above 3 D.
fn Auction.start_phase(edit self) {
  lowest = @terms.market.prices[..@lots.size].min() else panic("there are no kinds")
  for kind, edit lot in @lots {
    lot.restock(@copies, lot.price - lowest)
    @terms.market.set_price(kind, lot.price)
  }

  for edit desk in @desks { desk.start_phase() }
  @unfilled = List.filled_by(@copies * @lots.size, place => u32(place))
}

expect 3 * (cost_scale * 2 * max_cell_mismatch + first_epsilon) <= max_price

simd fn Auction.play_round_alone(edit self, edit losers: List<u32>, edit page: Page) {
  hint.no_inline()
  @round += 1
  edit desk = @desks[0]
  var wanted = desk.collect(@terms, @unfilled, 0)
  while wanted != 0 {
    kind = masks.first_set_bit(wanted)
    wanted = masks.clear_first_set_bit(wanted)
    edit lot = @lots[kind]
    page.begin_entry(@round, u8(kind))
    lot.take_runs(@unfilled, desk.runs[kind], edit losers, edit page)
    lot.end_round(edit page)
    desk.runs[kind].clear()
    if lot.price != @terms.market.prices[kind] { @terms.market.set_price(kind, lot.price) }
  }
}

fn Auction.play_shared_round(edit self) -> List<Page> {
  @round += 1
  var outcomes = List.filled(@lots.size, Outcome {})
  for kind, edit outcome in outcomes { outcome.page.begin_entry(@round, u8(kind)) }

  slices = @unfilled.size.ceil_div(@batching.slice)
  for slice, bidders in @unfilled.chunks(@unfilled.size.ceil_div(slices)) {
    @desks.parallel_each((index, edit desk) => {
      (start, end) = (bidders.size * index / desk_count, bidders.size * (index + 1) / desk_count)
      _ = desk.collect(@terms, bidders[..end], start)
    })

    edit lots = @lots[..]
    desks = @desks[..]
    parallel.each_index(lots.size, kind => {
      settle(edit lots[kind], kind, desks, bidders, slice == slices - 1, edit outcomes[kind])
    })

    for edit desk in @desks {
      for edit runs in desk.runs { runs.clear() }
    }
  }

  @unfilled.clear()
  var pages = List<Page>()
  for kind, outcome in take outcomes {
    price = @lots[kind].price
    if price != @terms.market.prices[kind] { @terms.market.set_price(kind, price) }
    @unfilled.extend(outcome.losers)
    pages.push(outcome.page)
  }

  pages
}

simd fn settle(
  edit lot: Lot,
  kind: Size,
  desks: [Desk],
  bidders: [u32],
  is_last: Bool,
  edit outcome: Outcome,
) {
  for desk in desks {
    lot.take_runs(bidders, desk.runs[kind], edit outcome.losers, edit outcome.page)
  }

  if is_last { lot.end_round(edit outcome.page) }
}
