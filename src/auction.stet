// Gives each place a tile by the auction algorithm, with identical tiles sold as one kind
// (Bertsekas and Castañón, "The auction algorithm for the transportation problem", 1989).
//
// In a round, every place without a tile bids for its cheapest kind, against the same prices. It
// bids the price at which it would as soon have its second choice, plus epsilon. A phase ends when
// every place has a tile, and the next starts over from those prices with a smaller epsilon.
//
// Threads share the bidders. Each writes only to its own part, and the parts are read back in a
// fixed order, so nothing depends on how many threads there are.
import masks
import parallel
import ./desk { Desk, Palette }
import ./lot { Ledger, Lot, Price, max_price, pad }
import ./tiles { Shades, Tile, max_cell_mismatch, tiles_per_set }
import ./valuation { Costs, Prices, cost_scale, lanes }

// These were chosen by timing. The first epsilon is about a thirtieth of the largest cost.
const first_epsilon = 1 << 21
const epsilon_divisor = 4

// A round with no more bidders than this stays on one thread, where it's quicker.
const most_bidders_alone = 4096
const desk_count = 4

// A bid that held a tile when its round ended. Rounds count from 1, across all phases.
pub data Win { round: Int, place: u32, kind: u8, amount: Price }

// What one lot's settlement gave, in a round that's shared among threads.
data Outcome { losers: List<u32> = [], ledger: Ledger = Ledger {} }

type Auction {
  palette: Palette,
  costs: Costs,
  copies: Size,
  desks: List<Desk>,
  lots: List<Lot>,
  outcomes: List<Outcome>,
  prices: Prices = [0; lanes],
  epsilon: i32 = first_epsilon,
  unfilled: List<u32> = [],
  losers: List<u32> = [],
  round: Int = 0,
}

// Returns a tile for each place, using each kind equally often, with the least total mismatch.
// `on_win` is told of each winning bid, in order.
pub fn assign(
  places: [Shades],
  kinds: [Tile],
  on_win: fn(Win),
  alone_up_to: Size = most_bidders_alone,
) -> List<Tile> {
  require 2 <= kinds.size <= tiles_per_set
  require 0 < places.size <= u32.max_value(), places.size % kinds.size == 0

  palette = Palette.of(places)
  var auction = Auction {
    desks: List.filled(desk_count, Desk.new(palette)),
    palette,
    costs: Costs.new(kinds),
    copies: places.size / kinds.size,
    lots: List.filled_by(kinds.size, kind => Lot.new(u8(kind), 1, 0)),
    outcomes: List.filled(kinds.size, Outcome {}),
  }

  var ledger = Ledger {}
  loop {
    auction.start_phase()
    while not auction.unfilled.is_empty() {
      if auction.unfilled.size > alone_up_to {
        auction.play_shared_round(edit ledger)
      } else {
        auction.play_rounds_alone(edit ledger)
      }

      each_win(ledger, on_win)
      ledger.clear()
    }

    if auction.epsilon == 1 { break }
    auction.epsilon = max(auction.epsilon / epsilon_divisor, 1)
  }

  var tiles = List.filled(places.size, kinds[0])
  for kind, lot in auction.lots {
    lot.each_holder(place => { tiles[place] = kinds[kind] })
  }

  tiles
}

// Takes every tile back. Only the differences between prices matter, so the lowest is reset to 0.
//
// That keeps prices in range. With D for the largest cost plus epsilon, a phase leaves no two
// prices more than D apart. Until the next one ends, some kind has a free copy and its opening
// price, so no other kind gets a bid above 2 D, and it gets none above 3 D.
fn Auction.start_phase(edit self) {
  lowest = @prices[..@lots.size].min() else panic("there are no kinds")
  for kind, edit lot in @lots {
    @prices[kind] -= lowest
    lot = Lot.new(u8(kind), @copies, @prices[kind])
  }

  for edit desk in @desks { desk.start_phase() }
  @unfilled.grow_to(@copies * @lots.size, 0)
  for at, edit place in @unfilled { place = u32(at) }
}

expect 3 * (cost_scale * 2 * max_cell_mismatch + first_epsilon) <= max_price

const wins_per_ledger = 16_384

// Plays until the phase ends or the ledger is full.
simd fn Auction.play_rounds_alone(edit self, edit ledger: Ledger) {
  edit desk = @desks[0]
  while not @unfilled.is_empty() and ledger.places.size < wins_per_ledger {
    var wanted = desk.collect(@unfilled, 0, @palette, @costs, @prices, @epsilon)
    pad(edit @unfilled)
    @round += 1
    while wanted != 0 {
      kind = masks.first_set_bit(wanted)
      wanted = masks.clear_first_set_bit(wanted)
      edit lot = @lots[kind]
      lot.settle(@round, @unfilled, desk.runs[kind], edit @losers, edit ledger)
      @prices[kind] = lot.price
      desk.runs[kind].clear()
    }

    swap(edit @unfilled, edit @losers)
    @losers.clear()
  }
}

fn Auction.play_shared_round(edit self, edit ledger: Ledger) {
  count = @unfilled.size
  @desks.parallel_each((index, edit desk) => {
    (start, end) = (count * index / desk_count, count * (index + 1) / desk_count)
    for edit runs in desk.runs { runs.clear() }
    _ = desk.collect(@unfilled[..end], start, @palette, @costs, @prices, @epsilon)
  })

  @round += 1
  edit lots = @lots[..]
  edit outcomes = @outcomes[..]
  (desks, bidders, round) = (@desks[..], @unfilled[..], @round)
  parallel.each_index(lots.size, kind => {
    edit lot = lots[kind]
    edit outcome = outcomes[kind]
    for desk in desks { lot.take_runs(bidders, desk.runs[kind], edit outcome.losers) }
    lot.end_round()
    for desk in desks {
      lot.enter_winners(round, bidders, desk.runs[kind], edit outcome.ledger)
    }
  })

  @unfilled.clear()
  for kind, edit outcome in @outcomes {
    @prices[kind] = @lots[kind].price
    @unfilled.extend(outcome.losers)
    ledger.sales.extend(outcome.ledger.sales)
    ledger.places.extend(outcome.ledger.places)
    outcome.losers.clear()
    outcome.ledger.clear()
    @desks[0].runs[kind].clear()
  }
}

fn each_win(ledger: Ledger, on_win: fn(Win)) {
  var start = 0
  for sale in ledger.sales {
    for place in ledger.places[start..start + sale.count] {
      on_win(Win { round: sale.round, place, kind: sale.kind, amount: sale.amount })
    }

    start += sale.count
  }
}
