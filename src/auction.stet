// Gives each place a tile by the auction algorithm, with identical tiles sold as one kind
// (Bertsekas and Castañón, "The auction algorithm for the transportation problem", 1989).
//
// In a round, every place without a tile bids for its cheapest kind, against the same prices. It
// bids the price at which it would as soon have its second choice, plus epsilon. A phase ends when
// every place has a tile, and the next starts over from those prices with a smaller epsilon.
//
// Threads share the bidders. Each writes only to its own part, and the parts are read back in a
// fixed order, so nothing depends on how many threads there are.
import masks
import ./lot { Ledger, Lot, Price, Run, max_price }
import ./tiles { Shades, Tile, max_cell_mismatch, tiles_per_set }
import ./valuation { Costs, Prices, cost_scale, lanes }

// These were chosen by timing. The first epsilon is about a thirtieth of the largest cost.
const first_epsilon = 1 << 21
const epsilon_divisor = 4

// A round with no more bidders than this stays on one thread, where it's quicker.
const bidders_per_batch = 512

// A bid that held a tile when its round ended. Rounds count from 1, across all phases.
pub data Win { round: Int, place: u32, kind: u8, amount: Price }

data Offer { kind: u8, amount: Price }

type Auction {
  places: [Shades],
  costs: Costs,
  copies: Size,
  lots: List<Lot> = [],
  prices: Prices = [0; lanes],
  unfilled: List<u32> = [],
  losers: List<u32> = [],
  runs: List<List<Run>> = List.filled(tiles_per_set, []),
  ledger: Ledger = Ledger {},
  offers: List<Offer> = [],
  round: Int = 0,
}

// Returns a tile for each place, using each kind equally often, with the least total mismatch.
// `on_win` is told of each winning bid, in order.
pub fn assign(places: [Shades], kinds: [Tile], on_win: fn(Win)) -> List<Tile> {
  require 2 <= kinds.size <= tiles_per_set
  require 0 < places.size <= u32.max_value(), places.size % kinds.size == 0

  var auction = Auction { places, costs: Costs.new(kinds), copies: places.size / kinds.size }
  var epsilon = i32(first_epsilon)
  loop {
    auction.start_phase(kinds.size)
    while not auction.unfilled.is_empty() {
      auction.collect_bids(epsilon)
      auction.settle(on_win)
    }

    if epsilon == 1 { break }
    epsilon = max(epsilon / epsilon_divisor, 1)
  }

  var tiles = List.filled(places.size, kinds[0])
  for kind, lot in auction.lots {
    lot.each_holder(place => { tiles[place] = kinds[kind] })
  }

  tiles
}

// Takes every tile back. Only the differences between prices matter, so the lowest is reset to 0.
//
// That keeps prices in range. With D for the largest cost plus epsilon, a phase leaves no two
// prices more than D apart. Until the next one ends, some kind has a free copy and its opening
// price, so no other kind gets a bid above 2 D, and it gets none above 3 D.
fn Auction.start_phase(edit self, kind_count: Size) {
  lowest = @prices[..kind_count].min() else panic("there are no kinds")
  for edit price in @prices[..kind_count] { price -= lowest }
  @lots = List.filled_by(kind_count, kind => Lot.new(u8(kind), @copies, @prices[kind]))
  @unfilled = List.filled_by(@places.size, place => u32(place))
}

expect 3 * (cost_scale * 2 * max_cell_mismatch + first_epsilon) <= max_price

fn Auction.collect_bids(edit self, epsilon: i32) {
  @offers.grow_to(@unfilled.size, Offer { kind: 0, amount: 0 })
  @offers.truncate(@unfilled.size)
  @offers.parallel_chunks(bidders_per_batch, (start, edit batch) => {
    for at, edit offer in batch {
      place = @unfilled[start + at]
      choice = @costs.choose(@places[place], @prices)
      amount = @prices[choice.kind] + choice.margin + epsilon
      offer = Offer { kind: choice.kind, amount }
    }
  })
}

fn Auction.settle(edit self, on_win: fn(Win)) {
  var wanted = u64(0), start = 0
  while start < @offers.size {
    offer = @offers[start]
    count = @offers[start..].find_where(other => other != offer) else (@offers.size - start)
    @runs[offer.kind].push(Run { start: u32(start), count: u32(count), amount: offer.amount })
    wanted |= u64(1) << offer.kind
    start += count
  }

  @round += 1
  while wanted != 0 {
    kind = masks.first_set_bit(wanted)
    wanted = masks.clear_first_set_bit(wanted)
    @lots[kind].settle(@round, @unfilled, @runs[kind], edit @losers, edit @ledger)
    @prices[kind] = @lots[kind].price
    @runs[kind].clear()
  }

  swap(edit @unfilled, edit @losers)
  @losers.clear()
  each_win(@ledger, on_win)
  @ledger.clear()
}

fn each_win(ledger: Ledger, on_win: fn(Win)) {
  var start = 0
  for sale in ledger.sales {
    for place in ledger.places[start..start + sale.count] {
      on_win(Win { round: sale.round, place, kind: sale.kind, amount: sale.amount })
    }

    start += sale.count
  }
}
