// Gives each place a tile by the auction algorithm, with identical tiles sold as one kind
// (Bertsekas and Castañón, "The auction algorithm for the transportation problem", 1989).
//
// In a round, every place without a tile bids for its cheapest kind, against the same prices. It
// bids the price at which it would as soon have its second choice, plus epsilon. A phase ends when
// every place has a tile, and the next starts over from those prices with a smaller epsilon.
//
// Threads share the bidders, and then the lots. Each writes only to its own part, and the parts are
// read back in a fixed order, so nothing depends on how many threads there are.
part proofs/auction

import masks
import parallel
import ./desk { Desk, Terms }
import ./ledger { Bid, Entry, Page, amount_of }
import ./lot { Lot }
import ./palette { Palette, TagBits, Ticket }
import ./tiles { Shades, Tile, tiles_per_set }
import ./valuation { Market, lanes, max_cost, max_price }

// These were chosen by timing. The first epsilon is about a thirtieth of the largest cost.
const first_epsilon = 1 << 21
const epsilon_divisor = 4

const most_apart = max_cost + first_epsilon

// A large round's bidders are split this many ways, however many threads there are.
const desk_count = 4

// How the work is cut up, which changes no bid. Tests make these small.
pub data Batching {
  // A round with no more bidders than this stays on one thread, where it's quicker.
  most_alone: Size = 8192,
  // A larger round is taken this many bidders at a time, to save memory.
  slice: Size = 16_384,
  // About how many winning bids are handed over at once.
  page: Size = 16_384,
  // Fewer are used if the places' numbers need the room.
  most_tag_bits: TagBits = 16,
} where slice > 0, page > 0

// A lot's part in a round that's shared among threads.
data Outcome { losers: List<Ticket> = [], won: List<Bid> = [] }

type Auction {
  terms: Terms,
  copies: Size,
  batching: Batching,
  desks: List<Desk>,
  lots: List<Lot>,
  unfilled: List<Ticket> = [],
  round: Size = 0,
}

// What holds between rounds. Nothing that a desk remembers is out of date, and there's a free copy
// for each place that has no tile.
spec fn Auction.is_sound(self) -> Bool {
  @can_start_phase()
    and (every desk in @desks { desk.is_sound(@terms) })
    and @lots.sum(lot => lot.free) >= @unfilled.size
    and every lot in @lots { lot.free == 0 or lot.price <= most_apart }
}

spec fn Auction.can_start_phase(self) -> Bool {
  lists_prices(@terms.market, @lots)
    and 1 <= @terms.epsilon <= first_epsilon
    and @copies * @lots.size == @terms.palette.place_count()
    and @terms.palette.place_count() > 0
    and @desks.size == desk_count
    and (every bids in @desks[0].bids { bids.size == 0 })
    and every kind, lot in @lots { lot.is_under([], ceiling(@terms.market, kind)) }
}

spec fn lists_prices(market: Market, lots: [Lot]) -> Bool {
  lots.size == market.kinds.size and every kind, lot in lots { market.prices[kind] == lot.price }
}

// Every round lowers this, so a phase can't go on for ever.
spec fn work_left(lots: [Lot]) -> Int {
  claim result >= 0

  lots.sum(lot => lot.work_left())
}

// No bid for a kind is above this, so no two prices are ever more than `most_apart` apart.
spec fn ceiling(market: Market, kind: Int) -> Int { market.lowest_but(kind) + most_apart }

// Returns a tile for each place, using each kind equally often, with the least total mismatch.
// `record` is given the winning bids in order, on another thread while the auction goes on.
pub fn assign<Log: Owned>(
  places: [Shades],
  kinds: [Tile],
  edit log: Log,
  record: pure fn(edit Log, Page),
  batching: Batching = Batching {},
) -> List<Tile> {
  require 2 <= kinds.size <= tiles_per_set
  require 0 < places.size <= u32.max_value(), places.size % kinds.size == 0

  palette = Palette.of(places, batching.most_tag_bits)
  var auction = Auction {
    desks: List.filled(desk_count, Desk.new(palette)),
    terms: Terms { palette, market: Market.new(kinds), epsilon: first_epsilon },
    copies: places.size / kinds.size,
    batching,
    lots: List.filled(kinds.size, Lot.new()),
  }

  auction.start_phase()
  var played = auction.play()
  while played is some(page) {
    // Prices are in range, and the desks' quotes are sound, from one page to the next.
    invariant auction.is_sound()

    spec (epsilon, work) = (auction.terms.epsilon, work_left(auction.lots))
    (next, _) = parallel.both_complete(() => auction.play(), () => record(edit log, page))
    played = next

    // The auction ends, since neither number can fall below 0. `claim terminates` can't cover a
    // parallel loop that has guards, and without that claim, nothing would check a `decreases`.
    prove played is none
      or auction.terms.epsilon < epsilon
      or (auction.terms.epsilon == epsilon and work_left(auction.lots) < work)
  }

  tag_bits = auction.terms.palette.tag_bits
  var tiles = List.filled(places.size, kinds[0])
  for kind, lot in auction.lots {
    lot.each_holder(ticket => { tiles[ticket >> tag_bits] = kinds[kind] })
  }

  tiles
}

// Plays one or more rounds, and returns their winning bids. It's none once all are over.
fn Auction.play(edit self) -> Page? {
  proved require @is_sound()
  claim @is_sound()
  claim result is none
    or @terms.epsilon < old @terms.epsilon
    or (@terms.epsilon == old @terms.epsilon and work_left(@lots) < work_left(old @lots))

  if @unfilled.is_empty() {
    if @terms.epsilon == 1 { return none }
    @terms.epsilon = max(@terms.epsilon / epsilon_divisor, 1)
    @start_phase()
  }

  if @unfilled.size > @batching.most_alone { @play_shared_round() } else { @play_rounds_alone() }
}

// Takes every tile back. Only the differences between prices matter, so the lowest is reset to 0,
// which keeps them in range.
fn Auction.start_phase(edit self) {
  proved require @can_start_phase()
  proved require every desk in @desks { desk.quote_count() == @terms.palette.shades.size }
  claim terminates
  claim @is_sound() and @unfilled.size == @terms.palette.place_count()

  lowest = @terms.market.prices[..@lots.size].min() else panic("there are no kinds")
  for kind, edit lot in @lots {
    invariant every at in 0..@lots.size {
      price = (old @terms.market.prices)[at] - if at < kind { lowest } else { 0 }
      @lots[at].price == price and @terms.market.prices[at] == price
    }

    invariant every done in @lots[..kind] { done.free == @copies and done.is_under([], done.price) }

    lot.restock(@copies, lot.price - lowest)
    @terms.market.set_price(kind, lot.price)
  }

  proof sum_bounds(@lots, lot => lot.free, @copies, @copies)
  for edit desk in @desks { desk.start_phase() }
  @unfilled = @terms.palette.tickets()
}

// Plays until the phase ends or a page is full. The first desk's lists become the page's.
simd fn Auction.play_rounds_alone(edit self) -> Page {
  proved require @is_sound() and @unfilled.size > 0
  claim terminates
  claim @is_sound() and work_left(@lots) < work_left(old @lots)

  edit desk = @desks[0]
  edit lots = @lots[..]
  var entries = List<Entry>(), losers = List<Ticket>(), settled = [Size(0); lanes], bid_count = 0
  while not @unfilled.is_empty() and bid_count < @batching.page {
    decreases @batching.page - bid_count
    invariant work_left(lots) < work_left(old @lots)
      or (bid_count == 0 and @unfilled.size > 0 and work_left(lots) == work_left(old @lots))
    invariant desk.is_sound(@terms) and @terms.market.has_risen_from(old @terms.market)
    invariant are_in_range(lots, desk.bids, @terms.market) and lists_prices(@terms.market, lots)
    invariant lots.sum(lot => lot.free) >= @unfilled.size and losers.size == 0
    invariant are_waiting(desk.bids, settled, 0, lots.size)

    spec opening = @terms
    proof ceilings_are_in_range(opening.market, lots)
    prove every kind in 0..lanes {
      are_fair(opening.bids_for(kind, @unfilled), opening.market, kind)
    } by {
      opening.bids_are_in_range(kind, @unfilled)
    }

    @round += 1
    bid_count += @unfilled.size
    var wanted = desk.collect(@terms, @unfilled)
    spec (work, all_wanted) = (work_left(lots), wanted)
    prove wanted != 0

    while wanted != 0 {
      decreases wanted
      invariant work_left(lots) < work or (wanted == all_wanted and work_left(lots) == work)
      invariant every kind, lot in lots {
        if desk.bids[kind].get(settled[kind]) is some(bid) { amount_of(bid) > lot.price }
      }

      invariant desk.is_sound(opening) and @terms.market.has_risen_from(opening.market)
      invariant are_in_range(lots, desk.bids, opening.market) and lists_prices(@terms.market, lots)
      invariant lots.sum(lot => lot.free)
        >= losers.size + desk.bids.sum(bids => bids.size) - settled.sum()
      invariant are_waiting(desk.bids, settled, wanted, lots.size)

      kind = masks.first_set_bit(wanted)
      wanted = masks.clear_first_set_bit(wanted)
      edit won = desk.bids[kind]
      start = settled[kind]
      settle(edit lots[kind], kind, edit won, start, edit losers, edit @terms.market)
      entries.push(Entry { round: @round, count: u32(won.size - start), kind: u32(kind) })
      settled[kind] = won.size
    }

    proof sizes_add_up(desk.bids, settled)
    proof desk.stays_sound(opening, @terms)
    proof ceilings_rise(opening.market, @terms.market)
    swap(edit @unfilled, edit losers)
    losers.clear()
  }

  bids = end_page(edit lots, edit desk.bids, proof_only(@terms.market))
  prove desk.is_sound(@terms)
  prove every idle in (old @desks)[1..] { idle.is_sound(@terms) } by {
    idle.stays_sound(old @terms, @terms)
  }

  prove every at in 1..desk_count { identical(@desks[at], (old @desks)[1..][at - 1]) }

  Page { tag_bits: @terms.palette.tag_bits, entries, bids }
}

// Settles a round's bids for a kind, which are `won[start..]`, and keeps those that win.
inline fn settle(
  edit lot: Lot,
  kind: Size,
  edit won: List<Bid>,
  start: Size,
  edit losers: List<Ticket>,
  edit market: Market,
) {
  proved require kind < lanes and market.prices[kind] == lot.price and lot.is_under(won, max_price)
  proved require start < won.size and amount_of(won[start]) > lot.price
  claim market.kinds == old market.kinds
  claim market.prices[..] == (old market.prices).with_item_at(kind, lot.price)
  claim has_taken(old lot, lot, losers.size - old losers.size, old won.size - start, old lot.price)
  claim every top: Int {
    if (old lot).is_under(old won, top) { lot.is_under(won, top) }
  }

  if lot.try_exchange(won.size - start, edit losers) { return }
  lot.take_bids(won.split_off(start), edit won, edit losers)
  lot.end_round(edit won, start)
  market.set_price(kind, lot.price)
}

// Takes away each lot's list of winning bids.
fn end_page(
  edit lots: [Lot],
  edit won: [List<Bid>; lanes],
  market: ProofOnly<Market>,
) -> List<List<Bid>> {
  proved require are_in_range(lots, won, market),
    every kind in lots.size..lanes { won[kind].size == 0 }
  claim every bids in won { bids.size == 0 }
  claim every kind, lot in lots {
    lot.price == (old lots)[kind].price
      and lot.free == (old lots)[kind].free
      and lot.is_under([], ceiling(market, kind))
  }

  claim lots.sum(lot => lot.free) == (old lots).sum(lot => lot.free)
    and work_left(lots) == work_left(old lots)

  var page = List<List<Bid>>()
  for kind, edit lot in lots {
    lot.end_page(won[kind])
    page.push(won[kind].take())
  }

  page
}

// The desks work out a slice of the bids side by side, and then the lots take them side by side.
fn Auction.play_shared_round(edit self) -> Page {
  proved require @is_sound() and @unfilled.size > 0
  claim @is_sound() and work_left(@lots) < work_left(old @lots)

  proof ceilings_are_in_range(@terms.market, @lots)
  @round += 1
  outcomes = share_round(edit @desks, edit @lots, @terms, @unfilled, @batching.slice)
  proof losers_are_few(old @lots, @lots, outcomes, @terms, @unfilled)
  prove work_left(@lots) < work_left(old @lots) by {
    kind = @terms.offer(@unfilled[0]).0
    prove @terms.bids_for(kind, @unfilled).size > 0
    work_falls(old @lots, @lots, kind)
  }

  // Rounds on one thread start from empty lists.
  for edit bids in @desks[0].bids { bids.clear() }
  list_prices(edit @terms.market, @lots)
  @unfilled = []
  @unfilled.reserve_exact(outcomes.sum(outcome => outcome.losers.size))
  var page = Page { tag_bits: @terms.palette.tag_bits, entries: [], bids: [] }
  spec all = outcomes
  for kind, outcome in take outcomes {
    invariant @unfilled.size == all[..kind].sum(done => done.losers.size)

    @unfilled.extend(outcome.losers)
    page.entries.push(Entry { round: @round, count: u32(outcome.won.size), kind: u32(kind) })
    page.bids.push(outcome.won)
  }

  prove @terms.market.has_risen_from(old @terms.market)
  proof ceilings_rise(old @terms.market, @terms.market)
  prove every desk in @desks { desk.is_sound(@terms) } by { desk.stays_sound(old @terms, @terms) }
  page
}

fn list_prices(edit market: Market, lots: [Lot]) {
  proved require lots.size == market.kinds.size
  claim lists_prices(market, lots) and market.kinds == old market.kinds
  claim every kind in lots.size..lanes { market.prices[kind] == (old market.prices)[kind] }

  for kind, lot in lots { market.set_price(kind, lot.price) }
}

fn share_round(
  edit desks: [Desk],
  edit lots: [Lot],
  terms: Terms,
  bidders: [Ticket],
  slice_size: Size,
) -> List<Outcome> {
  require bidders.size > 0, slice_size > 0
  proved require desks.size == desk_count, every desk in desks { desk.is_sound(terms) }
  proved require lots.size == terms.market.kinds.size, 1 <= terms.epsilon <= first_epsilon
  proved require every kind, lot in lots {
    lot.is_under([], ceiling(terms.market, kind)) and ceiling(terms.market, kind) <= max_price
  }

  claim every desk in desks { desk.is_sound(terms) }
  claim result.size == lots.size and 0 <= terms.offer(bidders[0]).0 < lots.size
  claim every kind, lot in lots {
    lot.is_under([], ceiling(terms.market, kind))
      and has_taken(
        (old lots)[kind],
        lot,
        result[kind].losers.size,
        terms.bids_for(kind, bidders).size,
        terms.market.prices[kind],
      )
  }

  var outcomes = List.filled(lots.size, Outcome {}), done = 0
  batch = bidders.size.ceil_div(bidders.size.ceil_div(slice_size) * desk_count)
  while done < bidders.size {
    invariant done == 0 or 0 <= terms.offer(bidders[0]).0 < lots.size
    invariant every kind, lot in lots {
      lot.is_under(outcomes[kind].won, ceiling(terms.market, kind))
        and has_taken(
          (old lots)[kind],
          lot,
          outcomes[kind].losers.size,
          terms.bids_for(kind, bidders[..done]).size,
          terms.market.prices[kind],
        )
    }

    spec done_before = done
    slice = bidders[done..].first_items(desk_count * batch)
    collect_slice(edit desks, terms, slice, batch)
    proof bids_join_up(terms, bidders, done, done + slice.size)
    done += slice.size
    take_slice(edit lots, edit outcomes, desks, done == bidders.size, proof_only(terms.market))

    // Every slice has some bidders, so the round ends.
    prove done > done_before
  }

  outcomes
}

fn collect_slice(edit desks: [Desk], terms: Terms, bidders: [Ticket], batch: Size) {
  proved require desks.size == desk_count, every desk in desks { desk.is_sound(terms) }
  proved require bidders.size <= desk_count * batch, 1 <= terms.epsilon <= first_epsilon
  claim bidders.size == 0 or 0 <= terms.offer(bidders[0]).0 < terms.market.kinds.size
  claim every desk in desks { desk.is_sound(terms) }
  claim every kind in 0..lanes {
    desks.sum(desk => desk.bids[kind].size) == terms.bids_for(kind, bidders).size
      and every desk in desks { are_fair(desk.bids[kind], terms.market, kind) }
  }

  desks.parallel_each((index, edit desk) => {
    invariant every kind in 0..lanes {
      desks[..index].sum(done => done.bids[kind].size)
          == terms.bids_for(kind, bidders[..min(index * batch, bidders.size)]).size
        and every at in 0..index { are_fair(desks[at].bids[kind], terms.market, kind) }
    }

    (start, end) = (min(index * batch, bidders.size), min((index + 1) * batch, bidders.size))
    prove every kind in 0..lanes {
      are_fair(terms.bids_for(kind, bidders[start..end]), terms.market, kind)
    } by {
      terms.bids_are_in_range(kind, bidders[start..end])
    }

    desk.collect_batch(terms, bidders[start..end])
  })
}

fn take_slice(
  edit lots: [Lot],
  edit outcomes: [Outcome],
  desks: [Desk],
  is_last: Bool,
  market: ProofOnly<Market>,
) {
  proved require outcomes.size == lots.size, lots.size <= lanes
  proved require every kind, lot in lots {
    lot.is_under(outcomes[kind].won, ceiling(market, kind))
      and ceiling(market, kind) <= max_price
      and every desk in desks { are_fair(desk.bids[kind], market, kind) }
  }

  claim every kind, lot in lots {
    lost = outcomes[kind].losers.size - (old outcomes)[kind].losers.size
    lot.is_under(outcomes[kind].won, ceiling(market, kind))
      and has_taken(
        (old lots)[kind],
        lot,
        lost,
        desks.sum(desk => desk.bids[kind].size),
        market.prices[kind],
      )
  }

  parallel.each_index(lots.size, kind => {
    invariant every at in 0..lots.size {
      lost = outcomes[at].losers.size - (old outcomes)[at].losers.size
      if at < kind {
        lots[at].is_under(outcomes[at].won, ceiling(market, at))
          and has_taken(
            (old lots)[at],
            lots[at],
            lost,
            desks.sum(desk => desk.bids[at].size),
            market.prices[at],
          )
      } else {
        identical(lots[at], (old lots)[at]) and identical(outcomes[at], (old outcomes)[at])
      }
    }

    take_from_desks(edit lots[kind], edit outcomes[kind], kind, desks, is_last, market)
  })
}

fn take_from_desks(
  edit lot: Lot,
  edit outcome: Outcome,
  kind: Size,
  desks: [Desk],
  is_last: Bool,
  market: ProofOnly<Market>,
) {
  proved require kind < lanes, ceiling(market, kind) <= max_price
  proved require lot.is_under(outcome.won, ceiling(market, kind))
  proved require every desk in desks { are_fair(desk.bids[kind], market, kind) }
  claim terminates
  claim lot.is_under(outcome.won, ceiling(market, kind))
  claim has_taken(
    old lot,
    lot,
    outcome.losers.size - old outcome.losers.size,
    desks.sum(desk => desk.bids[kind].size),
    market.prices[kind],
  )

  for at, desk in desks {
    invariant has_taken(
      old lot,
      lot,
      outcome.losers.size - old outcome.losers.size,
      desks[..at].sum(done => done.bids[kind].size),
      market.prices[kind],
    )

    lot.take_bids(desk.bids[kind], edit outcome.won, edit outcome.losers)
  }

  if is_last {
    lot.end_round(edit outcome.won, 0)
    lot.end_page(outcome.won)
  }
}
