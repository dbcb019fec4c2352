// All the copies of one kind of tile, sold together. The highest bids hold the copies and the
// lowest of those sets the price, so a place never bids one copy up against another. Of two equal
// bids, the earlier place's is the stronger.
//
// Thousands of places bid the same few amounts, so bids are held in a level for each amount. Only
// the lowest level can lose a copy, and so only that one is sorted.
import hint
import sorted/numbers
import ./levels { Levels }

// An auction's prices stay below this. See `Auction.start_phase`.
pub const max_price = 1 << 29

pub type Price = i32 where 0 <= it <= max_price

// Bidders that follow each other in a round, and all bid the same amount for the same lot.
pub data Run { start: u32, count: u32, amount: Price }

// Winning bids that differ only in their places.
pub data Sale { round: Int, amount: Price, count: u32, kind: u8 }

// Winning bids in their order. Each sale is to the next `count` of the places.
pub data Ledger { sales: List<Sale> = [], places: List<u32> = [] }

pub fn Ledger.clear(edit self) {
  @sales.clear()
  @places.clear()
}

pub type Lot {
  kind: u8,
  free: Size,
  pub readonly price: Price,
  // Once no copy is free, these places hold one at the price, with the weakest first. Those before
  // `outbid` have lost theirs.
  lowest: List<u32> = [],
  outbid: Size = 0,
  // Places that have joined the lowest level since it was sorted.
  late: Heap<u32> = Heap(),
  // The places that hold a copy at each other amount, in no order.
  levels: Levels = Levels.new(),
}

fn is_later(a: u32, b: u32) -> Bool { a > b }

pub fn Lot.new(kind: u8, copies: Size, price: Price) -> Lot {
  require copies > 0

  Lot { kind, free: copies, price }
}

pub fn Lot.each_holder(self, visit: fn(u32)) {
  for place in @lowest[@outbid..] { visit(place) }
  @levels.each_place(visit)
}

// Takes the bids one after another. Once no copy is free, each adds one place to `losers`: the
// weakest holder, or the bidder if it's weaker still. Those that hold a copy at the end are entered
// in the ledger.
pub inline fn Lot.settle(
  edit self,
  round: Int,
  bidders: [u32],
  runs: [Run],
  edit losers: List<u32>,
  edit ledger: Ledger,
) {
  var count = 0
  for run in runs { count += run.count }
  if count >= @lowest.size - @outbid {
    return @settle_in_turn(round, bidders, runs, edit losers, edit ledger)
  }

  // The lowest level has a holder to spare for every bid, so all of them win and the price stays.
  for run in runs {
    copy_places(edit @levels.at(run.amount), bidders, run.start, run.count)
    copy_places(edit ledger.places, bidders, run.start, run.count)
    ledger.sales.push(Sale { round, amount: run.amount, count: run.count, kind: @kind })
  }

  copy_places(edit losers, @lowest, @outbid, count)
  @outbid += count
}

const block = 16

// Lets a list's last places be copied as quickly as the rest.
pub inline fn pad(edit places: List<u32>) { places.extend([u32(0); block]) }

// Most runs are short, and copying a whole block is quicker than choosing how much to copy.
inline fn copy_places(edit to: List<u32>, from: [u32], start: Size, count: Size) {
  if count <= block and start + block <= from.size {
    size = to.size + count
    to.extend(from[start..start + block])
    to.truncate(size)
  } else {
    to.extend(from[start..start + count])
  }
}

fn Lot.settle_in_turn(
  edit self,
  round: Int,
  bidders: [u32],
  runs: [Run],
  edit losers: List<u32>,
  edit ledger: Ledger,
) {
  hint.no_inline()
  @take_runs(bidders, runs, edit losers)
  @end_round()
  @enter_winners(round, bidders, runs, edit ledger)
}

pub fn Lot.take_runs(edit self, bidders: [u32], runs: [Run], edit losers: List<u32>) {
  for run in runs { @take_bids(run.places(bidders), run.amount, edit losers) }
}

pub fn Lot.end_round(edit self) {
  if not @late.is_empty() { @sort_in_late() }
}

pub fn Lot.enter_winners(self, round: Int, bidders: [u32], runs: [Run], edit ledger: Ledger) {
  for run in runs {
    size_before = ledger.places.size
    if @free > 0 or run.amount > @price {
      ledger.places.extend(run.places(bidders))
    } else if run.amount == @price {
      weakest = @lowest[@outbid]
      for place in run.places(bidders) {
        if place <= weakest { ledger.places.push(place) }
      }
    }

    count = u32(ledger.places.size - size_before)
    if count > 0 {
      ledger.sales.push(Sale { round, amount: run.amount, count, kind: @kind })
    }
  }
}

fn Run.places(self, bidders: [u32]) -> [u32] { bidders[@start..Int(@start) + @count] }

fn Lot.take_bids(edit self, places: [u32], amount: Price, edit losers: List<u32>) {
  var rest = places
  if @free > 0 {
    count = min(@free, rest.size)
    @levels.at(amount).extend(rest[..count])
    @free -= count
    rest = rest[count..]
    if @free == 0 { @open_lowest_level() }
  }

  while not rest.is_empty() and amount > @price {
    count = if @late.is_empty() { min(rest.size, @lowest.size - @outbid) } else { 1 }
    @levels.at(amount).extend(rest[..count])
    rest = rest[count..]
    if @late.is_empty() {
      losers.extend(@lowest[@outbid..@outbid + count])
      @outbid += count
    } else {
      losers.push(@remove_weakest())
    }

    if @outbid == @lowest.size and @late.is_empty() { @open_lowest_level() }
  }

  if rest.is_empty() { return }
  if amount == @price { @break_ties(rest, edit losers) } else { losers.extend(rest) }
}

// Takes bids of just the price.
fn Lot.break_ties(edit self, places: [u32], edit losers: List<u32>) {
  start = losers.size
  losers.extend(places)
  var weakest = @weakest()
  for edit loser in losers[start..] {
    if loser > weakest { continue }
    @late.push(loser, is_later)
    loser = @remove_weakest()
    weakest = @weakest()
  }
}

fn Lot.weakest(self) -> u32 { max(@lowest.get(@outbid) else 0, @late.peek() else 0) }

fn Lot.remove_weakest(edit self) -> u32 {
  weakest = @weakest()
  if @late.peek() == weakest { @late.pop(is_later) } else { @outbid += 1 }
  weakest
}

fn Lot.open_lowest_level(edit self) {
  (@price, @lowest) = @levels.remove_lowest()
  @outbid = 0
  sort_weakest_first(edit @lowest)
}

fn Lot.sort_in_late(edit self) {
  @lowest.remove_range(0, @outbid)
  @outbid = 0
  @lowest.extend(@late.unordered())
  @late.clear()
  sort_weakest_first(edit @lowest)
}

fn sort_weakest_first(edit places: [u32]) {
  numbers.sort_u32s(edit places)
  places.reverse()
}
