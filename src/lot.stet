// All the copies of one kind of tile, sold together. The highest bids hold the copies and the
// lowest of those sets the price, so a place never bids one copy up against another. Of two equal
// bids, the earlier place's is the stronger.
//
// Thousands of places bid the same few amounts, so bids are held in a level for each amount. Only
// the lowest level can lose a copy, and so only that one is sorted.
import sorted/numbers

// An auction's prices stay below this. See `Auction.start_phase`.
pub const max_price = 1 << 29

pub type Price = i32 where 0 <= it <= max_price

// Bidders that follow each other in a round, and all bid the same amount for the same lot.
pub data Run { start: u32, count: u32, amount: Price }

// Winning bids that differ only in their places.
pub data Sale { round: Int, amount: Price, count: u32, kind: u8 }

// Winning bids in their order. Each sale is to the next `count` of the places.
pub data Ledger { sales: List<Sale> = [], places: List<u32> = [] }

pub fn Ledger.clear(edit self) {
  @sales.clear()
  @places.clear()
}

pub type Lot {
  kind: u8,
  free: Size,
  pub readonly price: Price,
  // Once no copy is free, these places hold one at the price, with the weakest first. Those before
  // `outbid` have lost theirs.
  lowest: List<u32> = [],
  outbid: Size = 0,
  // Places that have joined the lowest level since it was sorted.
  late: Heap<u32> = Heap(),
  // The places that hold a copy at each other amount, in no order.
  levels: Map<Price, List<u32>> = Map(),
  amounts: Heap<Price> = Heap(),
}

fn is_later(a: u32, b: u32) -> Bool { a > b }
fn is_less(a: Price, b: Price) -> Bool { a < b }

pub fn Lot.new(kind: u8, copies: Size, price: Price) -> Lot {
  require copies > 0

  Lot { kind, free: copies, price }
}

pub fn Lot.each_holder(self, visit: fn(u32)) {
  for place in @lowest[@outbid..] { visit(place) }
  for _, level in @levels {
    for place in level { visit(place) }
  }
}

// Takes the bids one after another. Once no copy is free, each adds one place to `losers`: the
// weakest holder, or the bidder if it's weaker still. Those that hold a copy at the end are entered
// in the ledger.
pub fn Lot.settle(
  edit self,
  round: Int,
  bidders: [u32],
  runs: [Run],
  edit losers: List<u32>,
  edit ledger: Ledger,
) {
  for run in runs { @take_bids(run.places(bidders), run.amount, edit losers) }
  if not @late.is_empty() { @sort_in_late() }

  for run in runs {
    size_before = ledger.places.size
    if @free > 0 or run.amount > @price {
      ledger.places.extend(run.places(bidders))
    } else if run.amount == @price {
      weakest = @lowest[@outbid]
      for place in run.places(bidders) {
        if place <= weakest { ledger.places.push(place) }
      }
    }

    count = u32(ledger.places.size - size_before)
    if count > 0 {
      ledger.sales.push(Sale { round, amount: run.amount, count, kind: @kind })
    }
  }
}

fn Run.places(self, bidders: [u32]) -> [u32] { bidders[@start..Int(@start) + @count] }

fn Lot.take_bids(edit self, places: [u32], amount: Price, edit losers: List<u32>) {
  var rest = places
  if @free > 0 {
    count = min(@free, rest.size)
    @hold(rest[..count], amount)
    @free -= count
    rest = rest[count..]
    if @free == 0 { @open_lowest_level() }
  }

  while not rest.is_empty() and amount > @price {
    count = if @late.is_empty() { min(rest.size, @lowest.size - @outbid) } else { 1 }
    @hold(rest[..count], amount)
    rest = rest[count..]
    if @late.is_empty() {
      losers.extend(@lowest[@outbid..@outbid + count])
      @outbid += count
    } else {
      losers.push(@remove_weakest())
    }

    if @outbid == @lowest.size and @late.is_empty() { @open_lowest_level() }
  }

  if rest.is_empty() { return }
  if amount == @price { @break_ties(rest, edit losers) } else { losers.extend(rest) }
}

fn Lot.hold(edit self, places: [u32], amount: Price) {
  edit level = @levels.get_or_insert(amount, [])
  if level.is_empty() { @amounts.push(amount, is_less) }
  level.extend(places)
}

// Takes bids of just the price.
fn Lot.break_ties(edit self, places: [u32], edit losers: List<u32>) {
  start = losers.size
  losers.extend(places)
  var weakest = @weakest()
  for edit loser in losers[start..] {
    if loser > weakest { continue }
    @late.push(loser, is_later)
    loser = @remove_weakest()
    weakest = @weakest()
  }
}

fn Lot.weakest(self) -> u32 { max(@lowest.get(@outbid) else 0, @late.peek() else 0) }

fn Lot.remove_weakest(edit self) -> u32 {
  weakest = @weakest()
  if @late.peek() == weakest { @late.pop(is_later) } else { @outbid += 1 }
  weakest
}

fn Lot.open_lowest_level(edit self) {
  @price = @amounts.pop(is_less) else panic("no bid is held")
  @lowest = @levels.swap_remove(@price) else panic("an amount has no level")
  @outbid = 0
  sort_weakest_first(edit @lowest)
}

fn Lot.sort_in_late(edit self) {
  @lowest.remove_range(0, @outbid)
  @outbid = 0
  @lowest.extend(@late.unordered())
  @late.clear()
  sort_weakest_first(edit @lowest)
}

fn sort_weakest_first(edit places: [u32]) {
  numbers.sort_u32s(edit places)
  places.reverse()
}
