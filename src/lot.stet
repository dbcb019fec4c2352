// All the copies of one kind of tile, sold together. The highest bids hold the copies and the
// lowest of those sets the price, so a place never bids one copy up against another. Of two equal
// bids, the earlier place's is the stronger.
//
// Thousands of places bid the same few amounts, so bids are held in a level for each amount. Only
// the lowest level can lose a copy, and so only that one is sorted.
import hint
import sorted/numbers
import ./ledger { Page, bid_of }
import ./levels { Levels }

// Bidders that follow each other in a round, and all bid the same amount for the same lot.
pub data Run { start: u32, count: u32, amount: u32 }

pub type Lot {
  free: Size = 0,
  pub readonly price: u32 = 0,
  // Once no copy is free, these places hold one at the price, with the weakest first. Those before
  // `outbid` have lost theirs.
  lowest: List<u32> = [],
  outbid: Size = 0,
  // Places that have joined the lowest level in this round.
  late: Heap<u32> = Heap(),
  // The places that hold a copy at each other amount.
  levels: Levels = Levels.new(),
  // Whether a bid that was entered in this round may have been outbid since.
  has_doubt: Bool = false,
}

fn is_later(a: u32, b: u32) -> Bool { a > b }

pub fn Lot.new() -> Lot { Lot {} }

// Takes every copy back.
pub fn Lot.restock(edit self, copies: Size, price: u32) {
  require copies > 0

  (@free, @price, @lowest, @outbid) = (copies, price, [], 0)
  @levels.clear()
}

pub fn Lot.each_holder(self, visit: fn(u32)) {
  for place in @lowest[@outbid..] { visit(place) }
  @levels.each_place(visit)
}

// Takes bids one after another, each of which is above the price that the round began with. Once no
// copy is free, each adds one place to `losers`: the weakest holder, or the bidder if it's weaker
// still. Each bid that gets a copy is added to the page's entry.
pub inline fn Lot.take_runs(
  edit self,
  bidders: [u32],
  runs: [Run],
  edit losers: List<u32>,
  edit page: Page,
) {
  for run in runs {
    (start, count) = (Int(run.start), Int(run.count))
    if count < @free {
      @hold(bidders, run, edit page)
      @free -= count
    } else if run.amount < @price {
      copy_places(edit losers, bidders, start, count)
    } else if run.amount > @price and count < @lowest.size - @outbid and @late.is_empty() {
      @hold(bidders, run, edit page)
      copy_places(edit losers, @lowest, @outbid, count)
      @outbid += count
    } else {
      @take_bids(bidders[start..start + count], run.amount, edit losers, edit page)
    }
  }
}

// Leaves the page's entry with just the bids that still hold a copy.
pub inline fn Lot.end_round(edit self, edit page: Page) {
  if @has_doubt {
    if not @late.is_empty() { @sort_in_late() }
    page.drop_below(bid_of(@price, @lowest[@outbid]))
    @has_doubt = false
  }

  page.end_entry()
}

inline fn Lot.hold(edit self, bidders: [u32], run: Run, edit page: Page) {
  edit level = @levels.at(run.amount)
  if run.count == 1 {
    place = bidders[run.start]
    level.push(place)
    page.add(run.amount, [place])
  } else {
    places = bidders[run.start..Int(run.start) + run.count]
    level.extend(places)
    page.add(run.amount, places)
  }
}

inline fn copy_places(edit to: List<u32>, from: [u32], start: Size, count: Size) {
  if count == 1 { to.push(from[start]) } else { to.extend(from[start..start + count]) }
}

// Takes bids that may change the price, or that tie with it.
fn Lot.take_bids(edit self, places: [u32], amount: u32, edit losers: List<u32>, edit page: Page) {
  hint.no_inline()
  @has_doubt = true
  var rest = places
  if @free > 0 {
    @levels.at(amount).extend(rest[..@free])
    rest = rest[@free..]
    @free = 0
    @open_lowest_level()
  }

  while not rest.is_empty() and amount > @price {
    count = if @late.is_empty() { min(rest.size, @lowest.size - @outbid) } else { 1 }
    @levels.at(amount).extend(rest[..count])
    rest = rest[count..]
    if @late.is_empty() {
      losers.extend(@lowest[@outbid..@outbid + count])
      @outbid += count
    } else {
      losers.push(@remove_weakest())
    }

    if @outbid == @lowest.size and @late.is_empty() { @open_lowest_level() }
  }

  page.add(amount, places[..places.size - rest.size])
  start = losers.size
  losers.extend(rest)
  if amount == @price { @break_ties(edit losers[start..], edit page) }
}

// Each of these places has bid just the price. It's replaced by the weakest holder, if it's
// earlier.
fn Lot.break_ties(edit self, edit losers: [u32], edit page: Page) {
  var weakest = @weakest()
  for edit loser in losers {
    if loser > weakest { continue }
    @late.push(loser, is_later)
    page.add(@price, [loser])
    loser = @remove_weakest()
    weakest = @weakest()
  }
}

fn Lot.weakest(self) -> u32 { max(@lowest.get(@outbid) else 0, @late.peek() else 0) }

fn Lot.remove_weakest(edit self) -> u32 {
  weakest = @weakest()
  if @late.peek() == weakest { @late.pop(is_later) } else { @outbid += 1 }
  weakest
}

fn Lot.open_lowest_level(edit self) {
  (@price, @lowest) = @levels.remove_lowest()
  @outbid = 0
  sort_weakest_first(edit @lowest)
}

fn Lot.sort_in_late(edit self) {
  @lowest.remove_range(0, @outbid)
  @outbid = 0
  @lowest.extend(@late.unordered())
  @late.clear()
  sort_weakest_first(edit @lowest)
}

fn sort_weakest_first(edit places: [u32]) {
  numbers.sort_u32s(edit places)
  places.reverse()
}
