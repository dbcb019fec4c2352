// All the copies of one kind of tile, sold together. The highest bids hold the copies and the
// lowest of those sets the price, so a place never bids one copy up against another. Of two equal
// bids, the earlier place's is the stronger.
//
// Thousands of places bid the same few amounts, so bids are held in a level for each amount. Only
// the lowest level can lose a copy, and so only that one is sorted. A bid that gets a copy is first
// just added to `won`, which is the lot's list in the ledger's page. It's filed in its level when
// the lowest runs out, or when the page is full.
import masks
import ./ledger { Bid, amount_of, bid_of, ticket_of, rank_of }
import ./levels { Levels }
import ./merging { sort_latest_first }
import ./palette { Ticket }
import ./valuation { Price, max_price }

// Where this many bids in a row go the same way, they're handled as a vector.
const block = 8
const filing_block = 16

pub type Lot {
  pub readonly free: Size = 0,
  pub readonly price: Price = 0,
  // Once no copy is free, these tickets hold one at the price, with the weakest first. Those before
  // `outbid` have lost theirs.
  lowest: List<Ticket> = [],
  outbid: Size = 0,
  // Tickets that have joined the lowest level in this round.
  late: Heap<Ticket> = Heap(),
  // The tickets that hold a copy at each other amount, and how many of `won` are among them.
  levels: Levels = Levels.new(),
  filed: Size = 0,
}

fn is_later(a: Ticket, b: Ticket) -> Bool { a > b }

pub spec fn are_under(bids: [Bid], top: Int) -> Bool {
  every bid in bids { amount_of(bid) <= top }
}

spec fn beats(bids: [Bid], price: Int) -> Bool {
  bids.first() is some(bid) and amount_of(bid) > price
}

// Neither the price nor any bid that could become the price is above `top`.
pub spec fn Lot.is_under(self, won: [Bid], top: Int) -> Bool {
  @price <= top and @levels.is_under(top) and are_under(won, top)
}

spec fn Lot.holders_at_price(self) -> Int { max(@lowest.size - @outbid, 0) + @late.size }

// A bid that beats the price takes a free copy, or raises the price, or leaves one holder fewer at
// the price. Each of those lowers this number, and nothing in a phase raises it.
//
// The shifts rank the three parts, so that a fall in one outweighs any rise in those after it. That
// matters because a new price brings new holders. They're fewer than 2^60, and a price is far below
// that too. A spec's arithmetic is exact, so nothing overflows.
pub spec fn Lot.work_left(self) -> Int {
  claim result >= 0

  (@free << 120) + ((max_price - @price) << 60) + @holders_at_price()
}

pub fn Lot.new() -> Lot { Lot {} }

// Takes every copy back.
pub fn Lot.restock(edit self, copies: Size, price: Price) {
  require copies > 0
  claim @free == copies and @price == price and @is_under([], price)

  (@free, @price, @lowest, @outbid) = (copies, price, [], 0)
  @levels.clear()
}

pub fn Lot.each_holder(self, visit: fn(Ticket)) {
  for ticket in @lowest[@outbid..] { visit(ticket) }
  @levels.each_ticket(visit)
}

// Settles a round of `count` bids, each above the price, if more than that many holders are at the
// price. The bids then all win, as many of the weakest holders lose, and the price stays as it is.
// Otherwise this changes nothing, and returns false. It doesn't record the bids, so the caller
// must.
pub inline fn Lot.try_exchange(edit self, count: Size, edit losers: List<Ticket>) -> Bool {
  claim losers.size == old losers.size + if result { count } else { 0 }
  claim @work_left() == old @work_left() - if result { count } else { 0 }

  start = @outbid
  left = @lowest.size - start
  if count <= block and block < left {
    // Copying a whole block is quicker than choosing how much to copy.
    size = losers.size + count
    losers.extend(@lowest[start..start + block])
    losers.truncate(size)
  } else if count < left {
    losers.extend(@lowest[start..start + count])
  } else {
    return false
  }

  @outbid = start + count
  true
}

// Takes bids one after another, each of which is above the price that the round began with. Once no
// copy is free, each adds one ticket to `losers`: the weakest holder, or the bidder if it's weaker
// still. Each bid that gets a copy is added to `won`.
pub simd fn Lot.take_bids(edit self, bids: [Bid], edit won: List<Bid>, edit losers: List<Ticket>) {
  proved require @is_under(won, max_price) and are_under(bids, max_price)
  claim terminates
  claim @work_left() + Int(beats(bids, old @price)) <= old @work_left()
  claim @price >= old @price and @free <= old @free
  claim @price == old @price or (@free == 0 and bids.size > 0)
  claim losers.size - old losers.size == bids.size - (old @free - @free)
  claim every top: Int {
    if (old self).is_under(old won, top) and are_under(bids, top) { @is_under(won, top) }
  }

  var rest = bids
  if @free > 0 {
    count = min(@free, rest.size)
    won.extend(rest[..count])
    rest = rest[count..]
    @free -= count
    if @free == 0 { @open_lowest_level(won) }
  }

  first_loser = losers.size
  losers.grow_by(rest.size, 0)
  var done = 0
  while done < rest.size {
    decreases (rest.size - done, @work_left())
    invariant @work_left() <= old @work_left()
    invariant @work_left() < old @work_left()
      or not beats(bids, old @price)
      or (done == 0 and rest == bids and @price == old @price)

    edit lost = losers[first_loser + done..]
    if @late.is_empty() {
      (taken, outbid) =
        outbid_in_order(rest[done..], @price, @lowest[@outbid..], edit won, edit lost)
      done += taken
      @outbid += outbid
      if @outbid < @lowest.size and done < rest.size {
        done += @outbid_with_late(rest[done..], edit won, edit lost[taken..])
      }
    } else {
      done += @outbid_with_late(rest[done..], edit won, edit lost)
    }

    if @outbid == @lowest.size and @late.is_empty() { @open_lowest_level(won) }
  }
}

// Takes bids until the holders run out, or until one would join them. Returns how many bids it
// took, and how many holders lost.
inline fn outbid_in_order(
  bids: [Bid],
  price: u32,
  holders: [Ticket],
  edit won: List<Bid>,
  edit losers: [Ticket],
) -> (Size, Size) {
  require losers.size == bids.size
  claim terminates
  claim result.0 <= bids.size and result.1 <= holders.size
  claim if holders.size > 0 and beats(bids, price) { result.1 > 0 }
  claim every top: Int {
    if are_under(old won, top) and are_under(bids, top) { are_under(won, top) }
  }

  var at = 0, outbid = 0
  while at < bids.size and outbid < holders.size {
    if at + block <= bids.size {
      next = bids[at..at + block]
      if count_below(next, rank_of(bid_of(price, holders[outbid]))) == block {
        for lane in 0..block { losers[at + lane] = ticket_of(next[lane]) }
        at += block
        continue
      }

      if outbid + block <= holders.size and count_below(next, u64(price + 1) << 32) == 0 {
        won.extend(next)
        losers[at..at + block].copy_from(holders[outbid..outbid + block])
        (at, outbid) = (at + block, outbid + block)
        continue
      }
    }

    // Whether a bid wins is too hard to foresee for a branch.
    count = min(min(block, bids.size - at), holders.size - outbid)
    var size = won.size
    won.extend([Bid(0); block])
    for bid in bids[at..at + count] {
      weakest = holders[outbid]

      // This is true of a bid of just the price, by an earlier place. A weaker bid wraps around.
      if rank_of(bid) -% rank_of(bid_of(price, weakest)) <= u64(weakest) {
        won.truncate(size)
        return (at, outbid)
      }

      wins = Int(amount_of(bid) > price)
      won[size] = bid
      losers[at] = [ticket_of(bid), weakest][wins]
      (at, outbid, size) = (at + 1, outbid + wins, size + wins)
    }

    won.truncate(size)
  }

  (at, outbid)
}

inline fn count_below(bids: [Bid], rank: u64) -> Int {
  require bids.size == block

  var count = 0
  for lane in 0..block { count += Int(rank_of(bids[lane]) < rank) }
  count
}

// Takes at least one bid, and goes on while any holder is late. Returns how many it took.
inline fn Lot.outbid_with_late(
  edit self,
  bids: [Bid],
  edit won: List<Bid>,
  edit losers: [Ticket],
) -> Size {
  proved require bids.size > 0 and @holders_at_price() > 0
  claim terminates
  claim 0 < result <= bids.size
  claim @holders_at_price() + Int(beats(bids, @price)) <= old @holders_at_price()
  claim every top: Int {
    if are_under(old won, top) and are_under(bids, top) { are_under(won, top) }
  }

  var weakest = @weakest(), at = 0
  while at < bids.size {
    invariant @holders_at_price() > 0 and weakest == @weakest()
    invariant @holders_at_price() + Int(at > 0 and beats(bids, @price)) <= old @holders_at_price()

    limit = rank_of(bid_of(@price, weakest))
    if at + block <= bids.size and count_below(bids[at..at + block], limit) == block {
      for lane in 0..block { losers[at + lane] = ticket_of(bids[at + lane]) }
      at += block
      continue
    }

    bid = bids[at]
    at += 1
    if rank_of(bid) < limit {
      losers[at - 1] = ticket_of(bid)
      continue
    }

    won.push(bid)
    losers[at - 1] = weakest
    if @late.peek() == weakest { @late.pop(is_later) } else { @outbid += 1 }
    if amount_of(bid) == @price { @late.push(ticket_of(bid), is_later) }
    if @late.is_empty() { break }
    weakest = @weakest()
  }

  at
}

// Either list may be empty, but not both.
fn Lot.weakest(self) -> Ticket { max(@lowest.get(@outbid) else 0, @late.peek() else 0) }

// Of the round's bids, which are `won[start..]`, keeps those that still hold a copy.
pub simd fn Lot.end_round(edit self, edit won: List<Bid>, start: Size) {
  claim terminates
  claim @price == old @price and @free == old @free and @work_left() == old @work_left()
  claim every top: Int {
    if (old self).is_under(old won, top) { @is_under(won, top) }
  }

  if @free > 0 { return }
  if not @late.is_empty() { @sort_in_late() }
  limit = rank_of(bid_of(@price, @lowest[@outbid]))
  if won[start..].count(bid => rank_of(bid) < limit) == 0 { return }

  @file(won)
  var size = start
  for at in start..won.size {
    bid = won[at]
    won[size] = bid
    size += Int(rank_of(bid) >= limit)
  }

  won.truncate(size)
  @filed = size
}

// After this, `won` has to start again from empty.
pub fn Lot.end_page(edit self, won: [Bid]) {
  claim @price == old @price and @free == old @free and @work_left() == old @work_left()
  claim every top: Int {
    if (old self).is_under(won, top) { @is_under([], top) }
  }

  @file(won)
  @filed = 0
}

// Adds the tickets of the bids that haven't been filed yet to their levels.
simd fn Lot.file(edit self, won: [Bid]) {
  claim terminates
  claim every top: Int {
    if (old self).is_under(won, top) { @is_under(won, top) }
  }

  var at = replace(edit @filed, won.size)
  while at < won.size {
    decreases won.size - at

    amount = amount_of(won[at])
    if amount == @price {
      at += 1  // It's in the lowest level already.
      continue
    }

    edit level = @levels.at(amount)
    if at + filing_block > won.size {
      level.push(ticket_of(won[at]))
      at += 1
      continue
    }

    // A whole block is copied, and then cut off where the amount changes.
    spec first = at
    loop {
      decreases won.size - at
      invariant at >= first and at + filing_block <= won.size

      var tickets = [u32(0); filing_block], amounts = [u32(0); filing_block]
      for lane in 0..filing_block { tickets[lane] = ticket_of(won[at + lane]) }
      for lane in 0..filing_block { amounts[lane] = amount_of(won[at + lane]) }
      count = masks.bitmask_x16(lane => amounts[lane] != amount).trailing_zeros()
      prove count > 0 or at > first
      size = level.size + count
      level.extend(tickets)
      level.truncate(size)
      at += count
      if count < filing_block or at + filing_block > won.size { break }
    }
  }
}

fn Lot.open_lowest_level(edit self, won: [Bid]) {
  proved require @is_under(won, max_price)
  claim @price > old @price
  claim every top: Int {
    if (old self).is_under(won, top) { @is_under(won, top) }
  }

  @file(won)
  (amount, tickets) = @levels.remove_lowest()

  // The desks' quotes, and the auction's coming to an end, both rest on this.
  if amount <= @price { panic("a lot's price didn't rise") }

  // So the amount always fits a Price.
  prove amount <= max_price
  (@price, @lowest, @outbid) = (amount, tickets, 0)
  sort_latest_first(edit @lowest)
}

fn Lot.sort_in_late(edit self) {
  @lowest.remove_range(0, @outbid)
  @outbid = 0
  @lowest.extend(@late.unordered())
  @late.clear()
  sort_latest_first(edit @lowest)
}
