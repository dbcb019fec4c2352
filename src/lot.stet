// All the copies of one kind of tile, sold together. The highest bids hold the copies and the
// lowest of those sets the price, so a place never bids one copy up against another.

// An auction's prices stay below this. See `Auction.start_phase`.
pub const max_price = 1 << 29

pub type Price = i32 where 0 <= it <= max_price

// The amount is in the top half and the place's complement is in the bottom. So one comparison
// ranks two bids, and of two equal amounts the earlier place's is the stronger.
pub type Bid { rank: u64 }

pub fn Bid.new(place: u32, amount: Price) -> Bid { Bid { rank: (u64(amount) << 32) | u64(~place) } }
pub fn Bid.place(self) -> u32 { ~u32.wrap(@rank) }
pub fn Bid.amount(self) -> Price { i32(@rank >> 32) }

fn is_weaker(a: Bid, b: Bid) -> Bool { a.rank < b.rank }

pub type Lot {
  copies: Size,
  pub readonly price: Price,
  held: Heap<Bid>,
  offers: List<Bid>,
  // The last settlement's outcome: the new bids that won a copy, and the places left without one.
  pub readonly winners: List<Bid>,
  pub readonly losers: List<u32>,
} where copies > 0

pub fn Lot.new(copies: Size, price: Price) -> Lot {
  require copies > 0

  Lot { copies, price, held: Heap(), offers: [], winners: [], losers: [] }
}

pub fn Lot.holders(self) -> [Bid] { @held.unordered() }

pub fn Lot.offer(edit self, bid: Bid) { @offers.push(bid) }

// Gives the copies to the strongest of the held and the offered bids. No two bids rank the same, so
// who gets one doesn't depend on the order of the offers.
pub fn Lot.settle(edit self) {
  @winners.clear()
  @losers.clear()
  if @offers.is_empty() { return }

  for bid in @offers {
    if @held.size < @copies {
      @held.push(bid, is_weaker)
    } else if is_weaker(@weakest(), bid) {
      @losers.push(@held.replace_first(bid, is_weaker).place())
    } else {
      @losers.push(bid.place())
    }
  }

  weakest = @weakest()
  for bid in @offers {
    if not is_weaker(bid, weakest) { @winners.push(bid) }
  }

  @offers.clear()
  if @held.size == @copies { @price = weakest.amount() }
}

fn Lot.weakest(self) -> Bid { @held.peek() else panic("no bid is held") }
