// The winning bids, in their order. The auction fills pages, and another thread reads them.

// A round, counting from 1 across all phases, with a kind of tile in the low byte.
pub type Heading = u64

// A bid's amount is in the top half, and its place is in the bottom.
pub type Bid = u64

pub fn heading_of(round: Size, kind: u8) -> Heading { (u64(round) << 8) | u64(kind) }
pub fn bid_of(amount: u32, place: u32) -> Bid { (u64(amount) << 32) | u64(place) }

// Of two equal amounts, the earlier place's ranks higher.
fn rank(bid: Bid) -> u64 { bid ^ 0xffff_ffff }

// An entry is a heading, a number of bids, and then those bids.
pub type Page { words: List<u64> = [], entry_start: Size = 0 }

pub fn Page.new() -> Page { Page {} }
pub fn Page.size(self) -> Size { @words.size }

pub inline fn Page.begin_entry(edit self, round: Size, kind: u8) {
  @words.extend([heading_of(round, kind), 0])
  @entry_start = @words.size
}

pub inline fn Page.end_entry(edit self) {
  @words[@entry_start - 1] = u64(@words.size - @entry_start)
}

pub inline fn Page.add(edit self, amount: u32, places: [u32]) {
  for place in places { @words.push(bid_of(amount, place)) }
}

// Removes the entry's bids that rank below this one.
pub simd fn Page.drop_below(edit self, weakest: Bid) {
  edit bids = @words[@entry_start..]
  if bids.count(bid => rank(bid) < rank(weakest)) == 0 { return }

  var kept = 0
  for at in 0..bids.size {
    bid = bids[at]
    bids[kept] = bid
    kept += Int(rank(bid) >= rank(weakest))
  }

  @words.truncate(@entry_start + kept)
}

// Adds each of the page's bids to a total, in order.
pub inline fn Page.fold<T: Plain>(self, start: T, add: fn(T, Heading, Bid) -> T) -> T {
  var total = start, rest = @words[..]
  while not rest.is_empty() {
    (heading, end) = (rest[0], 2 + Int(rest[1]))
    for bid in rest[2..end] { total = add(total, heading, bid) }
    rest = rest[end..]
  }

  total
}

// A record of the winning bids. A run has millions, so it keeps a hash of them in their order.
pub data Bidding { rounds: Int = 0, wins: Int = 0, fingerprint: u64 = 0 }

pub fn Bidding.record(edit self, page: Page) {
  self = page.fold(self, (so_far, heading, bid) => Bidding {
    rounds: Int(heading >> 8),
    wins: so_far.wins + 1,
    fingerprint: mix(mix(so_far.fingerprint, heading), bid),
  })
}

fn mix(hash: u64, word: u64) -> u64 { (hash.rotate_left(27) ^ word) *% 0x9e37_79b9_7f4a_7c15 }
