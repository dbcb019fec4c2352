// The winning bids, in their order. The auction fills pages, and another thread reads them.
import ./palette { TagBits, Ticket }

// A bid's amount is in the top half, and its place's ticket is in the bottom.
pub type Bid = u64

pub fn bid_of(amount: u32, ticket: Ticket) -> Bid {
  claim amount_of(result) == amount and ticket_of(result) == ticket

  (u64(amount) << 32) | u64(ticket)
}

pub fn amount_of(bid: Bid) -> u32 { u32(bid >> 32) }
pub fn ticket_of(bid: Bid) -> Ticket { u32.wrap(bid) }

pub fn rank_of(bid: Bid) -> u64 { bid ^ 0xffff_ffff }

// A higher amount ranks higher, and of two equal amounts, the earlier ticket's does.
pub proof fn bids_rank_as_numbers(a: Bid, b: Bid) {
  claim (rank_of(a) < rank_of(b))
    == (amount_of(a) < amount_of(b)
      or (amount_of(a) == amount_of(b) and ticket_of(a) > ticket_of(b)))
}

// In this round, the next `count` of the kind's bids won. Rounds count from 1, across all phases.
pub data Entry { round: Size, count: u32, kind: u32 }

// There's a list of bids for each kind.
pub data Page { tag_bits: TagBits, entries: List<Entry>, bids: List<List<Bid>> }

// Returns the bid with no tag on its ticket, which leaves just its place's number.
pub fn Page.untagged(self, bid: Bid) -> Bid {
  claim amount_of(result) == amount_of(bid) and ticket_of(result) == ticket_of(bid) >> @tag_bits

  (bid & (u64.max_value() <<% 32)) | u64(ticket_of(bid) >> @tag_bits)
}

// A record of the winning bids. A run has millions, so it keeps a hash of them in their order.
pub data Bidding { rounds: Int = 0, wins: Int = 0, fingerprint: u64 = 0 }

// Each step of the hash waits for the last, so this can't be shared among threads.
pub fn Bidding.record(edit self, page: Page) {
  claim terminates

  var fingerprint = @fingerprint, unread = page.bids.map(bids => bids[..])
  for entry in page.entries {
    heading = (u64(entry.round) << 8) | u64(entry.kind)
    bids = unread[entry.kind]
    for bid in bids[..entry.count] {
      fingerprint = mix(mix(fingerprint, heading), page.untagged(bid))
    }

    unread[entry.kind] = bids[entry.count..]
  }

  @fingerprint = fingerprint
  @wins += page.bids.sum(bids => bids.size)
  @rounds = page.entries.last()?.round else @rounds
}

fn mix(hash: u64, word: u64) -> u64 { (hash.rotate_left(27) ^ word) *% 0x9e37_79b9_7f4a_7c15 }
