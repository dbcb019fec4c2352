import ./wins { Win }

fn fingerprint(wins: [Win]) -> u64 {
  var page = Page { tag_bits: 0, entries: [], bids: List.filled(55, []) }, bidding = Bidding {}
  for win in wins {
    page.entries.push(Entry { round: win.round, count: 1, kind: win.kind })
    page.bids[win.kind].push(bid_of(win.amount, win.place))
  }

  bidding.record(page)
  bidding.fingerprint
}

test "a bid keeps its ticket and amount" (ticket: Ticket, amount: u32) {
  expect ticket_of(bid_of(amount, ticket)) == ticket and amount_of(bid_of(amount, ticket)) == amount
}

test "the fingerprint depends on each part of a bid, and on their order" {
  win = Win { round: 1, place: 2, kind: 3, amount: 4 }
  other = each(
    Win { ..win, round: 2 },
    Win { ..win, place: 3 },
    Win { ..win, kind: 4 },
    Win { ..win, amount: 5 },
  )
  expect fingerprint([win]) != fingerprint([other])
  expect fingerprint([win, other]) != fingerprint([other, win])
}
