import ./wins { Win, add_wins }

fn page_of(wins: [Win]) -> Page {
  var page = Page.new()
  for win in wins {
    page.begin_entry(win.round, win.kind)
    page.add(win.amount, [win.place])
    page.end_entry()
  }

  page
}

fn fingerprint(wins: [Win]) -> u64 {
  var bidding = Bidding {}
  bidding.record(page_of(wins))
  bidding.fingerprint
}

test "a bid keeps its place and amount" (place: u32, amount: u32, round: u32, kind: u8) {
  win = Win { round, place, kind: kind % 55, amount }
  var wins = List<Win>()
  add_wins(edit wins, page_of([win, win]))
  expect wins == [win, win]
}

test "the fingerprint depends on each part of a bid, and on their order" {
  win = Win { round: 1, place: 2, kind: 3, amount: 4 }
  other = each(
    Win { ..win, round: 2 },
    Win { ..win, place: 3 },
    Win { ..win, kind: 4 },
    Win { ..win, amount: 5 },
  )
  expect fingerprint([win]) != fingerprint([other])
  expect fingerprint([win, other]) != fingerprint([other, win])
}
