fn Lot.sell(edit self, bids: [(u32, Price)]) {
  for (place, amount) in bids { @offer(Bid.new(place, amount)) }
  @settle()
}

fn places_of(bids: [Bid]) -> List<u32> { bids.map(bid => bid.place()).sorted() }

test "a bid keeps its place and amount" (place: u32, amount: Price) {
  expect Bid.new(place, amount).place() == place and Bid.new(place, amount).amount() == amount
}

test "the price stays put while a copy is free, and then is the lowest held bid" {
  var lot = Lot.new(2, 5)
  lot.sell([(0, 90)])
  expect lot.price == 5
  lot.sell([(1, 20)])
  expect lot.price == 20 and lot.losers.is_empty()
}

test "a higher bid takes the cheapest copy" {
  var lot = Lot.new(2, 0)
  lot.sell([(0, 90), (1, 20)])
  lot.sell([(2, 30), (3, 40)])
  expect places_of(lot.holders()) == [0, 3] and lot.price == 40
  expect places_of(lot.winners) == [3] and lot.losers.sorted() == [1, 2]
}

test "the highest bids win in any order, and earlier places win ties" (
  amounts: List<u8>,
  spare: u8,
) {
  copies = 1 + Int(spare % 4)
  bids = List.filled_by(amounts.size, place => (u32(place), Price(i32(amounts[place] % 4))))
  ranked = bids.sorted_by(((place, amount)) => (-amount, place)).map(bid => bid.0)
  for order in [bids, bids.reversed()] {
    var lot = Lot.new(copies, 0)
    lot.sell(order)
    expect places_of(lot.holders()) == ranked.first_items(copies).sorted()
    expect places_of(lot.winners) == places_of(lot.holders())
    expect lot.losers.sorted() == ranked[min(copies, ranked.size)..].sorted()
  }
}
