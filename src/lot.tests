import random

data Outcome { winners: List<u32>, losers: List<u32> }

fn Lot.sell(edit self, offers: [(u32, u32)]) -> Outcome {
  proved require @is_under([], max_price), every offer in offers { offer.1 <= max_price }

  var won = List<Bid>(), losers = List<u32>()
  bids = offers.map(((ticket, amount)) => bid_of(amount, ticket))
  if @try_exchange(bids.size, edit losers) {
    won = bids
  } else {
    @take_bids(bids, edit won, edit losers)
    @end_round(edit won, 0)
  }

  @end_page(won)
  Outcome { winners: won.map(ticket_of), losers }
}

fn stocked(copies: Size, price: u32) -> Lot {
  var lot = Lot.new()
  lot.restock(copies, price)
  lot
}

fn Lot.holders(self) -> List<u32> {
  var tickets = List<u32>()
  @each_holder(ticket => tickets.push(ticket))
  tickets.sorted()
}

test "the price stays put while a copy is free, and then is the lowest held bid" {
  var lot = stocked(2, 5)
  _ = lot.sell([(0, 90)])
  expect lot.price == 5
  expect lot.sell([(1, 20)]).losers.is_empty() and lot.price == 20
}

test "a higher bid takes the cheapest copy" {
  var lot = stocked(2, 0)
  _ = lot.sell([(0, 90), (1, 20)])
  expect lot.sell([(2, 30), (3, 40)]) == Outcome { winners: [3], losers: [1, 2] }
  expect lot.holders() == [0, 3] and lot.price == 40
}

test "the highest bids win in any order, and earlier places win ties" (
  amounts: List<u8>,
  spare: u8,
) {
  copies = 1 + Int(spare % 4)
  bids = List.filled_by(amounts.size, ticket => (u32(ticket), u32(1 + amounts[ticket] % 4)))
  ranked = bids.sorted_by(((ticket, amount)) => (-Int(amount), ticket)).map(bid => bid.0)
  for order in [bids, bids.reversed()] {
    var lot = stocked(copies, 0)
    outcome = lot.sell(order)
    expect lot.holders() == ranked.first_items(copies).sorted()
    expect outcome.winners.sorted() == lot.holders()
    expect outcome.losers.sorted() == ranked[min(copies, ranked.size)..].sorted()
  }
}

test "round after round, places win and lose in a sorted list's order" (seed: u32, spare: u8) {
  copies = 1 + Int(spare % 40)
  var rng = random.new(seed), lot = stocked(copies, 0), held = List<(u32, Int)>()
  var waiting = List.filled_by(120, ticket => u32(ticket))
  for _ in 0..12 {
    rng.shuffle(edit waiting)
    spread = 1 + rng.below(4)
    bids = waiting.split_off(waiting.size - rng.below(rng.between(1, 60)))
      .map(ticket => (ticket, lot.price + u32(1 + rng.below(spread))))
    var losers = List<u32>()
    for (ticket, amount) in bids {
      held.push((amount, -Int(ticket)))
      held.sort()
      if held.size > copies { losers.push(u32(-held.remove(0).1)) }
    }

    winners = bids.map(bid => bid.0).filter(ticket => not losers.has(ticket))
    expect lot.sell(bids) == Outcome { winners, losers }
    expect lot.price == if held.size == copies { held[0].0 } else { 0 }
    waiting.extend(losers)
  }
}
