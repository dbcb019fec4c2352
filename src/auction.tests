import random
import ./exhaustive { Greys, Stock, least_mismatch, plain_mismatch, total_mismatch }
import ./ledger { Bidding }
import ./tiles { complete_set }
import ./wins { Win, run_auction }

test "exhaustive search finds nothing better" (stock: Stock, greys: Greys, seed: u32) {
  var rng = random.new(seed)
  kinds = rng.sample(complete_set(), stock.kinds)
  places = greys.places(stock.kinds * stock.copies, edit rng)
  (tiles, _) = run_auction(places, kinds)
  expect kinds.all(kind => tiles.count(tile => tile == kind) == stock.copies)
  expect total_mismatch(places, tiles) == least_mismatch(places, tiles)
}

test "a picture of the tiles themselves is matched exactly" {
  kinds = complete_set().filter(tile => tile.high % 3 == 0 and tile.low % 3 == 0)
  wanted = kinds.reversed() + kinds
  places = wanted.map(tile => Shades { bright: tile.high / 3 * 85, dark: tile.low / 3 * 85 })
  expect run_auction(places, kinds).0 == wanted
}

test "two places bid against the same prices, and the loser bids again" {
  kinds = [Tile { high: 0, low: 0 }, Tile { high: 1, low: 0 }]
  (_, wins) = run_auction(List.filled(2, Shades { bright: 0, dark: 0 }), kinds)
  margin = 56 * 85 * 85
  expect wins[0] == Win { round: 1, place: 0, kind: 0, amount: u32(margin + first_epsilon) }
  expect wins[1] == Win { round: 2, place: 1, kind: 1, amount: 2 * first_epsilon }
}

test "identical places start no price war, however many copies there are" {
  kinds = complete_set(2)
  rounds = [1, 40].map(copies => {
    (_, wins) = run_auction(List.filled(copies * kinds.size, Shades { bright: 9, dark: 9 }), kinds)
    wins[wins.size - 1].round
  })

  expect rounds[1] == rounds[0]
}

data PlainBid { amount: Int, place: Int }

fn PlainBid.rank(self) -> (Int, Int) { (@amount, -@place) }

// Returns the place's cheapest kind, and the amount that it bids.
fn plain_bid(shades: Shades, kinds: [Tile], prices: [Int], epsilon: Int) -> (Int, Int) {
  ranked = List
    .filled_by(kinds.size, kind => {
      tile = kinds[kind]
      mismatch = plain_mismatch(shades.bright, tile.high) + plain_mismatch(shades.dark, tile.low)
      (56 * mismatch + prices[kind], kind)
    })
    .sorted()
  (cost, kind) = ranked[0]
  (kind, prices[kind] + ranked[1].0 - cost + epsilon)
}

// The plain version, with no threads, batches, vectors or heaps. It returns the winning bids, in
// the order that the fingerprint takes them.
fn plain_auction(places: [Shades], kinds: [Tile]) -> List<Win> {
  copies = places.size / kinds.size
  var prices = List.filled(kinds.size, 0), wins = List<Win>(), round = 0
  for epsilon in List.filled_by(11, phase => 1 << (21 - 2 * phase)) + [1] {
    lowest = prices.sorted()[0]
    prices = prices.map(price => price - lowest)
    var held = List.filled(kinds.size, List<PlainBid>())
    var unfilled = List.filled_by(places.size, place => place)
    while not unfilled.is_empty() {
      round += 1
      var offers = List.filled(kinds.size, List<PlainBid>())
      for place in unfilled {
        (kind, amount) = plain_bid(places[place], kinds, prices, epsilon)
        offers[kind].push(PlainBid { amount, place })
      }

      unfilled.clear()
      for kind, edit bids in held {
        // The held bids are kept in order, with the weakest first.
        for offer in offers[kind] {
          bids.insert(bids.partition_point(bid => bid.rank() < offer.rank()), offer)
          if bids.size > copies { unfilled.push(bids.remove(0).place) }
        }

        if bids.size == copies { prices[kind] = bids[0].amount }
        for bid in offers[kind].filter(offer => offer.rank() >= bids[0].rank()) {
          wins.push(Win { round, place: u32(bid.place), kind: u32(kind), amount: u32(bid.amount) })
        }
      }
    }
  }

  wins
}

// It makes no difference how the work is cut up.
fn expect_plain_wins(places: [Shades], kinds: [Tile]) {
  expected = plain_auction(places, kinds)
  for batching in [
    Batching {},
    Batching { most_alone: 0 },
    Batching { most_alone: 5, slice: 3, page: 1, most_tag_bits: 0 },
    Batching { most_alone: 100, slice: 500, page: 300, most_tag_bits: 2 },
  ] {
    expect run_auction(places, kinds, batching).1 == expected
  }
}

test "the winning bids are the plain version's" (stock: Stock, greys: Greys, seed: u32) {
  var rng = random.new(seed)
  kinds = rng.sample(complete_set(), stock.kinds)
  expect_plain_wins(greys.places(stock.kinds * stock.copies, edit rng), kinds)
}

test "they still are when there are hundreds of copies" {
  var rng = random.new(1)
  places = each(Greys.all).places(3 * 412, edit rng)
  expect_plain_wins(places, complete_set(1))
}

test "they still are for whole sets, and so is their fingerprint" {
  set_time_limit(120s)
  var rng = random.new(1), bidding = Bidding {}, fingerprint = u64(0)
  (places, kinds) = (Greys.all_greys.places(2 * 55, edit rng), complete_set())
  wins = plain_auction(places, kinds)
  expect run_auction(places, kinds).1 == wins

  for win in wins {
    for word in [u64(256 * win.round + win.kind), (u64(win.amount) << 32) + win.place] {
      fingerprint = (fingerprint.rotate_left(27) ^ word) *% 0x9e37_79b9_7f4a_7c15
    }
  }

  _ = assign(places, kinds, edit bidding, Bidding.record)
  expect bidding == Bidding { rounds: wins[wins.size - 1].round, wins: wins.size, fingerprint }
}
