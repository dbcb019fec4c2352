import random
import ./exhaustive { Greys, Stock, least_mismatch, total_mismatch }
import ./tiles { complete_set }

fn run_auction(places: [Shades], kinds: [Tile]) -> (List<Tile>, List<Win>) {
  var wins = List<Win>()
  tiles = assign(places, kinds, win => wins.push(win))
  (tiles, wins)
}

test "exhaustive search finds nothing better" (stock: Stock, greys: Greys, seed: u32) {
  var rng = random.new(seed)
  kinds = rng.sample(complete_set(), stock.kinds)
  places = greys.places(stock.kinds * stock.copies, edit rng)
  (tiles, _) = run_auction(places, kinds)
  expect kinds.all(kind => tiles.count(tile => tile == kind) == stock.copies)
  expect total_mismatch(places, tiles) == least_mismatch(places, tiles)
}

test "a picture of the tiles themselves is matched exactly" {
  kinds = complete_set().filter(tile => tile.high % 3 == 0 and tile.low % 3 == 0)
  wanted = kinds.reversed() + kinds
  places = wanted.map(tile => Shades { bright: tile.high / 3 * 85, dark: tile.low / 3 * 85 })
  expect run_auction(places, kinds).0 == wanted
}

test "two places bid against the same prices, and the loser bids again" {
  kinds = [Tile { high: 0, low: 0 }, Tile { high: 1, low: 0 }]
  (_, wins) = run_auction(List.filled(2, Shades { bright: 0, dark: 0 }), kinds)
  margin = 56 * 85 * 85
  expect wins[0] == Win { round: 1, place: 0, kind: 0, amount: i32(margin + first_epsilon) }
  expect wins[1] == Win { round: 2, place: 1, kind: 1, amount: 2 * first_epsilon }
}

test "identical places start no price war, however many copies there are" {
  kinds = complete_set(2)
  rounds = [1, 40].map(copies => {
    (_, wins) = run_auction(List.filled(copies * kinds.size, Shades { bright: 9, dark: 9 }), kinds)
    wins[wins.size - 1].round
  })

  expect rounds[1] == rounds[0]
}
