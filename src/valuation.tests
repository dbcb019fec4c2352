import random
import ./tiles { complete_set, mismatch }

type Prices = [Price; lanes]
type KindCount = Int where 2 <= it <= tiles_per_set

fn priced(kinds: [Tile], prices: Prices) -> Market {
  var market = Market.new(kinds)
  for kind in 0..kinds.size { market.set_price(kind, prices[kind]) }
  market
}

fn plain_choice(shades: Shades, kinds: [Tile], prices: Prices) -> Choice {
  ranked = List
    .filled_by(kinds.size, kind => (56 * mismatch(shades, kinds[kind]) + prices[kind], kind))
    .sorted()
  (kind, rival) = (ranked[0].1, ranked[1].1)
  saving = mismatch(shades, kinds[rival]) - mismatch(shades, kinds[kind])
  Choice { kind: u8(kind), rival: u8(rival), saving }
}

test "it chooses as a plain ranking does" (shades: Shades, count: KindCount, prices: Prices) {
  kinds = complete_set().first_items(count).map(tile => tile)
  expect priced(kinds, prices).choose(shades) == plain_choice(shades, kinds, prices)
}

test "a tie goes to the first kind" {
  var prices: Prices = [0; lanes]
  prices[0] = 56 * 85 * 85  // On black, this makes 0-0 as dear as 1-0.
  choice = priced(complete_set(), prices).choose(Shades { bright: 0, dark: 0 })
  expect choice == Choice { kind: 0, rival: 1, saving: 85 * 85 }
}

test "a spare lane isn't chosen even at the highest prices" {
  var prices: Prices = [0; lanes]
  prices[..2].fill(max_price)
  kinds = [Tile { high: 9, low: 9 }, Tile { high: 9, low: 8 }]
  expect priced(kinds, prices).choose(Shades { bright: 0, dark: 0 }).kind == 1
}

test "it still does as prices move among near ties" (shades: Shades, seed: u32) {
  kinds = complete_set()
  var rng = random.new(seed), market = Market.new(kinds)
  for step in 0..150 {
    kind = if step < kinds.size { step } else { rng.below(kinds.size) }
    level = 56 * (2 * 765 * 765 - mismatch(shades, kinds[kind]))
    market.set_price(kind, u32(level + rng.below(120)))
    expect market.choose(shades) == plain_choice(shades, kinds, market.prices)
  }
}
