import ./tiles { complete_set, mismatch }

type KindCount = Int where 2 <= it <= tiles_per_set

fn plain_choice(shades: Shades, kinds: [Tile], prices: Prices) -> Choice {
  ranked = List
    .filled_by(kinds.size, kind => (56 * mismatch(shades, kinds[kind]) + prices[kind], kind))
    .sorted()
  (kind, rival) = (ranked[0].1, ranked[1].1)
  saving = mismatch(shades, kinds[rival]) - mismatch(shades, kinds[kind])
  Choice { kind: u8(kind), rival: u8(rival), saving: i32(saving) }
}

test "it chooses as a plain ranking does" (shades: Shades, count: KindCount, prices: Prices) {
  kinds = complete_set().first_items(count).map(tile => tile)
  expect Costs.new(kinds).choose(shades, prices) == plain_choice(shades, kinds, prices)
}

test "a tie goes to the first kind" {
  var prices: Prices = [0; lanes]
  prices[0] = 56 * 85 * 85  // On black, this makes 0-0 as dear as 1-0.
  choice = Costs.new(complete_set()).choose(Shades { bright: 0, dark: 0 }, prices)
  expect choice == Choice { kind: 0, rival: 1, saving: 85 * 85 }
}

test "a spare lane isn't chosen even at the highest prices" {
  var prices: Prices = [0; lanes]
  prices[..2].fill(max_price)
  kinds = [Tile { high: 9, low: 9 }, Tile { high: 9, low: 8 }]
  expect Costs.new(kinds).choose(Shades { bright: 0, dark: 0 }, prices).kind == 1
}
