// Why no other arrangement is better, if every place is content at some prices.
part of optimum

proof fn no_rival_is_better(
  places: [Shades],
  tiles: [Tile],
  kinds: [Tile],
  prices: ByTile,
  rival: [Tile],
  turned: Set<Int>,
) {
  require tiles.size == places.size, is_permutation(rival, tiles)
  require every tile in tiles { kinds.has(tile) }
  require every at in 0..places.size { is_content(places[at], tiles[at], kinds, prices) }
  claim total(places, tiles, Set(), places.size) <= total(places, rival, turned, places.size)

  // Both arrangements have the same tiles, so their prices cancel out.
  permutation_sum(rival, tiles, tile => price_of(prices, tile))
  rival_pays_no_less(places, tiles, kinds, prices, rival, turned, places.size)
}

proof fn rival_pays_no_less(
  places: [Shades],
  tiles: [Tile],
  kinds: [Tile],
  prices: ByTile,
  rival: [Tile],
  turned: Set<Int>,
  count: Int,
) {
  require tiles.size == places.size, rival.size == places.size, 0 <= count <= places.size
  require every tile in rival { kinds.has(tile) }
  require every at in 0..places.size { is_content(places[at], tiles[at], kinds, prices) }
  claim total(places, tiles, Set(), count) + tiles[..count].sum(tile => price_of(prices, tile))
    <= total(places, rival, turned, count) + rival[..count].sum(tile => price_of(prices, tile))

  if count > 0 {
    rival_pays_no_less(places, tiles, kinds, prices, rival, turned, count - 1)
  }
}
