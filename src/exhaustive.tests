// Tiny cases, and the search that solves them. It's written from the spec and README.md, and calls
// none of the program's code.
import random
import ./tiles { Shades, Tile }

// How many kinds of tile there are, and how many copies of each.
pub table Stock | kinds: Size | copies: Size {
  two_single    | 2           | 1
  two_fourfold  | 2           | 4
  three_double  | 3           | 2
  four_double   | 4           | 2
  six_single    | 6           | 1
}

// Narrow ranges of greys give ties and near ties.
pub table Greys | lowest: Int | count: Int | step: Int {
  all_greys     | 0           | 256        | 1
  flat          | 128         | 1          | 1
  nearly_flat   | 126         | 3          | 1
  two_tone      | 0           | 2          | 255
}

pub fn Greys.places(self, count: Size, edit rng: random.Rng) -> List<Shades> {
  List.filled_by(count, _ => {
    a = u8(@lowest + @step * rng.below(@count))
    b = u8(@lowest + @step * rng.below(@count))
    Shades { bright: max(a, b), dark: min(a, b) }
  })
}

pub fn plain_mismatch(grey: Int, pips: Int) -> Int { (255 * pips - 9 * grey).pow(2) / 9 }

pub fn total_mismatch(places: [Shades], tiles: [Tile]) -> Int {
  var total = 0
  for at, place in places {
    total += plain_mismatch(place.bright, tiles[at].high)
      + plain_mismatch(place.dark, tiles[at].low)
  }

  total
}

// Tries every order of the tiles, with each tile both ways around.
pub fn least_mismatch(places: [Shades], tiles: [Tile]) -> Int {
  place = places.first() else return 0
  var least = Int.max_value()
  for at, tile in tiles {
    if tiles[..at].has(tile) { continue }
    upright = plain_mismatch(place.bright, tile.high) + plain_mismatch(place.dark, tile.low)
    turned = plain_mismatch(place.bright, tile.low) + plain_mismatch(place.dark, tile.high)
    rest = least_mismatch(places[1..], tiles[..at] + tiles[at + 1..])
    least = min(least, min(upright, turned) + rest)
  }

  least
}
