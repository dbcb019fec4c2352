// Pairs the board's cells into places.
//
// The ends of most tiles differ by several pips, and such a tile only suits a place whose cells
// differ too. So the pairing looks for contrast, by turning pairs of places that make a square.
// Where there's none to find it's random, because a regular pattern would show in the portrait.
import random
import ./picture { Picture }
import ./tiles { Shades }

pub type Direction = across | down

// A cell, and the one to its right or below it. Cells are numbered row by row.
pub data Place { first: u32, direction: Direction }

pub fn Place.second(self, columns: Size) -> Int {
  Int(@first) + if @direction is :across { 1 } else { columns }
}

pub fn Place.shades(self, board: Picture) -> Shades {
  claim result == shades_under(self, board)

  (a, b) = (board.greys[@first], board.greys[@second(board.width)])
  Shades { bright: max(a, b), dark: min(a, b) }
}

// A spec needs a value for any place, so a cell that's off the board counts as black.
pub spec fn shades_under(place: Place, board: Picture) -> Shades {
  a = board.greys.get(place.first) else 0
  b = board.greys.get(place.first + if place.direction is :down { board.width } else { 1 }) else 0
  if a < b { Shades { bright: b, dark: a } } else { Shades { bright: a, dark: b } }
}

// The noise starts above any gain in contrast, and halves until there's none.
const first_noise = 1 << 17
const sweeps_per_noise = 4

// Returns the places in a random order. The auction breaks ties by that order, so in an even part
// of the picture the tiles are scattered, where reading order would lay them in bands.
pub fn pair_cells(board: Picture, seed: Int) -> List<Place> {
  require board.greys.size % 2 == 0, board.greys.size <= u32.max_value()

  var rng = random.new(seed), starts = regular_pairing(board), noise = first_noise
  while noise > 0 {
    for _ in 0..sweeps_per_noise {
      _ = sweep(edit starts, board, () => rng.between(-noise, noise))
    }

    noise /= 2
  }

  // Without noise, every turn adds contrast, so this ends.
  while sweep(edit starts, board, () => 0) {}

  var places = List<Place>()
  for cell, start in starts {
    if start is some(direction) { places.push(Place { first: u32(cell), direction }) }
  }

  rng.shuffle(edit places)
  places
}

// Returns, for each cell, the direction of the place that starts there.
fn regular_pairing(board: Picture) -> List<Direction?> {
  List<Direction?>.filled_by(board.greys.size, cell => {
    if board.width % 2 == 0 {
      if cell % 2 == 0 { :across } else { none }
    } else {
      if cell / board.width % 2 == 0 { :down } else { none }
    }
  })
}

// Turns each square of two places for which the gain in contrast, plus noise, is positive. Returns
// whether it turned any.
fn sweep(edit starts: [Direction?], board: Picture, noise: fn() -> Int) -> Bool {
  var has_turned = false
  for row in 0..board.height - 1 {
    for corner in row * board.width..(row + 1) * board.width - 1 {
      (right, below) = (corner + 1, corner + board.width)
      if starts[corner] == :across and starts[below] == :across {
        if noise() + gain_from_down(board, corner) <= 0 { continue }
        (starts[corner], starts[right], starts[below]) = (:down, :down, none)
        has_turned = true
      } else if starts[corner] == :down and starts[right] == :down {
        if noise() - gain_from_down(board, corner) <= 0 { continue }
        (starts[corner], starts[right], starts[below]) = (:across, none, :across)
        has_turned = true
      }
    }
  }

  has_turned
}

// How much more contrast the square at this corner has if its places lie down, and not across.
fn gain_from_down(board: Picture, corner: Int) -> Int {
  below = corner + board.width
  (a, b) = (Int(board.greys[corner]), Int(board.greys[corner + 1]))
  (c, d) = (Int(board.greys[below]), Int(board.greys[below + 1]))
  (a - c) * (a - c) + (b - d) * (b - d) - (a - b) * (a - b) - (c - d) * (c - d)
}

// No place sticks out of the board or wraps around its edge, and every cell is in just one place.
pub spec fn covers_once(places: [Place], board: Picture) -> Bool {
  (every place in places {
    place.second(board.width) < board.greys.size
      and (place.direction is :down or place.first % board.width < board.width - 1)
  }) and every cell in 0..board.greys.size { times_covered(places, board.width, cell) == 1 }
}

spec fn times_covered(places: [Place], columns: Size, cell: Int) -> Int {
  places.count(place => place.first == cell or place.second(columns) == cell)
}

pub fn is_exact_cover(places: [Place], board: Picture) -> Bool {
  claim if result { covers_once(places, board) }

  var is_covered = List.filled(board.greys.size, false)
  for at, place in places {
    invariant every cell in 0..is_covered.size {
      times_covered(places[..at], board.width, cell) == Int(is_covered[cell])
    }

    second = place.second(board.width)
    wraps = place.direction is :across and place.first % board.width == board.width - 1
    if wraps or second >= is_covered.size { return false }
    if is_covered[place.first] or is_covered[second] { return false }
    is_covered[place.first] = true
    is_covered[second] = true
  }

  not is_covered.has(false)
}
