// Pairs the board's cells into places.
//
// The ends of most tiles differ by several pips, and such a tile only suits a place whose cells
// differ too. So the pairing looks for contrast, by turning pairs of places that make a square.
// Where there's none to find it's random, because a regular pattern would show in the portrait.
import hint
import masks
import random
import ./picture { Picture }
import ./tiles { Shades }

// Which cell of its place a cell is.
pub type Half = left | top | right | bottom

pub table Direction | first_half: Half | second_half: Half {
  across            | :left            | :right
  down              | :top             | :bottom
}

// A cell, and the one to its right or below it. Cells are numbered row by row.
pub data Place { first: u32, direction: Direction }

pub fn Place.second(self, columns: Size) -> Int {
  Int(@first) + if @direction is :across { 1 } else { columns }
}

pub fn Place.shades(self, board: Picture) -> Shades {
  claim result == shades_under(self, board)

  (a, b) = (board.greys[@first], board.greys[@second(board.width)])
  Shades { bright: max(a, b), dark: min(a, b) }
}

// A spec needs a value for any place, so a cell that's off the board counts as black.
pub spec fn shades_under(place: Place, board: Picture) -> Shades {
  a = board.greys.get(place.first) else 0
  b = board.greys.get(place.first + if place.direction is :down { board.width } else { 1 }) else 0
  if a < b { Shades { bright: b, dark: a } } else { Shades { bright: a, dark: b } }
}

// The noise starts above any gain in contrast, and halves until there's none.
const first_noise = 1 << 17
const sweeps_per_noise = 4

// Returns the places in a random order. The auction breaks ties by that order, so in an even part
// of the picture the tiles are scattered, where reading order would lay them in bands.
pub fn pair_cells(board: Picture, seed: Int) -> List<Place> {
  require board.greys.size % 2 == 0, board.greys.size <= u32.max_value()

  var rng = random.new(seed), layout = Layout.regular(board), noise = first_noise
  while noise > 0 {
    for _ in 0..sweeps_per_noise { layout.noisy_sweep(edit rng, noise) }
    noise /= 2
  }

  // Without noise, every turn adds contrast, so this ends.
  while layout.sweep(() => 0) {}

  var places = layout.places()
  rng.shuffle(edit places)
  places
}

// For 64 cells of a row, a bit for each where a place starts that lies in that direction.
data Starts { across: u64, down: u64 }

type Layout {
  columns: Size,
  rows: Size,
  words_per_row: Size,
  starts: List<Starts>,
  // For the square at each corner, how much more contrast it has if its places lie down.
  gains: List<i32>,
}

fn Layout.regular(board: Picture) -> Layout {
  (columns, rows) = (board.width, board.height)
  words_per_row = columns.ceil_div(64)
  starts = List.filled_by(rows * words_per_row, word => {
    cells = u64.max_value() >> max(64 * (word % words_per_row + 1) - columns, 0)
    if columns % 2 == 0 {
      Starts { across: cells & 0x5555_5555_5555_5555, down: 0 }
    } else {
      Starts { across: 0, down: if word / words_per_row % 2 == 0 { cells } else { 0 } }
    }
  })

  Layout { columns, rows, words_per_row, starts, gains: gains_from_down(board) }
}

// With a and b over c and d, (a - c)² + (b - d)² - (a - b)² - (c - d)² is 2 (a - d) (b - c).
simd fn gains_from_down(board: Picture) -> List<i32> {
  var gains = List.filled(board.greys.size + 64, i32(0))
  if board.height == 1 { return gains }

  (upper, lower) = (board.greys[..], board.greys[board.width..])
  for at in 0..lower.size - 1 {
    gains[at] = 2 * (i32(upper[at]) - lower[at + 1]) * (i32(upper[at + 1]) - lower[at])
  }

  gains
}

fn Layout.noisy_sweep(edit self, edit rng: random.Rng, noise: Int) {
  hint.no_inline()
  _ = @sweep(() => rng.between(-noise, noise))
}

// Goes through the squares of two places in reading order, and turns each for which the gain in
// contrast, plus noise, is positive. Returns whether it turned any.
inline fn Layout.sweep(edit self, noise: fn() -> Int) -> Bool {
  var any_turned = u64(0)
  for row in 0..@rows - 1 {
    for word in 0..@words_per_row {
      (at, is_last) = (row * @words_per_row + word, word == @words_per_row - 1)
      (here, below) = (@starts[at], @starts[at + @words_per_row])
      down_to_right = (here.down >> 1) | if is_last { 0 } else { @starts[at + 1].down <<% 63 }
      corner = row * @columns + 64 * word
      turned = turn_squares(
        here.across & below.across,
        here.down,
        down_to_right,
        @gains[corner..corner + 64],
        noise,
      )
      @starts[at] = Starts {
        across: here.across ^ turned,
        down: here.down ^ turned ^ (turned <<% 1),
      }

      @starts[at + @words_per_row].across ^= turned
      if not is_last { @starts[at + 1].down ^= turned >> 63 }
      any_turned |= turned
    }
  }

  any_turned != 0
}

// Returns a bit for each corner whose square turns. A turn makes or breaks a square at the next
// corner, if a place lies down beyond it. No branch depends on the noise, as none could be
// foreseen.
inline fn turn_squares(
  across: u64,
  down: u64,
  down_to_right: u64,
  gains: [i32],
  noise: fn() -> Int,
) -> u64 {
  require gains.size == 64

  var squares = across | (down & down_to_right), turned = u64(0)
  while squares != 0 {
    at = masks.first_set_bit(squares)
    rest = masks.clear_first_set_bit(squares)
    square = squares ^ rest

    // Each of these is all ones for true. A square that lies down has its gain negated.
    is_down = Int((across >> at) & 1) - 1
    is_turned = u64.wrap((is_down - noise() - (Int(gains[at]) ^ is_down)) >> 63)
    turned |= is_turned & square
    squares = rest ^ (is_turned & ((square <<% 1) & down_to_right))
  }

  turned
}

fn Layout.places(self) -> List<Place> {
  var places = List<Place>()
  places.reserve_exact(@columns * @rows / 2)
  for word, starts in @starts {
    first_cell = word / @words_per_row * @columns + word % @words_per_row * 64
    var left = starts.across | starts.down
    while left != 0 {
      at = masks.first_set_bit(left)
      left = masks.clear_first_set_bit(left)
      direction = Direction.all[Int((starts.down >> at) & 1)]
      places.push(Place { first: u32(first_cell + at), direction })
    }
  }

  places
}

// No place sticks out of the board or wraps around its edge, and every cell is in just one place.
pub spec fn covers_once(places: [Place], board: Picture) -> Bool {
  (every place in places {
    place.second(board.width) < board.greys.size
      and (place.direction is :down or place.first % board.width < board.width - 1)
  }) and every cell in 0..board.greys.size { times_covered(places, board.width, cell) == 1 }
}

spec fn times_covered(places: [Place], columns: Size, cell: Int) -> Int {
  places.count(place => place.first == cell or place.second(columns) == cell)
}

pub fn is_exact_cover(places: [Place], board: Picture) -> Bool {
  claim if result { covers_once(places, board) }

  var is_covered = List.filled(board.greys.size, false)
  for at, place in places {
    invariant every cell in 0..is_covered.size {
      times_covered(places[..at], board.width, cell) == Int(is_covered[cell])
    }

    second = place.second(board.width)
    wraps = place.direction is :across and place.first % board.width == board.width - 1
    if wraps or second >= is_covered.size { return false }
    if is_covered[place.first] or is_covered[second] { return false }
    is_covered[place.first] = true
    is_covered[second] = true
  }

  not is_covered.has(false)
}
