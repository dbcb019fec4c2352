// Pairs the board's cells into places.
//
// The ends of most tiles differ by several pips, and such a tile only suits a place whose cells
// differ too. So the pairing looks for contrast, by turning pairs of places that make a square.
// Where there's none to find it's random, because a regular pattern would show in the portrait.
import masks
import parallel
import random
import ./panels { Extent, Panel, Panels }
import ./picture { Picture }
import ./tiles { Shades }

// Which cell of its place a cell is.
pub type Half = left | top | right | bottom

pub table Direction | first_half: Half | second_half: Half {
  across            | :left            | :right
  down              | :top             | :bottom
}

// A cell, and the one to its right or below it. Cells are numbered row by row.
pub data Place { first: u32, direction: Direction }

pub fn Place.second(self, columns: Size) -> Int {
  claim result - @first == match @direction {
    :across => 1
    :down => columns
  }

  Int(@first) + if @direction is :across { 1 } else { columns }
}

pub fn Place.shades(self, board: Picture) -> Shades {
  claim result == shades_under(self, board)

  (a, b) = (board.greys[@first], board.greys[@second(board.width)])
  Shades { bright: max(a, b), dark: min(a, b) }
}

// A spec needs a value for any place, so a cell that's off the board counts as black.
pub spec fn greys_under(place: Place, board: Picture) -> (u8, u8) {
  second = place.first + if place.direction is :down { board.width } else { 1 }
  (board.greys.get(place.first) else 0, board.greys.get(second) else 0)
}

pub spec fn shades_under(place: Place, board: Picture) -> Shades {
  (a, b) = greys_under(place, board)
  if a < b { Shades { bright: b, dark: a } } else { Shades { bright: a, dark: b } }
}

// The noise starts above any gain in contrast, and halves until there's none.
const first_noise = 1 << 17
const sweeps_per_noise = 4

// Returns the places in a random order. The auction breaks ties by that order, so in an even part
// of the picture the tiles are scattered, where reading order would lay them in bands.
pub fn pair_cells(board: Picture, seed: Int, panel_size: Extent? = none) -> List<Place> {
  require Panels.of(board, panel_size).first_odd() is none, board.greys.size <= u32.max_value()

  var layout = Layout.regular(board, Panels.of(board, panel_size))
  var rng = random.new(seed), noise = i32(first_noise)
  while noise > 0 {
    layout.noisy_sweeps(edit rng, noise)
    noise /= 2
  }

  // Without noise, every turn adds contrast, so this ends.
  while layout.quiet_sweep() {}

  var places = layout.places()
  rng.shuffle(edit places)
  places
}

// For 64 cells of a row, a bit for each where a place starts that lies in that direction.
data Starts { across: u64, down: u64 }

type Layout {
  columns: Size,
  rows: Size,
  words_per_row: Size,
  starts: List<Starts>,
  // For the square at each corner, how much more contrast it has if its places lie down. Squares
  // on a seam have the gains that `seal` gives them.
  gains: List<i32>,
}

fn Layout.regular(board: Picture, panels: Panels) -> Layout {
  (columns, rows) = (board.width, board.height)
  words_per_row = columns.ceil_div(64)
  starts = List.filled(rows * words_per_row, Starts { across: 0, down: 0 })
  var layout = Layout { columns, rows, words_per_row, starts, gains: gains_from_down(board) }
  for number in 1..=panels.count() {
    panel = panels.panel(number)
    layout.fill(panel)
    layout.seal(panel)
  }

  layout
}

// The places all lie across if the panel's width is even, and otherwise down.
fn Layout.fill(edit self, panel: Panel) {
  is_across = panel.size().columns % 2 == 0
  (row_step, column_step) = if is_across { (1, 2) } else { (2, 1) }
  for row in panel.top..panel.bottom by row_step {
    for column in panel.left..panel.right by column_step {
      edit starts = @starts[row * @words_per_row + column / 64]
      bit = u64(1) << (column % 64)
      if is_across { starts.across |= bit } else { starts.down |= bit }
    }
  }
}

// A square on the panel's right or bottom seam has a place on each side, and turning it would lay
// both over the seam. So it gets a gain for staying as it is that no noise can outweigh.
fn Layout.seal(edit self, panel: Panel) {
  for row in panel.top..panel.bottom { @gains[row * @columns + panel.right - 1] = i32.max_value() }
  for column in panel.left..panel.right {
    @gains[(panel.bottom - 1) * @columns + column] = i32.min_value()
  }
}

// With a and b over c and d, (a - c)² + (b - d)² - (a - b)² - (c - d)² is 2 (a - d) (b - c).
simd fn gains_from_down(board: Picture) -> List<i32> {
  var gains = List.filled(board.greys.size + 64, i32(0))
  if board.height == 1 { return gains }

  (upper, lower) = (board.greys[..], board.greys[board.width..])
  for at in 0..lower.size - 1 {
    gains[at] = 2 * (i32(upper[at]) - lower[at + 1]) * (i32(upper[at + 1]) - lower[at])
  }

  gains
}

const draws_per_batch = 8192

// Sweeps the board several times with this much noise. Each square takes the next random number, so
// the squares can't be shared out, but another thread can draw the numbers a batch ahead.
fn Layout.noisy_sweeps(edit self, edit rng: random.Rng, noise: i32) {
  words = (@rows - 1) * @words_per_row
  if words == 0 { return }

  var draws = List<i32>(), fresh = List.filled(min(draws_per_batch, 64 * words), i32(0))
  var sweep = Sweep {}, finished = 0, before = [rng, rng, rng]
  while finished < sweeps_per_noise {
    before = [before[1], before[2], rng]
    _ = parallel.both_complete(
      () => {
        while finished < sweeps_per_noise and @go_on(edit sweep, draws) {
          sweep = Sweep { drawn: sweep.drawn }
          finished += 1
        }
      },
      () => draw(edit rng, noise, edit fresh),
    )

    draws.remove_range(0, sweep.drawn)
    sweep.drawn = 0
    if finished < sweeps_per_noise { draws.extend(fresh) }
  }

  // The generator is put back to just after the last number that was used. `before` has its state
  // before each of the last three batches, and `draws` has what's left of the first two.
  used = 2 * fresh.size - draws.size
  rng = before[used / fresh.size]
  draw(edit rng, noise, edit fresh[..used % fresh.size])
}

fn draw(edit rng: random.Rng, noise: i32, edit draws: [i32]) {
  for edit number in draws { number = i32(rng.between(-noise, noise)) }
}

fn Layout.quiet_sweep(edit self) -> Bool {
  var sweep = Sweep {}
  silence = [i32(0); 4096]
  while not @go_on(edit sweep, silence) { sweep.drawn = 0 }
  sweep.has_turned
}

// How far a sweep has got, and how many random numbers it has taken.
data Sweep { row: Size = 0, word: Size = 0, drawn: Size = 0, has_turned: Bool = false }

// Goes through the squares of two places in reading order, and turns each for which the gain in
// contrast, plus a draw, is positive. Returns false if it had to stop for more draws.
fn Layout.go_on(edit self, edit sweep: Sweep, draws: [i32]) -> Bool {
  while sweep.row < @rows - 1 {
    if sweep.drawn + 64 > draws.size { return false }

    (at, is_last) = (sweep.row * @words_per_row + sweep.word, sweep.word == @words_per_row - 1)
    (here, below) = (@starts[at], @starts[at + @words_per_row])
    down_to_right = (here.down >> 1) | if is_last { 0 } else { @starts[at + 1].down <<% 63 }
    corner = sweep.row * @columns + 64 * sweep.word
    (turned, drawn) = turn_squares(
      here.across & below.across,
      here.down,
      down_to_right,
      @gains[corner..corner + 64],
      draws[sweep.drawn..sweep.drawn + 64],
    )
    @starts[at] = Starts { across: here.across ^ turned, down: here.down ^ turned ^ (turned <<% 1) }
    @starts[at + @words_per_row].across ^= turned
    if not is_last { @starts[at + 1].down ^= turned >> 63 }
    sweep.drawn += drawn
    sweep.has_turned |= turned != 0
    (sweep.row, sweep.word) = if is_last { (sweep.row + 1, 0) } else { (sweep.row, sweep.word + 1) }
  }

  true
}

// Returns a bit for each corner whose square turns, and the number of draws that were used.
//
// A turn makes or breaks a square at the next corner, if a place lies down beyond it. So this
// visits each corner that might have a square, which doesn't wait for the turns, and no branch
// depends on the noise.
fn turn_squares(
  across: u64,
  down: u64,
  down_to_right: u64,
  gains: [i32],
  draws: [i32],
) -> (u64, Size) {
  require gains.size == 64, draws.size == 64

  first_squares = across | (down & down_to_right)
  var corners = first_squares | ((across <<% 1) & down_to_right), squares = first_squares, drawn = 0
  var turned = u64(0)
  while corners != 0 {
    at = masks.first_set_bit(corners)
    square = squares & (corners ^ masks.clear_first_set_bit(corners))
    corners = masks.clear_first_set_bit(corners)

    // Each of these is all ones for true. A square that lies down has its gain negated.
    is_down = Int((across >> at) & 1) - 1
    is_gain = u64.wrap((is_down - (Int(gains[at]) ^ is_down) - draws[drawn]) >> 63)
    turned |= square & is_gain
    squares ^= (square & is_gain) <<% 1
    drawn += Int(square != 0)
  }

  (turned, drawn)
}

fn Layout.places(self) -> List<Place> {
  var places = List<Place>()
  places.reserve_exact(@columns * @rows / 2)
  for word, starts in @starts {
    first_cell = word / @words_per_row * @columns + word % @words_per_row * 64
    var left = starts.across | starts.down
    while left != 0 {
      at = masks.first_set_bit(left)
      left = masks.clear_first_set_bit(left)
      direction = Direction.all[Int((starts.down >> at) & 1)]
      places.push(Place { first: u32(first_cell + at), direction })
    }
  }

  places
}

// No place sticks out of the board or wraps around its edge, and every cell is in just one place.
pub spec fn covers_once(places: [Place], board: Picture) -> Bool {
  (every place in places {
    place.second(board.width) < board.greys.size
      and (place.direction is :down or place.first % board.width < board.width - 1)
  }) and every cell in 0..board.greys.size { times_covered(places, board.width, cell) == 1 }
}

pub spec fn times_covered(places: [Place], columns: Size, cell: Int) -> Int {
  places.count(place => place.first == cell or place.second(columns) == cell)
}

pub spec fn are_apart(a: Place, b: Place, columns: Size) -> Bool {
  a.first != b.first
    and a.first != b.second(columns)
    and a.second(columns) != b.first
    and a.second(columns) != b.second(columns)
}

pub proof fn places_are_apart(places: [Place], board: Picture, a: Int, b: Int) {
  require covers_once(places, board), 0 <= a < b < places.size
  claim are_apart(places[a], places[b], board.width)

  prove every cell in [Int(places[a].first), places[a].second(board.width)] {
    places[b].first != cell and places[b].second(board.width) != cell
  } by {
    prove times_covered(places, board.width, cell) == 1
  }
}

pub fn is_exact_cover(places: [Place], board: Picture) -> Bool {
  claim if result { covers_once(places, board) }

  var is_covered = List.filled(board.greys.size, false)
  for at, place in places {
    invariant every cell in 0..is_covered.size {
      times_covered(places[..at], board.width, cell) == Int(is_covered[cell])
    }

    second = place.second(board.width)
    wraps = place.direction is :across and place.first % board.width == board.width - 1
    if wraps or second >= is_covered.size { return false }
    if is_covered[place.first] or is_covered[second] { return false }
    is_covered[place.first] = true
    is_covered[second] = true
  }

  not is_covered.has(false)
}

pub spec fn is_on_one_panel(place: Place, panels: Panels) -> Bool {
  (row, column) = (place.first / panels.board.columns, place.first % panels.board.columns)
  panels.number_at(row, column) == match place.direction {
    :across => panels.number_at(row, column + 1)
    :down => panels.number_at(row + 1, column)
  }
}

// The board's own edge counts as a seam if a full panel ends there.
pub fn Place.crosses_seam(self, panels: Panels) -> Bool {
  claim result or is_on_one_panel(self, panels)

  match @direction {
    :across => (@first % panels.board.columns + 1) % panels.full.columns == 0
    :down => (@first / panels.board.columns + 1) % panels.full.rows == 0
  }
}
