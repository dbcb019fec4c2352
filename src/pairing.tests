type Side = Int where 1 <= it <= 9

fn blank(width: Size, height: Size) -> Picture {
  Picture { width, height, greys: List.filled(width * height, 0) }
}

fn across(first: u32) -> Place { Place { first, direction: :across } }
fn down(first: u32) -> Place { Place { first, direction: :down } }

test "every cell is covered once" (a: Side, b: Side, is_upright: Bool, seed: Int) {
  (width, height) = if is_upright { (a, 2 * b) } else { (2 * b, a) }
  var rng = random.new(seed)
  board = Picture { width, height, greys: rng.bytes(width * height) }
  expect is_exact_cover(pair_cells(board, seed), board)
}

test "places cross an edge in the picture" (seed: Int) {
  light_over_dark = Picture { width: 2, height: 2, greys: [200, 200, 10, 10] }
  expect pair_cells(light_over_dark, seed).all(place => place.direction is :down)
  light_beside_dark = Picture { width: 2, height: 2, greys: [200, 10, 200, 10] }
  expect pair_cells(light_beside_dark, seed).all(place => place.direction is :across)
}

test "a blank picture has about as many places each way, and the seed chooses them" {
  places = pair_cells(blank(20, 20), 1)
  expect 80 <= places.count(place => place.direction is :down) <= 120
  expect places == pair_cells(blank(20, 20), 1) and places != pair_cells(blank(20, 20), 2)
}

test "the check refuses a gap, an overlap, and a place that leaves the board or wraps" {
  expect is_exact_cover([across(0), down(2), across(3)], blank(3, 2))
  expect not is_exact_cover([across(0), down(2)], blank(3, 2))
  expect not is_exact_cover([across(0), down(2), across(3), down(1)], blank(3, 2))
  expect not is_exact_cover([across(0), down(2), down(3)], blank(3, 2))
  expect not is_exact_cover([across(0), across(2), across(4)], blank(3, 2))
}

// The plain version, which takes the cells one at a time.
fn plain_pair_cells(board: Picture, seed: Int, panel_size: Extent? = none) -> List<Place> {
  full = panel_size else Extent { columns: board.width, rows: board.height }
  var rng = random.new(seed), starts = regular_pairing(board, full), noise = 1 << 17
  while noise > 0 {
    for _ in 0..4 {
      _ = sweep(edit starts, board, full, () => rng.between(-noise, noise))
    }

    noise /= 2
  }

  while sweep(edit starts, board, full, () => 0) {}

  var places = List<Place>()
  for cell, start in starts {
    if start is some(direction) { places.push(Place { first: u32(cell), direction }) }
  }

  rng.shuffle(edit places)
  places
}

// Returns, for each cell, the direction of the place that starts there.
fn regular_pairing(board: Picture, full: Extent) -> List<Direction?> {
  List<Direction?>.filled_by(board.greys.size, cell => {
    (row, column) = (cell / board.width, cell % board.width)
    (y, x) = (row % full.rows, column % full.columns)
    if min(full.columns, board.width - (column - x)) % 2 == 0 {
      if x % 2 == 0 { :across } else { none }
    } else {
      if y % 2 == 0 { :down } else { none }
    }
  })
}

// Turns each square of two places for which the gain in contrast, plus noise, is positive, unless
// a seam runs through it. Returns whether it turned any.
fn sweep(edit starts: [Direction?], board: Picture, full: Extent, noise: fn() -> Int) -> Bool {
  var has_turned = false
  for row in 0..board.height - 1 {
    for corner in row * board.width..(row + 1) * board.width - 1 {
      (right, below) = (corner + 1, corner + board.width)
      is_on_seam = (row + 1) % full.rows == 0 or right % board.width % full.columns == 0
      if starts[corner] == :across and starts[below] == :across {
        if noise() + gain_from_down(board, corner) <= 0 or is_on_seam { continue }
        (starts[corner], starts[right], starts[below]) = (:down, :down, none)
        has_turned = true
      } else if starts[corner] == :down and starts[right] == :down {
        if noise() - gain_from_down(board, corner) <= 0 or is_on_seam { continue }
        (starts[corner], starts[right], starts[below]) = (:across, none, :across)
        has_turned = true
      }
    }
  }

  has_turned
}

// How much more contrast the square at this corner has if its places lie down, and not across.
fn gain_from_down(board: Picture, corner: Int) -> Int {
  below = corner + board.width
  (a, b) = (Int(board.greys[corner]), Int(board.greys[corner + 1]))
  (c, d) = (Int(board.greys[below]), Int(board.greys[below + 1]))
  (a - c) * (a - c) + (b - d) * (b - d) - (a - b) * (a - b) - (c - d) * (c - d)
}

test "the places are the plain version's" (a: Side, b: Side, is_upright: Bool, seed: Int, top: u8) {
  (width, height) = if is_upright { (a, 2 * b) } else { (2 * b, a) }
  var rng = random.new(seed)
  greys = List.filled_by(width * height, _ => u8(rng.between(0, top)))
  board = Picture { width, height, greys }
  expect pair_cells(board, seed) == plain_pair_cells(board, seed)
}

test "they still are when a sweep outlasts its batch of draws" {
  set_time_limit(120s)
  var rng = random.new(1)
  board = Picture { width: 130, height: 150, greys: rng.bytes(130 * 150).map(grey => grey / 128) }
  expect pair_cells(board, 1) == plain_pair_cells(board, 1)
}

test "they still are when a row takes several words" {
  width = each(63, 64, 65, 128, 131)
  var rng = random.new(width)
  board = Picture { width, height: 12, greys: rng.bytes(12 * width).map(grey => grey / 16) }
  expect pair_cells(board, 1) == plain_pair_cells(board, 1)
}

fn expect_paired_in_panels(board: Picture, seed: Int, full: Extent) {
  places = pair_cells(board, seed, full)
  expect places == plain_pair_cells(board, seed, full)
  expect is_exact_cover(places, board)
  for place in places {
    (first, second) = (Int(place.first), place.second(board.width))
    expect first / board.width / full.rows == second / board.width / full.rows
    expect first % board.width / full.columns == second % board.width / full.columns
  }
}

test "in panels, no place crosses a seam" (width: Side, height: Side, seed: Int, top: u8) {
  var rng = random.new(seed)
  greys = List.filled_by(width * height, _ => u8(rng.between(0, top)))
  board = Picture { width, height, greys }
  sizes = List.filled_by(100, at => Extent { columns: at / 10 + 1, rows: at % 10 + 1 })
  even_sizes = sizes.filter(size => Panels.of(board, size).first_odd() is none)
  if rng.choice(even_sizes) is some(full) { expect_paired_in_panels(board, seed, full) }
}

test "nor does one when the seam is at the end of a word, or beside it" {
  columns = each(1, 63, 64, 65)
  var rng = random.new(columns)
  board = Picture { width: 131, height: 10, greys: rng.bytes(1310) }
  expect_paired_in_panels(board, 1, Extent { columns, rows: 4 })
}

test "within panels, places still cross the edges in the picture" (seed: Int) {
  board = Picture { width: 4, height: 2, greys: [200, 200, 0, 255, 10, 10, 0, 255] }
  places = pair_cells(board, seed, Extent { columns: 2, rows: 2 })
  expect places.sorted_by(place => place.first) == [down(0), down(1), across(2), across(6)]
}

test "blank panels don't repeat one pattern, and the seed chooses theirs" {
  square = Extent { columns: 2, rows: 2 }
  places = pair_cells(blank(40, 40), 1, square)
  expect 320 <= places.count(place => place.direction is :down) <= 480
  expect Set.of(places) != Set.of(pair_cells(blank(40, 40), 2, square))
}

test "the check finds a place that crosses a seam" {
  panels = Panels.of(blank(5, 4), Extent { columns: 3, rows: 2 })
  expect [across(2), across(7), down(5), down(9)].all(place => place.crosses_seam(panels))
  expect not [across(1), across(8), down(2), down(14)].any(place => place.crosses_seam(panels))
}
