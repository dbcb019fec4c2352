type Side = Int where 1 <= it <= 9

fn blank(width: Size, height: Size) -> Picture {
  Picture { width, height, greys: List.filled(width * height, 0) }
}

fn across(first: u32) -> Place { Place { first, direction: :across } }
fn down(first: u32) -> Place { Place { first, direction: :down } }

test "every cell is covered once" (a: Side, b: Side, is_upright: Bool, seed: Int) {
  (width, height) = if is_upright { (a, 2 * b) } else { (2 * b, a) }
  var rng = random.new(seed)
  board = Picture { width, height, greys: rng.bytes(width * height) }
  expect is_exact_cover(pair_cells(board, seed), board)
}

test "places cross an edge in the picture" (seed: Int) {
  light_over_dark = Picture { width: 2, height: 2, greys: [200, 200, 10, 10] }
  expect pair_cells(light_over_dark, seed).all(place => place.direction is :down)
  light_beside_dark = Picture { width: 2, height: 2, greys: [200, 10, 200, 10] }
  expect pair_cells(light_beside_dark, seed).all(place => place.direction is :across)
}

test "a blank picture has about as many places each way, and the seed chooses them" {
  places = pair_cells(blank(20, 20), 1)
  expect 80 <= places.count(place => place.direction is :down) <= 120
  expect places == pair_cells(blank(20, 20), 1) and places != pair_cells(blank(20, 20), 2)
}

test "the check refuses a gap, an overlap, and a place that leaves the board or wraps" {
  expect is_exact_cover([across(0), down(2), across(3)], blank(3, 2))
  expect not is_exact_cover([across(0), down(2)], blank(3, 2))
  expect not is_exact_cover([across(0), down(2), across(3), down(1)], blank(3, 2))
  expect not is_exact_cover([across(0), down(2), down(3)], blank(3, 2))
  expect not is_exact_cover([across(0), across(2), across(4)], blank(3, 2))
}

// The plain version, which takes the cells one at a time.
fn plain_pair_cells(board: Picture, seed: Int) -> List<Place> {
  var rng = random.new(seed), starts = regular_pairing(board), noise = 1 << 17
  while noise > 0 {
    for _ in 0..4 {
      _ = sweep(edit starts, board, () => rng.between(-noise, noise))
    }

    noise /= 2
  }

  while sweep(edit starts, board, () => 0) {}

  var places = List<Place>()
  for cell, start in starts {
    if start is some(direction) { places.push(Place { first: u32(cell), direction }) }
  }

  rng.shuffle(edit places)
  places
}

// Returns, for each cell, the direction of the place that starts there.
fn regular_pairing(board: Picture) -> List<Direction?> {
  List<Direction?>.filled_by(board.greys.size, cell => {
    if board.width % 2 == 0 {
      if cell % 2 == 0 { :across } else { none }
    } else {
      if cell / board.width % 2 == 0 { :down } else { none }
    }
  })
}

// Turns each square of two places for which the gain in contrast, plus noise, is positive. Returns
// whether it turned any.
fn sweep(edit starts: [Direction?], board: Picture, noise: fn() -> Int) -> Bool {
  var has_turned = false
  for row in 0..board.height - 1 {
    for corner in row * board.width..(row + 1) * board.width - 1 {
      (right, below) = (corner + 1, corner + board.width)
      if starts[corner] == :across and starts[below] == :across {
        if noise() + gain_from_down(board, corner) <= 0 { continue }
        (starts[corner], starts[right], starts[below]) = (:down, :down, none)
        has_turned = true
      } else if starts[corner] == :down and starts[right] == :down {
        if noise() - gain_from_down(board, corner) <= 0 { continue }
        (starts[corner], starts[right], starts[below]) = (:across, none, :across)
        has_turned = true
      }
    }
  }

  has_turned
}

// How much more contrast the square at this corner has if its places lie down, and not across.
fn gain_from_down(board: Picture, corner: Int) -> Int {
  below = corner + board.width
  (a, b) = (Int(board.greys[corner]), Int(board.greys[corner + 1]))
  (c, d) = (Int(board.greys[below]), Int(board.greys[below + 1]))
  (a - c) * (a - c) + (b - d) * (b - d) - (a - b) * (a - b) - (c - d) * (c - d)
}

test "the places are the plain version's" (a: Side, b: Side, is_upright: Bool, seed: Int, top: u8) {
  (width, height) = if is_upright { (a, 2 * b) } else { (2 * b, a) }
  var rng = random.new(seed)
  greys = List.filled_by(width * height, _ => u8(rng.between(0, top)))
  board = Picture { width, height, greys }
  expect pair_cells(board, seed) == plain_pair_cells(board, seed)
}

test "they still are when a sweep outlasts its batch of draws" {
  set_time_limit(120s)
  var rng = random.new(1)
  board = Picture { width: 130, height: 150, greys: rng.bytes(130 * 150).map(grey => grey / 128) }
  expect pair_cells(board, 1) == plain_pair_cells(board, 1)
}

test "they still are when a row takes several words" {
  width = each(63, 64, 65, 128, 131)
  var rng = random.new(width)
  board = Picture { width, height: 12, greys: rng.bytes(12 * width).map(grey => grey / 16) }
  expect pair_cells(board, 1) == plain_pair_cells(board, 1)
}
