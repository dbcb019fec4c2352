type Side = Int where 1 <= it <= 9

fn blank(width: Size, height: Size) -> Picture {
  Picture { width, height, greys: List.filled(width * height, 0) }
}

fn across(first: u32) -> Place { Place { first, direction: :across } }
fn down(first: u32) -> Place { Place { first, direction: :down } }

test "every cell is covered once" (a: Side, b: Side, is_upright: Bool, seed: Int) {
  (width, height) = if is_upright { (a, 2 * b) } else { (2 * b, a) }
  var rng = random.new(seed)
  board = Picture { width, height, greys: rng.bytes(width * height) }
  expect is_exact_cover(pair_cells(board, seed), board)
}

test "places cross an edge in the picture" (seed: Int) {
  light_over_dark = Picture { width: 2, height: 2, greys: [200, 200, 10, 10] }
  expect pair_cells(light_over_dark, seed).all(place => place.direction is :down)
  light_beside_dark = Picture { width: 2, height: 2, greys: [200, 10, 200, 10] }
  expect pair_cells(light_beside_dark, seed).all(place => place.direction is :across)
}

test "a blank picture has about as many places each way, and the seed chooses them" {
  places = pair_cells(blank(20, 20), 1)
  expect 80 <= places.count(place => place.direction is :down) <= 120
  expect places == pair_cells(blank(20, 20), 1) and places != pair_cells(blank(20, 20), 2)
}

test "the check refuses a gap, an overlap, and a place that leaves the board or wraps" {
  expect is_exact_cover([across(0), down(2), across(3)], blank(3, 2))
  expect not is_exact_cover([across(0), down(2)], blank(3, 2))
  expect not is_exact_cover([across(0), down(2), across(3), down(1)], blank(3, 2))
  expect not is_exact_cover([across(0), down(2), down(3)], blank(3, 2))
  expect not is_exact_cover([across(0), across(2), across(4)], blank(3, 2))
}
