import ./pairing { Direction }

// A pip has 12 white pixels.
fn pips_in_cell(picture: Picture, row: Int, column: Int) -> Int {
  var white = 0
  for y in row * cell_pixels..(row + 1) * cell_pixels {
    start = y * picture.width + column * cell_pixels
    white += picture.greys[start..start + cell_pixels].count(grey => grey == 255)
  }

  white / 12
}

test "each end is drawn in its own cell, with its own pips" (
  first: Pips,
  second: Pips,
  direction: Direction,
) {
  picture = draw([Domino { row: 0, column: 1, direction, first, second }], 3, 2)
  counts = List.filled_by(6, cell => pips_in_cell(picture, cell / 3, cell % 3))
  expect counts == match direction {
    :across => [0, Int(first), Int(second), 0, 0, 0]
    :down => [0, Int(first), 0, 0, Int(second), 0]
  }
}
