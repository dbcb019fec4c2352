test "a double-nine set has each of the 55 tiles once" (tile: Tile) {
  expect complete_set().size == tiles_per_set
  expect complete_set().count(other => other == tile) == 1
}

test "smaller sets" {
  expect complete_set(1).map(tile => "{tile.high}-{tile.low}") == ["0-0", "1-0", "1-1"]
  expect complete_set(6).size == 28
}

test "a blank is black, a nine is white, and the rest are evenly spaced" {
  expect cell_mismatch(0, 0) == 0 and cell_mismatch(85, 3) == 0 and cell_mismatch(255, 9) == 0
  expect cell_mismatch(255, 0) == max_cell_mismatch and cell_mismatch(0, 9) == max_cell_mismatch
}

test "a tile's mismatch is that of both its ends" {
  expect mismatch(Shades { bright: 254, dark: 2 }, Tile { high: 9, low: 0 }) == 3 * 3 + 6 * 6
}
