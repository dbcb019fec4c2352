type Side = Int where 1 <= it <= 12

test "the seed chooses the sitter" {
  expect portrait(22, 32, 1) == portrait(22, 32, 1)
  expect portrait(22, 32, 1) != portrait(22, 32, 2)
}

test "a portrait has a lit face under dark hair" (seed: Int) {
  greys = portrait(11, 16, seed).greys
  (crown, forehead) = (greys[1 * 11 + 5], greys[4 * 11 + 5])
  expect crown < 100 and forehead > 150
}

test "it can be drawn in any shape" (width: Side, height: Side, seed: Int) {
  expect portrait(width, height, seed).greys.size == width * height
}

test "a wider or a taller board has the same face in its middle" (seed: Int) {
  (left, top) = each((7, 0), (0, 9))
  larger = portrait(11 + 2 * left, 16 + 2 * top, seed)
  middle =
    List.filled_by(11 * 16, at => larger.greys[(top + at / 11) * larger.width + left + at % 11])
  expect middle == portrait(11, 16, seed).greys
}
