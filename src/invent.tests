type Side = Int where 1 <= it <= 12

test "the seed chooses the sitter" {
  expect portrait(22, 32, 1) == portrait(22, 32, 1)
  expect portrait(22, 32, 1) != portrait(22, 32, 2)
}

test "a portrait has a lit face under dark hair" (seed: Int) {
  greys = portrait(11, 16, seed).greys
  (crown, forehead) = (greys[1 * 11 + 5], greys[4 * 11 + 5])
  expect crown < 100 and forehead > 150
}

test "it can be drawn in any shape" (width: Side, height: Side, seed: Int) {
  expect portrait(width, height, seed).greys.size == width * height
}
