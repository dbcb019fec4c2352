type Side = Int where 1 <= it <= 40
type FewSets = Int where 1 <= it <= 6

fn drawn(width: Size, height: Size, grey_at: fn(Int, Int) -> Int) -> Picture {
  greys = List.filled_by(width * height, at => u8(grey_at(at % width, at / width)))
  Picture { width, height, greys }
}

test "the board follows the picture's shape" {
  expect shape(1000, 600, 800) == (275, 400)
  expect shape(1000, 1920, 1080) == (440, 250)
  expect shape(1000, 500, 500) == (275, 400)
  expect shape(1, 1, 5000) == (1, 110) and shape(1, 5000, 1) == (110, 1)
  expect shape(110, 7, 7) == (110, 110)
}

test "the most sets have no more cells than 32 bits can number" {
  most = u32.max_value() / cells_per_set
  expect Sets.of(most) is not none and Sets.of(most + 1) is none
}

test "a picture of the board's own size is unchanged" {
  picture = drawn(10, 11, (x, y) => 20 * x + y)
  expect fit(picture, 1) == picture
}

test "a cell is the mean of its pixels" {
  expect fit(drawn(20, 22, (x, y) => 10 * x + 2 * (y % 2)), 1)
    == drawn(10, 11, (x, _) => 20 * x + 6)
}

test "a pixel that's partly in a cell counts in part" {
  // A cell is a pixel and a half across, so two cells share each stripe.
  stripes = fit(drawn(15, 33, (x, _) => if x % 3 == 1 { 90 } else { 0 }), 2)
  expect stripes == drawn(10, 22, (_, _) => 30)
}

test "the margins are cropped evenly" {
  framed = drawn(10, 13, (_, y) => if y == 0 or y == 12 { 255 } else { y })
  expect fit(framed, 1) == drawn(10, 11, (_, y) => y + 1)
}

test "an even grey stays even at any size" (width: Side, height: Side, sets: FewSets, grey: u8) {
  expect fit(drawn(width, height, (_, _) => grey), sets).greys == List.filled(110 * sets, grey)
}
