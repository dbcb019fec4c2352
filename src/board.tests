import random

type Side = Int where 1 <= it <= 40
type FewSets = Int where 1 <= it <= 6

fn drawn(width: Size, height: Size, grey_at: fn(Int, Int) -> Int) -> Picture {
  greys = List.filled_by(width * height, at => u8(grey_at(at % width, at / width)))
  Picture { width, height, greys }
}

test "the board follows the picture's shape" {
  for (sets, width, height, size) in [
    (1000, 600, 800, "275x400"),
    (1000, 1920, 1080, "440x250"),
    (1000, 500, 500, "275x400"),
    (1, 1, 5000, "1x110"),
    (1, 5000, 1, "110x1"),
    (110, 7, 7, "110x110"),
  ] {
    expect shape(Sizing { sets }, width, height).text() == size
  }
}

test "no board keeps more of the picture" (width: Side, height: Side, sets: FewSets) {
  Extent { columns, rows } = shape(Sizing { sets }, width, height)
  (kept, whole) = (min(columns * height, rows * width), max(columns * height, rows * width))
  for across in 1..=110 * sets {
    if 110 * sets % across != 0 { continue }
    (a, b) = (across * height, 110 * sets / across * width)
    expect min(a, b) * whole <= kept * max(a, b)
  }

  expect width != height or columns <= rows
}

test "the widest board within a limit is the first that counting down finds" (sets: FewSets) {
  for limit in 1..=110 * sets + 1 {
    var columns = limit
    while 110 * sets % columns != 0 { columns -= 1 }
    expect widest_within(sets, limit) == columns
  }
}

test "the most sets have no more cells than 32 bits can number" {
  most = u32.max_value() / cells_per_set
  expect Sets.of(most) is not none and Sets.of(most + 1) is none
}

test "a picture of the board's own size is unchanged" {
  picture = drawn(10, 11, (x, y) => 20 * x + y)
  expect fit(picture, Sizing { sets: 1 }).board == picture
}

test "a cell is the mean of its pixels" {
  expect fit(drawn(20, 22, (x, y) => 10 * x + 2 * (y % 2)), Sizing { sets: 1 }).board
    == drawn(10, 11, (x, _) => 20 * x + 6)
}

test "a pixel that's partly in a cell counts in part" {
  // A cell is a pixel and a half across, so two cells share each stripe.
  stripes = fit(drawn(15, 33, (x, _) => if x % 3 == 1 { 90 } else { 0 }), Sizing { sets: 2 }).board
  expect stripes == drawn(10, 22, (_, _) => 30)
}

test "the margins are cropped evenly" {
  framed = drawn(10, 13, (_, y) => if y == 0 or y == 12 { 255 } else { y })
  expect fit(framed, Sizing { sets: 1 }).board == drawn(10, 11, (_, y) => y + 1)
}

test "a chosen width crops the picture evenly, and doesn't stretch or turn it" {
  picture = drawn(22, 11, (x, y) => 10 * x + y)
  expect fit(picture, Sizing { sets: 1, columns: 22 }).board
    == drawn(22, 5, (x, y) => 10 * x + y + 3)
  expect fit(picture, Sizing { sets: 1, columns: 10 }).board
    == drawn(10, 11, (x, y) => 10 * (x + 6) + y)
}

test "an even grey stays even at any size" (width: Side, height: Side, sets: FewSets, grey: u8) {
  expect fit(drawn(width, height, (_, _) => grey), Sizing { sets }).board.greys
    == List.filled(110 * sets, grey)
}

test "white stays white in a picture that's a hundred million times as tall as it's wide" {
  frame = Frame.new(Sizing { sets: 1_000_000 }, 1, 100_000_000)
  (start, end) = frame.pixels_under(7)
  var greys = List.filled(frame.columns, u8(0))
  frame.fit_row(7, List.filled(end - start, u8(255)), edit greys)
  expect greys == [255]
}

// The plain version, which weighs every pixel of every cell.
fn plain_fit(picture: Picture, sizing: Sizing) -> Picture {
  columns = sizing.columns else shape(sizing, picture.width, picture.height).columns
  rows = 110 * sizing.sets / columns

  // Lengths are in a unit that makes a pixel, a cell and the margins whole numbers.
  is_too_wide = picture.width * rows > picture.height * columns
  pixel = 2 * if is_too_wide { rows } else { columns }
  cell = 2 * if is_too_wide { picture.height } else { picture.width }
  left = (picture.width * pixel - columns * cell) / 2
  top = (picture.height * pixel - rows * cell) / 2

  greys = List.filled_by(columns * rows, at => {
    var sum = 0
    each_overlap(top + at / columns * cell, cell, pixel, (y, height) => {
      each_overlap(left + at % columns * cell, cell, pixel, (x, width) => {
        sum += width * height * picture.greys[y * picture.width + x]
      })
    })

    u8((sum + cell * cell / 2) / (cell * cell))
  })

  Picture { width: columns, height: rows, greys }
}

// Visits each pixel along one side of a cell, with the length that they share.
fn each_overlap(start: Int, cell: Int, pixel: Int, visit: fn(Int, Int)) {
  end = start + cell
  for index in start / pixel..end.ceil_div(pixel) {
    visit(index, min(end, (index + 1) * pixel) - max(start, index * pixel))
  }
}

test "the greys are the plain version's" (width: Side, height: Side, sets: FewSets, seed: u32) {
  var rng = random.new(seed)
  (across, down) = (width * rng.between(1, 4), height * rng.between(1, 4))
  picture = Picture { width: across, height: down, greys: rng.bytes(across * down) }
  expect fit(picture, Sizing { sets }).board == plain_fit(picture, Sizing { sets })
}

test "they are at every width too" (width: Side, height: Side, sets: FewSets, seed: u32) {
  var rng = random.new(seed)
  picture = Picture { width, height, greys: rng.bytes(width * height) }
  for columns in 1..=110 * sets {
    if 110 * sets % columns != 0 { continue }
    sizing = Sizing { sets, columns }
    expect fit(picture, sizing).board == plain_fit(picture, sizing)
  }
}
