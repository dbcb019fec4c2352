import system { FakeStdout }
import ./pairing { Direction }
import ./picture { Picture }
import ./read_back { pips_in_cell }

with Stdout, Console = FakeStdout.new()

// Draws a board of 3 by 2 blank ends, with one tile that starts in the middle of the top row.
fn draw(direction: Direction, first: Pips, second: Pips) -> Picture {
  var ends = List.filled(6, End { half: :left, pips: 0 })
  ends[1] = End { half: direction.first_half, pips: first }
  ends[if direction is :down { 4 } else { 2 }] = End { half: direction.second_half, pips: second }
  print(ends, 3, Panel { top: 0, bottom: 2, left: 0, right: 3 })
  pgm.decode(Stdout.out)
}

test "each end is drawn in its own cell, with its own pips" (
  first: Pips,
  second: Pips,
  direction: Direction,
) {
  picture = draw(direction, first, second)
  counts = List.filled_by(6, cell => pips_in_cell(picture, cell / 3, cell % 3))
  expect counts == match direction {
    :across => [0, Int(first), Int(second), 0, 0, 0]
    :down => [0, Int(first), 0, 0, Int(second), 0]
  }
}

// The plain version works out each pixel of a whole tile.
fn plain_grey(first: Pips, second: Pips, along: Int, aside: Int) -> u8 {
  if along == 0 or along == 31 or aside == 0 or aside == 15 { return 48 }
  face_grey(if along < 16 { first } else { second }, along % 16, aside)
}

test "a tile has the plain version's pixels" (first: Pips, second: Pips, direction: Direction) {
  picture = draw(direction, first, second)
  (length_step, width_step) = if direction is :down { (48, 1) } else { (1, 48) }
  for along in 0..32 {
    for aside in 0..16 {
      grey = picture.greys[16 + along * length_step + aside * width_step]
      expect grey == plain_grey(first, second, along, aside)
    }
  }
}
