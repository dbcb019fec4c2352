// Draws the finished portrait, pip by pip.
import ./pairing { Half }
import ./pgm
import ./plan { End }
import ./tiles { Pips }

const cell_pixels = 16
const outline_grey = 48

// A pip is 4 pixels wide, with dim corners, and each cell has room for three rows of three.
const pip_pixels = 4
const pip_spacing = 5
const corner_grey = 96

// The faces of a tile that lies down the board. They're transposed for one that lies across.
const faces: [[Str; 3]; 10] = [
  ["...", "...", "..."],
  ["...", ".o.", "..."],
  ["o..", "...", "..o"],
  ["o..", ".o.", "..o"],
  ["o.o", "...", "o.o"],
  ["o.o", ".o.", "o.o"],
  ["o.o", "o.o", "o.o"],
  ["o.o", "ooo", "o.o"],
  ["ooo", "o.o", "ooo"],
  ["ooo", "ooo", "ooo"],
]

// Passes a PGM picture of the board's cells to `add`, a row of cells at a time.
pub fn write<E>(ends: [End], columns: Size, add: fn([u8]) fails E) {
  require columns > 0

  add(pgm.header(columns * cell_pixels, ends.size / columns * cell_pixels))
  var band = List<u8>.filled(columns * cell_pixels * cell_pixels, 0)
  for row in ends.chunks(columns) {
    draw_row(row, edit band)
    add(band)
  }
}

fn draw_row(row: [End], edit band: [u8]) {
  width = row.size * cell_pixels
  for column, end in row {
    sprite = sprites[10 * Int(end.half) + end.pips]
    for y in 0..cell_pixels {
      at = y * width + column * cell_pixels
      band[at..at + cell_pixels].copy_from(sprite[y])
    }
  }
}

type Sprite = [[u8; cell_pixels]; cell_pixels]

// A cell's pixels, for each half of a tile and each number of pips.
const sprites: List<Sprite> = List.filled_by(40, at => sprite_of(Half.all[at / 10], u8(at % 10)))

fn sprite_of(half: Half, pips: Pips) -> Sprite {
  var sprite: Sprite = [[0; cell_pixels]; cell_pixels]
  outer_edge = if half is :left | :top { 0 } else { cell_pixels - 1 }
  for y in 0..cell_pixels {
    for x in 0..cell_pixels {
      (along, aside) = if half is :top | :bottom { (y, x) } else { (x, y) }
      is_outline = along == outer_edge or aside == 0 or aside == cell_pixels - 1
      sprite[y][x] = if is_outline { outline_grey } else { face_grey(pips, along, aside) }
    }
  }

  sprite
}

fn face_grey(pips: Pips, along: Int, aside: Int) -> u8 {
  // Each pip follows a gap of one pixel.
  (y, x) = (along % pip_spacing, aside % pip_spacing)
  if y == 0 or x == 0 or faces[pips][along / pip_spacing][aside / pip_spacing] != 'o' { return 0 }

  is_corner = (y == 1 or y == pip_pixels) and (x == 1 or x == pip_pixels)
  if is_corner { corner_grey } else { 255 }
}
