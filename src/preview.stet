// Draws the finished portrait, pip by pip.
import io
import ./pairing { Half }
import ./panels { Panel }
import ./pgm
import ./plan { End }
import ./tiles { Pips }

const cell_pixels = 16
const outline_grey = 48

// A pip is 4 pixels wide, with dim corners, and each cell has room for three rows of three.
const pip_pixels = 4
const pip_spacing = 5
const corner_grey = 96

// The faces of a tile that lies down the board. They're transposed for one that lies across.
const faces: [[Str; 3]; 10] = [
  ["...", "...", "..."],
  ["...", ".o.", "..."],
  ["o..", "...", "..o"],
  ["o..", ".o.", "..o"],
  ["o.o", "...", "o.o"],
  ["o.o", ".o.", "o.o"],
  ["o.o", "o.o", "o.o"],
  ["o.o", "ooo", "o.o"],
  ["ooo", "o.o", "ooo"],
  ["ooo", "ooo", "ooo"],
]

// The grey that's `x` pixels across and `y` down in a cell. A tile is outlined all round, and has
// no line between its two ends.
spec fn pixel_of(end: End, x: Int, y: Int) -> u8 {
  is_outline = (x == 0 and end.half is not :right)
    or (x == 15 and end.half is not :left)
    or (y == 0 and end.half is not :bottom)
    or (y == 15 and end.half is not :top)
  if is_outline or not (0 <= x < 16 and 0 <= y < 16) { return outline_grey }
  if end.half is :top | :bottom { face_grey(end.pips, y, x) } else { face_grey(end.pips, x, y) }
}

// Whoever counts the pips in a cell of the preview gets the number on the tile's end.
pub proof fn pips_can_be_counted(end: End) {
  claim end.pips == [2, 7, 12].sum(y => [2, 7, 12].count(x => pixel_of(end, x, y) == 255))
}

// The lines of pixels for a row of cells.
spec fn band_of(row: [End]) -> [u8] {
  width = 16 * row.size
  range_list(0, 16 * width).map(at => pixel_of(row[at % width / 16], at % 16, at / width))
}

// Some cells of a row are drawn by themselves just as they are in the whole row.
pub proof fn part_looks_the_same(row: [End], left: Int, right: Int, x: Int, y: Int) {
  require 0 <= left < right <= row.size, 0 <= x < 16 * (right - left), 0 <= y < 16
  claim band_of(row[left..right])[y * 16 * (right - left) + x]
    == band_of(row)[y * 16 * row.size + 16 * left + x]

  // Each index is that of line `y` and the same cell. Without these steps, the search is long.
  (narrow, wide) = (16 * (right - left), 16 * row.size)
  prove (y * narrow + x) / narrow == y and (y * narrow + x) % narrow == x
  prove (y * wide + 16 * left + x) / wide == y
    and (y * wide + 16 * left + x) % wide == 16 * left + x
}

// `ends` are those of the whole board, which has this many columns.
pub spec fn file_of(ends: [End], columns: Int, panel: Panel) -> [u8] {
  require panel.right <= columns, panel.bottom * columns <= ends.size

  Panel { top, bottom, left, right } = panel
  "P5\n{16 * (right - left)} {16 * (bottom - top)}\n255\n".bytes + range_list(top, bottom)
    .flat_map(row => band_of(ends[row * columns + left..row * columns + right]))
}

// Prints a PGM picture of the panel's cells, a row of cells at a time.
pub fn print(ends: [End], columns: Size, panel: Panel) {
  require panel.right <= columns, panel.bottom * columns <= ends.size
  claim io.printed() == file_of(ends, columns, panel)

  Panel { top, bottom, left, right } = panel
  Stdout.write(pgm.header((right - left) * cell_pixels, (bottom - top) * cell_pixels))
  var band = List<u8>.filled((right - left) * cell_pixels * cell_pixels, 0)
  for row in top..bottom {
    invariant io.printed()
      == "P5\n{16 * (right - left)} {16 * (bottom - top)}\n255\n".bytes
        + range_list(top, row)
          .flat_map(done => band_of(ends[done * columns + left..done * columns + right]))

    draw_row(ends[row * columns + left..row * columns + right], edit band)
    Stdout.write(band)
  }
}

fn draw_row(row: [End], edit band: [u8]) {
  require band.size == row.size * cell_pixels * cell_pixels
  claim band == band_of(row)

  width = row.size * cell_pixels
  for column, end in row {
    invariant every at in 0..band.size {
      if at % width / 16 < column { band[at] == band_of(row)[at] }
    }

    sprite = sprites[10 * Int(end.half) + end.pips]
    prove every y in 0..16 {
      every x in 0..16 { sprite[y][x] == pixel_of(end, x, y) }
    }

    for y in 0..cell_pixels {
      invariant every at in 0..band.size {
        if at % width / 16 < column or (at % width / 16 == column and at / width < y) {
          band[at] == band_of(row)[at]
        }
      }

      start = y * width + column * cell_pixels
      band[start..start + cell_pixels].copy_from(sprite[y])
    }
  }
}

type Sprite = [[u8; cell_pixels]; cell_pixels]

// A cell's pixels, for each half of a tile and each number of pips.
const sprites: List<Sprite> = List.filled_by(40, at => sprite_of(Half.all[at / 10], u8(at % 10)))

fn sprite_of(half: Half, pips: Pips) -> Sprite {
  claim every y in 0..16 {
    every x in 0..16 { result[y][x] == pixel_of(End { half, pips }, x, y) }
  }

  var sprite: Sprite = [[0; cell_pixels]; cell_pixels]
  outer_edge = if half is :left | :top { 0 } else { cell_pixels - 1 }
  for y in 0..cell_pixels {
    for x in 0..cell_pixels {
      (along, aside) = if half is :top | :bottom { (y, x) } else { (x, y) }
      is_outline = along == outer_edge or aside == 0 or aside == cell_pixels - 1
      sprite[y][x] = if is_outline { outline_grey } else { face_grey(pips, along, aside) }
    }
  }

  sprite
}

fn face_grey(pips: Pips, along: Int, aside: Int) -> u8 {
  require 0 <= along < cell_pixels, 0 <= aside < cell_pixels
  claim never panics

  // Each pip follows a gap of one pixel.
  (y, x) = (along % pip_spacing, aside % pip_spacing)
  if y == 0 or x == 0 or faces[pips][along / pip_spacing][aside / pip_spacing] != 'o' { return 0 }

  is_corner = (y == 1 or y == pip_pixels) and (x == 1 or x == pip_pixels)
  if is_corner { corner_grey } else { 255 }
}
