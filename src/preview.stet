// Draws the finished portrait, pip by pip.
import ./picture { Picture }
import ./plan { Domino }
import ./tiles { Pips }

const cell_pixels = 16
const outline_grey = 48

// A pip is 4 pixels wide, with dim corners, and each cell has room for three rows of three.
const pip_pixels = 4
const pip_spacing = 5
const corner_grey = 96

// The faces of a tile that lies down the board. They're transposed for one that lies across.
const faces: [[Str; 3]; 10] = [
  ["...", "...", "..."],
  ["...", ".o.", "..."],
  ["o..", "...", "..o"],
  ["o..", ".o.", "..o"],
  ["o.o", "...", "o.o"],
  ["o.o", ".o.", "o.o"],
  ["o.o", "o.o", "o.o"],
  ["o.o", "ooo", "o.o"],
  ["ooo", "o.o", "ooo"],
  ["ooo", "ooo", "ooo"],
]

pub fn draw(dominoes: [Domino], columns: Size, rows: Size) -> Picture {
  width = columns * cell_pixels
  height = rows * cell_pixels
  var greys = List<u8>.filled(width * height, 0)
  for domino in dominoes {
    corner = (domino.row * width + domino.column) * cell_pixels
    (length_step, width_step) = if domino.direction is :down { (width, 1) } else { (1, width) }
    for along in 0..2 * cell_pixels {
      for aside in 0..cell_pixels {
        greys[corner + along * length_step + aside * width_step] = tile_grey(domino, along, aside)
      }
    }
  }

  Picture { width, height, greys }
}

fn tile_grey(domino: Domino, along: Int, aside: Int) -> u8 {
  if along == 0 or along == 2 * cell_pixels - 1 or aside == 0 or aside == cell_pixels - 1 {
    return outline_grey
  }

  face_grey(
    if along < cell_pixels { domino.first } else { domino.second },
    along % cell_pixels,
    aside,
  )
}

fn face_grey(pips: Pips, along: Int, aside: Int) -> u8 {
  // Each pip follows a gap of one pixel.
  (y, x) = (along % pip_spacing, aside % pip_spacing)
  if y == 0 or x == 0 or faces[pips][along / pip_spacing][aside / pip_spacing] != 'o' { return 0 }

  is_corner = (y == 1 or y == pip_pixels) and (x == 1 or x == pip_pixels)
  if is_corner { corner_grey } else { 255 }
}
