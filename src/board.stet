// Fits a picture to the board, which is a rectangle that the sets fill exactly.
import ./picture { Picture }
import ./tiles { tiles_per_set }

pub const cells_per_set = 2 * tiles_per_set

// Cells are numbered in 32 bits, which is the only limit on the number of sets.
pub type Sets = Int where 1 <= it <= 39_045_157

// Returns the columns and rows of the board that crops the least from a picture of this size. Of
// two that crop the same, it's the upright one.
pub fn shape(sets: Sets, width: Size, height: Size) -> (Size, Size) {
  require width > 0, height > 0
  claim result.0 * result.1 == 110 * sets

  cells = cells_per_set * sets
  var best: (Size, Size) = (1, cells)
  for short in 1..=cells.isqrt() {
    if cells % short != 0 { continue }
    long = cells / short
    candidate: (Size, Size) = if width > height { (long, short) } else { (short, long) }
    if share_kept(candidate, width, height) > share_kept(best, width, height) { best = candidate }
  }

  best
}

fn share_kept(board: (Size, Size), width: Size, height: Size) -> F64 {
  (a, b) = (F64(board.0) * F64(height), F64(board.1) * F64(width))
  min(a, b) / max(a, b)
}

// Returns a picture with a pixel for each cell. The board is centred on the original, as large as
// will fit, and each cell takes the mean grey of the area that it covers.
pub fn fit(picture: Picture, sets: Sets) -> Picture {
  claim result.greys.size == 110 * sets

  (columns, rows) = shape(sets, picture.width, picture.height)

  // Lengths are in a unit that makes a pixel, a cell and the margins whole numbers.
  is_too_wide = picture.width * rows > picture.height * columns
  pixel = 2 * if is_too_wide { rows } else { columns }
  cell = 2 * if is_too_wide { picture.height } else { picture.width }
  left = (picture.width * pixel - columns * cell) / 2
  top = (picture.height * pixel - rows * cell) / 2

  greys = List.filled_by(columns * rows, at => {
    var sum = 0
    each_overlap(top + at / columns * cell, cell, pixel, (y, height) => {
      each_overlap(left + at % columns * cell, cell, pixel, (x, width) => {
        sum += width * height * picture.greys[y * picture.width + x]
      })
    })

    u8((sum + cell * cell / 2) / (cell * cell))
  })

  Picture { width: columns, height: rows, greys }
}

// Visits each pixel along one side of a cell, with the length that they share.
fn each_overlap(start: Int, cell: Int, pixel: Int, visit: fn(Int, Int)) {
  end = start + cell
  for index in start / pixel..end.ceil_div(pixel) {
    visit(index, min(end, (index + 1) * pixel) - max(start, index * pixel))
  }
}
