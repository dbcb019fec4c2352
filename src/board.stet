// Fits a picture to the board, which is a rectangle that the sets fill exactly.
import parallel
import ./picture { Picture }
import ./tiles { tiles_per_set }

pub const cells_per_set = 2 * tiles_per_set

// Cells are numbered in 32 bits, which is the only limit on the number of sets.
pub type Sets = Int where 1 <= it <= 39_045_157

// Returns the columns and rows of the board that crops the least from a picture of this size. Of
// two that crop the same, it's the upright one.
pub fn shape(sets: Sets, width: Size, height: Size) -> (Size, Size) {
  require width > 0, height > 0
  claim result.0 * result.1 == 110 * sets

  cells = cells_per_set * sets
  var best: (Size, Size) = (1, cells)
  for short in 1..=cells.isqrt() {
    if cells % short != 0 { continue }
    long = cells / short
    candidate: (Size, Size) = if width > height { (long, short) } else { (short, long) }
    if share_kept(candidate, width, height) > share_kept(best, width, height) { best = candidate }
  }

  best
}

fn share_kept(board: (Size, Size), width: Size, height: Size) -> F64 {
  (a, b) = (F64(board.0) * F64(height), F64(board.1) * F64(width))
  min(a, b) / max(a, b)
}

// The pixels that a cell covers along one side, and the lengths of the first and the last that lie
// outside it.
data Span { start: Size, end: Size, before: Int, after: Int }

// The board's place on a picture. It's centred, and as large as will fit. Lengths are in a unit
// that makes a pixel, a cell and the margins whole numbers.
pub type Frame {
  pub readonly columns: Size,
  pub readonly rows: Size,
  width: Size,
  pixel: Int,
  cell: Int,
  top: Int,
  column_spans: List<Span>,
}

pub fn Frame.new(sets: Sets, width: Size, height: Size) -> Frame {
  require width > 0, height > 0
  claim result.columns * result.rows == 110 * sets

  (columns, rows) = shape(sets, width, height)
  is_too_wide = width * rows > height * columns
  pixel = 2 * if is_too_wide { rows } else { columns }
  cell = 2 * if is_too_wide { height } else { width }
  left = (width * pixel - columns * cell) / 2
  top = (height * pixel - rows * cell) / 2
  column_spans = List.filled_by(columns, column => Span.new(left + column * cell, cell, pixel))
  Frame { columns, rows, width, pixel, cell, top, column_spans }
}

fn Span.new(from: Int, cell: Int, pixel: Int) -> Span {
  (start, end) = (from / pixel, (from + cell).ceil_div(pixel))
  Span { start, end, before: from - start * pixel, after: end * pixel - from - cell }
}

fn Frame.row_span(self, row: Int) -> Span { Span.new(@top + row * @cell, @cell, @pixel) }

// Returns where the lines of pixels under a row of cells start and end, among all of the pixels.
pub fn Frame.pixels_under(self, row: Int) -> (Size, Size) {
  span = @row_span(row)
  (span.start * @width, span.end * @width)
}

// Gives each cell of a row the mean grey of the area that it covers. `lines` are the pixels that
// `pixels_under` names.
pub fn Frame.fit_row(self, row: Int, lines: [u8], edit greys: [u8]) {
  require greys.size == @columns

  left = @column_spans[0].start
  right = @column_spans[@columns - 1].end
  var sums = List.filled(right - left, 0)
  add_lines(lines[left..], @width, @row_span(row), @pixel, edit sums)

  area = @cell * @cell
  for column, span in @column_spans {
    under = sums[span.start - left..span.end - left]
    sum = @pixel * under.sum() - span.before * under[0] - span.after * under[under.size - 1]
    greys[column] = u8((sum + area / 2) / area)
  }
}

// Adds up each column of pixels, weighing each by the length of it that's in the span.
simd fn add_lines(lines: [u8], width: Size, span: Span, pixel: Int, edit sums: [Int]) {
  count = span.end - span.start
  var whole = List.filled(sums.size, u32(0))
  for y in 0..count {
    line = lines[y * width..][..whole.size]
    for x, edit sum in whole { sum += line[x] }
  }

  (first, last) = (lines[..sums.size], lines[(count - 1) * width..][..sums.size])
  (length, before, after) = (pixel, span.before, span.after)
  for x, edit sum in sums {
    sum = length * whole[x] - before * first[x] - after * last[x]
  }
}

// Returns a picture with a pixel for each cell.
pub fn fit(picture: Picture, sets: Sets) -> Picture {
  claim result.greys.size == 110 * sets

  frame = Frame.new(sets, picture.width, picture.height)
  var greys = List<u8>.filled(frame.columns * frame.rows, 0)
  parallel.each_index(frame.rows, row => {
    (start, end) = frame.pixels_under(row)
    frame.fit_row(row, picture.greys[start..end], edit greys.chunk(row, frame.columns))
  })

  Picture { width: frame.columns, height: frame.rows, greys }
}
