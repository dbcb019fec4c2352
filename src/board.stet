// Fits a picture to the board, which is a rectangle that the sets fill exactly.
part proofs/board

import parallel
import ./panels { Extent }
import ./picture { Picture }
import ./tiles { tiles_per_set }

pub const cells_per_set = 2 * tiles_per_set

// Cells are numbered in 32 bits, which is the only limit on the number of sets.
pub type Sets = Int where 1 <= it <= 39_045_157

// A width that the artist chose for the board.
pub type Columns = Int where it >= 1

// True if the sets make whole rows of the chosen width, or if none was chosen.
pub fn can_fill(sets: Sets, columns: Columns?) -> Bool {
  width = columns else return true
  cells_per_set * sets % width == 0
}

// Returns the most columns, up to `limit`, at which the sets make whole rows.
pub fn widest_within(sets: Sets, limit: Columns) -> Columns {
  claim result <= limit and can_fill(sets, result)

  cells = cells_per_set * sets
  var widest: Columns = 1
  for short in 1..=min(cells.isqrt(), limit) {
    if cells % short != 0 { continue }
    if cells / short <= limit { return cells / short }
    widest = short
  }

  widest
}

// What the artist asked for that decides the board's size.
pub data Sizing { sets: Sets, columns: Columns? = none } where can_fill(sets, columns)

// Returns the board's size. Unless its width was chosen, it's the board that crops the least from a
// picture of this size. It lies the way the picture does, and is upright for a square one. Of two
// that crop the same, it's the longer and narrower, since that's found first.
pub fn shape(sizing: Sizing, width: Size, height: Size) -> Extent {
  require width > 0, height > 0
  claim result.columns * result.rows == 110 * sizing.sets
  claim if sizing.columns is some(columns) { result.columns == columns }

  cells = cells_per_set * sizing.sets
  if sizing.columns is some(columns) { return Extent { columns, rows: cells / columns } }

  var best = Extent { columns: 1, rows: cells }
  for short in 1..=cells.isqrt() {
    if cells % short != 0 { continue }
    long = cells / short
    (columns, rows) = if width > height { (long, short) } else { (short, long) }
    candidate = Extent { columns, rows }
    if share_kept(candidate, width, height) > share_kept(best, width, height) { best = candidate }
  }

  best
}

fn share_kept(board: Extent, width: Size, height: Size) -> F64 {
  (a, b) = (F64(board.columns) * F64(height), F64(board.rows) * F64(width))
  min(a, b) / max(a, b)
}

// The pixels that a cell covers along one side, and the lengths of the first and the last that lie
// outside it.
data Span { start: Size, end: Size, before: Int, after: Int }

spec fn Span.is_of(self, from: Int, cell: Int, pixel: Int) -> Bool {
  @start < @end
    and 0 <= @before < pixel
    and 0 <= @after < pixel
    and @start * pixel + @before == from
    and @end * pixel - @after == from + cell
}

// The board's place on a picture. Lengths are in a unit that makes a pixel, a cell and the margins
// whole numbers.
pub type Frame {
  pub readonly columns: Size,
  pub readonly rows: Size,
  pub readonly width: Size,
  pub readonly height: Size,
  pixel: Int,
  cell: Int,
  left: Int,
  top: Int,
  column_spans: List<Span>,
}
  claim @columns > 0 and @rows > 0 and @width > 0 and @height > 0 and @pixel > 0 and @cell > 0
  // The board is centred, and as large as will fit.
  claim 2 * @left + @columns * @cell == @width * @pixel
  claim 2 * @top + @rows * @cell == @height * @pixel
  claim min(@left, @top) == 0
  claim @column_spans.size == @columns
  claim every column, span in @column_spans { span.is_of(@left + column * @cell, @cell, @pixel) }

// Adds up a line of pixels' values, each times the length of its pixel that lies within a cell.
spec fn weighed(values: [Int], from: Int, cell: Int, pixel: Int) -> Int {
  range_list(0, values.size).sum(at => values[at] * overlap(at, from, cell, pixel))
}

spec fn overlap(at: Int, from: Int, cell: Int, pixel: Int) -> Int {
  max(min(from + cell, (at + 1) * pixel) - max(from, at * pixel), 0)
}

spec fn column_of(pixels: [u8], x: Int, width: Int, height: Int) -> [Int] {
  range_list(0, height).map(y => Int(pixels.get(y * width + x) else 0))
}

spec fn Frame.column_sums(self, pixels: [u8], row: Int) -> [Int] {
  range_list(0, @width)
    .map(x => weighed(column_of(pixels, x, @width, @height), @top + row * @cell, @cell, @pixel))
}

// The mean grey of the area that a cell covers, to the nearest whole grey.
pub spec fn Frame.mean_grey(self, pixels: [u8], row: Int, column: Int) -> Int {
  area = @cell * @cell
  (weighed(@column_sums(pixels, row), @left + column * @cell, @cell, @pixel) + area / 2) / area
}

pub spec fn Frame.has_means(self, pixels: [u8], row: Int, greys: [u8]) -> Bool {
  greys.size == @columns and every column, grey in greys { grey == @mean_grey(pixels, row, column) }
}

// True if the board is the picture with these pixels, fitted to this frame.
pub spec fn Frame.gives(self, pixels: [u8], board: Picture) -> Bool {
  board.width == @columns and board.height == @rows and every row in 0..@rows {
    @has_means(pixels, row, board.greys[row * @columns..(row + 1) * @columns])
  }
}

pub fn Frame.new(sizing: Sizing, width: Size, height: Size) -> Frame {
  require width > 0, height > 0
  claim result.columns * result.rows == 110 * sizing.sets
  claim if sizing.columns is some(columns) { result.columns == columns }
  claim result.width == width and result.height == height

  Extent { columns, rows } = shape(sizing, width, height)
  is_too_wide = width * rows > height * columns
  pixel = 2 * if is_too_wide { rows } else { columns }
  cell = 2 * if is_too_wide { height } else { width }
  left = (width * pixel - columns * cell) / 2
  top = (height * pixel - rows * cell) / 2
  column_spans = List.filled_by(columns, column => Span.new(left + column * cell, cell, pixel))
  Frame { columns, rows, width, height, pixel, cell, left, top, column_spans }
}

fn Span.new(from: Int, cell: Int, pixel: Int) -> Span {
  claim if from >= 0 and cell > 0 and pixel > 0 { result.is_of(from, cell, pixel) }

  (start, end) = (from / pixel, (from + cell).ceil_div(pixel))
  Span { start, end, before: from - start * pixel, after: end * pixel - from - cell }
}

fn Frame.row_span(self, row: Int) -> Span { Span.new(@top + row * @cell, @cell, @pixel) }

// The lines of pixels under a row of cells.
pub spec fn Frame.are_under(self, row: Int, lines: [u8], pixels: [u8]) -> Bool {
  from = @top + row * @cell
  (start, end) = (from / @pixel * @width, (from + @cell).ceil_div(@pixel) * @width)
  0 <= start <= end <= pixels.size and lines == pixels[start..end]
}

// Returns where the lines of pixels under a row of cells start and end, among all of the pixels.
pub fn Frame.pixels_under(self, row: Int) -> (Size, Size) {
  claim if 0 <= row < @rows { result.0 < result.1 <= @width * @height }

  span = @row_span(row)
  (span.start * @width, span.end * @width)
}

// Gives each cell of a row the mean grey of the area that it covers. `lines` are the pixels that
// `pixels_under` names.
pub fn Frame.fit_row(self, row: Int, lines: [u8], edit greys: [u8]) {
  require 0 <= row < @rows, greys.size == @columns
  claim every pixels: List<u8> {
    if @are_under(row, lines, pixels) { @has_means(pixels, row, greys) }
  }

  left = @column_spans[0].start
  right = @column_spans[@columns - 1].end
  down = @row_span(row)
  var sums = List.filled(right - left, 0)
  add_lines(lines[left..], @width, down, @pixel, edit sums)
  proof span_is_inside(
    @column_spans[@columns - 1],
    @columns - 1,
    @columns,
    @left,
    @cell,
    @pixel,
    @width,
  )
  prove every pixels: List<u8> {
    if @are_under(row, lines, pixels) { sums == @column_sums(pixels, row)[left..right] }
  } by {
    prove every x in left..right { sums[x - left] == @column_sums(pixels, row)[x] } by {
      lines_give_the_column_sum(self, row, down, lines, pixels, left, x)
    }
  }

  // The unit is so small for a long, thin picture that an area's sum needs more than 64 bits.
  area = i128(@cell) * @cell
  for column, span in @column_spans {
    invariant every pixels: List<u8> {
      if @are_under(row, lines, pixels) {
        every done in 0..column { greys[done] == @mean_grey(pixels, row, done) }
      }
    }

    under = sums[span.start - left..span.end - left]
    sum = i128(@pixel) * under.sum()
      - i128(span.before) * under[0]
      - i128(span.after) * under[under.size - 1]
    prove every pixels: List<u8> {
      if @are_under(row, lines, pixels) {
        sum == weighed(@column_sums(pixels, row), @left + column * @cell, @cell, @pixel)
      }
    } by {
      only_the_ends_are_cut(@column_sums(pixels, row), span, @left + column * @cell, @cell, @pixel)
    }

    greys[column] = u8((sum + area / 2) / area)
  }
}

// Adds up each column of pixels, weighing each by the length of it that's in the span.
simd fn add_lines(lines: [u8], width: Size, span: Span, pixel: Int, edit sums: [Int]) {
  proved require span.start < span.end
  claim every x, sum in sums {
    sum == span.cut_sum(column_of(lines, x, width, span.end - span.start), pixel)
  }

  count = span.end - span.start
  var whole = List.filled(sums.size, u32(0))
  for y in 0..count {
    invariant every x, sum in whole { sum == column_of(lines, x, width, y).sum() }

    line = lines[y * width..][..whole.size]
    for x, edit sum in whole { sum += line[x] }
  }

  (first, last) = (lines[..sums.size], lines[(count - 1) * width..][..sums.size])
  (length, before, after) = (pixel, span.before, span.after)
  for x, edit sum in sums {
    sum = length * whole[x] - before * first[x] - after * last[x]
  }
}

pub fn fit(picture: Picture, sizing: Sizing) -> Fitted uses nothing {
  spec own_frame = Frame.new(sizing, picture.width, picture.height)
  claim result.board.greys.size == 110 * sizing.sets
  claim own_frame.gives(picture.greys, result.board) and result.heavy_crop == own_frame.heavy_crop()

  frame = Frame.new(sizing, picture.width, picture.height)
  var greys = List<u8>.filled(frame.columns * frame.rows, 0)
  parallel.each_index(frame.rows, row => {
    invariant every done in 0..row {
      frame.has_means(picture.greys, done, greys[done * frame.columns..(done + 1) * frame.columns])
    }

    (start, end) = frame.pixels_under(row)
    prove frame.are_under(row, picture.greys[start..end], picture.greys)
    frame.fit_row(row, picture.greys[start..end], edit greys.chunk(row, frame.columns))
  })

  frame.fitted(greys)
}

// A board with a pixel for each cell. If more than half of a picture's area was cropped to make it,
// `heavy_crop` is the percentage.
pub data Fitted { board: Picture, heavy_crop: Int? = none }

// `greys` are those of all the frame's cells.
pub fn Frame.fitted(self, take greys: List<u8>) -> Fitted {
  Fitted { board: Picture { width: @columns, height: @rows, greys }, heavy_crop: @heavy_crop() }
}

// If more than half of the picture lies outside the frame, returns the percentage, rounded down.
pub fn Frame.heavy_crop(self) -> Int? {
  spec area = (@width * @pixel) * (@height * @pixel)
  spec lost = area - (@columns * @cell) * (@rows * @cell)
  claim (result is not none) == (2 * lost > area)
  claim if result is some(percent) { percent * area <= 100 * lost < (percent + 1) * area }

  // The board spans the picture one way, so what's kept is the ratio of their proportions.
  (a, b) = (i128(@columns) * @height, i128(@rows) * @width)
  (kept, whole) = (min(a, b), max(a, b))
  proof board_keeps_the_ratio(self)
  proof equal_shares_round_alike(lost, area, whole - kept, whole)
  if 2 * kept >= whole { return none }
  Int(100 * (whole - kept) / whole)
}
