// Why the sums that fit a picture are those that `Frame.mean_grey` asks for.
part of board

// What the code works out in place of `weighed`, from just the values in the span.
spec fn Span.cut_sum(self, values: [Int], pixel: Int) -> Int {
  pixel * values.sum() - @before * (values.first() else 0) - @after * (values.last() else 0)
}

proof fn only_the_ends_are_cut(values: [Int], span: Span, from: Int, cell: Int, pixel: Int) {
  require span.is_of(from, cell, pixel), cell > 0, span.end <= values.size
  claim weighed(values, from, cell, pixel) == span.cut_sum(values[span.start..span.end], pixel)

  weighed_so_far(values, span, from, cell, pixel, values.size)
}

proof fn weighed_so_far(values: [Int], span: Span, from: Int, cell: Int, pixel: Int, count: Int) {
  require span.is_of(from, cell, pixel),
    cell > 0,
    span.end <= values.size,
    0 <= count <= values.size
  claim range_list(0, count).sum(at => values[at] * overlap(at, from, cell, pixel))
    == pixel * values[span.start..count.clamp(span.start, span.end)].sum()
      - (if count > span.start { span.before * values[span.start] } else { 0 })
      - (if count >= span.end { span.after * values[span.end - 1] } else { 0 })

  if count > 0 {
    weighed_so_far(values, span, from, cell, pixel, count - 1)
    at = count - 1
    prove overlap(at, from, cell, pixel)
      == if span.start <= at < span.end {
        pixel
          - (if at == span.start { span.before } else { 0 })
          - (if count == span.end { span.after } else { 0 })
      } else {
        0
      }
  }
}

proof fn span_is_inside(
  span: Span,
  at: Int,
  count: Int,
  margin: Int,
  cell: Int,
  pixel: Int,
  side: Int,
) {
  require span.is_of(margin + at * cell, cell, pixel), 0 <= at < count, cell > 0
  require margin >= 0, 2 * margin + count * cell == side * pixel
  claim span.end <= side
}

proof fn lines_give_the_column_sum(
  frame: Frame,
  row: Int,
  down: Span,
  lines: [u8],
  pixels: [u8],
  left: Int,
  x: Int,
) {
  require 0 <= row < frame.rows, 0 <= left <= x < frame.width, left <= lines.size
  require down.is_of(frame.top + row * frame.cell, frame.cell, frame.pixel)
  require frame.are_under(row, lines, pixels)
  claim frame.column_sums(pixels, row)[x] == down.cut_sum(
    column_of(lines[left..], x - left, frame.width, down.end - down.start),
    frame.pixel,
  )

  (width, count) = (frame.width, down.end - down.start)
  span_is_inside(down, row, frame.rows, frame.top, frame.cell, frame.pixel, frame.height)
  (whole, part) =
    (column_of(pixels, x, width, frame.height), column_of(lines[left..], x - left, width, count))
  prove every y in 0..count { part[y] == whole[down.start + y] }

  only_the_ends_are_cut(whole, down, frame.top + row * frame.cell, frame.cell, frame.pixel)
}

// No cell is darker or lighter than all of the picture, so an even grey stays as it is.
pub proof fn Frame.adds_no_grey(self, pixels: [u8], row: Int, column: Int, low: u8, high: u8) {
  require pixels.size == @width * @height, every grey in pixels { low <= grey <= high }
  require 0 <= row < @rows, 0 <= column < @columns
  claim low <= @mean_grey(pixels, row, column) <= high

  sums = @column_sums(pixels, row)
  prove every x in 0..@width { low * @cell <= sums[x] <= high * @cell } by {
    weighed_is_between(
      column_of(pixels, x, @width, @height),
      @top + row * @cell,
      @cell,
      @pixel,
      low,
      high,
    )
  }

  weighed_is_between(sums, @left + column * @cell, @cell, @pixel, low * @cell, high * @cell)
}

proof fn weighed_is_between(values: [Int], from: Int, cell: Int, pixel: Int, low: Int, high: Int) {
  require from >= 0, cell > 0, pixel > 0, from + cell <= values.size * pixel
  require every value in values { low <= value <= high }
  claim low * cell <= weighed(values, from, cell, pixel) <= high * cell

  between_so_far(values, from, cell, pixel, low, high, values.size)
}

proof fn between_so_far(
  values: [Int],
  from: Int,
  cell: Int,
  pixel: Int,
  low: Int,
  high: Int,
  count: Int,
) {
  require from >= 0, cell > 0, pixel > 0, 0 <= count <= values.size
  require every value in values { low <= value <= high }
  claim low * (count * pixel - from).clamp(0, cell)
    <= range_list(0, count).sum(at => values[at] * overlap(at, from, cell, pixel))
    <= high * (count * pixel - from).clamp(0, cell)

  if count > 0 {
    between_so_far(values, from, cell, pixel, low, high, count - 1)
    length = overlap(count - 1, from, cell, pixel)
    prove (count * pixel - from).clamp(0, cell)
      == ((count - 1) * pixel - from).clamp(0, cell) + length
  }
}

// The board's share of the picture's area is the ratio of their proportions.
proof fn board_keeps_the_ratio(frame: Frame) {
  spec a = frame.columns * frame.height
  spec b = frame.rows * frame.width
  spec area = (frame.width * frame.pixel) * (frame.height * frame.pixel)
  claim (frame.columns * frame.cell) * (frame.rows * frame.cell) * max(a, b) == area * min(a, b)

  if frame.left == 0 {
    prove (a - b) * frame.cell == 2 * frame.top * frame.width
    prove b <= a  // The board spans the width, so it's the wider of the two shapes.
  } else {
    prove (b - a) * frame.cell == 2 * frame.left * frame.height
    prove a <= b  // The board spans the height, so it's the taller of the two shapes.
  }
}

proof fn equal_shares_round_alike(lost: Int, area: Int, part: Int, whole: Int) {
  require area > 0, whole > 0, part >= 0, lost * whole == part * area
  claim (2 * lost > area) == (2 * part > whole)
  claim 100 * part / whole * area <= 100 * lost < (100 * part / whole + 1) * area
}
