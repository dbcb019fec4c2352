// Why the bands make up the whole board.
part of photo

proof fn bands_join_up(
  frame: Frame,
  pixels: [u8],
  bands: [(Int, Int)],
  parts: [List<u8>],
  count: Int,
) {
  require 0 < count <= bands.size, parts.size == bands.size, bands[0].0 == 0
  require every at in 1..bands.size { bands[at - 1].1 == bands[at].0 }
  require every at, band in bands { is_band(frame, pixels, band.0, band.1, parts[at]) }
  claim is_band(frame, pixels, 0, bands[count - 1].1, parts[..count].flat_map(part => part))

  if count > 1 {
    bands_join_up(frame, pixels, bands, parts, count - 1)
    above = parts[..count - 1].flat_map(part => part)
    two_bands_join_up(
      frame,
      pixels,
      bands[count - 1].0,
      bands[count - 1].1,
      above,
      parts[count - 1],
    )
    prove parts[..count].flat_map(part => part) == above + parts[count - 1]
  }
}

proof fn two_bands_join_up(
  frame: Frame,
  pixels: [u8],
  middle: Int,
  end: Int,
  upper: [u8],
  lower: [u8],
) {
  require is_band(frame, pixels, 0, middle, upper), is_band(frame, pixels, middle, end, lower)
  claim is_band(frame, pixels, 0, end, upper + lower)

  columns = frame.columns
  prove every row in 0..end {
    frame.has_means(pixels, row, (upper + lower)[row * columns..(row + 1) * columns])
  } by {
    if row < middle {
      prove (upper + lower)[row * columns..(row + 1) * columns]
        == upper[row * columns..(row + 1) * columns]
    } else {
      at = row - middle
      prove (upper + lower)[row * columns..(row + 1) * columns]
        == lower[at * columns..(at + 1) * columns]
    }
  }
}
