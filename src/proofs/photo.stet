// Why the bands make up the whole board.
part of photo

proof fn bands_join_up(
  frame: Frame,
  pixels: [u8],
  bands: [(Int, Int)],
  parts: [List<u8>],
  count: Int,
) {
  require 0 < count <= bands.size, parts.size == bands.size, bands[0].0 == 0
  require every at in 1..bands.size { bands[at - 1].1 == bands[at].0 }
  require every at, band in bands { is_band(frame, pixels, band.0, band.1, parts[at]) }
  claim is_band(frame, pixels, 0, bands[count - 1].1, parts[..count].flat_map(part => part))

  if count > 1 { bands_join_up(frame, pixels, bands, parts, count - 1) }
}
