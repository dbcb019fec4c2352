// The greys go row by row from the top left, from 0 for black to 255 for white.
pub data Picture { width: Size, height: Size, greys: List<u8> }
  where width > 0, height > 0, greys.size == width * height
