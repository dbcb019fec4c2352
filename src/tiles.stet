// Dominoes, and how well one suits a place in the picture. Tiles are black with white pips, so a
// blank stands for black and a nine for white.

pub const max_pips = 9
pub const tiles_per_set = 55

pub type Pips = u8 where it <= max_pips

// A kind of tile. Every set has one of each.
pub data Tile { high: Pips, low: Pips } where low <= high

// The greys of a place's two cells, from 0 for black to 255 for white.
pub data Shades { bright: u8, dark: u8 } where dark <= bright

// Returns a set in the order 0-0, 1-0, 1-1, 2-0 and so on, up to the double of `top`.
pub fn complete_set(top: Pips = max_pips) -> List<Tile> {
  claim every tile: Tile { result.has(tile) == (tile.high <= top) }

  var set = List<Tile>()
  for high in 0..=Int(top) {
    for low in 0..=high { set.push(Tile { high: u8(high), low: u8(low) }) }
  }

  set
}

pub const max_cell_mismatch = 765 * 765

// Returns the square of the gap between the grey that the pips stand for and the cell's own. A pip
// is worth 255 / 9 greys, so the gap is measured in thirds of a grey, which keeps it whole.
pub fn cell_mismatch(grey: u8, pips: Pips) -> Int {
  claim 9 * result == (255 * Int(pips) - 9 * Int(grey)).power(2)
  claim 0 <= result <= max_cell_mismatch

  gap = 85 * Int(pips) - 3 * Int(grey)
  gap * gap
}

// A tile always lies with its high end on the brighter cell.
pub fn mismatch(shades: Shades, tile: Tile) -> Int {
  // Turning the tile around would never suit the place better.
  claim result <= cell_mismatch(shades.bright, tile.low) + cell_mismatch(shades.dark, tile.high)

  cell_mismatch(shades.bright, tile.high) + cell_mismatch(shades.dark, tile.low)
}
