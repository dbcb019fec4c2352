// A laying plan: which tile goes where, and which way around.
import ./auction
import ./board { Sets, cells_per_set }
import ./ledger { Bidding }
import ./optimum { is_optimal, is_unbeatable }
import ./pairing { Direction, Half, Place, covers_once, is_exact_cover, pair_cells, shades_under }
import ./picture { Picture }
import ./tiles { Pips, Shades, Tile, complete_set, mismatch }

// `tiles[i]` lies on `places[i]`.
pub type Plan {
  pub readonly sets: Sets,
  pub readonly board: Picture,
  places: List<Place>,
  tiles: List<Tile>,
  bidding: Bidding,
} where tiles.size == places.size
  claim every tile: Tile { @tiles.count(laid => laid == tile) == @sets }
  claim covers_once(@places, @board)
  claim is_unbeatable(@places.map(place => shades_under(place, @board)), @tiles)

// The board has a pixel for each cell. The pairing and the auction only propose a plan, and it's
// checked here, so a bug in either can't send an artist off to lay a wrong one.
pub fn arrange(take board: Picture, sets: Sets, seed: Int) -> Plan {
  require board.greys.size == cells_per_set * sets
  claim result.sets == sets and result.board == old board

  places = pair_cells(board, seed)
  if not is_exact_cover(places, board) { panic("the places don't cover each cell once") }

  shades = places.map(place => place.shades(board))
  prove shades == places.map(place => shades_under(place, board))
  var bidding = Bidding {}
  tiles = auction.assign(shades, complete_set(), edit bidding, Bidding.record)
  if not is_whole_sets(tiles, sets) { panic("the tiles don't make complete sets") }
  if not is_optimal(shades, tiles) { panic("the auction missed the least mismatch") }

  Plan { sets, board, places, tiles, bidding }
}

fn is_whole_sets(tiles: [Tile], sets: Sets) -> Bool {
  claim result == every tile: Tile { tiles.count(laid => laid == tile) == sets }

  var counts = [[0; 10]; 10]
  for at, tile in tiles {
    invariant every kind: Tile {
      counts[kind.high][kind.low] == tiles[..at].count(laid => laid == kind)
    }

    counts[tile.high][tile.low] += 1
  }

  complete_set().all(tile => counts[tile.high][tile.low] == sets)
}

pub data End { half: Half, pips: Pips }

// Returns what lies on each cell, row by row.
pub fn Plan.ends(self) -> List<End> {
  var ends = List.filled(@board.greys.size, End { half: :left, pips: 0 })
  for at, place in @places {
    (tile, second) = (@tiles[at], place.second(@board.width))

    // The higher end goes on the brighter cell, or on the first if they're the same.
    pips = [tile.high, tile.low]
    turn = Int(@board.greys[place.first] < @board.greys[second])
    ends[place.first] = End { half: place.direction.first_half, pips: pips[turn] }
    ends[second] = End { half: place.direction.second_half, pips: pips[1 - turn] }
  }

  ends
}

fn Plan.total_mismatch(self) -> Int {
  var total = 0
  for at, place in @places { total += mismatch(place.shades(@board), @tiles[at]) }
  total
}

// Passes the plan's text to `add`, a row at a time. The tiles are in reading order, which is the
// order to lay them in.
pub fn Plan.write<E>(self, add: fn([u8]) fails E) {
  add("""
    # sets: {@sets}
    # tiles: {@tiles.size}
    # columns: {@board.width}
    # rows: {@board.height}
    # mismatch: {@total_mismatch()}
    # rounds: {@bidding.rounds}
    # winning bids: {@bidding.wins}
    # fingerprint of the winning bids: {@bidding.fingerprint.hex(16)}
    # row column direction pips

    """)

  (ends, columns) = (@ends(), @board.width)
  column_words = List.filled_by(columns, column => Word.of("{column + 1} "))
  var lines = List<u8>()
  for row in 0..@board.height {
    row_word = Word.of("{row + 1} ")
    for column, column_word in column_words {
      cell = row * columns + column
      end = ends[cell]
      if end.half is :right | :bottom { continue }

      is_down = Int(end.half is :top)
      other = ends[cell + 1 + is_down * (columns - 1)]
      row_word.add_to(edit lines)
      column_word.add_to(edit lines)
      tile_words[100 * is_down + 10 * Int(end.pips) + other.pips].add_to(edit lines)
    }

    add(lines)
    lines.clear()
  }
}

// A piece of a line. It's padded, because copying a fixed number of bytes is quicker.
data Word { bytes: [u8; 15], size: u8 }

fn Word.of(text: Str) -> Word {
  var bytes = [u8(0); 15]
  bytes[..text.size].copy_from(text.bytes)
  Word { bytes, size: u8(text.size) }
}

inline fn Word.add_to(self, edit line: List<u8>) {
  size = line.size + @size
  line.extend(@bytes)
  line.truncate(size)
}

// The rest of a line, for each direction and each two ends.
const tile_words: List<Word> =
  List.filled_by(200, at => Word.of("{Direction.all[at / 100].name} {at / 10 % 10}-{at % 10}\n"))
