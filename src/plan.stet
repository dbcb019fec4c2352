// A laying plan: which tile goes where, and which way around.
import ./auction { Win }
import ./board { Sets, cells_per_set }
import ./optimum { is_optimal, is_unbeatable }
import ./pairing { Direction, Place, covers_once, is_exact_cover, pair_cells, shades_under }
import ./picture { Picture }
import ./tiles { Pips, Shades, Tile, complete_set, mismatch }

// A record of the winning bids. A run has millions, so it keeps a hash of them in their order.
pub data Bidding { rounds: Int = 0, wins: Int = 0, fingerprint: u64 = 0 }

fn Bidding.record(edit self, win: Win) {
  @rounds = win.round
  @wins += 1
  @mix((u64(win.round) << 8) | u64(win.kind))
  @mix((u64(win.amount) << 32) | u64(win.place))
}

fn Bidding.mix(edit self, word: u64) {
  @fingerprint = (@fingerprint.rotate_left(27) ^ word) *% 0x9e37_79b9_7f4a_7c15
}

// `tiles[i]` lies on `places[i]`.
pub type Plan {
  pub readonly sets: Sets,
  pub readonly board: Picture,
  places: List<Place>,
  tiles: List<Tile>,
  bidding: Bidding,
} where tiles.size == places.size
  claim every tile: Tile { @tiles.count(laid => laid == tile) == @sets }
  claim covers_once(@places, @board)
  claim is_unbeatable(@places.map(place => shades_under(place, @board)), @tiles)

// The board has a pixel for each cell. The pairing and the auction only propose a plan, and it's
// checked here, so a bug in either can't send an artist off to lay a wrong one.
pub fn arrange(take board: Picture, sets: Sets, seed: Int) -> Plan {
  require board.greys.size == cells_per_set * sets
  claim result.sets == sets and result.board == old board

  places = pair_cells(board, seed)
  if not is_exact_cover(places, board) { panic("the places don't cover each cell once") }

  shades = places.map(place => place.shades(board))
  prove shades == places.map(place => shades_under(place, board))
  var bidding = Bidding {}
  tiles = auction.assign(shades, complete_set(), win => bidding.record(win))
  if not is_whole_sets(tiles, sets) { panic("the tiles don't make complete sets") }
  if not is_optimal(shades, tiles) { panic("the auction missed the least mismatch") }

  Plan { sets, board, places, tiles, bidding }
}

fn is_whole_sets(tiles: [Tile], sets: Sets) -> Bool {
  claim result == every tile: Tile { tiles.count(laid => laid == tile) == sets }

  var counts = [[0; 10]; 10]
  for at, tile in tiles {
    invariant every kind: Tile {
      counts[kind.high][kind.low] == tiles[..at].count(laid => laid == kind)
    }

    counts[tile.high][tile.low] += 1
  }

  complete_set().all(tile => counts[tile.high][tile.low] == sets)
}

// A tile as it lies. Its first end is the left or top one, and rows and columns count from 0.
pub data Domino { row: Size, column: Size, direction: Direction, first: Pips, second: Pips }

// Returns the dominoes in reading order, which is the order to lay them in.
pub fn Plan.dominoes(self) -> List<Domino> {
  columns = @board.width
  var dominoes = List<Domino>()
  for at, place in @places {
    tile = @tiles[at]
    is_high_first = @board.greys[place.first] >= @board.greys[place.second(columns)]
    (first, second) = if is_high_first { (tile.high, tile.low) } else { (tile.low, tile.high) }
    (row, column) = (place.first / columns, place.first % columns)
    dominoes.push(Domino { row, column, direction: place.direction, first, second })
  }

  dominoes.sort_by_int(domino => domino.row * columns + domino.column)
  dominoes
}

fn Plan.total_mismatch(self) -> Int {
  var total = 0
  for at, place in @places { total += mismatch(place.shades(@board), @tiles[at]) }
  total
}

pub fn Plan.text(self) -> Text {
  var text = """
    # sets: {@sets}
    # tiles: {@tiles.size}
    # columns: {@board.width}
    # rows: {@board.height}
    # mismatch: {@total_mismatch()}
    # rounds: {@bidding.rounds}
    # winning bids: {@bidding.wins}
    # fingerprint of the winning bids: {@bidding.fingerprint.hex(16)}
    # row column direction pips

    """
  for domino in @dominoes() {
    text.add("{domino.row + 1} {domino.column + 1} {domino.direction.name} ")
    text.add("{domino.first}-{domino.second}\n")
  }

  text
}
