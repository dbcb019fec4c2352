// A laying plan: which tile goes where, and which way around. This file makes the plan and checks
// it, and printing.stet and sheets.stet put it into words.
part printing, sheets, proofs/sheets

import io
import ./auction
import ./board { Sets, cells_per_set }
import ./ledger { Bidding }
import ./optimum { is_optimal, is_unbeatable, total }
import ./pairing {
  Direction, Half, Place, are_apart, covers_once, greys_under, is_exact_cover, is_on_one_panel,
  pair_cells, places_are_apart, shades_under, times_covered,
}
import ./panels { Extent, Panel, Panels }
import ./picture { Picture }
import ./tiles { Pips, Tile, cell_mismatch, complete_set, mismatch }
import ./word { Word }

// `tiles[i]` lies on `places[i]`.
pub type Plan {
  pub readonly sets: Sets,
  pub readonly seed: Int,
  pub readonly board: Picture,
  pub readonly panel_size: Extent?,
  places: List<Place>,
  tiles: List<Tile>,
  bidding: Bidding,
} where tiles.size == places.size
  claim every tile: Tile { @tiles.count(laid => laid == tile) == @sets }
  claim covers_once(@places, @board)
  claim if @panel_size is not none {
    every place in @places { is_on_one_panel(place, Panels.of(@board, @panel_size)) }
  }
  claim is_unbeatable(@places.map(place => shades_under(place, @board)), @tiles)

// The board has a pixel for each cell. The pairing and the auction only propose a plan, and it's
// checked here, so a bug in either can't send an artist off to lay a wrong one.
//
// With no port, nothing here can learn how many threads there are, or which finished first.
pub fn arrange(take board: Picture, sets: Sets, seed: Int, panel_size: Extent? = none) -> Plan
    uses nothing {
  require board.greys.size == cells_per_set * sets
  claim result.sets == sets and result.board == old board and result.panel_size == panel_size
  claim result.seed == seed

  places = pair_cells(board, seed, panel_size)
  if not is_exact_cover(places, board) { panic("the places don't cover each cell once") }

  panels = Panels.of(board, panel_size)
  if panel_size is not none and places.any(place => place.crosses_seam(panels)) {
    panic("a place crosses a seam")
  }

  shades = places.map(place => place.shades(board))
  prove shades == places.map(place => shades_under(place, board))
  var bidding = Bidding {}
  tiles = auction.assign(shades, complete_set(), edit bidding, Bidding.record)
  if not is_whole_sets(tiles, sets) { panic("the tiles don't make complete sets") }
  if not is_optimal(shades, tiles) { panic("the auction missed the least mismatch") }

  Plan { sets, seed, board, panel_size, places, tiles, bidding }
}

fn is_whole_sets(tiles: [Tile], sets: Sets) -> Bool {
  claim result == every tile: Tile { tiles.count(laid => laid == tile) == sets }

  var counts = [[0; 10]; 10]
  for at, tile in tiles {
    invariant every kind: Tile {
      counts[kind.high][kind.low] == tiles[..at].count(laid => laid == kind)
    }

    counts[tile.high][tile.low] += 1
  }

  complete_set().all(tile => counts[tile.high][tile.low] == sets)
}

pub fn Plan.panels(self) -> Panels { Panels.of(@board, @panel_size) }

pub data End { half: Half, pips: Pips }

// What a tile puts on its place's first cell and on its second.
spec fn ends_of(tile: Tile, place: Place, board: Picture) -> (End, End) {
  (first, second) = greys_under(place, board)
  pips = if first >= second { (tile.high, tile.low) } else { (tile.low, tile.high) }
  match place.direction {
    :across => (End { half: :left, pips: pips.0 }, End { half: :right, pips: pips.1 })
    :down => (End { half: :top, pips: pips.0 }, End { half: :bottom, pips: pips.1 })
  }
}

// True if each of the first `count` tiles is on its own two cells, the right way around.
spec fn Plan.lies_on(self, ends: [End], count: Int) -> Bool {
  every at in 0..min(count, @places.size) {
    place = @places[at]
    (first, second) = ends_of(@tiles[at], place, @board)
    ends.get(place.first) == first and ends.get(place.second(@board.width)) == second
  }
}

// The places cover every cell, so this is true of just one list.
pub spec fn Plan.has_ends(self, ends: [End]) -> Bool {
  ends.size == @board.greys.size and @lies_on(ends, @places.size)
}

// Returns what lies on each cell, row by row.
pub fn Plan.ends(self) -> List<End> {
  claim @has_ends(result)

  var ends = List.filled(@board.greys.size, End { half: :left, pips: 0 })
  for at, place in @places {
    // The tiles so far stay as they were laid, because this place shares no cell with theirs.
    invariant @lies_on(ends, at)

    prove every earlier in 0..at { are_apart(@places[earlier], place, @board.width) } by {
      places_are_apart(@places, @board, earlier, at)
    }

    (tile, second) = (@tiles[at], place.second(@board.width))

    // The higher end goes on the brighter cell, or on the first if they're the same.
    pips = [tile.high, tile.low]
    turn = Int(@board.greys[place.first] < @board.greys[second])
    ends[place.first] = End { half: place.direction.first_half, pips: pips[turn] }
    ends[second] = End { half: place.direction.second_half, pips: pips[1 - turn] }
  }

  ends
}

// The mismatch of the first `count` tiles, cell by cell, as they're laid.
spec fn Plan.laid_mismatch(self, count: Int) -> Int {
  if count <= 0 or count > @places.size { return 0 }
  (first, second) = ends_of(@tiles[count - 1], @places[count - 1], @board)
  greys = greys_under(@places[count - 1], @board)
  @laid_mismatch(count - 1)
    + cell_mismatch(greys.0, first.pips)
    + cell_mismatch(greys.1, second.pips)
}

// Nobody could do better than the tiles as they're laid, by moving them or by turning them.
pub proof fn laid_tiles_are_unbeatable(plan: Plan, rival: List<Tile>, turned: Set<Int>) {
  require is_permutation(rival, plan.tiles)
  claim plan.laid_mismatch(plan.places.size) <= total(
    plan.places.map(place => shades_under(place, plan.board)),
    rival,
    turned,
    plan.places.size,
  )

  turns_add_no_mismatch(plan, plan.places.size)
}

proof fn turns_add_no_mismatch(plan: Plan, count: Int) {
  claim plan.laid_mismatch(count)
    == total(plan.places.map(place => shades_under(place, plan.board)), plan.tiles, Set(), count)
}

fn Plan.total_mismatch(self) -> Int {
  claim result == @laid_mismatch(@places.size)

  var sum = 0
  for at, place in @places { sum += mismatch(place.shades(@board), @tiles[at]) }
  sum
}
