// Why a sheet that's made from the list of ends is right for the plan's places and tiles.
part of plan

proof fn Plan.row_has_its_ends(self, ends: [End], panel: Panel, row: Int) {
  require @has_ends(ends), panel.is_within(@board), 0 <= row < @board.height
  claim ends[row * @board.width + panel.left..row * @board.width + panel.right]
    == range_list(panel.left, panel.right).map(column => @end_on(row * @board.width + column))

  prove every cell in 0..ends.size { ends[cell] == @end_on(cell) }
}

proof fn Plan.tile_shows_its_ends(self, at: Int) {
  require 0 <= at < @places.size

  spec place = @places[at]
  claim @end_on(place.first) == ends_of(@tiles[at], place, @board).0
  claim @end_on(place.second(@board.width)) == ends_of(@tiles[at], place, @board).1

  prove every earlier in 0..at { are_apart(@places[earlier], place, @board.width) } by {
    places_are_apart(@places, @board, earlier, at)
  }
}
