// Why each tile is on just one sheet, and a sheet that's made from the list of ends is right for
// the plan's places and tiles.
part of plan

// Nobody has to saw a tile: just one panel has any of it, and that panel has both of its cells.
pub proof fn Plan.tile_is_on_one_panel(self, at: Size, row: Int, column: Int, number: Size) {
  require @panel_size is not none, 1 <= number <= @panels().count()
  require 0 <= row < @board.height, 0 <= column < @board.width
  require at < @places.size, @places[at].first == row * @board.width + column

  spec panel = @panels().panel(number)
  claim panel.has(row, column) == (number == @panels().number_at(row, column))
  claim panel.has(row, column) == match @places[at].direction {
    :across => panel.has(row, column + 1)
    :down => panel.has(row + 1, column)
  }

  place = @places[at]
  prove place.first / @board.width == row and place.first % @board.width == column
  prove is_on_one_panel(place, @panels())
  @panels().cell_is_on_one(row, column, number)
  match place.direction {
    :across => @panels().cell_is_on_one(row, column + 1, number)
    :down => @panels().cell_is_on_one(row + 1, column, number)
  }
}

// Where a tile starts on a panel's chart, its other end is on that chart too, and the same tile is
// fetched and has a line. No other cell adds to the fetch list or the lines.
pub proof fn Plan.sheet_agrees_with_itself(self, number: Size, row: Int, column: Int) {
  require @panel_size is not none, 1 <= number <= @panels().count()
  require @panels().panel(number).has(row, column)

  spec first = @end_on(row * @board.width + column)
  claim if first.half is :right | :bottom {
    @tile_at(row, column) == [] and @line_at(row, column) == []
  } else {
    direction: Direction = if first.half is :top { :down } else { :across }
    (y, x) = if direction is :down { (row + 1, column) } else { (row, column + 1) }
    second = @end_on(y * @board.width + x)
    tile = Tile { high: max(first.pips, second.pips), low: min(first.pips, second.pips) }
    @panels().panel(number).has(y, x)
      and second.half == direction.second_half
      and @tile_at(row, column) == [tile]
      and @line_at(row, column) == line_of(row, column, direction, first.pips, second.pips)
  }

  cell = row * @board.width + column
  prove times_covered(@places, @board.width, cell) == 1
  if @places.find_where(place => place.first == row * @board.width + column) is some(at) {
    @tile_is_on_one_panel(at, row, column, number)
    @tile_shows_its_ends(at)
  }
}

proof fn Plan.row_has_its_ends(self, ends: [End], panel: Panel, row: Int) {
  require @has_ends(ends), panel.is_within(@board), 0 <= row < @board.height
  claim ends[row * @board.width + panel.left..row * @board.width + panel.right]
    == range_list(panel.left, panel.right).map(column => @end_on(row * @board.width + column))

  prove every cell in 0..ends.size { ends[cell] == @end_on(cell) }
}

proof fn Plan.tile_shows_its_ends(self, at: Int) {
  require 0 <= at < @places.size

  spec place = @places[at]
  claim @end_on(place.first) == ends_of(@tiles[at], place, @board).0
  claim @end_on(place.second(@board.width)) == ends_of(@tiles[at], place, @board).1

  prove every earlier in 0..at { are_apart(@places[earlier], place, @board.width) } by {
    places_are_apart(@places, @board, earlier, at)
  }
}
