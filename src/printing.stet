// A plan as text: its heading, and a line for each tile.
part of plan

spec fn line_of(row: Int, column: Int, direction: Direction, first: Pips, second: Pips) -> [u8] {
  "{row + 1} ".bytes + "{column + 1} ".bytes + "{direction.name} {first}-{second}\n".bytes
}

// The line of the tile that starts on this cell, or nothing if none does.
spec fn Plan.line_at(self, row: Int, column: Int) -> [u8] {
  at = @places.find_where(place => place.first == row * @board.width + column) else return []
  (first, second) = ends_of(@tiles[at], @places[at], @board)
  line_of(row, column, @places[at].direction, first.pips, second.pips)
}

spec fn Plan.row_text(self, panel: Panel, row: Int) -> [u8] {
  range_list(panel.left, panel.right).flat_map(column => @line_at(row, column))
}

spec fn Plan.lines_text(self, panel: Panel) -> [u8] {
  range_list(panel.top, panel.bottom).flat_map(row => @row_text(panel, row))
}

pub spec fn Plan.text(self) -> [u8] {
  if @panel_size is none { return @heading_text() + @lines_text(Panel.whole(@board)) }
  @heading_text() + range_list(1, @panels().count() + 1).flat_map(number => @sheet_text(number))
}

spec fn Plan.heading_text(self) -> [u8] {
  "# sets: {@sets}\n# tiles: {@tiles.size}\n".bytes
    + "# columns: {@board.width}\n# rows: {@board.height}\n".bytes
    + "# mismatch: {@laid_mismatch(@places.size)}\n".bytes
    + "# rounds: {@bidding.rounds}\n# winning bids: {@bidding.wins}\n".bytes
    + "# fingerprint of the winning bids: {@bidding.fingerprint.hex(16)}\n".bytes
    + (if @panel_size is none { [] } else { "# panels: {@panels().count()}\n".bytes })
    + "# row column direction pips\n".bytes
}

fn Plan.heading(self) -> Text {
  claim result.bytes == @heading_text()

  panels_line = if @panel_size is none { "" } else { "# panels: {@panels().count()}\n" }
  """
    # sets: {@sets}
    # tiles: {@tiles.size}
    # columns: {@board.width}
    # rows: {@board.height}
    # mismatch: {@total_mismatch()}
    # rounds: {@bidding.rounds}
    # winning bids: {@bidding.wins}
    # fingerprint of the winning bids: {@bidding.fingerprint.hex(16)}
    {panels_line}# row column direction pips

    """
}

pub fn Plan.print(self) {
  claim io.printed() == @text()

  Stdout.write(@heading())
  ends = @ends()
  if @panel_size is none {
    @print_lines(Panel.whole(@board), ends)
  } else {
    for number in 1..@panels().count() + 1 {
      invariant io.printed()
        == @heading_text() + range_list(1, number).flat_map(done => @sheet_text(done))

      @print_sheet(number, ends)
    }
  }
}

// Prints a row at a time. The tiles are in reading order, which is the order to lay them in.
fn Plan.print_lines(self, panel: Panel, ends: [End]) {
  proved require @has_ends(ends), panel.is_within(@board)
  claim io.printed() == @lines_text(panel)

  column_words = List.filled_by(panel.right - panel.left, at => Word.of("{panel.left + at + 1} "))
  var lines = List<u8>()
  for row in panel.top..panel.bottom {
    @write_row(panel, row, ends, column_words, edit lines)
    Stdout.write(lines)
  }
}

fn Plan.write_row(
  self,
  panel: Panel,
  row: Int,
  ends: [End],
  column_words: [Word],
  edit lines: List<u8>,
) {
  proved require 0 <= row < @board.height
  proved require @has_ends(ends), panel.is_within(@board)
  proved require column_words.size == panel.right - panel.left
  proved require every at, word in column_words { word.text() == "{panel.left + at + 1} ".bytes }
  claim lines == @row_text(panel, row)

  row_word = Word.of("{row + 1} ")
  lines.clear()
  for at, column_word in column_words {
    invariant lines == range_list(panel.left, panel.left + at).flat_map(done => @line_at(row, done))

    laid = @tile_starting_at(ends, row, panel.left + at) else continue
    row_word.add_to(edit lines)
    column_word.add_to(edit lines)
    tile_word(laid).add_to(edit lines)
  }
}

// A tile as it lies, with the pips on its first cell and on its second.
data LaidTile { direction: Direction, first: Pips, second: Pips }

fn LaidTile.kind(self) -> Tile {
  Tile { high: max(@first, @second), low: min(@first, @second) }
}

// Returns none if the cell has a tile's second end.
inline fn Plan.tile_starting_at(self, ends: [End], row: Int, column: Int) -> LaidTile? {
  proved require @has_ends(ends), 0 <= row < @board.height, 0 <= column < @board.width
  claim if result is some(laid) {
    @line_at(row, column) == line_of(row, column, laid.direction, laid.first, laid.second)
      and @tile_at(row, column) == [laid.kind()]
  } else {
    @line_at(row, column) == [] and @tile_at(row, column) == []
  }

  cell = row * @board.width + column
  end = ends[cell]
  prove times_covered(@places, @board.width, cell) == 1
  if end.half is :right | :bottom { return none }

  // A tile's direction is too hard to foresee for a branch.
  is_down = Int(end.half is :top)
  other = ends[cell + 1 + is_down * (@board.width - 1)]
  LaidTile { direction: Direction.all[is_down], first: end.pips, second: other.pips }
}

inline fn tile_word(laid: LaidTile) -> Word {
  claim result.text() == "{laid.direction.name} {laid.first}-{laid.second}\n".bytes

  tile_words[100 * Int(laid.direction) + 10 * Int(laid.first) + laid.second]
}

// The rest of a line, for each direction and each two ends.
const tile_words: List<Word> =
  List.filled_by(200, at => Word.of("{Direction.all[at / 100].name} {at / 10 % 10}-{at % 10}\n"))
