// Each panel's sheet: its title, which plan it's from, the tiles to fetch, a chart and the tiles'
// lines.
part of plan

pub spec fn Plan.sheet_text(self, number: Int) -> [u8] {
  if not (1 <= number <= @panels().count()) { return [] }

  panel = @panels().panel(number)
  title_text(number, panel, @tiles_on(panel).size)
    + @origin_text()
    + fetch_text(@tiles_on(panel))
    + @chart_text(panel)
    + @lines_text(panel)
}

pub fn Plan.print_sheet(self, number: Int, ends: [End]) {
  require 1 <= number <= @panels().count()
  proved require @has_ends(ends)
  claim io.printed() == @sheet_text(number)

  panel = @panels().panel(number)
  tiles = @find_tiles(panel, ends)
  Stdout.write(title(number, panel, tiles.size))
  Stdout.write(@origin())
  Stdout.write(fetch_line(tiles))

  // These steps keep the search short.
  spec top =
    title_text(number, panel, @tiles_on(panel).size) + @origin_text() + fetch_text(@tiles_on(panel))
  prove io.printed() == top
  @print_chart(panel, ends)
  prove io.printed() == top + @chart_text(panel)
  @print_lines(panel, ends)
}

spec fn title_text(number: Int, panel: Panel, tiles: Int) -> [u8] {
  "# panel {number}: rows {panel.top + 1}-{panel.bottom}, ".bytes
    + "columns {panel.left + 1}-{panel.right}, tiles {tiles}\n".bytes
}

fn title(number: Int, panel: Panel, tiles: Size) -> Text {
  claim result.bytes == title_text(number, panel, tiles)

  Panel { top, bottom, left, right } = panel
  "# panel {number}: rows {top + 1}-{bottom}, columns {left + 1}-{right}, tiles {tiles}\n"
}

// The seed that made the plan, and the fingerprint that's in its heading.
spec fn Plan.origin_text(self) -> [u8] {
  "# plan: seed {@seed}, fingerprint {@bidding.fingerprint.hex(16)}\n".bytes
}

fn Plan.origin(self) -> Text {
  claim result.bytes == @origin_text()

  "# plan: seed {@seed}, fingerprint {@bidding.fingerprint.hex(16)}\n"
}

// The tile that starts on this cell, which is the one that `line_at` describes, or nothing.
spec fn Plan.tile_at(self, row: Int, column: Int) -> [Tile] {
  at = @places.find_where(place => place.first == row * @board.width + column) else return []
  [@tiles[at]]
}

spec fn Plan.tiles_in_row(self, panel: Panel, row: Int) -> [Tile] {
  range_list(panel.left, panel.right).flat_map(column => @tile_at(row, column))
}

spec fn Plan.tiles_on(self, panel: Panel) -> [Tile] {
  range_list(panel.top, panel.bottom).flat_map(row => @tiles_in_row(panel, row))
}

fn Plan.find_tiles(self, panel: Panel, ends: [End]) -> List<Tile> {
  proved require @has_ends(ends), panel.is_within(@board)
  claim result == @tiles_on(panel)

  var tiles = List<Tile>()
  for row in panel.top..panel.bottom {
    invariant tiles == range_list(panel.top, row).flat_map(done => @tiles_in_row(panel, done))

    spec above = tiles
    for column in panel.left..panel.right {
      invariant tiles
        == above + range_list(panel.left, column).flat_map(done => @tile_at(row, done))

      if @tile_starting_at(ends, row, column) is some(laid) { tiles.push(laid.kind()) }
    }
  }

  tiles
}

// A kind's two ends are the digits of `kind`, which puts them in the order 0-0, 1-0, 1-1, 2-0.
spec fn fetch_entry(tiles: [Tile], kind: Int) -> [u8] {
  count = tiles.count(tile => tile.high == kind / 10 and tile.low == kind % 10)
  if count == 0 { [] } else { ", {kind / 10}-{kind % 10} x{count}".bytes }
}

spec fn fetch_text(tiles: [Tile]) -> [u8] {
  entries = range_list(0, 100).flat_map(kind => fetch_entry(tiles, kind))
  "# fetch:".bytes + entries[min(1, entries.size)..] + "\n".bytes
}

fn fetch_line(tiles: [Tile]) -> Text {
  claim result.bytes == fetch_text(tiles)

  var counts = [0; 100], entries = ""
  for at, tile in tiles {
    invariant every kind in 0..100 {
      counts[kind] == tiles[..at].count(done => done.high == kind / 10 and done.low == kind % 10)
    }

    counts[10 * tile.high + tile.low] += 1
  }

  for kind, count in counts {
    invariant entries.bytes == range_list(0, kind).flat_map(done => fetch_entry(tiles, done))

    if count > 0 { entries.add(", {kind / 10}-{kind % 10} x{count}") }
  }

  // The first entry needs no comma. No panel is empty, so there is one.
  "# fetch:{entries[1..]}\n"
}

// What lies on this cell. A spec needs a value for any cell, so one that's off the board is blank.
spec fn Plan.end_on(self, cell: Int) -> End {
  at = @places.find_where(place => place.first == cell or place.second(@board.width) == cell)
    else return End { half: :left, pips: 0 }
  (first, second) = ends_of(@tiles[at], @places[at], @board)
  if @places[at].first == cell { first } else { second }
}

// A row's line of the chart, and the line between it and the panel's next row.
spec fn Plan.chart_row_text(self, panel: Panel, row: Int) -> [u8] {
  ends = range_list(panel.left, panel.right).map(column => @end_on(row * @board.width + column))
  pips_text(ends) + if row + 1 < panel.bottom { bars_text(ends) } else { [] }
}

spec fn Plan.chart_text(self, panel: Panel) -> [u8] {
  range_list(panel.top, panel.bottom).flat_map(row => @chart_row_text(panel, row))
}

fn Plan.print_chart(self, panel: Panel, ends: [End]) {
  proved require @has_ends(ends), panel.is_within(@board)
  claim io.printed() == @chart_text(panel)

  for row in panel.top..panel.bottom {
    invariant io.printed()
      == range_list(panel.top, row).flat_map(done => @chart_row_text(panel, done))

    proof @row_has_its_ends(ends, panel, row)
    in_row = ends[row * @board.width + panel.left..row * @board.width + panel.right]
    Stdout.write(pips_line(in_row))
    if row + 1 < panel.bottom { Stdout.write(bars_line(in_row)) }
  }
}

spec fn pip_text(end: End) -> [u8] {
  if end.half is :right { "-{end.pips}".bytes } else { " {end.pips}".bytes }
}

spec fn pips_text(row: [End]) -> [u8] {
  "#".bytes + row.flat_map(end => pip_text(end)) + "\n".bytes
}

fn pips_line(row: [End]) -> List<u8> {
  claim result == pips_text(row)

  var line: List<u8> = ['#']
  for end in row {
    prove pip_text(end) == [if end.half is :right { '-' } else { ' ' }, '0' + end.pips]

    line.push(if end.half is :right { '-' } else { ' ' })
    line.push('0' + end.pips)
  }

  line.push('\n')
  line
}

spec fn without_trailing_spaces(line: [u8]) -> [u8] {
  if line.last() == ' ' { without_trailing_spaces(line[..line.size - 1]) } else { line }
}

spec fn bar_text(end: End) -> [u8] {
  if end.half is :top { " |".bytes } else { "  ".bytes }
}

spec fn bars_text(row: [End]) -> [u8] {
  without_trailing_spaces("#".bytes + row.flat_map(end => bar_text(end))) + "\n".bytes
}

fn bars_line(row: [End]) -> List<u8> {
  claim result == bars_text(row)

  var line: List<u8> = ['#']
  for at, end in row {
    invariant line == "#".bytes + row[..at].flat_map(done => bar_text(done))

    line.extend(if end.half is :top { " |" } else { "  " })
  }

  spec untrimmed = line
  while line.last() == ' ' {
    invariant without_trailing_spaces(line) == without_trailing_spaces(untrimmed)

    line.truncate(line.size - 1)
  }

  line.push('\n')
  line
}
