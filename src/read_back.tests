// Reads a printed plan or a preview back, as an artist would. It calls none of the program's code.
import ./picture { Picture }

// A tile's line. Its row and its column count from 0 here, and from 1 as they're printed.
pub data TileLine { row: Int, column: Int, is_down: Bool, first_pips: Int, second_pips: Int }

pub fn tile_lines(plan: Str) -> List<TileLine> {
  plan.lines().filter(line => not line.starts_with("#")).map(line => read_tile_line(line))
}

fn read_tile_line(line: Str) -> TileLine {
  [row, column, direction, pips] = line.words().list() else panic("a bad line")
  expect direction == "down" or direction == "across"
  expect pips.size == 3 and pips[1] == '-'
  TileLine {
    row: (row.to_int() else panic("a bad row")) - 1,
    column: (column.to_int() else panic("a bad column")) - 1,
    is_down: direction == "down",
    first_pips: pips[0].to_digit(10) else panic("a bad first end"),
    second_pips: pips[2].to_digit(10) else panic("a bad second end"),
  }
}

// The row and the column of the tile's second end.
pub fn TileLine.second_cell(self) -> (Int, Int) {
  if @is_down { (@row + 1, @column) } else { (@row, @column + 1) }
}

// A cell is 16 pixels square, and a pip has 12 white pixels.
pub fn pips_in_cell(preview: Picture, row: Int, column: Int) -> Int {
  lines = preview.greys.chunk(row, 16 * preview.width).chunks(preview.width)
  lines.map(line => line.chunk(column, 16).count(grey => grey == 255)).sum() / 12
}
