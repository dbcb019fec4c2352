// Cuts the board into the panels that its tiles are glued to.
import ./picture { Picture }

// The size of a board or a panel, in cells. It's written as in 25x20.
pub data Extent { columns: Size, rows: Size } where columns > 0, rows > 0

pub Extent is Shown {
  fn text(self) -> Text { "{@columns}x{@rows}" }
}

pub Extent is FromText {
  misfit = "must be two whole numbers from 1 up, joined by x, such as 25x20"

  fn read(text: Str) -> Extent? {
    (columns, some(rows)) = text.cut('x') else return none
    Extent { columns: try read_positive(columns), rows: try read_positive(rows) }
  }
}

// A panel's number as it's asked for. However large, it's only refused once the panels are counted.
pub data PanelNumber { value: Size } where value > 0

pub PanelNumber is Shown {
  fn text(self) -> Text { "{@value}" }
}

pub PanelNumber is FromText {
  misfit = "must be a whole number from 1 up"

  fn read(text: Str) -> PanelNumber? { PanelNumber { value: try read_positive(text) } }
}

// A number that's too large for a Size is beyond any board, so clamping it changes no answer.
fn read_positive(text: Str) -> Size? {
  number = try text.bytes.parse_size_clamped()
  if number > 0 { number } else { none }
}

// The board's rows `top..bottom` and its columns `left..right`, counting from 0.
pub data Panel { top: Size, bottom: Size, left: Size, right: Size } where top < bottom, left < right

pub fn Panel.whole(board: Picture) -> Panel {
  claim every row: Int, column: Int {
    result.has(row, column) == (0 <= row < board.height and 0 <= column < board.width)
  }

  Panel { top: 0, bottom: board.height, left: 0, right: board.width }
}

pub spec fn Panel.has(self, row: Int, column: Int) -> Bool {
  @top <= row < @bottom and @left <= column < @right
}

pub spec fn Panel.is_within(self, board: Picture) -> Bool {
  @bottom <= board.height and @right <= board.width
}

pub fn Panel.size(self) -> Extent { Extent { columns: @right - @left, rows: @bottom - @top } }

fn Panel.is_odd(self) -> Bool {
  claim result == ((@right - @left) * (@bottom - @top) % 2 == 1)

  @size().columns % 2 == 1 and @size().rows % 2 == 1
}

// `full` is the size of a panel that isn't cut short by the board's edge.
pub data Panels { board: Extent, full: Extent }

// With no size, one panel covers the board.
pub fn Panels.of(picture: Picture, size: Extent?) -> Panels {
  claim result.board.columns == picture.width and result.board.rows == picture.height
  claim result.full == (size else result.board)

  board = Extent { columns: picture.width, rows: picture.height }
  Panels { board, full: size else board }
}

fn Panels.per_row(self) -> Int { @board.columns.ceil_div(@full.columns) }

pub fn Panels.count(self) -> Int { @per_row() * @board.rows.ceil_div(@full.rows) }

// Panels are numbered from 1, in reading order.
pub fn Panels.panel(self, number: Int) -> Panel {
  require 1 <= number <= @count()
  claim result.bottom <= @board.rows and result.right <= @board.columns
  claim result.bottom - result.top <= @full.rows and result.right - result.left <= @full.columns

  top = (number - 1) / @per_row() * @full.rows
  left = (number - 1) % @per_row() * @full.columns
  bottom = min(top + @full.rows, @board.rows)
  right = min(left + @full.columns, @board.columns)
  Panel { top, bottom, left, right }
}

// The number of the panel that has this cell.
pub spec fn Panels.number_at(self, row: Int, column: Int) -> Int {
  row / @full.rows * @board.columns.ceil_div(@full.columns) + column / @full.columns + 1
}

// The panels leave no gap, and don't overlap.
pub proof fn Panels.cell_is_on_one(self, row: Int, column: Int, number: Size) {
  require 0 <= row < @board.rows, 0 <= column < @board.columns, 1 <= number <= @count()
  claim 1 <= @number_at(row, column) <= @count()
  claim @panel(number).has(row, column) == (number == @number_at(row, column))
}

// Returns the number of the first panel that can't be tiled.
pub fn Panels.first_odd(self) -> Int? {
  claim if result is some(odd) { 1 <= odd <= @count() and @panel(odd).is_odd() }
  claim every number in 1..(result else (@count() + 1)) { not @panel(number).is_odd() }

  for number in 1..@count() + 1 {
    if @panel(number).is_odd() { return number }
  }

  none
}
