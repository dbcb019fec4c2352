// Spells out what the command should print. It calls none of the program's code.
import server/scenarios { CommandResult }

// The heading of a plan without panels.
pub fn heading_of(
  columns: Int,
  rows: Int,
  mismatch: Int,
  rounds: Int,
  bids: Int,
  fingerprint: Str,
) -> Text {
  """
    # sets: {columns * rows / 110}
    # tiles: {columns * rows / 2}
    # columns: {columns}
    # rows: {rows}
    # mismatch: {mismatch}
    # rounds: {rounds}
    # winning bids: {bids}
    # fingerprint of the winning bids: {fingerprint}
    # row column direction pips
    """
}

// In `laid`, a comma stands for a line end.
pub fn plan_of(heading: Str, laid: Str, stderr: Str = "") -> CommandResult {
  CommandResult { stdout: "{heading}\n{laid.replace(", ", "\n")}\n", stderr }
}

pub fn crop_warning(percent: Int, board: Str) -> Text {
  "dominoes: {percent}% of the picture is cropped to fit a board of {board}\n"
}

// The plain version scales the board until it spans the picture, and compares their areas.
pub fn plain_warning(width: Int, height: Int, columns: Int, rows: Int) -> Text {
  (across, down) = (width * columns * rows, height * columns * rows)
  scale = min(across / columns, down / rows)
  lost = across * down - (scale * columns) * (scale * rows)
  if 2 * lost <= across * down { return "" }
  crop_warning(100 * lost / (across * down), "{columns}x{rows}")
}
