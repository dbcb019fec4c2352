import random
import system { FakeStdout }
import ./exhaustive { plain_mismatch }
import ./read_back { tile_lines }

type FewSets = Int where 1 <= it <= 3

fn random_board(sets: Sets, seed: Int) -> Picture {
  var rng = random.new(seed)
  Picture { width: 11, height: 10 * sets, greys: rng.bytes(110 * sets) }
}

test "laying the printed plan uses each tile, fills the board and has the stated mismatch" (
  sets: FewSets,
  seed: u16,
) with Stdout, Console = FakeStdout.new() {
  board = random_board(sets, seed)
  arrange(board, sets, seed).print()
  text = Stdout.out.utf8_lossy()
  var used = Map<(Int, Int), Int>(), covered = List<Int>(), starts = List<Int>(), total = 0
  for line in tile_lines(text) {
    (a, b) = (line.first_pips, line.second_pips)
    used.increment((min(a, b), max(a, b)))
    (second_row, second_column) = line.second_cell()
    expect second_column < 11

    (first, second) = (11 * line.row + line.column, 11 * second_row + second_column)
    starts.push(first)
    covered.extend([first, second])
    total += plain_mismatch(board.greys[first], a) + plain_mismatch(board.greys[second], b)
  }

  expect used.size == 55 and used.values().all(count => count == sets)
  expect covered.sorted() == List.filled_by(110 * sets, cell => cell)
  expect starts.is_sorted()
  expect text.contains("# mismatch: {total}\n")
}

test "the check refuses a missing tile, or one in place of another" {
  set = complete_set()
  expect is_whole_sets(set + set, 2)
  expect not is_whole_sets(set[1..], 1)
  expect not is_whole_sets(set[1..] + [set[1]], 1)
}

// The plain version draws the panel's tiles one by one, on a page of spaces.
fn plain_sheet(laid: Plan, number: Int, seed: Int, fingerprint: Str) -> Text {
  Panel { top, bottom, left, right } = laid.panels().panel(number)
  var page = List.filled(2 * (bottom - top) - 1, List<u8>.filled(2 * (right - left) - 1, ' '))
  var lines = List<(u32, Text)>(), tiles = List<Tile>()
  for at, place in laid.places {
    (row, column) = (place.first / laid.board.width, place.first % laid.board.width)
    if not (top <= row < bottom and left <= column < right) { continue }

    tile = laid.tiles[at]
    is_turned = laid.board.greys[place.first] < laid.board.greys[place.second(laid.board.width)]
    (a, b) = if is_turned { (tile.low, tile.high) } else { (tile.high, tile.low) }
    tiles.push(tile)
    lines.push((place.first, "{row + 1} {column + 1} {place.direction.name} {a}-{b}\n"))

    (y, x, is_down) = (2 * (row - top), 2 * (column - left), place.direction is :down)
    marks = if is_down { "{a}|{b}" } else { "{a}-{b}" }
    for step, mark in marks.bytes {
      if is_down { page[y + step][x] = mark } else { page[y][x + step] = mark }
    }
  }

  entries = complete_set()
    .filter(kind => tiles.has(kind))
    .map(kind => "{kind.high}-{kind.low} x{tiles.count(tile => tile == kind)}")
  var sheet = "# panel {number}: rows {top + 1}-{bottom}, columns {left + 1}-{right}, "
  sheet.add("tiles {tiles.size}\n# plan: seed {seed}, fingerprint {fingerprint}\n")
  sheet.add("# fetch: {entries.join(", ")}\n")
  for marks in page {
    line = "# {marks.utf8_lossy()}"
    sheet.add("{line.trim_end()}\n")
  }

  for (_, line) in lines.sorted() { sheet.add(line) }
  sheet
}

test "each panel has the plain version's sheet, in order" (sets: FewSets, seed: Int)
    with Stdout, Console = FakeStdout.new() {
  var rng = random.new(seed)
  size = Extent { columns: rng.between(1, 12), rows: 2 * rng.between(1, 6) }
  laid = arrange(random_board(sets, seed), sets, seed, size)
  laid.print()

  count = laid.panels().count()
  text = Stdout.out.utf8_lossy()
  fingerprint =
    text.lines()[7].strip_prefix("# fingerprint of the winning bids: ") else panic("a bad heading")
  sheets = List.filled_by(count, at => plain_sheet(laid, at + 1, seed, fingerprint)).join("")
  expect text.cut_text("\n# panels: {count}\n# row column direction pips\n").1 == sheets[..]
  expect sheets.lines().count(line => not line.starts_with("#")) == 55 * sets
}
