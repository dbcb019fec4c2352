import random
import system { FakeStdout }
import ./exhaustive { plain_mismatch }

type FewSets = Int where 1 <= it <= 3

fn random_board(sets: Sets, seed: Int) -> Picture {
  var rng = random.new(seed)
  Picture { width: 11, height: 10 * sets, greys: rng.bytes(110 * sets) }
}

test "laying the printed plan uses each tile, fills the board and has the stated mismatch" (
  sets: FewSets,
  seed: u16,
) with Stdout, Console = FakeStdout.new() {
  board = random_board(sets, seed)
  arrange(board, sets, seed).print()
  text = Stdout.out.utf8_lossy()
  var used = Map<(Int, Int), Int>(), covered = List<Int>(), starts = List<Int>(), total = 0
  for line in text.lines().filter(line => not line.starts_with("#")) {
    [row, column, direction, pips] = line.words().list() else panic("a bad line")
    (y, x) = (row.to_int() else panic("a bad row"), column.to_int() else panic("a bad column"))
    (a, b) = (Int(pips[0] - '0'), Int(pips[2] - '0'))
    used.increment((min(a, b), max(a, b)))
    expect direction == "down" or (direction == "across" and x < 11)

    first = 11 * (y - 1) + x - 1
    second = first + if direction == "down" { 11 } else { 1 }
    starts.push(first)
    covered.extend([first, second])
    total += plain_mismatch(board.greys[first], a) + plain_mismatch(board.greys[second], b)
  }

  expect used.size == 55 and used.values().all(count => count == sets)
  expect covered.sorted() == List.filled_by(110 * sets, cell => cell)
  expect starts.is_sorted()
  expect text.contains("# mismatch: {total}\n")
}

test "the check refuses a missing tile, or one in place of another" {
  set = complete_set()
  expect is_whole_sets(set + set, 2)
  expect not is_whole_sets(set[1..], 1)
  expect not is_whole_sets(set[1..] + [set[1]], 1)
}
