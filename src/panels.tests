type Side = Int where 1 <= it <= 12

fn cut(columns: Size, rows: Size, width: Size, height: Size) -> Panels {
  Panels { board: Extent { columns, rows }, full: Extent { columns: width, rows: height } }
}

test "a size is two whole numbers from 1 up, joined by x" {
  expect Extent.read("25x20") == Extent { columns: 25, rows: 20 }
  expect Extent.read("01x002") == Extent { columns: 1, rows: 2 }
  for text in [
    "", "x", "4", "4x", "x4", "0x4", "4x0", "-4x2", "+4x2", "4X2", "4x2x2", "4 x2", "4x2.0",
  ] {
    expect Extent.read(text) is none
  }
}

test "a panel of any size is cut short to fit" {
  full = Extent.read("99999999999999999999x9223372036854775807") else panic("it was refused")
  panels = Panels { board: Extent { columns: 10, rows: 11 }, full }
  expect panels.count() == 1
  expect panels.panel(1) == Panel { top: 0, bottom: 11, left: 0, right: 10 }
}

test "the panels are those of a walk over the board" (
  columns: Side,
  rows: Side,
  width: Side,
  height: Side,
) {
  var walked = List<Panel>()
  for top in 0..rows by height {
    for left in 0..columns by width {
      (bottom, right) = (min(top + height, rows), min(left + width, columns))
      walked.push(Panel { top, bottom, left, right })
    }
  }

  panels = cut(columns, rows, width, height)
  expect List.filled_by(panels.count(), at => panels.panel(at + 1)) == walked
  odd = walked.find_where(panel => (panel.right - panel.left) * (panel.bottom - panel.top) % 2 == 1)
  expect panels.first_odd() == odd.map(at => at + 1)
}

test "a panel may be odd only because it's cut short" {
  expect cut(10, 11, 3, 2).first_odd() == 21
  expect cut(11, 10, 2, 3).first_odd() == 6
  expect cut(275, 400, 25, 20).first_odd() is none
}
