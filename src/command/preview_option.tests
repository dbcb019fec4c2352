// The whole command with --preview.
import server/scenarios
import server/scenarios { start_command }
import ../main { drawn_by, printed_by, with_tool }
import ../picture { Picture }
import ../read_back { pips_in_cell, tile_lines }

test "the preview shows the pips that the plan lists" with scenarios {
  with_tool(() => {
    drawn = drawn_by("enlarged.pgm --sets 1")
    expect drawn.width == 160 and drawn.height == 176

    for line in tile_lines(printed_by("enlarged.pgm --sets 1")) {
      (second_row, second_column) = line.second_cell()
      expect pips_in_cell(drawn, line.row, line.column) == line.first_pips
      expect pips_in_cell(drawn, second_row, second_column) == line.second_pips
    }
  })
}

test "one panel's preview is its part of the whole preview" with scenarios {
  with_tool(() => {
    (number, top, left, rows, columns) = each((2, 0, 9, 6, 9), (6, 6, 18, 4, 4))
    whole = drawn_by("fits_two_sets.pgm --sets 2 --panel 9x6")
    lines = List.filled_by(16 * rows, y => {
      copy whole.greys.chunk(16 * top + y, whole.width)[16 * left..16 * (left + columns)]
    })

    expect drawn_by("fits_two_sets.pgm --sets 2 --panel 9x6 --only {number}")
      == Picture { width: 16 * columns, height: 16 * rows, greys: lines.flatten() }
  })
}

test "a panel that has just the double blank is drawn as a bare outline" with scenarios {
  with_tool(() => {
    process = start_command("enlarged.pgm --sets 1 --panel 2x1 --only 17 --preview")
    expect process.wait_for_exit(1m) == 0
    greys = List<u8>.filled_by(32 * 16, at => {
      if at / 32 is 0 | 15 or at % 32 is 0 | 31 { 48 } else { 0 }
    })

    expect process.stdout_bytes() == concat(["P5\n32 16\n255\n", greys])
  })
}
