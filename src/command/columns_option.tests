// The whole command with --columns.
import server/scenarios { CommandResult, run_command }
import ../main { drawn_by, printed_by, with_tool }
import ./expected { crop_warning, heading_of, plain_warning, plan_of }
import ./samples { square, upright_plain }

test "--columns lays a square picture on a wide board" with scenarios {
  heading = heading_of(11, 10, 440958, 834, 2070, "b553b2864d2bee5f")
  laid = """
    1 1 across 0-0, 1 3 across 0-2, 1 5 across 1-2, 1 7 down 5-5, 1 8 across 4-6
    1 10 across 7-7, 2 1 down 0-7, 2 2 down 0-8, 2 3 down 0-6, 2 4 down 2-7
    2 5 across 1-3, 2 8 down 5-1, 2 9 down 6-3, 2 10 down 8-4, 2 11 down 8-5
    3 5 down 6-8, 3 6 across 5-2, 4 1 across 9-9, 4 3 across 9-8, 4 6 across 4-0
    4 8 across 0-3, 4 10 across 3-3, 5 1 down 9-0, 5 2 down 9-1, 5 3 across 8-7
    5 5 across 9-5, 5 7 down 0-5, 5 8 down 1-6, 5 9 down 2-2, 5 10 down 4-2
    5 11 down 3-2, 6 3 across 4-9, 6 5 across 9-6, 7 1 across 1-0, 7 3 across 3-9
    7 5 across 9-7, 7 7 down 6-6, 7 8 across 6-2, 7 10 across 1-1, 8 1 down 3-8
    8 2 down 2-9, 8 3 down 3-7, 8 4 down 8-1, 8 5 down 8-2, 8 6 down 7-4
    8 8 across 5-4, 8 10 down 3-5, 8 11 down 3-4, 9 7 down 7-6, 9 8 across 7-5
    10 1 across 8-8, 10 3 across 7-1, 10 5 across 1-4, 10 8 across 6-5, 10 10 across 4-4
    """

  with_tool(() => {
    expect run_command("square.pgm --sets 1 --columns 11") == plan_of(heading, laid)
  })
}

test "--columns crops the sides of a picture from standard input" with scenarios {
  heading = heading_of(5, 22, 3266325, 710, 1880, "cb7b233be2d744df")
  laid = """
    1 1 across 9-5, 1 3 down 9-7, 1 4 across 8-8, 2 1 across 7-6, 2 4 across 8-5
    3 1 across 8-6, 3 3 down 9-6, 3 4 across 9-9, 4 1 across 9-8, 4 4 down 8-7
    4 5 down 7-7, 5 1 down 9-3, 5 2 down 9-2, 5 3 down 9-4, 6 4 down 7-1
    6 5 down 7-2, 7 1 down 5-3, 7 2 down 5-1, 7 3 down 4-2, 8 4 across 6-3
    9 1 down 5-2, 9 2 down 3-3, 9 3 across 4-3, 9 5 down 4-1, 10 3 across 4-4
    11 1 down 0-9, 11 2 down 1-9, 11 3 down 0-8, 11 4 down 2-8, 11 5 down 1-8
    13 1 down 7-3, 13 2 down 6-5, 13 3 down 6-4, 13 4 across 7-4, 14 4 down 5-4
    14 5 down 7-5, 15 1 down 6-6, 15 2 across 5-5, 16 2 across 8-3, 16 4 across 8-4
    17 1 down 5-0, 17 2 down 6-1, 17 3 down 6-2, 17 4 down 6-0, 17 5 down 7-0
    19 1 down 0-0, 19 2 down 2-2, 19 3 down 2-0, 19 4 across 2-1, 20 4 across 3-0
    21 1 down 3-2, 21 2 down 3-1, 21 3 down 1-1, 21 4 down 4-0, 21 5 down 1-0
    """

  with_tool(() => {
    expect run_command("- --sets 1 --columns 5 --seed 7", input: upright_plain)
      == plan_of(heading, laid, crop_warning(69, "5x22"))
  })
}

test "--columns crops the top and the bottom of a binary file" with scenarios {
  heading = heading_of(22, 5, 6406350, 849, 2177, "a9d819407de9b6f3")
  laid = """
    1 1 across 4-4, 1 3 across 4-3, 1 5 across 5-2, 1 7 across 2-9, 1 9 down 8-7
    1 10 down 9-8, 1 11 down 9-7, 1 12 down 9-9, 1 13 across 8-8, 1 15 across 8-0
    1 17 across 1-1, 1 19 across 1-0, 1 21 across 0-0, 2 1 across 5-3, 2 3 down 2-6
    2 4 across 4-2, 2 6 down 1-6, 2 7 across 1-9, 2 13 down 8-6, 2 14 down 9-6
    2 15 across 9-0, 2 17 down 1-2, 2 18 down 0-4, 2 19 down 1-3, 2 20 down 0-5
    2 21 down 0-2, 2 22 down 0-3, 3 1 down 3-7, 3 2 down 2-7, 3 4 down 2-8
    3 5 down 3-6, 3 7 across 3-9, 3 9 down 9-5, 3 10 down 8-5, 3 11 down 8-4
    3 12 down 9-4, 3 15 across 8-1, 4 3 down 5-5, 4 6 down 6-4, 4 7 across 3-8
    4 13 down 7-6, 4 14 down 7-5, 4 15 across 7-1, 4 17 across 4-1, 4 19 across 3-2
    4 21 across 6-0, 5 1 across 5-4, 5 4 across 6-5, 5 7 across 4-7, 5 9 across 6-6
    5 11 across 7-7, 5 15 across 7-0, 5 17 across 3-3, 5 19 across 5-1, 5 21 across 2-2
    """

  with_tool(() => {
    expect run_command("upright_binary.pgm --sets 1 --columns 22")
      == plan_of(heading, laid, crop_warning(82, "22x5"))
  })
}

test "--columns works with an invented face" with scenarios {
  heading = heading_of(10, 11, 881325, 375, 1396, "1706953e8077f473")
  laid = """
    1 1 across 4-4, 1 3 across 3-6, 1 5 down 5-1, 1 6 down 6-1, 1 7 across 5-8
    1 9 across 7-7, 2 1 across 4-5, 2 3 down 6-4, 2 4 down 3-8, 2 7 across 2-8
    2 9 across 7-9, 3 1 down 4-2, 3 2 down 5-3, 3 5 across 9-0, 3 7 down 0-1
    3 8 down 6-2, 3 9 across 7-8, 4 3 across 2-9, 4 5 across 9-9, 4 9 across 6-8
    5 1 across 2-2, 5 3 across 0-8, 5 5 down 8-9, 5 6 across 8-4, 5 8 across 1-7
    5 10 down 8-8, 6 1 across 3-4, 6 3 across 1-9, 6 6 across 9-6, 6 8 across 2-7
    7 1 across 3-3, 7 3 down 1-2, 7 4 across 5-9, 7 6 across 9-4, 7 8 across 4-7
    7 10 down 7-6, 8 1 down 3-1, 8 2 down 3-2, 8 4 across 1-8, 8 6 across 7-0
    8 8 across 5-7, 9 3 across 5-2, 9 5 across 7-3, 9 7 across 5-5, 9 9 across 6-6
    10 1 across 0-3, 10 3 down 1-1, 10 4 across 3-9, 10 6 across 5-0, 10 8 down 0-0
    10 9 across 5-6, 11 1 across 0-2, 11 4 across 1-4, 11 6 across 4-0, 11 9 across 0-6
    """

  with_tool(() => {
    expect run_command("--sets 1 --columns 10") == plan_of(heading, laid)
  })
}

test "a plan and a preview are as wide as was asked, from one column to one row" with scenarios {
  with_tool(() => {
    columns = each(1, 2, 55, 110)
    (file, warning) = each(
      ("", ""),
      ("square.pgm", plain_warning(4, 4, columns, 110 / columns)),
      ("upright_binary.pgm", plain_warning(3, 4, columns, 110 / columns)),
    )
    command = "{file} --sets 1 --columns {columns}"
    result = run_command(command)
    expect result.exit_code == 0 and result.stderr == warning
    expect result.stdout.contains("# columns: {columns}\n# rows: {110 / columns}\n")
    drawn = drawn_by(command)
    expect drawn.width == 16 * columns and drawn.height == 16 * 110 / columns
  })
}

test "the width that the board has anyway changes nothing" with scenarios {
  with_tool(() => {
    (picture, columns) = each(("", 11), ("fits_two_sets.pgm", 22), ("upright_binary.pgm", 11))
    command = "{picture} --sets 2 {each("", "--panel 9x6")}"
    expect printed_by("{command} --columns {columns}") == printed_by(command)
    expect drawn_by("{command} --columns {columns}") == drawn_by(command)
  })
}

test "panels are cut from the board that was chosen" with scenarios {
  sheet = """
    # panel 8: rows 5-8, columns 19-22, tiles 8
    # plan: seed 1, fingerprint a98208280c0dd211
    # fetch: 4-3 x1, 4-4 x2, 5-3 x1, 8-3 x2, 9-3 x1, 9-4 x1
    # 9 8 9 8
    # | | | |
    # 3 3 4 3
    #
    # 4 5 4-4
    # | |
    # 3 3 4-4
    5 19 down 9-3
    5 20 down 8-3
    5 21 down 9-4
    5 22 down 8-3
    7 19 down 4-3
    7 20 down 5-3
    7 21 across 4-4
    8 21 across 4-4

    """

  with_tool(() => {
    expect run_command("- --sets 2 --columns 22 --panel 6x4 --only 8", input: upright_plain)
      == CommandResult { stdout: sheet, stderr: crop_warning(65, "22x10") }
    message = "the board is 22x5, so panel 17 is 3x1, and an odd number of cells can't be tiled"
    expect run_command("- --sets 1 --columns 22 --panel 3x2", input: square)
      == CommandResult { exit_code: 2, stderr: "dominoes: {message}\n" }
  })
}

test "a width that isn't a whole number from 1 up, or is vast, is refused" with scenarios {
  with_tool(() => {
    columns = each("0", "-10", "2.5", "ten", "10x11", "", "99999999999999999999")
    result = run_command("--sets 1 --columns {columns}")
    expect result.exit_code == 2 and result.stdout == "" and result.stderr.contains("--columns")
  })
}

test "a width that would leave tiles over is refused before the picture is read" with scenarios {
  with_tool(() => {
    (columns, widest) = each((3, 2), (300, 275), (110_001, 110_000), (Int.max_value(), 110_000))
    message = "must divide the 110000 cells into whole rows: the next width down is {widest}"
    expect run_command("--columns {columns} {each("", "square.pgm --preview", "cut_short.pgm")}")
      == CommandResult { exit_code: 2, stderr: "dominoes: --columns {message}\n" }
  })
}

test "a damaged picture gives no plan at a chosen width" with scenarios {
  with_tool(() => {
    message = "dominoes: can't use the picture: it ends before its last pixel\n"
    expect run_command("- --sets 1 --columns 11", input: "P2\n2 2\n255\n0 255 90\n")
      == CommandResult { exit_code: 1, stderr: message }
  })
}
