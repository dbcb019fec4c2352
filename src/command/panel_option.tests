// The whole command with --panel.
import server/scenarios { CommandResult, run_command }
import ../main { printed_by, with_tool }
import ../tiles

test "one panel that covers the board has the tiles and the bids of the plan without it"
    with scenarios {
  heading = """
    # sets: 1
    # tiles: 55
    # columns: 10
    # rows: 11
    # mismatch: 967536
    # rounds: 1059
    # winning bids: 2147
    # fingerprint of the winning bids: 1b01965ccb60ee48
    # panels: 1
    # row column direction pips
    # panel 1: rows 1-11, columns 1-10, tiles 55
    # plan: seed 1, fingerprint 1b01965ccb60ee48

    """
  fetch = tiles.complete_set().map(tile => "{tile.high}-{tile.low} x1").join(", ")
  chart = """
    # 7 0-0 6-0 1-2 3 7 3
    # |             | | |
    # 4 2-0 6-2 4 3 1 5 0
    #           | |
    # 6-6 2-3 4 0 3 1 1-8
    #         |     |
    # 8 9 6 9 6 3-4 6 1 1
    # | | | |         | |
    # 7 5 3 3 1 2 0-5 7 5
    #         | |
    # 9 5 8 9 4 7 7-7 9-0
    # | | | |
    # 7 5 5 9 4 4 6-5 9-2
    #         | |
    # 9-4 8-9 5 8 2-2 4-4
    #
    # 7 5 1 6 9 1-0 0 8-6
    # | | | | |     |
    # 3 2 9 7 6 8-3 7 2 8
    #                 | |
    # 5-3 1-1 8-8 2-8 4 0

    """

  with_tool(() => {
    plain = run_command("fits_one_set.pgm --sets 1").stdout
    (figures, some(lines)) =
      plain.cut_text("# row column direction pips\n") else panic("no heading")
    expect heading.starts_with(figures)
    expect run_command("fits_one_set.pgm --sets 1 --panel {each("11x11", "10x11")}")
      == CommandResult { stdout: "{heading}# fetch: {fetch}\n{chart}{lines}" }
  })
}

test "each sheet of a whole plan gives the seed and the heading's fingerprint" with scenarios {
  with_tool(() => {
    lines = printed_by("square.pgm --sets 1 --seed -30 --panel 10x6").lines()
    expect lines.filter(line => line.contains("fingerprint") or line.starts_with("# panel ")) == [
      "# fingerprint of the winning bids: 1482bed02a1c86a8",
      "# panel 1: rows 1-6, columns 1-10, tiles 30",
      "# plan: seed -30, fingerprint 1482bed02a1c86a8",
      "# panel 2: rows 7-11, columns 1-10, tiles 25",
      "# plan: seed -30, fingerprint 1482bed02a1c86a8",
    ]
  })
}

test "a size that leaves an odd panel is refused" with scenarios {
  with_tool(() => {
    message = "the board is 10x11, so panel 21 is 3x1, and an odd number of cells can't be tiled"
    expect run_command("fits_one_set.pgm --sets 1 --panel 3x2 {each("", "--preview", "--only 1")}")
      == CommandResult { exit_code: 2, stderr: "dominoes: {message}\n" }
  })
}

test "a malformed size is refused" with scenarios {
  with_tool(() => {
    result =
      run_command("fits_one_set.pgm --sets 1 --panel {each("4", "0x2", "2x0", "-2x2", "2x2x2")}")
    expect result.exit_code == 2 and result.stdout == ""
    expect result.stderr.contains("--panel") and result.stderr.contains("joined by x")
  })
}

test "a damaged picture is reported before its panels" with scenarios {
  with_tool(() => {
    options = each("--panel 1x1", "--panel 2x2 --only 999")
    expect run_command("cut_short.pgm --sets 1 {options}") == run_command("cut_short.pgm")
  })
}
