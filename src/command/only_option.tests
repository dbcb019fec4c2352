// The whole command with --only.
import server/scenarios { CommandResult, run_command }
import ../main { printed_by, with_tool }

test "--only prints one sheet, with no heading" with scenarios {
  with_tool(() => {
    expect printed_by("fits_one_set.pgm --sets 1 --panel 4x1 --only 5") == """
      # panel 5: rows 2-2, columns 5-8, tiles 2
      # plan: seed 1, fingerprint 65da754cbc2d24fe
      # fetch: 3-1 x1, 6-1 x1
      # 1-6 3-1
      2 5 across 1-6
      2 7 across 3-1

      """

    expect printed_by("fits_one_set.pgm --sets 1 --panel 4x1 --only 33 --seed 9 --threads 1") == """
      # panel 33: rows 11-11, columns 9-10, tiles 1
      # plan: seed 9, fingerprint bbfac3315ba1b87c
      # fetch: 5-0 x1
      # 5-0
      11 9 across 5-0

      """

    expect printed_by("fits_two_sets.pgm --sets 2 --panel 1x6 --only 1") == """
      # panel 1: rows 1-6, columns 1-1, tiles 3
      # plan: seed 1, fingerprint 16e4fd4b1867f138
      # fetch: 3-0 x1, 7-2 x2
      # 2
      # |
      # 7
      #
      # 3
      # |
      # 0
      #
      # 7
      # |
      # 2
      1 1 down 2-7
      3 1 down 3-0
      5 1 down 7-2

      """

    expect printed_by("fits_two_sets.pgm --sets 2 --panel 1x6 --only 24") == """
      # panel 24: rows 7-10, columns 2-2, tiles 2
      # plan: seed 1, fingerprint 16e4fd4b1867f138
      # fetch: 7-1 x1, 9-8 x1
      # 9
      # |
      # 8
      #
      # 1
      # |
      # 7
      7 2 down 9-8
      9 2 down 1-7

      """
  })
}

test "the sheets that --only prints are those of the whole plan" with scenarios {
  with_tool(() => {
    command = "fits_two_sets.pgm --sets 2 --panel 9x6"
    sheets = List.filled_by(6, at => printed_by("{command} --only {at + 1}")).join("")
    expect printed_by(command).ends_with("# panels: 6\n# row column direction pips\n{sheets}")
  })
}

test "a replacement sheet shows that the seed was forgotten" with scenarios {
  with_tool(() => {
    expect printed_by("square.pgm --sets 1 --seed 7 --panel 4x4 --only 5") == """
      # panel 5: rows 5-8, columns 5-8, tiles 8
      # plan: seed 7, fingerprint fee08bb141e25084
      # fetch: 1-1 x1, 5-2 x1, 6-2 x1, 6-5 x1, 9-0 x1, 9-3 x1, 9-4 x1, 9-5 x1
      # 9-0 1-1
      #
      # 9-3 2 2
      #     | |
      # 9-5 6 5
      #
      # 9-4 6-5
      5 5 across 9-0
      5 7 across 1-1
      6 5 across 9-3
      6 7 down 2-6
      6 8 down 2-5
      7 5 across 9-5
      8 5 across 9-4
      8 7 across 6-5

      """

    expect printed_by("square.pgm --sets 1 --panel 4x4 --only 5") == """
      # panel 5: rows 5-8, columns 5-8, tiles 8
      # plan: seed 1, fingerprint 9a3813b8390befce
      # fetch: 3-1 x1, 4-0 x1, 6-4 x1, 7-4 x1, 8-1 x1, 9-4 x1, 9-5 x1, 9-6 x1
      # 8-1 0 1
      #     | |
      # 9-4 4 3
      #
      # 9-5 7-4
      #
      # 9-6 6-4
      5 5 across 8-1
      5 7 down 0-4
      5 8 down 1-3
      6 5 across 9-4
      7 5 across 9-5
      7 7 across 7-4
      8 5 across 9-6
      8 7 across 6-4

      """
  })
}

test "--only is refused without --panel, or below 1" with scenarios {
  with_tool(() => {
    (options, message) = each(
      ("--only 1", "--only needs --panel"),
      ("--panel 4x1 --only 0", "from 1 up"),
      ("--panel 4x1 --only -1", "from 1 up"),
    )
    result = run_command("fits_one_set.pgm --sets 1 {options}")
    expect result.exit_code == 2 and result.stdout == "" and result.stderr.contains(message)
  })
}

test "--only is refused past the last panel, however far" with scenarios {
  with_tool(() => {
    only = each("34", "34 --preview", "99999999999999999999")
    message = "dominoes: --only is past the last panel: the number of panels is 33\n"
    expect run_command("fits_one_set.pgm --sets 1 --panel 4x1 --only {only}")
      == CommandResult { exit_code: 2, stderr: message }
  })
}
