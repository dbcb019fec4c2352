// These tests run the real main on a simulated machine.
import random
import server/scenarios { CommandResult, run_command, start_command, write_file }
import ./tiles

const corners = "P2 2 2 9  0 3  6 9"

const upright = """
  P2
  10 11
  255
  198 85 28 198 0 57 113 142 198 142
  57 142 0 198 28 170 85 28 113 0
  170 142 85 113 85 0 113 28 0 227
  255 255 170 255 170 85 113 198 0 28
  142 85 57 57 28 28 0 170 227 198
  255 142 227 227 142 227 170 170 255 0
  142 142 85 227 85 85 170 113 255 28
  255 57 198 255 170 227 113 57 113 113
  198 198 28 142 255 85 0 0 255 113
  57 28 255 227 113 227 57 198 57 227
  170 57 85 57 170 198 28 227 142 0

  """

const wide = """
  P2
  22 10
  255
  57 85 142 142 142 28 170 198 142 85 227 0 198 57 85 227 28 255 227 227 198 57
  198 113 0 255 113 85 170 170 28 85 227 57 113 142 85 227 28 0 85 0 198 57
  85 170 57 85 170 142 170 28 170 57 113 255 85 255 28 85 227 142 113 28 170 255
  0 57 28 255 142 227 28 142 227 227 113 0 227 113 227 57 170 57 227 113 57 198
  198 198 255 0 113 57 113 198 142 227 57 170 142 142 85 255 170 0 113 142 28 255
  57 227 198 0 142 57 28 0 0 57 28 85 142 198 198 227 0 227 198 170 198 142
  255 255 113 0 57 142 28 170 198 85 28 113 85 142 57 28 0 255 0 113 170 142
  28 227 0 57 85 227 227 170 170 28 0 57 198 142 255 170 0 113 198 113 255 85
  198 28 255 113 142 57 57 255 0 113 255 0 170 170 85 170 28 198 28 142 113 255
  227 198 255 227 198 113 255 255 113 170 28 170 113 85 0 255 0 198 28 85 85 85

  """

fn with_tool(scene: fn()) {
  files = [
    ("corners.pgm", corners),
    ("upright.pgm", upright),
    ("wide.pgm", wide),
    ("short.pgm", "P5 2 2 255\nabc"),
  ]
  scenarios.run(main, autostart: false, files: files.map(x => (x.0, x.1.bytes)), scene)
}

test "it prints a plan for a file, or for standard input" with scenarios {
  with_tool(() => {
    result = run_command("corners.pgm --sets 1")
    expect result.exit_code == 0 and result.stderr == ""
    expect result.stdout.starts_with("# sets: 1\n# tiles: 55\n# columns: 10\n# rows: 11\n")
    expect result.stdout.lines().count(line => not line.starts_with("#")) == 55
    expect run_command("- --sets 1", input: corners) == result
    expect run_command("corners.pgm --sets 1 --threads 3") == result
    expect run_command("corners.pgm --sets 1 --seed 2").stdout != result.stdout
  })
}

test "a binary file gives the same plan in bands as it does read whole" with scenarios {
  with_tool(() => {
    var rng = random.new(1)
    file = concat(["P5 700 900 255\n", rng.bytes(700 * 900)])
    write_file("bands.pgm", file)
    write_file("whole.pgm", concat([file, "\n"]))
    result = run_command("bands.pgm --sets 2")
    expect result.exit_code == 0 and result == run_command("whole.pgm --sets 2")
  })
}

test "the preview shows the pips that the plan lists" with scenarios {
  with_tool(() => {
    process = start_command("corners.pgm --sets 1 --preview")
    expect process.wait_for_exit(1m) == 0
    drawn = pgm.decode(process.stdout_bytes())
    expect drawn.width == 160 and drawn.height == 176

    for line in run_command("corners.pgm --sets 1").stdout.lines() {
      if line.starts_with("#") { continue }
      [row, column, direction, pips] = line.words().list() else panic("a bad line")
      (y, x) = (row.to_int() else panic("a bad row"), column.to_int() else panic("a bad column"))
      down = Int(direction == "down")
      expect pips == "{pips_at(drawn, y - 1, x - 1)}-{pips_at(drawn, y - 1 + down, x - down)}"
    }
  })
}

// A pip has 12 white pixels.
fn pips_at(drawn: Picture, row: Int, column: Int) -> Int {
  lines = drawn.greys.chunk(row, 16 * drawn.width).chunks(drawn.width)
  lines.map(line => line.chunk(column, 16).count(grey => grey == 255)).sum() / 12
}

test "with no picture, it invents one" with scenarios {
  with_tool(() => {
    result = run_command("--sets 2")
    expect result.exit_code == 0 and result.stderr == ""
    expect result.stdout.starts_with("# sets: 2\n# tiles: 110\n# columns: 11\n# rows: 20\n")
  })
}

test "a missing or damaged picture gives no plan" with scenarios {
  with_tool(() => {
    expect run_command("x")
      == CommandResult { exit_code: 2, stderr: "dominoes: \"x\": no such file or folder\n" }
    message = "dominoes: can't use the picture: it ends before its last pixel\n"
    expect run_command("short.pgm") == CommandResult { exit_code: 1, stderr: message }
  })
}

test "a number that's out of range is refused" with scenarios {
  with_tool(() => {
    option = each("--sets 0", "--sets 39045158", "--threads 0", "--seed x")
    result = run_command("corners.pgm {option}")
    expect result.exit_code == 2 and result.stdout == ""
    expect result.stderr.contains(option.cut(' ').0)
  })
}

test "a reader that goes away ends the tool with 141" with scenarios {
  with_tool(() => {
    process = start_command("corners.pgm --sets 1")
    process.close_output()
    expect process.wait_for_exit(1m) == 141
  })
}

test "one panel that covers the board has the tiles and the bids of the plan without it"
    with scenarios {
  heading = """
    # sets: 1
    # tiles: 55
    # columns: 10
    # rows: 11
    # mismatch: 967536
    # rounds: 1059
    # winning bids: 2147
    # fingerprint of the winning bids: 1b01965ccb60ee48
    # panels: 1
    # row column direction pips
    # panel 1: rows 1-11, columns 1-10, tiles 55

    """
  fetch = tiles.complete_set().map(tile => "{tile.high}-{tile.low} x1").join(", ")
  chart = """
    # 7 0-0 6-0 1-2 3 7 3
    # |             | | |
    # 4 2-0 6-2 4 3 1 5 0
    #           | |
    # 6-6 2-3 4 0 3 1 1-8
    #         |     |
    # 8 9 6 9 6 3-4 6 1 1
    # | | | |         | |
    # 7 5 3 3 1 2 0-5 7 5
    #         | |
    # 9 5 8 9 4 7 7-7 9-0
    # | | | |
    # 7 5 5 9 4 4 6-5 9-2
    #         | |
    # 9-4 8-9 5 8 2-2 4-4
    #
    # 7 5 1 6 9 1-0 0 8-6
    # | | | | |     |
    # 3 2 9 7 6 8-3 7 2 8
    #                 | |
    # 5-3 1-1 8-8 2-8 4 0

    """

  with_tool(() => {
    plain = run_command("upright.pgm --sets 1").stdout
    (figures, some(lines)) =
      plain.cut_text("# row column direction pips\n") else panic("no heading")
    expect heading.starts_with(figures)
    expect run_command("upright.pgm --sets 1 --panel {each("11x11", "10x11")}")
      == CommandResult { stdout: "{heading}# fetch: {fetch}\n{chart}{lines}" }
  })
}

test "a size that leaves an odd panel is refused" with scenarios {
  with_tool(() => {
    message = "the board is 10x11, so panel 21 is 3x1, and an odd number of cells can't be tiled"
    expect run_command("upright.pgm --sets 1 --panel 3x2 {each("", "--preview", "--only 1")}")
      == CommandResult { exit_code: 2, stderr: "dominoes: {message}\n" }
  })
}

test "a malformed size is refused" with scenarios {
  with_tool(() => {
    result = run_command("upright.pgm --sets 1 --panel {each("4", "0x2", "2x0", "-2x2", "2x2x2")}")
    expect result.exit_code == 2 and result.stdout == ""
    expect result.stderr.contains("--panel") and result.stderr.contains("joined by x")
  })
}

test "a damaged picture is reported before its panels" with scenarios {
  with_tool(() => {
    options = each("--panel 1x1", "--panel 2x2 --only 999")
    expect run_command("short.pgm --sets 1 {options}") == run_command("short.pgm")
  })
}

fn printed_by(arguments: Str) -> Text {
  result = run_command(arguments)
  expect result.exit_code == 0 and result.stderr == ""
  result.stdout
}

test "--only prints one sheet, with no heading" with scenarios {
  with_tool(() => {
    expect printed_by("upright.pgm --sets 1 --panel 4x1 --only 5") == """
      # panel 5: rows 2-2, columns 5-8, tiles 2
      # fetch: 3-1 x1, 6-1 x1
      # 1-6 3-1
      2 5 across 1-6
      2 7 across 3-1

      """

    expect printed_by("upright.pgm --sets 1 --panel 4x1 --only 33 --seed 9 --threads 1") == """
      # panel 33: rows 11-11, columns 9-10, tiles 1
      # fetch: 5-0 x1
      # 5-0
      11 9 across 5-0

      """

    expect printed_by("wide.pgm --sets 2 --panel 1x6 --only 1") == """
      # panel 1: rows 1-6, columns 1-1, tiles 3
      # fetch: 3-0 x1, 7-2 x2
      # 2
      # |
      # 7
      #
      # 3
      # |
      # 0
      #
      # 7
      # |
      # 2
      1 1 down 2-7
      3 1 down 3-0
      5 1 down 7-2

      """

    expect printed_by("wide.pgm --sets 2 --panel 1x6 --only 24") == """
      # panel 24: rows 7-10, columns 2-2, tiles 2
      # fetch: 7-1 x1, 9-8 x1
      # 9
      # |
      # 8
      #
      # 1
      # |
      # 7
      7 2 down 9-8
      9 2 down 1-7

      """
  })
}

test "the sheets that --only prints are those of the whole plan" with scenarios {
  with_tool(() => {
    command = "wide.pgm --sets 2 --panel 9x6"
    sheets = List.filled_by(6, at => printed_by("{command} --only {at + 1}")).join("")
    expect printed_by(command).ends_with("# panels: 6\n# row column direction pips\n{sheets}")
  })
}

fn drawn_by(arguments: Str) -> Picture {
  process = start_command("{arguments} --preview")
  expect process.wait_for_exit(1m) == 0
  pgm.decode(process.stdout_bytes())
}

test "one panel's preview is its part of the whole preview" with scenarios {
  with_tool(() => {
    (number, top, left, rows, columns) = each((2, 0, 9, 6, 9), (6, 6, 18, 4, 4))
    whole = drawn_by("wide.pgm --sets 2 --panel 9x6")
    lines = List.filled_by(16 * rows, y => {
      copy whole.greys.chunk(16 * top + y, whole.width)[16 * left..16 * (left + columns)]
    })

    expect drawn_by("wide.pgm --sets 2 --panel 9x6 --only {number}")
      == Picture { width: 16 * columns, height: 16 * rows, greys: lines.flatten() }
  })
}

test "--only is refused without --panel, or below 1" with scenarios {
  with_tool(() => {
    (options, message) = each(
      ("--only 1", "--only needs --panel"),
      ("--panel 4x1 --only 0", "from 1 up"),
      ("--panel 4x1 --only -1", "from 1 up"),
    )
    result = run_command("upright.pgm --sets 1 {options}")
    expect result.exit_code == 2 and result.stdout == "" and result.stderr.contains(message)
  })
}

test "--only is refused past the last panel, however far" with scenarios {
  with_tool(() => {
    only = each("34", "34 --preview", "99999999999999999999")
    message = "dominoes: --only is past the last panel: the number of panels is 33\n"
    expect run_command("upright.pgm --sets 1 --panel 4x1 --only {only}")
      == CommandResult { exit_code: 2, stderr: message }
  })
}
