// These tests run the real main on a simulated machine.
import random
import server/scenarios { CommandResult, run_command, start_command, write_file }

const corners = "P2 2 2 9  0 3  6 9"

fn with_tool(scene: fn()) {
  files = [("corners.pgm", corners), ("short.pgm", "P5 2 2 255\nabc")]
  scenarios.run(main, autostart: false, files: files.map(x => (x.0, x.1.bytes)), scene)
}

test "it prints a plan for a file, or for standard input" with scenarios {
  with_tool(() => {
    result = run_command("corners.pgm --sets 1")
    expect result.exit_code == 0 and result.stderr == ""
    expect result.stdout.starts_with("# sets: 1\n# tiles: 55\n# columns: 10\n# rows: 11\n")
    expect result.stdout.lines().count(line => not line.starts_with("#")) == 55
    expect run_command("- --sets 1", input: corners) == result
    expect run_command("corners.pgm --sets 1 --threads 3") == result
    expect run_command("corners.pgm --sets 1 --seed 2").stdout != result.stdout
  })
}

test "a binary file gives the same plan in bands as it does read whole" with scenarios {
  with_tool(() => {
    var rng = random.new(1)
    file = concat(["P5 700 900 255\n", rng.bytes(700 * 900)])
    write_file("bands.pgm", file)
    write_file("whole.pgm", concat([file, "\n"]))
    result = run_command("bands.pgm --sets 2")
    expect result.exit_code == 0 and result == run_command("whole.pgm --sets 2")
  })
}

test "the preview shows the pips that the plan lists" with scenarios {
  with_tool(() => {
    process = start_command("corners.pgm --sets 1 --preview")
    expect process.wait_for_exit(1m) == 0
    drawn = pgm.decode(process.stdout_bytes())
    expect drawn.width == 160 and drawn.height == 176

    for line in run_command("corners.pgm --sets 1").stdout.lines() {
      if line.starts_with("#") { continue }
      [row, column, direction, pips] = line.words().list() else panic("a bad line")
      (y, x) = (row.to_int() else panic("a bad row"), column.to_int() else panic("a bad column"))
      down = Int(direction == "down")
      expect pips == "{pips_at(drawn, y - 1, x - 1)}-{pips_at(drawn, y - 1 + down, x - down)}"
    }
  })
}

// A pip has 12 white pixels.
fn pips_at(drawn: Picture, row: Int, column: Int) -> Int {
  lines = drawn.greys.chunk(row, 16 * drawn.width).chunks(drawn.width)
  lines.map(line => line.chunk(column, 16).count(grey => grey == 255)).sum() / 12
}

test "with no picture, it invents one" with scenarios {
  with_tool(() => {
    result = run_command("--sets 2")
    expect result.exit_code == 0 and result.stderr == ""
    expect result.stdout.starts_with("# sets: 2\n# tiles: 110\n# columns: 11\n# rows: 20\n")
  })
}

test "a missing or damaged picture gives no plan" with scenarios {
  with_tool(() => {
    expect run_command("x")
      == CommandResult { exit_code: 2, stderr: "dominoes: \"x\": no such file or folder\n" }
    message = "dominoes: can't use the picture: it ends before its last pixel\n"
    expect run_command("short.pgm") == CommandResult { exit_code: 1, stderr: message }
  })
}

test "a number that's out of range is refused" with scenarios {
  with_tool(() => {
    option = each("--sets 0", "--sets 39045158", "--threads 0", "--seed x")
    result = run_command("corners.pgm {option}")
    expect result.exit_code == 2 and result.stdout == ""
    expect result.stderr.contains(option.cut(' ').0)
  })
}

test "a reader that goes away ends the tool with 141" with scenarios {
  with_tool(() => {
    process = start_command("corners.pgm --sets 1")
    process.close_output()
    expect process.wait_for_exit(1m) == 141
  })
}
