// These tests run the real main on a simulated machine.
import random
import server/scenarios { CommandResult, run_command, start_command, write_file }
import ./command/expected { crop_warning, heading_of, plain_warning }
import ./command/samples { enlarged }
import ./picture { Picture }
import ./read_back { pips_in_cell, tile_lines }

// Runs a scene on a machine that has the tool and the sample pictures.
pub fn with_tool(scene: fn()) {
  scenarios.run(main, autostart: false, files: samples.files.map(x => (x.0[..], x.1.bytes)), scene)
}

pub fn printed_by(arguments: Str) -> Text {
  result = run_command(arguments)
  expect result.exit_code == 0 and result.stderr == ""
  result.stdout
}

pub fn drawn_by(arguments: Str) -> Picture {
  process = start_command("{arguments} --preview")
  expect process.wait_for_exit(1m) == 0
  pgm.decode(process.stdout_bytes())
}

test "it prints a plan for a file, or for standard input" with scenarios {
  with_tool(() => {
    result = run_command("enlarged.pgm --sets 1")
    expect result.exit_code == 0 and result.stderr == ""
    expect result.stdout.starts_with("# sets: 1\n# tiles: 55\n# columns: 10\n# rows: 11\n")
    expect result.stdout.lines().count(line => not line.starts_with("#")) == 55
    expect run_command("- --sets 1", input: enlarged) == result
    expect run_command("enlarged.pgm --sets 1 --threads 3") == result
    expect run_command("enlarged.pgm --sets 1 --seed 2").stdout != result.stdout
  })
}

test "a binary file gives the same plan in bands as it does read whole" with scenarios {
  with_tool(() => {
    var rng = random.new(1)
    file = concat(["P5 700 900 255\n", rng.bytes(700 * 900)])
    write_file("bands.pgm", file)
    write_file("whole.pgm", concat([file, "\n"]))
    result = run_command("bands.pgm --sets 2")
    expect result.exit_code == 0 and result == run_command("whole.pgm --sets 2")
  })
}

test "the preview shows the pips that the plan lists" with scenarios {
  with_tool(() => {
    drawn = drawn_by("enlarged.pgm --sets 1")
    expect drawn.width == 160 and drawn.height == 176

    for line in tile_lines(printed_by("enlarged.pgm --sets 1")) {
      (second_row, second_column) = line.second_cell()
      expect pips_in_cell(drawn, line.row, line.column) == line.first_pips
      expect pips_in_cell(drawn, second_row, second_column) == line.second_pips
    }
  })
}

test "with no picture, it invents one" with scenarios {
  with_tool(() => {
    result = run_command("--sets 2")
    expect result.exit_code == 0 and result.stderr == ""
    expect result.stdout.starts_with("# sets: 2\n# tiles: 110\n# columns: 11\n# rows: 20\n")
  })
}

test "a missing or damaged picture gives no plan" with scenarios {
  with_tool(() => {
    expect run_command("x")
      == CommandResult { exit_code: 2, stderr: "dominoes: \"x\": no such file or folder\n" }
    message = "dominoes: can't use the picture: it ends before its last pixel\n"
    expect run_command("cut_short.pgm") == CommandResult { exit_code: 1, stderr: message }
  })
}

test "a sixteen-bit picture that has gained a byte gives no plan" with scenarios {
  with_tool(() => {
    message = "dominoes: can't use the picture: there's more after its last pixel\n"
    write_file("deep.pgm", "P5 2 2 65535 \n!~A0z#P ")
    expect run_command("deep.pgm --sets 1") == CommandResult { exit_code: 1, stderr: message }
    expect run_command("- --sets 1", input: "P5 2 2 65535\n!~A0z#Pe\n")
      == CommandResult { exit_code: 1, stderr: message }
  })
}

test "input that isn't a picture is refused without waiting for its end" with scenarios {
  with_tool(() => {
    process = start_command("- --sets 1")
    process.type_text("GIF89a")
    expect process.wait_for_exit(1m) == 1 and process.stdout() == ""
    expect process.stderr()
      == "dominoes: can't use the picture: it isn't a greyscale PGM picture (P2 or P5)\n"
  })
}

test "a picture may arrive a byte at a time" with scenarios {
  with_tool(() => {
    file = each(enlarged, "P5 2 2 255\n!~A0", "P", "")
    process = start_command("- --sets 1")
    for at in 0..file.size {
      process.type_text(file[at..at + 1])
      scenarios.wait(1s)
    }

    process.close_input()
    whole = run_command("- --sets 1", input: file)
    expect process.wait_for_exit(1m) == whole.exit_code
    expect process.stdout() == whole.stdout and process.stderr() == whole.stderr
  })
}

test "a number that's out of range is refused" with scenarios {
  with_tool(() => {
    option = each("--sets 0", "--sets 39045158", "--threads 0", "--seed x")
    result = run_command("enlarged.pgm {option}")
    expect result.exit_code == 2 and result.stdout == ""
    expect result.stderr.contains(option.cut(' ').0)
  })
}

test "a reader that goes away ends the tool with 141" with scenarios {
  with_tool(() => {
    process = start_command("enlarged.pgm --sets 1")
    process.close_output()
    expect process.wait_for_exit(1m) == 141
  })
}

test "one panel's preview is its part of the whole preview" with scenarios {
  with_tool(() => {
    (number, top, left, rows, columns) = each((2, 0, 9, 6, 9), (6, 6, 18, 4, 4))
    whole = drawn_by("fits_two_sets.pgm --sets 2 --panel 9x6")
    lines = List.filled_by(16 * rows, y => {
      copy whole.greys.chunk(16 * top + y, whole.width)[16 * left..16 * (left + columns)]
    })

    expect drawn_by("fits_two_sets.pgm --sets 2 --panel 9x6 --only {number}")
      == Picture { width: 16 * columns, height: 16 * rows, greys: lines.flatten() }
  })
}

test "there's a warning when most of the picture is cropped" with scenarios {
  with_tool(() => {
    result = run_command("square.pgm --sets 1 --columns 5")
    expect result.exit_code == 0 and result.stderr == crop_warning(77, "5x22")
    expect result.stdout.starts_with(heading_of(5, 22, 1350477, 1427, 3072, "35e35ac9b7c4bf4e"))
  })
}

type Side = Int where 1 <= it <= 50

test "any picture gets the plain version's warning, however it's read and whatever is printed" (
  width: Side,
  height: Side,
  seed: u32,
) with scenarios {
  var rng = random.new(seed)
  file = concat([pgm.header(width, height), rng.bytes(width * height)])
  source = ["bands.pgm", "whole.pgm", "-"][rng.below(3)]
  chosen = [none, 1, 2, 5, 10, 11, 22, 55, 110][rng.below(9)]
  output = ["", "--preview", "--panel 110x110 --only 1"][rng.below(3)]
  (columns, rows) = board.shape(1, width, height, chosen)
  with_tool(() => {
    write_file("bands.pgm", file)
    write_file("whole.pgm", concat([file, "\n"]))
    option = if chosen is none { "" } else { "--columns {columns}" }
    result = run_command("{source} --sets 1 {option} {output}", input: file)
    expect result.exit_code == 0 and result.stderr == plain_warning(width, height, columns, rows)
  })
}

test "exactly half gets no warning, and any more does" with scenarios {
  with_tool(() => {
    (width, height, warning) = each(
      (200, 110, ""),
      (100, 220, ""),
      (201, 110, crop_warning(50, "10x11")),
      (100, 221, crop_warning(50, "10x11")),
    )
    file = concat([pgm.header(width, height), List.filled(width * height, u8(99))])
    expect run_command("- --sets 1 --columns 10", input: file).stderr == warning
  })
}

test "a run that's refused gets no warning" with scenarios {
  with_tool(() => {
    result = run_command("square.pgm --sets 1 --columns 5 --panel {each("1x1", "2x2 --only 99")}")
    expect result.exit_code == 2 and result.stderr.lines().size == 1
    expect not result.stderr.contains("cropped")
  })
}
