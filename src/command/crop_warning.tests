// The warning that more than half of a picture is cropped.
import random
import server/scenarios { run_command, write_file }
import ../board
import ../main { with_tool }
import ../pgm
import ./expected { crop_warning, heading_of, plain_warning }

test "there's a warning when most of the picture is cropped" with scenarios {
  with_tool(() => {
    result = run_command("square.pgm --sets 1 --columns 5")
    expect result.exit_code == 0 and result.stderr == crop_warning(77, "5x22")
    expect result.stdout.starts_with(heading_of(5, 22, 1350477, 1427, 3072, "35e35ac9b7c4bf4e"))
  })
}

test "exactly half gets no warning, and any more does" with scenarios {
  with_tool(() => {
    (width, height, warning) = each(
      (200, 110, ""),
      (100, 220, ""),
      (201, 110, crop_warning(50, "10x11")),
      (100, 221, crop_warning(50, "10x11")),
    )
    file = concat([pgm.header(width, height), List.filled(width * height, u8(99))])
    expect run_command("- --sets 1 --columns 10", input: file).stderr == warning
  })
}

test "a run that's refused gets no warning" with scenarios {
  with_tool(() => {
    result = run_command("square.pgm --sets 1 --columns 5 --panel {each("1x1", "2x2 --only 99")}")
    expect result.exit_code == 2 and result.stderr.lines().size == 1
    expect not result.stderr.contains("cropped")
  })
}

type Side = Int where 1 <= it <= 50

test "any picture gets the plain version's warning, however it's read and whatever is printed" (
  width: Side,
  height: Side,
  seed: u32,
) with scenarios {
  var rng = random.new(seed)
  file = concat([pgm.header(width, height), rng.bytes(width * height)])
  source = ["bands.pgm", "whole.pgm", "-"][rng.below(3)]
  chosen = [none, 1, 2, 5, 10, 11, 22, 55, 110][rng.below(9)]
  output = ["", "--preview", "--panel 110x110 --only 1"][rng.below(3)]
  (columns, rows) = board.shape(1, width, height, chosen)
  with_tool(() => {
    write_file("bands.pgm", file)
    write_file("whole.pgm", concat([file, "\n"]))
    option = if chosen is none { "" } else { "--columns {columns}" }
    result = run_command("{source} --sets 1 {option} {output}", input: file)
    expect result.exit_code == 0 and result.stderr == plain_warning(width, height, columns, rows)
  })
}
