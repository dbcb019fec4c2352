// The warning that more than half of a picture is cropped.
import random
import server/scenarios { run_command, write_file }
import ../board { Sizing }
import ../main { with_tool }
import ../panels { Extent }
import ../pgm
import ./expected { crop_warning, heading_of, plain_warning, plan_of }

test "there's a warning when most of the picture is cropped" with scenarios {
  with_tool(() => {
    result = run_command("square.pgm --sets 1 --columns 5")
    expect result.exit_code == 0 and result.stderr == crop_warning(77, "5x22")
    expect result.stdout.starts_with(heading_of(5, 22, 1350477, 1427, 3072, "35e35ac9b7c4bf4e"))
  })
}

test "exactly half gets no warning, and any more does" with scenarios {
  with_tool(() => {
    (width, height, warning) = each(
      (200, 110, ""),
      (100, 220, ""),
      (201, 110, crop_warning(50, "10x11")),
      (100, 221, crop_warning(50, "10x11")),
    )
    file = concat([pgm.header(width, height), List.filled(width * height, u8(99))])
    expect run_command("- --sets 1 --columns 10", input: file).stderr == warning
  })
}

test "a picture that loses just over half is still laid" with scenarios {
  heading = heading_of(10, 11, 737238, 955, 1887, "22ae74b29b31c2ae")
  laid = """
    1 1 across 3-6, 1 3 across 7-8, 1 5 down 9-8, 1 6 across 9-9, 1 8 across 8-8
    1 10 down 7-7, 2 1 across 4-6, 2 3 down 7-2, 2 4 down 8-2, 2 6 down 9-0
    2 7 down 8-6, 2 8 down 9-5, 2 9 down 8-1, 3 1 across 4-4, 3 5 down 0-0
    3 10 down 2-2, 4 1 down 3-1, 4 2 down 2-1, 4 3 across 3-3, 4 6 across 0-5
    4 8 across 4-1, 5 3 down 6-7, 5 4 across 8-0, 5 6 down 0-4, 5 7 down 1-6
    5 8 down 2-6, 5 9 across 4-3, 6 1 down 5-7, 6 2 down 4-9, 6 4 across 8-5
    6 9 across 6-5, 7 3 down 9-2, 7 4 down 9-1, 7 5 down 9-6, 7 6 down 9-7
    7 7 down 9-3, 7 8 down 8-3, 7 9 down 6-6, 7 10 down 3-7, 8 1 across 5-5
    9 1 down 2-5, 9 2 across 2-0, 9 4 across 0-6, 9 6 across 7-0, 9 8 across 1-5
    9 10 down 7-4, 10 2 across 7-1, 10 4 across 0-3, 10 6 across 2-3, 10 8 across 3-5
    11 1 across 4-8, 11 3 across 1-0, 11 5 across 1-1, 11 7 across 5-4, 11 9 across 4-2
    """

  with_tool(() => {
    levels = "0 10 2 8 12 14 14 12 8 2 10 0 4 6 6 4 ".repeat(4)
    write_file("half.pgm", "P2\n# c\n11 6\n15\n{levels}0 10\n")
    expect run_command("half.pgm --sets 1 --columns 10")
      == plan_of(heading, laid, crop_warning(50, "10x11"))
  })
}

test "a run that's refused gets no warning" with scenarios {
  with_tool(() => {
    result = run_command("square.pgm --sets 1 --columns 5 --panel {each("1x1", "2x2 --only 99")}")
    expect result.exit_code == 2 and result.stderr.lines().size == 1
    expect not result.stderr.contains("cropped")
  })
}

type Side = Int where 1 <= it <= 50

test "any picture gets the plain version's warning, however it's read and whatever is printed" (
  width: Side,
  height: Side,
  seed: u32,
) with scenarios {
  var rng = random.new(seed)
  file = concat([pgm.header(width, height), rng.bytes(width * height)])
  source = ["bands.pgm", "whole.pgm", "-"][rng.below(3)]
  chosen = [none, 1, 2, 5, 10, 11, 22, 55, 110][rng.below(9)]
  output = ["", "--preview", "--panel 110x110 --only 1"][rng.below(3)]
  Extent { columns, rows } = board.shape(Sizing { sets: 1, columns: chosen }, width, height)
  with_tool(() => {
    write_file("bands.pgm", file)
    write_file("whole.pgm", concat([file, "\n"]))
    option = if chosen is none { "" } else { "--columns {columns}" }
    result = run_command("{source} --sets 1 {option} {output}", input: file)
    expect result.exit_code == 0 and result.stderr == plain_warning(width, height, columns, rows)
  })
}
