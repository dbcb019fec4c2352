// The whole command on good and damaged pictures, however they arrive.
import random
import server/scenarios { CommandResult, run_command, start_command, write_file }
import ../main { with_tool }
import ./expected { heading_of, plan_of }
import ./samples { enlarged }

test "a single pixel fills an upright board" with scenarios {
  heading = heading_of(10, 11, 6556935, 1652, 1652, "9b2223ba83fc7e5f")
  laid = """
    1 1 down 9-7, 1 2 across 4-4, 1 4 down 2-1, 1 5 across 1-0, 1 7 down 6-3
    1 8 across 5-4, 1 10 down 6-1, 2 2 down 5-0, 2 3 down 9-2, 2 5 across 8-6
    2 8 across 8-5, 3 1 down 7-1, 3 4 down 9-3, 3 5 down 5-5, 3 6 down 7-3
    3 7 across 5-2, 3 9 down 8-2, 3 10 down 8-7, 4 2 across 0-0, 4 7 across 7-4
    5 1 down 3-2, 5 2 down 9-6, 5 3 down 4-1, 5 4 down 6-0, 5 5 across 5-1
    5 7 down 4-3, 5 8 down 3-1, 5 9 across 2-2, 6 5 across 3-0, 6 9 down 7-7
    6 10 down 7-5, 7 1 across 2-0, 7 3 across 6-2, 7 5 across 7-2, 7 7 down 4-0
    7 8 down 9-5, 8 1 down 3-3, 8 2 across 7-0, 8 4 down 9-9, 8 5 across 6-6
    8 9 across 6-4, 9 2 across 8-4, 9 5 across 6-5, 9 7 across 9-1, 9 9 across 9-8
    10 1 across 8-8, 10 3 down 9-4, 10 4 down 7-6, 10 5 across 9-0, 10 7 across 4-2
    10 9 down 8-3, 10 10 down 8-0, 11 1 across 1-1, 11 5 across 8-1, 11 7 across 5-3
    """

  with_tool(() => {
    write_file("pixel.pgm", "P2\n# c\n1 1\n255\n128\n")
    expect run_command("pixel.pgm --sets 1") == plan_of(heading, laid)
  })
}

// A board of 20 by 11 would keep ten elevenths of this picture too.
test "of two boards that crop the same, the longer one is laid" with scenarios {
  heading = heading_of(22, 10, 2498940, 706, 3587, "90aef49a14f97c66")
  laid = """
    1 1 down 1-0, 1 2 across 1-0, 1 4 down 1-1, 1 5 across 0-4, 1 7 across 5-4
    1 9 down 4-3, 1 10 down 4-4, 1 11 across 2-8, 1 13 across 6-6, 1 15 down 7-5
    1 16 down 7-6, 1 17 across 4-9, 1 19 across 8-8, 1 21 across 8-8, 2 2 across 2-0
    2 5 across 0-5, 2 7 down 5-3, 2 8 down 4-3, 2 11 across 3-7, 2 13 across 7-5
    2 17 across 5-9, 2 19 across 9-9, 2 21 across 9-8, 3 1 down 0-0, 3 2 down 1-1
    3 3 down 2-0, 3 4 down 0-0, 3 5 across 0-4, 3 9 down 5-3, 3 10 down 5-4
    3 11 across 2-7, 3 13 across 7-4, 3 15 across 7-4, 3 17 across 5-9, 3 19 down 9-9
    3 20 down 9-8, 3 21 across 9-7, 4 5 across 0-5, 4 7 across 4-4, 4 11 across 2-7
    4 13 across 7-6, 4 15 across 6-6, 4 17 across 4-9, 4 21 across 9-7, 5 1 down 1-9
    5 2 down 0-8, 5 3 down 0-9, 5 4 down 0-9, 5 5 down 0-8, 5 6 down 1-8
    5 7 down 3-6, 5 8 down 2-6, 5 9 down 2-6, 5 10 down 3-7, 5 11 down 3-6
    5 12 down 8-1, 5 13 down 7-1, 5 14 down 7-0, 5 15 down 7-0, 5 16 down 7-1
    5 17 down 8-2, 5 18 down 9-3, 5 19 down 9-2, 5 20 down 9-1, 5 21 down 9-2
    5 22 down 9-3, 7 1 down 7-7, 7 2 across 9-6, 7 4 across 8-6, 7 6 across 8-3
    7 8 down 6-4, 7 9 across 5-5, 7 11 across 6-0, 7 13 across 3-0, 7 15 across 2-2
    7 17 across 1-5, 7 19 down 3-3, 7 20 down 3-3, 7 21 down 4-2, 7 22 down 3-2
    8 2 across 8-5, 8 4 down 8-6, 8 5 down 7-7, 8 6 across 8-4, 8 9 across 6-5
    8 11 across 6-1, 8 13 across 3-1, 8 15 down 3-0, 8 16 down 2-1, 8 17 across 1-5
    9 1 across 8-5, 9 3 down 9-6, 9 6 across 8-4, 9 8 down 6-5, 9 9 down 6-4
    9 10 down 5-5, 9 11 across 6-1, 9 13 across 2-2, 9 17 across 1-4, 9 19 down 4-2
    9 20 across 5-2, 9 22 down 3-2, 10 1 across 8-7, 10 4 across 8-7, 10 6 across 8-3
    10 11 across 6-0, 10 13 across 2-1, 10 15 across 3-1, 10 17 across 1-4, 10 20 across 5-2
    """

  with_tool(() => {
    write_file("tie.pgm", "P2\n# c\n4 2\n1000\n0 333 667 1000 900 500 100 250\n")
    expect run_command("tie.pgm --sets 2") == plan_of(heading, laid)
  })
}

test "a binary file gives the same plan in bands as it does read whole" with scenarios {
  with_tool(() => {
    var rng = random.new(1)
    file = concat(["P5 700 900 255\n", rng.bytes(700 * 900)])
    write_file("bands.pgm", file)
    write_file("whole.pgm", concat([file, "\n"]))
    result = run_command("bands.pgm --sets 2")
    expect result.exit_code == 0 and result == run_command("whole.pgm --sets 2")
  })
}

test "a picture may arrive a byte at a time" with scenarios {
  with_tool(() => {
    file = each(enlarged, "P5 2 2 255\n!~A0", "P", "")
    process = start_command("- --sets 1")
    for at in 0..file.size {
      process.type_text(file[at..at + 1])
      scenarios.wait(1s)
    }

    process.close_input()
    whole = run_command("- --sets 1", input: file)
    expect process.wait_for_exit(1m) == whole.exit_code
    expect process.stdout() == whole.stdout and process.stderr() == whole.stderr
  })
}

test "a missing or damaged picture gives no plan" with scenarios {
  with_tool(() => {
    expect run_command("x")
      == CommandResult { exit_code: 2, stderr: "dominoes: \"x\": no such file or folder\n" }
    message = "dominoes: can't use the picture: it ends before its last pixel\n"
    expect run_command("cut_short.pgm") == CommandResult { exit_code: 1, stderr: message }
  })
}

test "a sixteen-bit picture that has gained a byte gives no plan" with scenarios {
  with_tool(() => {
    message = "dominoes: can't use the picture: there's more after its last pixel\n"
    write_file("deep.pgm", "P5 2 2 65535 \n!~A0z#P ")
    expect run_command("deep.pgm --sets 1") == CommandResult { exit_code: 1, stderr: message }
    expect run_command("- --sets 1", input: "P5 2 2 65535\n!~A0z#Pe\n")
      == CommandResult { exit_code: 1, stderr: message }
  })
}

test "a picture that's cut in its last number, saved as text or in colour gives no plan"
    with scenarios {
  with_tool(() => {
    (file, reason) = each(
      ("P2 2 1 255\n255 25", "its last pixel may be cut short, since no line end follows it"),
      ("P5\r\n3 1\r\n255\r\nab ", "there's more after its last pixel"),
      ("P3\n1 1\n255\n10 20 30\n", "it isn't a greyscale PGM picture (P2 or P5)"),
    )
    write_file("refused.pgm", file)
    refusal = CommandResult { exit_code: 1, stderr: "dominoes: can't use the picture: {reason}\n" }
    expect run_command("refused.pgm --sets 1") == refusal
    expect run_command("- --sets 1", input: file) == refusal
  })
}

test "input that isn't a picture is refused without waiting for its end" with scenarios {
  with_tool(() => {
    process = start_command("- --sets 1")
    process.type_text("GIF89a")
    expect process.wait_for_exit(1m) == 1 and process.stdout() == ""
    expect process.stderr()
      == "dominoes: can't use the picture: it isn't a greyscale PGM picture (P2 or P5)\n"
  })
}
