// The whole command on good and damaged pictures, however they arrive.
import random
import server/scenarios { CommandResult, run_command, start_command, write_file }
import ../main { with_tool }
import ./samples { enlarged }

test "a binary file gives the same plan in bands as it does read whole" with scenarios {
  with_tool(() => {
    var rng = random.new(1)
    file = concat(["P5 700 900 255\n", rng.bytes(700 * 900)])
    write_file("bands.pgm", file)
    write_file("whole.pgm", concat([file, "\n"]))
    result = run_command("bands.pgm --sets 2")
    expect result.exit_code == 0 and result == run_command("whole.pgm --sets 2")
  })
}

test "a picture may arrive a byte at a time" with scenarios {
  with_tool(() => {
    file = each(enlarged, "P5 2 2 255\n!~A0", "P", "")
    process = start_command("- --sets 1")
    for at in 0..file.size {
      process.type_text(file[at..at + 1])
      scenarios.wait(1s)
    }

    process.close_input()
    whole = run_command("- --sets 1", input: file)
    expect process.wait_for_exit(1m) == whole.exit_code
    expect process.stdout() == whole.stdout and process.stderr() == whole.stderr
  })
}

test "a missing or damaged picture gives no plan" with scenarios {
  with_tool(() => {
    expect run_command("x")
      == CommandResult { exit_code: 2, stderr: "dominoes: \"x\": no such file or folder\n" }
    message = "dominoes: can't use the picture: it ends before its last pixel\n"
    expect run_command("cut_short.pgm") == CommandResult { exit_code: 1, stderr: message }
  })
}

test "a sixteen-bit picture that has gained a byte gives no plan" with scenarios {
  with_tool(() => {
    message = "dominoes: can't use the picture: there's more after its last pixel\n"
    write_file("deep.pgm", "P5 2 2 65535 \n!~A0z#P ")
    expect run_command("deep.pgm --sets 1") == CommandResult { exit_code: 1, stderr: message }
    expect run_command("- --sets 1", input: "P5 2 2 65535\n!~A0z#Pe\n")
      == CommandResult { exit_code: 1, stderr: message }
  })
}

test "input that isn't a picture is refused without waiting for its end" with scenarios {
  with_tool(() => {
    process = start_command("- --sets 1")
    process.type_text("GIF89a")
    expect process.wait_for_exit(1m) == 1 and process.stdout() == ""
    expect process.stderr()
      == "dominoes: can't use the picture: it isn't a greyscale PGM picture (P2 or P5)\n"
  })
}
