// These tests run the real main on a simulated machine. The helpers here also serve the tests in
// command/, which has a file for each of the larger options, for pictures and for the crop warning.
import server/scenarios { run_command, start_command }
import ./command/samples { enlarged }
import ./picture { Picture }

// Runs a scene on a machine that has the tool and the sample pictures.
pub fn with_tool(scene: fn()) {
  scenarios.run(main, autostart: false, files: samples.files.map(x => (x.0[..], x.1.bytes)), scene)
}

pub fn printed_by(arguments: Str) -> Text {
  result = run_command(arguments)
  expect result.exit_code == 0 and result.stderr == ""
  result.stdout
}

pub fn drawn_by(arguments: Str) -> Picture {
  process = start_command("{arguments} --preview")
  expect process.wait_for_exit(1m) == 0
  pgm.decode(process.stdout_bytes())
}

test "it prints a plan for a file, or for standard input" with scenarios {
  with_tool(() => {
    result = run_command("enlarged.pgm --sets 1")
    expect result.exit_code == 0 and result.stderr == ""
    expect result.stdout.starts_with("# sets: 1\n# tiles: 55\n# columns: 10\n# rows: 11\n")
    expect result.stdout.lines().count(line => not line.starts_with("#")) == 55
    expect run_command("- --sets 1", input: enlarged) == result
    expect run_command("enlarged.pgm --sets 1 --threads 3") == result
    expect run_command("enlarged.pgm --sets 1 --seed 2").stdout != result.stdout
  })
}

test "with no picture, it invents one" with scenarios {
  with_tool(() => {
    result = run_command("--sets 2")
    expect result.exit_code == 0 and result.stderr == ""
    expect result.stdout.starts_with("# sets: 2\n# tiles: 110\n# columns: 11\n# rows: 20\n")
  })
}

test "a number that's out of range is refused" with scenarios {
  with_tool(() => {
    option = each("--sets 0", "--sets 39045158", "--threads 0", "--seed x")
    result = run_command("enlarged.pgm {option}")
    expect result.exit_code == 2 and result.stdout == ""
    expect result.stderr.contains(option.cut(' ').0)
  })
}

test "a reader that goes away ends the tool with 141" with scenarios {
  with_tool(() => {
    process = start_command("enlarged.pgm --sets 1")
    process.close_output()
    expect process.wait_for_exit(1m) == 141
  })
}
