#!/usr/bin/env python3
"""Gives the built program, $PROGRAM, real streams that can't be written."""
import os
import subprocess

from plans import SECONDS_ALLOWED


def run(command, **streams):
    """Runs the program in a shell, so that the command can redirect or close its streams."""
    streams = {"stdout": subprocess.PIPE, "stderr": subprocess.PIPE, **streams}
    done = subprocess.run(f'exec "$PROGRAM" {command}', shell=True, timeout=SECONDS_ALLOWED, **streams)
    return done.returncode, done.stdout, done.stderr


reader, unread_pipe = os.pipe()
os.close(reader)

with open("square.pgm", "wb") as file:
    file.write(b"P5 2 2 255\n!~A0")

for options in ("", "--preview", "--panel 10x20 --only 3"):
    print(f"a crop warning with '{options}'", flush=True)
    command = f"square.pgm --sets 997 {options}"
    code, printed, warning = run(command)
    assert (code, warning) == (0, b"dominoes: 88% of the picture is cropped to fit a board of 110x997\n")
    for redirection in ("2> /dev/full", "2>&-", "2< square.pgm"):
        assert run(f"{command} {redirection}") == (0, printed, b""), f"{redirection} changed the run"
    assert run(command, stderr=unread_pipe) == (0, printed, None), "a closed pipe changed the run"
