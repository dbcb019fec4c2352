#!/usr/bin/env python3
"""Gives the built program, $PROGRAM, real streams that can't be written, or that never end."""
import os
import resource
import socket

from helpers import attempt, binary_pgm, save


def check_refused(command, **streams):
    """A refusal takes milliseconds. The short time limit stops a run that reads on for ever."""
    message = b"dominoes: can't use the picture: it isn't a greyscale PGM picture (P2 or P5)\n"
    assert attempt(command, seconds=5, **streams) == (1, b"", message), f"'{command}' wasn't refused"


def most_kilobytes():
    """Returns the most memory that any run so far has taken, so these checks have to come first."""
    return resource.getrusage(resource.RUSAGE_CHILDREN).ru_maxrss


save("small", b"GIF89a")
check_refused("small")
kilobytes_allowed = most_kilobytes() + 4096

os.mkfifo("fifo")
for start in (b"\0", b"G", b"\nP5", b"p5", b"P6", b"PK", b"P\n"):
    print(f"input that begins with {start}", flush=True)
    with open("large", "wb") as file:
        file.write(start)
        file.truncate(1 << 30)
    for command in ("large", "- < large", "/dev/stdin < large"):
        check_refused(command)
        assert most_kilobytes() <= kilobytes_allowed, f"'{command}' took {most_kilobytes()} KB"

    # Each writer stalls after those bytes, and never closes its end.
    with open("fifo", "r+b", buffering=0) as writer:
        for command in ("fifo", "- < fifo", "/dev/stdin < fifo"):
            writer.write(start)
            check_refused(command)
    near, far = socket.socketpair()
    with near, far:
        near.sendall(start)
        check_refused("-", stdin=far)
os.remove("large")

for command in ("/dev/zero", "- < /dev/zero"):
    check_refused(command)
    assert most_kilobytes() <= kilobytes_allowed, f"'{command}' took {most_kilobytes()} KB"

reader, unread_pipe = os.pipe()
os.close(reader)

save("square.pgm", binary_pgm(2, 2, b"!~A0"))

for options in ("", "--preview", "--panel 10x20 --only 3"):
    print(f"a crop warning with '{options}'", flush=True)
    command = f"square.pgm --sets 997 {options}"
    code, printed, warning = attempt(command)
    assert (code, warning) == (0, b"dominoes: 88% of the picture is cropped to fit a board of 110x997\n")
    for redirection in ("2> /dev/full", "2>&-", "2< square.pgm"):
        assert attempt(f"{command} {redirection}") == (0, printed, b""), f"{redirection} changed the run"
    assert attempt(command, stderr=unread_pipe) == (0, printed, None), "a closed pipe changed the run"

# A plan or help that couldn't be written isn't reported as a success.
for options in ("--sets 2", "--sets 1000", "--preview", "--help"):
    print(f"a full disk with '{options}'", flush=True)
    code, _, message = attempt(f"square.pgm {options} > /dev/full")
    assert code == 3, f"'{options}' exited with {code}"
    assert b'the output is incomplete: "standard output": the disk is full' in message
