#!/usr/bin/env python3
"""Runs the built program, $PROGRAM, on a thousand sets and real threads, and checks what it prints."""
import random

from helpers import binary_pgm, check_least_mismatch, lay, run, run_on_each

COLUMNS, ROWS = 275, 400

rng = random.Random(1)
PICTURES = {
    "blank": lambda x, y: 128,
    "nearly blank": lambda x, y: 127 + rng.randrange(3),
    "a white dot on black": lambda x, y: 255 * (abs(x - 99) + abs(y - 99) < 4),
    "a chessboard": lambda x, y: 255 * ((x + y) % 2),
    "a gradient": lambda x, y: (x + y) * 255 // (COLUMNS + ROWS),
    "noise": lambda x, y: rng.randrange(256),
}

print("the invented face", flush=True)
plan = run_on_each("", (1, 2, 3, 4, 16))
lay(plan, COLUMNS, ROWS)
assert run("--threads 2", cores=4) == plan

for name, grey_at in PICTURES.items():
    print(name, flush=True)
    picture = {(x, y): grey_at(x, y) for y in range(ROWS) for x in range(COLUMNS)}
    plan = run_on_each("-", (4, 1), binary_pgm(COLUMNS, ROWS, picture.values()))
    check_least_mismatch(plan, lay(plan, COLUMNS, ROWS), picture)
