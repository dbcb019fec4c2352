#!/usr/bin/env python3
"""Lays a thousand sets at chosen widths, from one column to one row, and reads the plans back."""
import random

from helpers import binary_pgm, check_least_mismatch, check_preview, lay, run, run_on_each, save

CELLS = 110_000

for columns in (1, 2, 250, CELLS // 2, CELLS):
    print(f"the invented face at {columns}", flush=True)
    options = f"--columns {columns}"
    plan = run_on_each(options, (4, 1))
    laid = lay(plan, columns, CELLS // columns)
    check_preview(run(f"{options} --preview", cores=4), laid, columns, CELLS // columns)
assert run("--columns 275", cores=4) == run("", cores=4), "the usual width changed the plan"

# Each of these boards spans the photograph one way, so its cells are just the pixels in the middle.
WIDTH, HEIGHT = 400, 440
rng = random.Random(1)
sitter = {(x, y): (x + y) // 4 + rng.randrange(30) for y in range(HEIGHT) for x in range(WIDTH)}
photo = binary_pgm(WIDTH, HEIGHT, sitter.values())
save("photo.pgm", photo)

for sets, columns, rows in [(1000, 250, 440), (800, 400, 220)]:
    print(f"a photograph at {columns}", flush=True)
    options = f"--sets {sets} --columns {columns}"
    plan = run(f"photo.pgm {options}", cores=4)
    assert run(f"- {options}", 3, photo) == plan, "a pipe gave another plan than the file"

    left, top = (WIDTH - columns) // 2, (HEIGHT - rows) // 2
    board = {(x, y): sitter[left + x, top + y] for y in range(rows) for x in range(columns)}
    check_least_mismatch(plan, lay(plan, columns, rows), board)
    cropped = binary_pgm(columns, rows, board.values())
    assert run(f"- --sets {sets}", 4, cropped) == plan, "cropping by hand gave another plan"

# Tens of thousands of rows lie on each line. Reading it again for each of them would take minutes.
print("a very wide picture in one column", flush=True)
strip = binary_pgm(20_000_000, 3, rng.randbytes(60_000_000))
save("strip.pgm", strip)
plan = run("strip.pgm --columns 1", cores=1)
assert run("- --columns 1", 4, strip) == plan, "a pipe gave another plan than the file"
