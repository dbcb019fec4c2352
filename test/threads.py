#!/usr/bin/env python3
"""Varies the real threads on a file that's read in bands, with so many places that tags run out."""
import random

from helpers import check_least_mismatch, check_preview, lay, run

SETS, COLUMNS, ROWS = 2400, 480, 550
MARGIN = 3

# A cell is two pixels square, and its pixels differ from its grey by amounts that cancel out. The
# white margins above and below have to be cropped.
rng = random.Random(1)
picture = {(x, y): rng.randrange(2, 254) for y in range(ROWS) for x in range(COLUMNS)}
lines = [
    bytes(picture[x, y] + offset for x in range(COLUMNS) for offset in offsets)
    for y in range(ROWS)
    for offsets in ((2, -1), (1, -2))
]
margin = b"\xff" * 2 * COLUMNS * MARGIN
photo = f"P5 {2 * COLUMNS} {2 * (ROWS + MARGIN)} 255\n".encode() + margin + b"".join(lines) + margin
assert len(photo) > 2 << 19, "too small for three bands"
with open("photo.pgm", "wb") as file:
    file.write(photo)

options = ["photo.pgm", "--sets", str(SETS)]
plan = run(options, cores=1)
laid = lay(plan, COLUMNS, ROWS)
check_least_mismatch(plan, laid, picture)

shades = {tuple(sorted(picture[cell] for cell in cells)) for cells, _ in laid}
assert len(shades) > 1 << (32 - (len(laid) - 1).bit_length()), "every shade has a tag"

preview = run([*options, "--preview"], cores=1)
check_preview(preview, laid, COLUMNS, ROWS)

for cores in (2, 3, 4, 16):
    assert run(options, cores) == plan, f"{cores} threads gave other bids or another plan"
    assert run([*options, "--preview"], cores) == preview, f"{cores} threads gave another preview"
assert run([*options, "--threads", "3"], cores=4) == plan
assert run(["-", *options[1:]], 4, photo) == plan, "the bands gave another plan than the whole file"

# In a mural, most of the shades have no tag.
mural = ["photo.pgm", "--sets", "10000"]
assert run(mural, cores=3) == run(mural, cores=1), "a mural has other bids or another plan"
