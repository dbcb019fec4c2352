#!/usr/bin/env python3
"""Varies the real threads on a file that's read in bands, with so many places that tags run out."""
import random

from helpers import binary_pgm, check_least_mismatch, check_preview, lay, run, run_on_each, save

SETS, COLUMNS, ROWS = 2400, 480, 550
MARGIN = 3
CORE_COUNTS = (1, 2, 3, 4, 16)

# A cell is two pixels square, and its pixels differ from its grey by amounts that cancel out. The
# white margins above and below have to be cropped.
rng = random.Random(1)
picture = {(x, y): rng.randrange(2, 254) for y in range(ROWS) for x in range(COLUMNS)}
lines = [
    bytes(picture[x, y] + offset for x in range(COLUMNS) for offset in offsets)
    for y in range(ROWS)
    for offsets in ((2, -1), (1, -2))
]
margin = b"\xff" * 2 * COLUMNS * MARGIN
photo = binary_pgm(2 * COLUMNS, 2 * (ROWS + MARGIN), margin + b"".join(lines) + margin)
assert len(photo) > 2 << 19, "too small for three bands"
save("photo.pgm", photo)

command = f"photo.pgm --sets {SETS}"
plan = run_on_each(command, CORE_COUNTS)
laid = lay(plan, COLUMNS, ROWS)
check_least_mismatch(plan, laid, picture)

shades = {tuple(sorted(picture[cell] for cell in cells)) for cells, _ in laid}
assert len(shades) > 1 << (32 - (len(laid) - 1).bit_length()), "every shade has a tag"

check_preview(run_on_each(f"{command} --preview", CORE_COUNTS), laid, COLUMNS, ROWS)
assert run(f"{command} --threads 3", cores=4) == plan
assert run(f"- --sets {SETS}", 4, photo) == plan, "the bands gave another plan than the whole file"

# In a mural, most of the shades have no tag.
run_on_each("photo.pgm --sets 10000", (3, 1))
