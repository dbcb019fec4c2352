#!/usr/bin/env python3
"""Runs the built program, $PROGRAM, on a thousand sets and real threads, and checks what it prints."""
import collections
import os
import random
import subprocess

SETS, COLUMNS, ROWS = 1000, 275, 400
TILES = [(high, low) for high in range(10) for low in range(high + 1)]

# A run takes well under a second. This leaves room for a slow machine, but not for a price war.
SECONDS_ALLOWED = 30

rng = random.Random(1)
PICTURES = {
    "blank": lambda x, y: 128,
    "nearly blank": lambda x, y: 127 + rng.randrange(3),
    "a white dot on black": lambda x, y: 255 * (abs(x - 99) + abs(y - 99) < 4),
    "a chessboard": lambda x, y: 255 * ((x + y) % 2),
    "a gradient": lambda x, y: (x + y) * 255 // (COLUMNS + ROWS),
    "noise": lambda x, y: rng.randrange(256),
}


def run(arguments, cores, picture=b""):
    return subprocess.run(
        [os.environ["PROGRAM"], *arguments],
        input=picture,
        env={**os.environ, "STET_CORES": str(cores)},
        stdout=subprocess.PIPE,
        timeout=SECONDS_ALLOWED,
        check=True,
    ).stdout.decode()


def lay(plan):
    """Returns each tile's two cells and its two ends, and checks that tiles and cells are used once."""
    laid = []
    for line in plan.splitlines():
        if line.startswith("#"):
            continue
        row, column, direction, pips = line.split()
        x, y = int(column) - 1, int(row) - 1
        second = {"across": (x + 1, y), "down": (x, y + 1)}[direction]
        laid.append((((x, y), second), tuple(map(int, pips.split("-")))))

    used = collections.Counter((max(ends), min(ends)) for _, ends in laid)
    assert used == {tile: SETS for tile in TILES}, "the tiles aren't complete sets"
    covered = sorted(cell for cells, _ in laid for cell in cells)
    assert covered == [(x, y) for x in range(COLUMNS) for y in range(ROWS)], "a gap or an overlap"
    return laid


def mismatch(greys, ends):
    return sum((255 * pips - 9 * grey) ** 2 // 9 for grey, pips in zip(greys, ends))


def check_least_mismatch(plan, picture):
    """A plan is the best just if no ring of places gains by passing tiles on, or by turning one."""
    uses = collections.Counter((tuple(picture[cell] for cell in cells), ends) for cells, ends in lay(plan))
    total = sum(count * mismatch(*use) for use, count in uses.items())
    assert f"# mismatch: {total}\n" in plan, "the stated mismatch is wrong"

    # extra[a][b] is the least that it adds for a place to give up tile a and take tile b.
    extra = {tile: [float("inf")] * len(TILES) for tile in TILES}
    for greys, ends in uses:
        first, second = ([mismatch([grey], [pips]) for pips in range(10)] for grey in greys)
        own = mismatch(greys, ends)
        swaps = [min(first[a] + second[b], first[b] + second[a]) - own for a, b in TILES]
        tile = (max(ends), min(ends))
        extra[tile] = list(map(min, extra[tile], swaps))

    # Floyd and Warshall's method finds the cheapest ring through each tile.
    rings = [extra[tile] for tile in TILES]
    for via in range(len(TILES)):
        rings = [[min(direct, row[via] + on) for direct, on in zip(row, rings[via])] for row in rings]
    assert all(row[tile] >= 0 for tile, row in enumerate(rings)), "some tiles could be traded"


print("the invented face", flush=True)
plan = run([], cores=1)
lay(plan)
for cores in (2, 3, 4, 16):
    assert run([], cores) == plan, f"{cores} threads gave other bids or another plan"
assert run(["--threads", "2"], cores=4) == plan

for name, grey_at in PICTURES.items():
    print(name, flush=True)
    picture = {(x, y): grey_at(x, y) for y in range(ROWS) for x in range(COLUMNS)}
    file = f"P5 {COLUMNS} {ROWS} 255\n".encode() + bytes(picture.values())
    plan = run(["-"], 4, file)
    assert run(["-"], 1, file) == plan, "one thread gave other bids or another plan"
    check_least_mismatch(plan, picture)
