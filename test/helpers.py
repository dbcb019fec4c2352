"""What the scripts share: it runs the built program, $PROGRAM, and reads its plans back by its own means."""
import collections
import os
import subprocess

TILES = [(high, low) for high in range(10) for low in range(high + 1)]

# A run takes about a second at most. This leaves room for a slow machine, but not for a price war.
SECONDS_ALLOWED = 30


def attempt(command, cores=None, seconds=SECONDS_ALLOWED, **streams):
    """Returns a run's exit code, output and messages. A shell starts it, so the command can redirect its streams."""
    environment = os.environ if cores is None else {**os.environ, "STET_CORES": str(cores)}
    streams = {"stdout": subprocess.PIPE, "stderr": subprocess.PIPE, **streams}
    done = subprocess.run(f'exec "$PROGRAM" {command}', shell=True, env=environment, timeout=seconds, **streams)
    return done.returncode, done.stdout, done.stderr


def run(command, cores=None, picture=b""):
    """Returns the output of a run that has to succeed. The picture is its standard input."""
    code, printed, messages = attempt(command, cores, input=picture)
    assert code == 0, f"'{command}' exited with {code}: {messages.decode()}"
    return printed


def run_on_each(command, core_counts, picture=b""):
    """Returns the output, which has to be the same on each of these numbers of cores."""
    first, *others = core_counts
    printed = run(command, first, picture)
    for cores in others:
        assert run(command, cores, picture) == printed, f"'{command}' differs on {first} and {cores} threads"
    return printed


def binary_pgm(width, height, pixels, white=255):
    return f"P5 {width} {height} {white}\n".encode() + bytes(pixels)


def save(name, contents):
    with open(name, "wb") as file:
        file.write(contents)


def read_tiles(plan):
    """Returns each tile's two cells and its two ends."""
    laid = []
    for line in plan.decode().splitlines():
        if line.startswith("#"):
            continue
        row, column, direction, pips = line.split()
        x, y = int(column) - 1, int(row) - 1
        second = {"across": (x + 1, y), "down": (x, y + 1)}[direction]
        laid.append((((x, y), second), tuple(map(int, pips.split("-")))))
    return laid


def lay(plan, columns, rows):
    """Returns the tiles, and checks that tiles and cells are used once."""
    laid = read_tiles(plan)
    used = collections.Counter((max(ends), min(ends)) for _, ends in laid)
    assert used == {tile: columns * rows // 110 for tile in TILES}, "the tiles aren't complete sets"
    covered = sorted(cell for cells, _ in laid for cell in cells)
    assert covered == [(x, y) for x in range(columns) for y in range(rows)], "a gap or an overlap"
    return laid


def mismatch(greys, ends):
    return sum((255 * pips - 9 * grey) ** 2 // 9 for grey, pips in zip(greys, ends))


def check_least_mismatch(plan, laid, picture):
    """A plan is the best just if no ring of places gains by passing tiles on, or by turning one."""
    uses = collections.Counter((tuple(picture[cell] for cell in cells), ends) for cells, ends in laid)
    total = sum(count * mismatch(*use) for use, count in uses.items())
    assert f"# mismatch: {total}\n".encode() in plan, "the stated mismatch is wrong"

    # extra[a][b] is the least that it adds for a place to give up tile a and take tile b.
    extra = {tile: [float("inf")] * len(TILES) for tile in TILES}
    for greys, ends in uses:
        first, second = ([mismatch([grey], [pips]) for pips in range(10)] for grey in greys)
        own = mismatch(greys, ends)
        swaps = [min(first[a] + second[b], first[b] + second[a]) - own for a, b in TILES]
        tile = (max(ends), min(ends))
        extra[tile] = list(map(min, extra[tile], swaps))

    # Floyd and Warshall's method finds the cheapest ring through each tile.
    rings = [extra[tile] for tile in TILES]
    for via in range(len(TILES)):
        rings = [[min(direct, row[via] + on) for direct, on in zip(row, rings[via])] for row in rings]
    assert all(row[tile] >= 0 for tile, row in enumerate(rings)), "some tiles could be traded"


def check_preview(preview, laid, columns, rows):
    header = f"P5\n{16 * columns} {16 * rows}\n255\n".encode()
    assert preview.startswith(header) and len(preview) == len(header) + 256 * columns * rows
    middles = [16 * columns * down + across for down in (2, 7, 12) for across in (2, 7, 12)]
    for cells, ends in laid:
        corners = (len(header) + 256 * columns * y + 16 * x for x, y in cells)
        shown = tuple(sum(preview[corner + at] == 255 for at in middles) for corner in corners)
        assert shown == ends, f"the preview has {shown} on {cells}, and the plan has {ends}"
