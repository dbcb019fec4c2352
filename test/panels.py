#!/usr/bin/env python3
"""Lays a thousand sets in panels, from the smallest to the whole board, and reads the sheets back."""
import collections
import random

from helpers import binary_pgm, check_least_mismatch, check_preview, lay, read_tiles, run, run_on_each

COLUMNS, ROWS = 275, 400


def read_chart(chart, left, top):
    """Returns the tiles that a chart's marks join, in reading order."""
    assert all(line == f"# {line[2:]}".rstrip() for line in chart)
    marks = {(x, y): mark for y, line in enumerate(chart) for x, mark in enumerate(line[2:]) if mark != " "}
    tiles = []
    for (x, y), mark in marks.items():
        for joint, across, down in (("-", 1, 0), ("|", 0, 1)):
            if marks.get((x + across, y + down)) == joint:
                first = (left + x // 2, top + y // 2)
                cells = (first, (first[0] + across, first[1] + down))
                tiles.append((cells, (int(mark), int(marks[x + 2 * across, y + 2 * down]))))
    assert len(marks) == 3 * len(tiles), "the chart has a stray mark"
    return tiles


def check_sheet(sheet, number, fingerprint, columns, rows):
    tiles = read_tiles(sheet)
    assert all(x in columns and y in rows for cells, _ in tiles for x, y in cells), "a tile is off its panel"

    title, origin, fetch, *rest = sheet.decode().splitlines()
    spans = f"rows {rows.start + 1}-{rows.stop}, columns {columns.start + 1}-{columns.stop}"
    assert title == f"# panel {number}: {spans}, tiles {len(tiles)}"
    assert origin == f"# plan: seed 1, fingerprint {fingerprint}"
    kinds = collections.Counter((max(ends), min(ends)) for _, ends in tiles)
    assert fetch == "# fetch: " + ", ".join(f"{a}-{b} x{kinds[a, b]}" for a, b in sorted(kinds))
    assert len(rest) == 2 * len(rows) - 1 + len(tiles)
    assert read_chart(rest[: -len(tiles)], columns.start, rows.start) == tiles


rng = random.Random(1)
SITTER = {(x, y): (x + y) // 3 + rng.randrange(30) for y in range(ROWS) for x in range(COLUMNS)}
BLANK = dict.fromkeys(SITTER, 128)

for picture, width, height in [(SITTER, 25, 20), (SITTER, 64, 6), (SITTER, 1, 2), (BLANK, 2, 2)]:
    print(f"{width}x{height}", flush=True)
    file = binary_pgm(COLUMNS, ROWS, picture.values())
    options = f"- --panel {width}x{height}"
    plan = run_on_each(options, (4, 1, 3, 16), file)
    laid = lay(plan, COLUMNS, ROWS)
    check_least_mismatch(plan, laid, picture)
    check_preview(run(f"{options} --preview", 4, file), laid, COLUMNS, ROWS)

    panels = [
        (range(COLUMNS)[left : left + width], range(ROWS)[top : top + height])
        for top in range(0, ROWS, height)
        for left in range(0, COLUMNS, width)
    ]
    heading, *rests = plan.split(b"# panel ")
    sheets = [b"# panel " + rest for rest in rests]
    assert heading.endswith(f"# panels: {len(panels)}\n# row column direction pips\n".encode())
    assert len(sheets) == len(panels)
    fingerprint = heading.decode().split("# fingerprint of the winning bids: ")[1][:16]
    for number, (sheet, panel) in enumerate(zip(sheets, panels), 1):
        check_sheet(sheet, number, fingerprint, *panel)
    assert run(f"{options} --only {len(panels)}", 2, file) == sheets[-1]

plain, covered = run("", 4), run("--panel 275x400", 4)
assert read_tiles(covered) == read_tiles(plain), "one panel over the board has other tiles"
assert covered.split(b"# panels")[0] == plain.split(b"# row column")[0], "it has other bids"
