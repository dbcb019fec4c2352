#!/usr/bin/env python3
"""An artist who has kept a picture and a seed gets the same plan again, bids and all.

Each case has a digest of its whole output. None may change, because a lost sheet has to fit the
panels that are already glued.
"""
import hashlib
import random

from helpers import binary_pgm, run


def picture(width, height, white, level_at, is_plain=False):
    levels = [level_at(x, y) for y in range(height) for x in range(width)]
    if is_plain:
        return f"P2 {width} {height} {white}\n{' '.join(map(str, levels))}\n".encode()
    pixels = b"".join(level.to_bytes(1 + (white > 255), "big") for level in levels)
    return binary_pgm(width, height, pixels, white)


def sitter(x, y):
    is_face = (x - 300) ** 2 + (y - 400) ** 2 < 280**2
    return x // 5 + y // 9 + int(9 * rng.random()) if is_face else 255


rng = random.Random(1)
SITTER = picture(600, 800, 255, sitter)
NOISE = picture(150, 90, 255, lambda x, y: int(256 * rng.random()))
DEEP = picture(333, 217, 60000, lambda x, y: 100 * x + y * y // 2)
PLAIN = picture(7, 5, 40, lambda x, y: x * y + x, is_plain=True)
SQUARE = b"P2 4 4 255 0 60 120 180 240 200 30 90 10 255 140 70 220 40 170 110\n"

CASES = [
    ("", b"", "6455995f34234d5b"),
    ("--seed 7 --preview", b"", "a073f7ca3433aa77"),
    ("--sets 1", b"", "25f566371cd5e6fe"),
    ("--sets 997 --seed 3", b"", "892916898fe34d62"),
    ("-", SITTER, "c7f197d1604fef66"),
    ("- --sets 10000 --seed 2", SITTER, "445436ed0ddfce5d"),
    ("- --sets 300", NOISE, "9a940c419fa1f5df"),
    ("- --sets 37 --preview", DEEP, "ec8abf1a515f4e61"),
    ("- --sets 120", PLAIN, "5dede9521475ba46"),
    ("- --sets 1", binary_pgm(2, 2, b"!~A0z#P ", white=65535), "11a4634de4dd7388"),
    ("- --sets 1", binary_pgm(2, 2, b"!~A0") + b"\n", "89ec2d47a8ea5247"),
    ("--panel 25x20", b"", "c44ce5006821d9d9"),
    ("--panel 7x4 --seed 3 --only 80 --preview", b"", "586516558f007167"),
    ("- --sets 1 --seed -30 --panel 10x6", SQUARE, "4c29ffb873521085"),
    ("--columns 250", b"", "380a0688f31f03f1"),
    ("- --sets 1 --columns 5", SQUARE, "96e7e0404e84739b"),
]

for arguments, file, digest in CASES:
    printed = run(arguments, picture=file)
    assert hashlib.sha256(printed).hexdigest()[:16] == digest, f"'{arguments}' has changed"
