"""Writes five stand-ins for head-and-shoulders photographs, of 3000 by 4000 pixels, into a folder."""
import math
import random
import sys

WIDTH, HEIGHT = 3000, 4000
BLOCK = 5  # The shading is worked out once for each square of this many pixels.
GRAIN = 9  # Grain moves a pixel by up to half this many greys.


def oval(x, y, half_width, half_height, blur):
    inside = min(max((1 + blur - math.hypot(x / half_width, y / half_height)) / (2 * blur), 0), 1)
    return inside * inside * (3 - 2 * inside)


def light_at(x, y, backdrop, skin, coat):
    """Returns the light, from 0 to 1, and whether the sitter is there."""
    side = abs(x)
    layers = [
        (0.12 + 0.07 * math.sin(40 * x + 5 * y) - 0.1 * x, oval(x, y + 0.33, 0.43, 0.5, 0.04)),
        (skin * (0.7 - 0.5 * x), oval(x, y - 0.4, 0.17, 0.35, 0.05)),
        (coat - 0.12 * x + 0.04 * math.sin(17 * x * y), oval(x, y - 1.05, 0.74, 0.52, 0.02)),
        (skin * (1 - 0.4 * x - 1.6 * x * x - 0.2 * y * y), oval(x, y + 0.13, 0.34, 0.47, 0.03)),
        (0.1, oval(side - 0.14, y + 0.22, 0.06, 0.03, 0.5)),
        (0.2, oval(side - 0.15, y + 0.31, 0.09, 0.015, 0.5)),
        (skin * 0.6, oval(x - 0.03, y + 0.05, 0.04, 0.09, 0.9)),
        (skin * 0.45, oval(x, y - 0.16, 0.11, 0.03, 0.4)),
    ]
    light = backdrop(x, y)
    for paint, share in layers:
        light += share * (paint - light)
    return light, any(share for _, share in layers)


def photo(seed, backdrop, skin, coat):
    rng = random.Random(seed)
    to_grain = bytes(byte * GRAIN // 256 for byte in range(256))
    rows = []
    for top in range(0, HEIGHT, BLOCK):
        shading, mask = bytearray(), bytearray()
        for left in range(0, WIDTH, BLOCK):
            x, y = (2 * left - WIDTH) / HEIGHT, (2 * top - HEIGHT) / HEIGHT
            light, is_sitter = light_at(x, y, backdrop, skin, coat)
            is_plain = not is_sitter and light in (0, 1)
            grey = 255 * light if is_plain else min(max(255 * light - GRAIN // 2, 0), 256 - GRAIN)
            shading += bytes([int(grey)]) * BLOCK
            mask += bytes([0 if is_plain else 255]) * BLOCK

        # No sum passes 255, so a whole row can be added as one number.
        for _ in range(BLOCK):
            grain = int.from_bytes(rng.randbytes(WIDTH).translate(to_grain), "big")
            row = int.from_bytes(shading, "big") + (grain & int.from_bytes(mask, "big"))
            rows.append(row.to_bytes(WIDTH, "big"))
    return f"P5\n{WIDTH} {HEIGHT}\n255\n".encode() + b"".join(rows)


PHOTOS = {
    "studio": (lambda x, y: 0.5 - 0.2 * x - 0.15 * (x * x + y * y), 0.8, 0.2),
    "window": (lambda x, y: 0.7 + 0.2 * x + 0.06 * math.sin(5 * y + 3 * x), 0.6, 0.35),
    "dusk": (lambda x, y: 0.25 + 0.1 * y + 0.08 * math.sin(4 * x), 0.7, 0.65),
    "white": (lambda x, y: 1, 0.75, 0.25),
    "black": (lambda x, y: 0, 0.8, 0.4),
}

for seed, (name, look) in enumerate(PHOTOS.items()):
    with open(f"{sys.argv[1]}/{name}.pgm", "wb") as file:
        file.write(photo(seed, *look))
