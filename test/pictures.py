#!/usr/bin/env python3
"""Draws a quilt that can be sewn as each kind of PNG, and expects the program to find that quilt."""
import os
import random

import pngs
import program

TUBE = "KWWKKKWKWWWWK"
rng = random.Random(1)


def noisy_pixel(letter, depth, color_type):
    top = 2**depth - 1
    samples = []
    for channel in range(pngs.CHANNELS[color_type]):
        is_alpha = (color_type, channel) in [(4, 1), (6, 3)]
        noise = rng.randrange(top // 5 + 1)
        samples.append(top - noise if letter == "W" or is_alpha else noise)
    return samples


def check(color_type, depth, interlace, count, zoom):
    openings = [rng.randrange(len(TUBE)) for _ in range(count)]
    columns = [TUBE[opening:] + TUBE[:opening] for opening in openings]
    pixels = [
        [noisy_pixel(columns[x // zoom][y // zoom], depth, color_type) for x in range(count * zoom)]
        for y in range(len(TUBE) * zoom)
    ]
    grays = [index * 255 // (2**depth - 1) for index in range(2**depth)] if color_type == 3 else []
    palette = bytes(gray for gray in grays for _ in range(3))
    with open("picture.png", "wb") as file:
        file.write(pngs.encode(pixels, depth, color_type, interlace, palette, rng))
    with open("design", "w") as file:
        file.write(f"width {count}\nstrip 1\nwidths 1\nsteps 0 to 6\ntube {TUBE}\n")
        file.write("fabric K black Black\nfabric W white White\n")

    printed = program.plan("design", "picture.png").printed
    found = [line.split()[-1] for line in printed.splitlines() if "upright" in line]
    assert found == columns, (color_type, depth, interlace, count, zoom)


for color_type, depths in pngs.DEPTHS.items():
    for depth in depths:
        for interlace in [0, 1]:
            for count, zoom in [(1, 1), (3, 1), (21, 1), (19, 5)]:
                check(color_type, depth, interlace, count, zoom)

# This is large enough to be read a piece at a time, by several cores.
check(6, 16, 0, 19, 20)
assert os.path.getsize("picture.png") > 1 << 19
