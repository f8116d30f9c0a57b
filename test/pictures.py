#!/usr/bin/env python3
"""Draws a quilt that can be sewn as each kind of PNG, and expects the program to find that quilt."""
import os
import random

import pngs
import two_tone
from two_tone import TUBE

rng = random.Random(1)


def noisy_pixel(letter, depth, color_type):
    top = 2**depth - 1
    samples = []
    for channel in range(pngs.CHANNELS[color_type]):
        is_alpha = (color_type, channel) in [(4, 1), (6, 3)]
        noise = rng.randrange(top // 5 + 1)
        samples.append(top - noise if letter == "W" or is_alpha else noise)
    return samples


def check(color_type, depth, interlace, count, zoom):
    columns = [two_tone.column(rng.randrange(len(TUBE))) for _ in range(count)]
    pixels = [
        [noisy_pixel(columns[x // zoom][y // zoom], depth, color_type) for x in range(count * zoom)]
        for y in range(len(TUBE) * zoom)
    ]
    file = pngs.encode(pixels, depth, color_type, interlace, two_tone.palette(depth, color_type), rng)
    assert two_tone.planned_columns(file, count) == columns, (color_type, depth, interlace, count, zoom)


for color_type, depths in pngs.DEPTHS.items():
    for depth in depths:
        for interlace in [0, 1]:
            for count, zoom in [(1, 1), (3, 1), (21, 1), (19, 5)]:
                check(color_type, depth, interlace, count, zoom)

# This is large enough to be read a piece at a time, by several cores.
check(6, 16, 0, 19, 20)
assert os.path.getsize("picture.png") > 1 << 19
