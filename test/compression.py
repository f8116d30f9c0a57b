#!/usr/bin/env python3
"""Compresses drawings of smooth pen strokes in many ways, and expects one plan and preview for each.

Then it damages their streams, inside sound chunks, and expects that plan or a plain refusal.

    test/compression.py [DRAWINGS [SEED]]
"""
import math
import random
import sys
import zlib
from pathlib import Path

import pngs
import program

DRAWINGS, SEED = (int(word) for word in sys.argv[1:] + ["24", "1"][len(sys.argv) - 1:])
STRATEGIES = [zlib.Z_DEFAULT_STRATEGY, zlib.Z_FILTERED, zlib.Z_HUFFMAN_ONLY, zlib.Z_RLE, zlib.Z_FIXED]
FLUSHES = [zlib.Z_BLOCK, zlib.Z_PARTIAL_FLUSH, zlib.Z_SYNC_FLUSH, zlib.Z_FULL_FLUSH]
REFUSAL = program.refusal(2, "picture.png: the PNG is damaged")

rng = random.Random(SEED)


def strokes(width, height):
    """Returns how much ink each pixel has, row by row. Each stroke waves from side to side."""
    rows = [bytearray(width) for _ in range(height)]
    for _ in range(rng.randint(2, 8)):
        middle, sway = rng.uniform(0, height), rng.uniform(0.1, 0.5) * height
        period, radius = rng.uniform(0.03, 0.3) * width, rng.uniform(1, 5)
        for x in range(width):
            center = middle + sway * math.sin(x / period + middle)
            slant = math.hypot(1, sway / period * math.cos(x / period + middle))
            reach = (radius + 1) * slant
            for y in range(max(int(center - reach), 0), min(int(center + reach) + 1, height)):
                ink = min(radius + 0.5 - abs(y - center) / slant, 1)
                rows[y][x] = max(rows[y][x], int(255 * ink))
    return rows


def stored_rows(inks, color_type):
    """The ink is black on white, blue on white, or on a transparent layer."""
    pixel = {0: lambda ink: [255 - ink], 2: lambda ink: [255 - ink, 255 - ink, 255], 6: lambda ink: [0, 0, 0, ink]}
    pixels = [bytes(pixel[color_type](ink)) for ink in range(256)]
    return b"".join(b"\0" + b"".join(map(pixels.__getitem__, row)) for row in inks)


def streams(rows):
    """Yields the rows at each of zlib's levels, and then with its other settings chosen at random."""
    for level in range(10):
        yield zlib.compress(rows, level)
    for strategy in STRATEGIES:
        packer = zlib.compressobj(rng.randint(1, 9), zlib.DEFLATED, rng.randint(9, 15), rng.randint(1, 9), strategy)
        step = 1 + (len(rows) >> rng.randrange(10))
        parts = [
            packer.compress(rows[at:at + step]) + packer.flush(rng.choice(FLUSHES)) for at in range(0, len(rows), step)
        ]
        yield b"".join(parts) + packer.flush()


def damaged(stream):
    """Half of the damage is to the first block's codes."""
    at = rng.randrange(rng.choice([min(100, len(stream)), len(stream)]))
    return stream[:at] + rng.randbytes(rng.randrange(4)) + stream[at + rng.randrange(4):]


def run(width, height, color_type, stream):
    Path("picture.png").write_bytes(pngs.assemble(width, height, 8, color_type, stream))
    return program.run("design", "picture.png", with_preview=True)


Path("design").write_text(
    "width 24\nstrip 1\nwidths 1/2, 1, 2\nsteps 0 to 3\ntube WWWWGKGWWWW\n"
    "fabric W white White\nfabric G silver Gray\nfabric K black Black\n"
)

for drawing in range(DRAWINGS):
    width, height, color_type = rng.randint(400, 700), rng.randint(300, 500), [0, 2, 6][drawing % 3]
    expected = None
    for way, stream in enumerate(streams(stored_rows(strokes(width, height), color_type))):
        found = run(width, height, color_type, stream)
        expected = expected or found
        assert found.code == 0 and found == expected, (drawing, way, found.message)
        found = run(width, height, color_type, damaged(stream))
        assert found in [expected, REFUSAL], (drawing, way, found.message)
