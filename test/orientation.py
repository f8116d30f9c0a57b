#!/usr/bin/env python3
"""Stores pictures rotated and mirrored, with a tag that says so, and expects the upright plan and preview."""
import random
import struct
import zlib
from pathlib import Path

import pngs
import program
import quilts

rng = random.Random(1)


def tagged(file, orientation):
    mark, order = rng.choice([(b"MM", ">"), (b"II", "<")])
    exif = mark + struct.pack(order + "HIHHHIHHI", 42, 8, 1, 0x112, 3, 1, orientation, 0, 0)
    return pngs.with_chunk(file, b"eXIf", exif)


def stored_as(rows, orientation):
    """Undoes what a viewer does. From 5 on, the first stored row is one of the picture's sides."""
    if orientation in [2, 3, 6, 7]:
        rows = [row[::-1] for row in rows]
    if orientation in [3, 4, 7, 8]:
        rows = rows[::-1]
    return [*zip(*rows)] if orientation >= 5 else rows


def answer(file, is_piped=False):
    """Uses the last design."""
    if is_piped:
        return program.plan("design", "/dev/stdin", piped=file, with_preview=True)
    Path("picture").write_bytes(file)
    return program.plan("design", "picture", with_preview=True)


for _ in range(30):
    design = quilts.random_design(rng, rng.randint(2, 40), 20)
    rows = quilts.write_picture(rng, design)
    expected = quilts.plan(design, with_preview=True)
    for orientation in range(1, 9):
        file = pngs.encode(stored_as(rows, orientation), 8, 6, rng.randrange(2), b"", rng)
        assert answer(tagged(file, orientation), rng.random() < 0.2) == expected, (design, orientation)


def gray_file(rows):
    stream = zlib.compress(b"".join(b"\0" + bytes(row) for row in rows), 1)
    return pngs.assemble(len(rows[0]), len(rows), 8, 0, stream)


# These are large enough for cores to share. The second quilt has the most slices that any can.
for name, settings, width, height in [
    ("king size", "width 120\nwidths 1/4 to 6 by 1/16\ntube " + "KWWGK" * 48, 1500, 2000),
    ("the most slices", "width 2500\nwidths 0.99, 1\ntube " + "KWWG" * 8, 20, 100_000),
]:
    fabrics = "fabric K black Black\nfabric G gray Gray\nfabric W white White\n"
    Path("design").write_text(f"{settings}\nstrip 1/2\nsteps 0 to 9\n{fabrics}")
    rows = [rng.randbytes(width) for _ in range(height)]
    upright = answer(gray_file(rows))
    for orientation in [3, 6]:
        found = answer(tagged(gray_file(stored_as(rows, orientation)), orientation))
        print(f"{name}, with orientation {orientation}: {found.seconds:.2f} s, and {upright.seconds:.2f} s upright")
        assert found == upright and found.seconds < 3 * upright.seconds + 1
