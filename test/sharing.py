#!/usr/bin/env python3
"""Draws a quilt as each kind of PNG that's large enough for cores to share, and expects that quilt."""
import random
import zlib

import pngs
import two_tone
from two_tone import TUBE

COLUMNS = 50

# The program shares a file from this size, and takes it for a drawing if it shrank this many times.
SHARED_SIZE = 1 << 19
FLAT_RATIO = 40

rng = random.Random(1)


def light_or_dark(letter, depth, color_type):
    """Returns a pixel's bytes, or a byte's pixels, and the bits in them that noise may change."""
    level = 255 if letter == "W" else 0
    if depth < 8:
        return bytes([level]), bytes([{1: 0, 2: 0x55, 4: 0x33}[depth]])
    has_opacity, size = color_type in [4, 6], depth // 8
    colors = pngs.CHANNELS[color_type] - has_opacity
    return bytes([level] * colors * size + [255] * has_opacity * size), b"\x3f" * (colors + has_opacity) * size


def stored_rows(columns, depth, color_type, is_drawing, patch_bytes, patch_rows):
    """A drawing is stored with the Sub filter and then Up, and noise with none."""
    for strip in range(len(TUBE)):
        pixels, masks = zip(*(light_or_dark(column[strip], depth, color_type) for column in columns))
        back = len(pixels[0])
        row = b"".join(pixel * (patch_bytes // back) for pixel in pixels)
        if is_drawing:
            differences = bytes((byte - left) % 256 for byte, left in zip(row, bytes(back) + row))
            yield from (b"\2" + bytes(len(row)) if y % 2 else b"\1" + differences for y in range(patch_rows))
            continue

        # Pixels of one bit have none to spare, so an eighth of them are wrong.
        mask = int.from_bytes(masks[0] * (len(row) // back), "big")
        for _ in range(patch_rows):
            noise = [rng.getrandbits(8 * len(row)) for _ in range(3)]
            noise = noise[0] & noise[1] & noise[2] if depth == 1 else noise[0] & mask
            yield b"\0" + (int.from_bytes(row, "big") ^ noise).to_bytes(len(row), "big")


def check(color_type, depth, is_drawing):
    columns = [two_tone.column(opening) for opening in rng.choices(range(len(TUBE)), k=COLUMNS)]
    patch_bytes, patch_rows = (120, 320) if is_drawing else (48, 80)
    rows = b"".join(stored_rows(columns, depth, color_type, is_drawing, patch_bytes, patch_rows))
    packer = zlib.compressobj(1, memLevel=3 if is_drawing else 8, strategy=zlib.Z_RLE if is_drawing else 0)
    stream = packer.compress(rows) + packer.flush()

    width = COLUMNS * patch_bytes * 8 // (depth * pngs.CHANNELS[color_type])
    palette = two_tone.palette(depth, color_type)
    file = pngs.assemble(width, len(TUBE) * patch_rows, depth, color_type, stream, 0, palette)
    if is_drawing:
        # A long comment makes up the size, as a color profile or a thumbnail would.
        file = pngs.with_chunk(file, b"tEXt", b"Comment\0".ljust(SHARED_SIZE - len(file)))
    assert len(file) >= SHARED_SIZE and (len(rows) // FLAT_RATIO > len(file)) == is_drawing

    for cores in [1, 4]:
        assert two_tone.planned_columns(file, COLUMNS, cores=cores) == columns, (color_type, depth, is_drawing, cores)


for color_type, depths in pngs.DEPTHS.items():
    for depth in depths:
        check(color_type, depth, False)
        check(color_type, depth, True)
