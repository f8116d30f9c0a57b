#!/usr/bin/env python3
"""Runs the built program on the largest quilts, and prints how long each takes."""
import os
import random
import subprocess
import time
import zlib

import pngs

rng = random.Random(1)
LETTERS = "ABCDEFGHIJKLMNOP"
FABRICS = "".join(f"fabric {letter} #{rng.randrange(1 << 24):06x} Cotton\n" for letter in LETTERS)


def run(name, design, picture):
    with open("design", "w") as file:
        file.write(design)
    start = time.monotonic()
    printed = subprocess.check_output([os.environ["PROGRAM"], "design", picture, "-p", "out.png"], text=True)
    print(f"{name}: {time.monotonic() - start:.3f} s")
    return printed


def attempt(picture, **options):
    """Uses the last design, and returns the exit code and what was printed."""
    done = subprocess.run([os.environ["PROGRAM"], "design", picture], capture_output=True, **options)
    return done.returncode, done.stdout.decode(), done.stderr.decode()


def flipped(data, at):
    return data[:at] + bytes([data[at] ^ 16]) + data[at + 1:]


def tube(strips):
    return f"tube {''.join(rng.choices(LETTERS, k=strips))}\n"


# Twelve megapixels of noise, which is stored with the slowest filter and compresses as a photo does.
small_differences = bytes((byte % 16 - 8) % 256 for byte in range(256))
rows = b"".join(b"\4" + rng.randbytes(3 * 4000).translate(small_differences) for _ in range(3000))
stream = zlib.compress(rows, 1)
with open("photo.png", "wb") as file:
    file.write(pngs.assemble(4000, 3000, 8, 2, stream))
with open("sketch", "w") as file:
    file.writelines("".join(rng.choices(LETTERS, k=200)) + "\n" for _ in range(200))
with open("white", "w") as file:
    file.write("W\n")

king = "width 120\nstrip 1/2\nwidths 1/4 to 6 by 1/16\nsteps 0 to 120\nturn yes\n" + FABRICS + tube(240)
assert "120 in wide and 120 in tall" in run("king size, from a sketch", king, "sketch")
from_photo = run("king size, from a photo", king, "photo.png")
assert "120 in wide and 120 in tall" in from_photo

# The plan is the same on one core, and from a pipe.
with open("photo.png", "rb") as file:
    photo = file.read()
assert attempt("photo.png", env={**os.environ, "STET_CORES": "1"}) == (0, from_photo, "")
assert attempt("/dev/stdin", input=photo) == (0, from_photo, "")

# A pipe's first 64 MB are held, and the cores take turns to read the rest.
padded = photo[:33] + pngs.chunk(b"tEXt", bytes((64 << 20) - len(photo) // 2)) + photo[33:]
assert attempt("/dev/stdin", input=padded) == (0, from_photo, "")
assert attempt("/dev/stdin", input=padded[:-1000]) == (2, "", "quiltplan: /dev/stdin: the PNG is incomplete\n")

# Damage is found wherever it is: in the file, in a chunk, or in the rows that a sound chunk holds.
middle = len(photo) // 3
for problem, damaged in [
    ("incomplete", photo[:middle]),
    ("damaged", flipped(photo, middle)),
    ("damaged", pngs.assemble(4000, 3000, 8, 2, flipped(stream, middle))),
]:
    with open("bad.png", "wb") as file:
        file.write(damaged)
    assert attempt("bad.png") == (2, "", f"quiltplan: bad.png: the PNG is {problem}\n")

long_tube = "width 250\nstrip 1/8\nwidths 1/4 to 6 by 1/16\nsteps 0 to 1000\nturn yes\n" + FABRICS + tube(1984)
assert "of 1984 patches" in run("the most cells, with a long tube", long_tube, "sketch")

# Every patch is as wrong as it can be, and there's a column for each slice, so no cost is higher.
worst = "width 2500\nstrip 1\nwidths 0.01\nsteps 1 to 16\nturn yes\nfabric K black Black\nfabric W white White\n"
assert "250,000 columns" in run("the most cells, at the highest cost", worst + "tube " + "K" * 32, "white")
