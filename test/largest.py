#!/usr/bin/env python3
"""Runs the built program on the largest quilts, and prints how much work each takes."""
import random
import zlib

import pngs
import program
from program import Answer, refusal

rng = random.Random(1)
LETTERS = "ABCDEFGHIJKLMNOP"
FABRICS = "".join(f"fabric {letter} #{rng.randrange(1 << 24):06x} Cotton\n" for letter in LETTERS)


def instructions(name, design, picture):
    with open("design", "w") as file:
        file.write(design)
    answer = program.plan("design", picture, with_preview=True)
    print(f"{name}: {answer.seconds:.3f} s")
    return answer.printed


def flipped(data, at):
    return data[:at] + bytes([data[at] ^ 16]) + data[at + 1:]


def tube(strips):
    return f"tube {''.join(rng.choices(LETTERS, k=strips))}\n"


# Twelve megapixels of noise, which is stored with the slowest filter and compresses as a photo does.
small_differences = bytes((byte % 16 - 8) % 256 for byte in range(256))
rows = b"".join(b"\4" + rng.randbytes(3 * 4000).translate(small_differences) for _ in range(3000))
stream = zlib.compress(rows, 1)
with open("photo.png", "wb") as file:
    file.write(pngs.assemble(4000, 3000, 8, 2, stream))
with open("sketch", "w") as file:
    file.writelines("".join(rng.choices(LETTERS, k=200)) + "\n" for _ in range(200))
with open("white", "w") as file:
    file.write("W\n")

king = "width 120\nstrip 1/2\nwidths 1/4 to 6 by 1/16\nsteps 0 to 120\nturn yes\n" + FABRICS + tube(240)
assert "120 in wide and 120 in tall" in instructions("king size, from a sketch", king, "sketch")
from_photo = instructions("king size, from a photo", king, "photo.png")
assert "120 in wide and 120 in tall" in from_photo

# The plan is the same on one core, and from a pipe.
with open("photo.png", "rb") as file:
    photo = file.read()
assert program.run("design", "photo.png", cores=1) == Answer(0, from_photo)
assert program.run("design", "/dev/stdin", piped=photo) == Answer(0, from_photo)

# A pipe's first 64 MB are held, and the cores take turns to read the rest.
padded = pngs.with_chunk(photo, b"tEXt", bytes((64 << 20) - len(photo) // 2))
assert program.run("design", "/dev/stdin", piped=padded) == Answer(0, from_photo)
assert program.run("design", "/dev/stdin", piped=padded[:-1000]) == refusal(2, "/dev/stdin: the PNG is incomplete")

# Damage is found wherever it is: in the file, in a chunk, or in the rows that a sound chunk holds.
middle = len(photo) // 3
for problem, damaged in [
    ("incomplete", photo[:middle]),
    ("damaged", flipped(photo, middle)),
    ("damaged", pngs.assemble(4000, 3000, 8, 2, flipped(stream, middle))),
]:
    with open("bad.png", "wb") as file:
        file.write(damaged)
    assert program.run("design", "bad.png") == refusal(2, f"bad.png: the PNG is {problem}")

long_tube = "width 250\nstrip 1/8\nwidths 1/4 to 6 by 1/16\nsteps 0 to 1000\nturn yes\n" + FABRICS + tube(1984)
assert "of 1984 patches" in instructions("the most cells, with a long tube", long_tube, "sketch")

# Every patch is as wrong as it can be, and there's a column for each slice, so no cost is higher.
worst = "width 2500\nstrip 1\nwidths 0.01\nsteps 1 to 16\nturn yes\nfabric K black Black\nfabric W white White\n"
assert "250,000 columns" in instructions("the most cells, at the highest cost", worst + "tube " + "K" * 32, "white")
