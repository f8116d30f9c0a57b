#!/usr/bin/env python3
"""Gives the program files that are larger than memory as its inputs. They take no room on disk."""
import os
import random
import subprocess
from pathlib import Path

import pngs
import program
from program import refusal

PROJECT = Path(__file__).resolve().parent.parent
DESIGN = PROJECT / "test/golden/lines.quilt"
TERABYTE = 1 << 40

rng = random.Random(1)


def answer(start, size):
    """The file goes on with zeros."""
    picture = Path("picture")
    try:
        picture.write_bytes(start)
        os.truncate(picture, size)
        return program.run(DESIGN, picture, timeout=30)
    finally:
        picture.unlink()


def random_start():
    """Some of a PNG, a sketch, other text or noise, which may have a byte changed."""
    whole = rng.choice([
        (PROJECT / "test/golden/gray.png").read_bytes(),
        rng.choice([b"", b"\xef\xbb\xbf"]) + b" WK.W\r\n" * 20_000,
        "Zigzag \u2013 a na\u00efve plan\n".encode() * 100,
        rng.randbytes(100),
    ])
    start = bytearray(whole[:rng.choice([len(whole), rng.randint(1, len(whole))])])
    if rng.random() < 0.5:
        start[rng.randrange(len(start))] = rng.randrange(256)
    return start


def piped_answer(start, filler=b"\0"):
    """The pipe goes on with the filler for as long as it's read, which mustn't be for a gigabyte."""
    with program.start(DESIGN, "/dev/stdin", stdin=subprocess.PIPE, bufsize=0) as child:
        try:
            for piece in [start] + [filler * ((1 << 20) // len(filler))] * 1024:
                child.stdin.write(piece)
            raise AssertionError("it's still reading")
        except BrokenPipeError:
            found = program.finish(child)
            found.message = found.message.replace("/dev/stdin", "picture")
            return found


for start, message in [
    (b"\0\0\0\x18ftypmp42\xff", "a picture has to be a PNG, or a sketch in letters"),
    (b"WK\nDear quilter", "line 2: no fabric has the letter 'D'"),
    (b"\x89PNG\r\n\x1a\n", "the PNG is damaged"),
]:
    found = answer(start, TERABYTE)
    assert found == refusal(2, f"picture: {message}"), found

# A PNG that comes through a pipe isn't read to the pipe's end.
assert piped_answer(b"\x89PNG\r\n\x1a\n") == refusal(2, "picture: the PNG is damaged")

# However long a file goes on, it gets the answer that it would if it were short.
for case in range(40):
    start = random_start()
    expected = answer(start, len(start) + 100_000)
    assert expected.code in [0, 2] and answer(start, TERABYTE) == expected, case
    assert piped_answer(start) == expected, case

# A long PNG gets its plan through a pipe, wherever in it the rows come.
gray = (PROJECT / "test/golden/gray.png").read_bytes()
for megabytes in [63, 64, 100]:
    padded = pngs.with_chunk(gray, b"tEXt", bytes((megabytes << 20) - 1000))
    assert piped_answer(padded) == answer(gray, len(gray)), megabytes

# A long sketch is read to its end, and long text is still text when it's cut inside a character.
rows = [b"W" * 5000 + b"K" * 5000 + b"\n", b"K" * 5000 + b"W" * 5000 + b"\n"]
short, long = b"".join(rows), b"".join(row * 4000 for row in rows)
assert answer(long, len(long)) == answer(short, len(short))
assert answer(long, TERABYTE) == refusal(2, "picture: line 8001: no fabric has the letter '\\x00'")
for indent in [b"", b" "]:
    text = indent + "\u00e9".encode() * 40_000_000
    assert answer(text, len(text)) == refusal(2, "picture: line 1: no fabric has the letter '\u00e9'")

# A sketch that never ends is refused, whatever its shape. The longest is read, and a byte more isn't.
TOO_LONG = refusal(2, "picture: a sketch has at most 256 MB")
for filler in [b"W\n", b"K", b"\n", b" ", b" .WK\r\n"]:
    assert piped_answer(b"", filler) == TOO_LONG, filler
assert answer(short.ljust(256 << 20), 256 << 20) == answer(short, len(short))
assert answer(short.ljust((256 << 20) + 1), (256 << 20) + 1) == TOO_LONG

# A design can be the wrong file too, as when the two are given the wrong way round.
try:
    Path("design").touch()
    os.truncate("design", TERABYTE)
    found = program.run("design", DESIGN, timeout=30)
finally:
    Path("design").unlink()
assert found == refusal(2, "design: a design has at most 32 MB"), found

# The longest design is read, and a byte more isn't.
for size, expected in [(32 << 20, 0), ((32 << 20) + 1, 2)]:
    design = DESIGN.read_bytes().ljust(size)
    found = program.run("/dev/stdin", PROJECT / "test/golden/gray.png", piped=design, timeout=30)
    assert found.code == expected, found
