#!/usr/bin/env python3
"""Gives the program files that are larger than memory as its picture. They take no room on disk."""
import os
import subprocess
from pathlib import Path

PROJECT = Path(__file__).resolve().parent.parent
COMMAND = [os.environ["PROGRAM"], PROJECT / "test/golden/lines.quilt"]
TERABYTE = 1 << 40


def answer(start, size):
    """The file goes on with zeros."""
    picture = Path("picture")
    try:
        picture.write_bytes(start)
        os.truncate(picture, size)
        done = subprocess.run(COMMAND + [picture], capture_output=True, text=True, timeout=30)
    finally:
        picture.unlink()
    return done.returncode, done.stdout, done.stderr


for start, message in [
    (b"\0\0\0\x18ftypmp42\xff", "a picture has to be a PNG, or a sketch in letters"),
    (b"WK\nDear quilter", "line 2: no fabric has the letter 'D'"),
    (b"\x89PNG\r\n\x1a\n", "the PNG is damaged"),
]:
    found = answer(start, TERABYTE)
    assert found == (2, "", f"quiltplan: picture: {message}\n"), found
