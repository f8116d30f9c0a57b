#!/usr/bin/env python3
"""Sends the instructions and the preview to real files, which a simulated run can't do."""
import os
import subprocess
from pathlib import Path

GOLDEN = Path(__file__).resolve().parent / "golden"
COMMAND = [os.environ["PROGRAM"], GOLDEN / "small.quilt", GOLDEN / "small.txt"]


def run(preview, **options):
    """Returns the exit code and the message."""
    done = subprocess.run(COMMAND + ["--preview", preview], stderr=subprocess.PIPE, timeout=30, **options)
    return done.returncode, done.stderr.decode()


def refusal(name):
    return 2, f"quiltplan: {name}: the preview would overwrite the instructions\n"


# These are the shell's `> out` and `>> out`.
for mode, kept in [("wb", b""), ("ab", b"an earlier plan\n")]:
    Path("out").write_bytes(b"an earlier plan\n")
    with open("out", mode) as out:
        assert run("out", stdout=out) == refusal("out")
    assert Path("out").read_bytes() == kept
