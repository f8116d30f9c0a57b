#!/usr/bin/env python3
"""Sends the instructions and the preview to real files, which a simulated run can't do."""
import contextlib
import itertools
import os
import pty
import socket
import subprocess
import tempfile
import tty
from pathlib import Path

import program
from program import Answer

GOLDEN = Path(__file__).resolve().parent / "golden"
DESIGN, SKETCH = GOLDEN / "small.quilt", GOLDEN / "small.txt"
INSTRUCTIONS = (GOLDEN / "small.out").read_bytes()

# Stet's runtime adds this in the build that `stet test` makes.
HARD_LINK_NOTICE = "A saved file had other names (hard links), which still have the old contents. (said once an hour)\n"


def run(preview, **options):
    answer = program.run(DESIGN, SKETCH, "--preview", preview, timeout=30, **options)
    answer.message = answer.message.removeprefix(HARD_LINK_NOTICE)
    return answer


def refusal(name):
    return program.refusal(2, f"{name}: the preview would overwrite the instructions")


# These are the shell's `> out` and `>> out`.
for mode, kept in [("wb", b""), ("ab", b"an earlier plan\n")]:
    Path("out").write_bytes(b"an earlier plan\n")
    with open("out", mode) as out:
        assert run("out", stdout=out) == refusal("out")
    assert Path("out").read_bytes() == kept

assert run("preview.png", stdout=subprocess.DEVNULL) == Answer(0)
PREVIEW = Path("preview.png").read_bytes()

# Two files have the same name in different folders, and each has several other names.
NAMES = ["out", "./out", "{folder}/out", "below/../out", "link", "link-to-link", "here/out", "hard", "below/up",
         "below/out", "below/link", "below/hard"]
DESCRIPTORS = ["/dev/stdout", "/dev/fd/1", "/proc/self/fd/1", "link-to-stdout", "/dev/fd/{out}"]


def make_files(held):
    os.mkdir("below")
    for folder in map(Path, [".", "below"]):
        (folder / "out").write_bytes(held)
        (folder / "link").symlink_to("out")
        os.link(folder / "out", folder / "hard")
    for name, target in [("link-to-link", "link"), ("here", "."), ("below/up", "../out"), ("link-to-stdout", "/dev/stdout")]:
        os.symlink(target, name)


# Whatever the two are called, either both are kept, or one file was given for both and it's untouched.
for output, preview, mode in itertools.product(NAMES, NAMES + DESCRIPTORS + ["new"], ["wb", "ab", "r+b"]):
    with tempfile.TemporaryDirectory(dir=".") as folder, contextlib.chdir(folder):
        make_files(b"an earlier plan\n")
        output = Path(output.format(folder=os.getcwd()))
        with open(output, mode) as out:
            preview = preview.format(folder=os.getcwd(), out=out.fileno())
            held = output.read_bytes()
            is_one_file = preview != "new" and (
                preview in DESCRIPTORS or os.path.samestat(os.stat(preview), os.fstat(out.fileno()))
            )
            answer = run(preview, stdout=out, pass_fds=[out.fileno()])

        case = output, preview, mode, answer
        if is_one_file:
            assert answer == refusal(preview) and output.read_bytes() == held, case
        else:
            assert answer == Answer(0) and Path(preview).read_bytes() == PREVIEW, case
            assert output.read_bytes() == (held if mode == "ab" else b"") + INSTRUCTIONS, case

# A file that has no name is no different.
with tempfile.TemporaryFile(dir=".") as out:
    assert run("/dev/stdout", stdout=out) == refusal("/dev/stdout")
    assert run("preview.png", stdout=out) == Answer(0)
    out.seek(0)
    assert out.read() == INSTRUCTIONS

# Overwriting an input is still reported as that.
Path("design").write_bytes(DESIGN.read_bytes())
with open("design", "ab") as out:
    answer = program.run("design", SKETCH, "-p", "design", stdout=out)
assert answer == program.refusal(2, "design: the preview would overwrite an input")

# Nothing is overwritten in a pipe, a socket, a terminal or /dev/null, so they may take both.
assert run("/dev/null", stdout=subprocess.DEVNULL) == Answer(0)
for preview, both in [("preview.png", INSTRUCTIONS), ("/dev/stdout", PREVIEW + INSTRUCTIONS)]:
    with program.start(DESIGN, SKETCH, "-p", preview) as child:
        assert child.stdout.read() == both and child.wait() == 0

    near, far = socket.socketpair()
    with program.start(DESIGN, SKETCH, "-p", preview, stdout=far) as child:
        far.close()
        assert near.makefile("rb").read() == both and child.wait() == 0

    screen, terminal = pty.openpty()
    tty.setraw(terminal)
    with program.start(DESIGN, SKETCH, "-p", preview, stdout=terminal) as child:
        assert open(screen, "rb", closefd=False).read(len(both)) == both and child.wait() == 0
