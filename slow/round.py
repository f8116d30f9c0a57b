#!/usr/bin/env python3
"""Times a quilter's round of 200 trials for a king-size quilt.

    slow/round.py PROGRAM [OTHER ...]

Each trial is run three times, and the middle time counts. Every other program has to print the same
plans as the first, and save the same previews. The inputs are made once, in tmp/round.
"""
import math
import os
import random
import statistics
import struct
import sys
import time
import zlib
from multiprocessing import Pool
from pathlib import Path

PROJECT = Path(__file__).resolve().parent.parent
sys.path.insert(0, str(PROJECT / "test"))
import pngs

LETTERS = "ABCDEFGHIJKLMNOP"
STEPS = ["1 to 2", "1 to 4", "0 to 3", "1 to 8", "2 to 20", "0 to 1000", "1 to 1000"]
NONE, SUB, UP, AVERAGE, PAETH = range(5)

# The filters that an encoder chooses among, zlib's level and strategy, and the size of a chunk.
DRAWING_ENCODERS = [
    ([SUB, UP, PAETH], 6, zlib.Z_FILTERED, 8192),
    ([NONE], 6, zlib.Z_DEFAULT_STRATEGY, 1 << 30),
    ([NONE, SUB, UP, PAETH], 9, zlib.Z_DEFAULT_STRATEGY, 65536),
    ([SUB], 6, zlib.Z_DEFAULT_STRATEGY, 1 << 30),
]
PHOTO_ENCODERS = [
    ([PAETH], 6, zlib.Z_FILTERED, 8192),
    ([AVERAGE], 6, zlib.Z_FILTERED, 65536),
    ([PAETH], 6, zlib.Z_DEFAULT_STRATEGY, 1 << 30),
    ([SUB], 1, zlib.Z_DEFAULT_STRATEGY, 65536),
]


def filtered(rows, back, filters):
    """Filters whole rows at once, as integers with 16 bits for each byte."""
    size = len(rows[0])
    ones = int.from_bytes(b"\1\0" * size, "little")

    def choose(a, b, if_at_most, otherwise):
        mask = ((b + (ones << 15) - a) >> 15 & ones) * 0xFFFF
        return otherwise ^ ((if_at_most ^ otherwise) & mask)

    def apart(a, b):
        return choose(a, b, b, a) - choose(a, b, a, b)

    def predict(kind, left, up, corner):
        if kind != PAETH:
            return [0, left, up, (left + up) >> 1 & ones * 255][kind]
        from_left, from_up, from_corner = apart(up, corner), apart(left, corner), apart(left + up, 2 * corner)
        nearer = choose(from_up, from_corner, from_up, from_corner)
        return choose(from_left, nearer, left, choose(from_up, from_corner, up, corner))

    up = corner = 0
    for row in rows:
        spread = bytearray(2 * size)
        spread[::2] = row
        value = int.from_bytes(spread, "little")
        left = value << 16 * back & ones * 255
        choices = [
            bytes([kind]) + (value + (ones << 8) - predict(kind, left, up, corner)).to_bytes(2 * size, "little")[::2]
            for kind in filters
        ]
        yield max(choices, key=lambda choice: choice.count(0))
        up, corner = value, left


def png(rows, color_type, encoder):
    filters, level, strategy, chunk_size = encoder
    back = pngs.CHANNELS[color_type]
    packer = zlib.compressobj(level, strategy=strategy)
    stream = packer.compress(b"".join(filtered(rows, back, filters))) + packer.flush()
    chunks = [(b"IHDR", struct.pack(">IIBBBBB", len(rows[0]) // back, len(rows), 8, color_type, 0, 0, 0))]
    chunks += [(b"IDAT", stream[at:at + chunk_size]) for at in range(0, len(stream), chunk_size)]
    return b"\x89PNG\r\n\x1a\n" + b"".join(pngs.chunk(*each) for each in chunks + [(b"IEND", b"")])


def sketch(rng, variant):
    def letter(x, y):
        band = int(60 + (y + 30 * math.sin(x / (15 + 9 * variant)) + 9 * math.sin(x / 8)) / (6 + 3 * variant))
        return "." if variant % 2 and band % 5 == 0 else LETTERS[band % 16]

    return "".join("".join(letter(x, y) for x in range(200)) + "\n" for y in range(200)).encode()


def drawing(rng, variant):
    rows = [bytearray(4 * 2000) for _ in range(2000)]
    for _ in range(rng.randint(15, 35)):
        color, x, y = rng.randbytes(3) + b"\xff", rng.randrange(2000), rng.randrange(2000)
        across, down = rng.randint(60, 500), rng.randint(60, 500)
        for row in range(max(y - down, 0), min(y + down, 2000)):
            half = int(across * math.sqrt(1 - ((row - y) / down) ** 2))
            left, right = max(x - half, 0), min(x + half, 2000)
            rows[row][4 * left:4 * right] = color * (right - left)
    return png(rows, 6, DRAWING_ENCODERS[variant])


def photo(rng, variant):
    """Layers of smooth color that slide past each other, and a sensor's noise."""
    def layer(period):
        phases = [rng.uniform(0, 7) for _ in range(3)]
        return bytes(int(28 + 28 * math.sin(x / period + phase)) for x in range(6000) for phase in phases)

    layers = [(layer(period), rng.uniform(200, 900)) for period in [700, 310, 120, 37]]
    grain = statistics.NormalDist(15, [1.5, 2.5, 2, 3][variant])
    noise = bytes(round(grain.inv_cdf((byte + 0.5) / 256)) for byte in range(256))
    rows = []
    for y in range(3000):
        parts = [colors[3 * int(1000 + 999 * math.sin(y / sway)):][:12_000] for colors, sway in layers]
        parts.append(rng.randbytes(12_000).translate(noise))
        rows.append(sum(int.from_bytes(part, "little") for part in parts).to_bytes(12_000, "little"))
    return png(rows, 2, PHOTO_ENCODERS[variant])


def make_picture(kind, variant):
    path = Path(f"{kind.__name__}{variant}")
    if not path.exists():
        path.write_bytes(kind(random.Random(variant), variant))


def design(rng, may_turn):
    side, strips = rng.randrange(96, 121, 6), rng.choice([48, 64, 80, 96, 120, 144, 160, 192, 216, 240])
    tube = rng.choices(LETTERS, k=strips) if rng.random() < 0.5 else ((LETTERS + LETTERS[::-1]) * 8)[:strips]
    return (
        f"width {side}\nstrip {round(16 * side / strips)}/16\nwidths 1/2 to 4 by 1/{rng.choice([8, 16])}\n"
        f"steps {rng.choice(STEPS)}\nturn {'yes' if may_turn else 'no'}\ntube {''.join(tube)}\n"
        + "".join(f"fabric {letter} #{rng.randrange(1 << 24):06x} Cotton {letter}\n" for letter in LETTERS)
    )


def run(program, picture):
    """Returns the time that it took, and all that it wrote."""
    with open("plan.txt", "wb") as plan:
        start = time.perf_counter()
        command = [program, "design", picture, "--preview", "preview.png"]
        child = os.posix_spawn(program, command, {}, file_actions=[(os.POSIX_SPAWN_DUP2, plan.fileno(), 1)])
        assert os.waitpid(child, 0)[1] == 0
        seconds = time.perf_counter() - start
    return seconds, (Path("plan.txt").read_bytes(), Path("preview.png").read_bytes())


def main():
    programs = [os.path.abspath(path) for path in sys.argv[1:] or [os.environ["PROGRAM"]]]
    os.makedirs(PROJECT / "tmp/round", exist_ok=True)
    os.chdir(PROJECT / "tmp/round")
    with Pool() as pool:
        pool.starmap(make_picture, [(kind, variant) for kind in [photo, drawing, sketch] for variant in range(4)])

    rng = random.Random(1)
    times = [{"sketch": [], "drawing": [], "photo": []} for _ in programs]
    for trial in range(200):
        kind = ["sketch", "sketch", "drawing", "drawing", "photo"][trial % 5]
        Path("design").write_text(design(rng, trial % 2))
        results = [[run(program, f"{kind}{trial // 10 % 4}") for _ in range(3)] for program in programs]
        assert len({output for runs in results for _, output in runs}) == 1, f"trial {trial} differs"
        for by_kind, runs in zip(times, results):
            by_kind[kind].append(statistics.median(seconds for seconds, _ in runs))

    for program, by_kind in zip(programs, times):
        each = ", ".join(f"{kind} {1000 * statistics.mean(runs):.1f} ms" for kind, runs in by_kind.items())
        print(f"{os.path.basename(program)}: {sum(map(sum, by_kind.values())):.2f} s ({each})")


if __name__ == "__main__":
    main()
