#!/usr/bin/env python3
"""Follows the printed instructions as a quilter would, for random designs, and inspects the quilt.

It buys the fabric, cuts it, sews the tubes, slices and opens the rings, and joins them. Nothing may
run out, the quilt has to keep to the design, and it has to be the one in the preview.
"""
import os
import random
import re
import subprocess
from collections import Counter
from fractions import Fraction

import pngs

UNITS = {"in": 1, "cm": 1, "yd": 36, "m": 100}
rng = random.Random(1)


def length(text):
    *numbers, unit = text.split()
    return sum(map(Fraction, numbers)) * UNITS[unit]


def table(section):
    return [re.split(r"  +", line) for line in section.split("\n\n")[1].splitlines()[1:]]


def random_design():
    unit = rng.choice(["in", "cm"])
    grain = Fraction(1, 8) if unit == "in" else Fraction(3, 10)
    letters = "ABCDEFGHIJKLMNOP"[:rng.randint(2, 16)]
    tube = rng.choices(letters, k=rng.randint(2, 40))
    widths = [grain * count for count in rng.sample(range(4, 25), rng.randint(1, 5))]
    seam = grain * rng.randint(1, 4)
    return {
        "unit": unit,
        "colors": {letter: f"#{rng.randrange(1 << 24):06x}" for letter in letters},
        "tube": tube,
        "strip": grain * rng.randint(4, 24),
        "seam": seam,
        "fabric_width": max(widths) + 2 * seam + grain * rng.choice([0, 17, 100, 300]),
        "widths": widths,
        "width": sum(rng.choices(widths, k=rng.randint(1, 40))),
        "steps": sorted(min(rng.randint(0, 3), len(tube) // 2) for _ in range(2)),
        "turn": rng.choice(["yes", "no"]),
    }


def run(design):
    with open("design", "w") as file:
        file.write(
            "units {unit}\nwidth {width}\nstrip {strip}\nseam {seam}\nfabric-width {fabric_width}\n"
            "steps {steps[0]} to {steps[1]}\nturn {turn}\n".format(**design)
        )
        print("widths", ", ".join(map(str, design["widths"])), file=file)
        print("tube", *design["tube"], file=file)
        for letter, color in design["colors"].items():
            print("fabric", letter, color, "Cotton", letter, file=file)
    with open("sketch", "w") as file:
        for _ in range(9):
            print(*rng.choices([*design["colors"], "."], k=13), sep="", file=file)
    command = [os.environ["PROGRAM"], "design", "sketch", "--preview", "preview.png"]
    return subprocess.check_output(command, text=True)


def sew(design, printed):
    """Returns each column's finished width, and its fabrics from the top."""
    _, cutting, sewing, slicing, opening, joining = re.split(r"^\d\. ", printed, flags=re.M)
    allowances = 2 * design["seam"]

    strip_width = length(re.search(r"Cut each strip (.*?) wide", cutting)[1])
    assert strip_width - allowances == design["strip"]
    strips = Counter()
    for letter, _, count, _, bought in table(cutting):
        assert int(count) * strip_width <= length(bought)
        strips[letter] = int(count)

    tube = [letter for _, letter, _ in table(sewing)]
    tubes_left = [design["fabric_width"]] * int(re.match(r"SEW (\d+)", sewing)[1])
    assert tube == design["tube"] and strips == Counter(tube * len(tubes_left))

    rings = {}
    for tube_number, cut_width, count, labels in table(slicing):
        assert len(labels.split(", ")) == int(count)
        for label in labels.split(", "):
            assert label not in rings
            rings[label] = length(cut_width)
            tubes_left[int(tube_number) - 1] -= length(cut_width)
    assert min(tubes_left) >= 0

    columns, last_seam = [], None
    for label, finished, seam, top, way_up, letters in table(opening):
        before, after = map(int, seam.split(" and "))
        assert after == before % len(tube) + 1
        opened = [(after - 1 + row) % len(tube) + 1 for row in range(len(tube))]
        if way_up != "upright":
            assert way_up == "upside down" and design["turn"] == "yes"
            opened.reverse()
        fabrics = "".join(tube[number - 1] for number in opened)
        assert opened[0] == int(top) and fabrics == letters

        if last_seam:
            step = min((after - last_seam) % len(tube), (last_seam - after) % len(tube))
            assert design["steps"][0] <= step <= design["steps"][1]
        last_seam = after

        width = rings.pop(label) - allowances
        assert width == length(finished) and width in design["widths"]
        columns.append((width, fabrics))

    assert not rings and sum(width for width, _ in columns) == design["width"]
    size = map(length, re.search(r"measures (.*?) by (.*?),", joining).groups())
    assert [side - allowances for side in size] == [design["width"], len(tube) * design["strip"]]
    return columns


def compare_with_preview(design, columns):
    palette, rows = pngs.read_preview("preview.png")
    scale = max(len(rows), len(rows[0])) / max(design["width"], len(design["tube"]) * design["strip"])
    left = 0
    for width, fabrics in columns:
        for row, letter in enumerate(fabrics):
            x, y = (left + width / 2) * scale, (row + Fraction(1, 2)) * design["strip"] * scale
            assert palette[rows[int(y)][int(x)]] == design["colors"][letter]
        left += width


for _ in range(150):
    design = random_design()
    try:
        compare_with_preview(design, sew(design, run(design)))
    except AssertionError:
        print(design)
        raise
