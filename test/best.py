#!/usr/bin/env python3
"""Checks that no plan scores better than the printed one, for random designs and pictures.

The scores are worked out from the picture, by the words of NOTES.md, with none of the program's code.
So is whether the plan has to say that the picture is too faint.
"""
import functools
import math
import random
from collections import Counter
from fractions import Fraction

import pngs
import quilts

TO_CONES = [
    [0.4122214708, 0.5363325363, 0.0514459929],
    [0.2119034982, 0.6806995451, 0.1073969566],
    [0.0883024619, 0.2817188376, 0.6299787005],
]
TO_OKLAB = [
    [0.2104542553, 0.7936177850, -0.0040720468],
    [1.9779984951, -2.4285922050, 0.4505937099],
    [0.0259040371, 0.7827717662, -0.8086757660],
]
TOO_FAINT = "The picture is empty, or too faint to follow. Try thicker lines."
rng = random.Random(1)


def rounded(numerator, denominator):
    return (2 * numerator + denominator) // (2 * denominator)


@functools.cache
def oklab(*color):
    def times(matrix, vector):
        return [sum(a * b for a, b in zip(row, vector)) for row in matrix]

    light = [level / 12.92 if level <= 0.04045 else ((level + 0.055) / 1.055) ** 2.4 for level in (c / 255 for c in color)]
    return times(TO_OKLAB, [cone ** (1 / 3) for cone in times(TO_CONES, light)])


def overlaps(pixels, cell, cells):
    """Lists the pixels under a cell along one side, and how much of the cell's `pixels` parts each has."""
    parts = [min((at + 1) * cells, (cell + 1) * pixels) - max(at * cells, cell * pixels) for at in range(pixels)]
    return [(at, part) for at, part in enumerate(parts) if part > 0]


def cells_of(picture, slices, strips):
    """Returns each slice's average colors from the top, multiplied by their opacity."""
    faded = [[[rounded(part * pixel[3], 255) for part in pixel[:3]] + pixel[3:] for pixel in row] for row in picture]
    width, height = len(picture[0]), len(picture)
    rows = [overlaps(height, strip, strips) for strip in range(strips)]
    return [
        [
            [
                rounded(sum(faded[y][x][k] * tall * wide for y, tall in down for x, wide in across), width * height)
                for k in range(4)
            ]
            for down in rows
        ]
        for across in (overlaps(width, at, slices) for at in range(slices))
    ]


def cell_width_of(design):
    return Fraction(math.gcd(*(int(400 * width) for width in design["widths"])), 400)


def highest_opacity(design, picture):
    slices = cells_of(picture, int(design["width"] / cell_width_of(design)), len(design["tube"]))
    return max(cell[3] for cells in slices for cell in cells)


def distance(cell, color):
    *faded, opacity = cell
    if opacity == 0:
        return 0
    apart = math.dist(oklab(*(rounded(255 * part, opacity) for part in faded)), oklab(*color))
    return min(math.floor(apart * opacity + 0.5), 255)


def check(design, picture, tries_limits=False):
    """Returns how many fitted plans it checked."""
    tube, strips = design["tube"], len(design["tube"])
    cell_width = cell_width_of(design)
    slices = int(design["width"] / cell_width)
    spans = [int(width / cell_width) for width in design["widths"]]

    # A ring is a seam and a way up, and has these fabrics from the top.
    rings = {(seam, "upright"): tube[seam:] + tube[:seam] for seam in range(strips)}
    if design["turn"] == "yes":
        rings |= {(seam, "upside down"): fabrics[::-1] for (seam, _), fabrics in rings.items()}

    left_of = {ring: [0] for ring in rings}
    for cells in cells_of(picture, slices, strips):
        distances = [{letter: distance(cell, color) for letter, color in design["colors"].items()} for cell in cells]
        for ring, fabrics in rings.items():
            left_of[ring].append(left_of[ring][-1] + sum(map(dict.get, distances, fabrics)))

    def score(ring, left, right):
        return left_of[ring][right] - left_of[ring][left] + (1 if ring[1] == "upright" else 2)

    def may_follow(seam, other):
        return design["steps"][0] <= min((seam - other) % strips, (other - seam) % strips) <= design["steps"][1]

    # For each edge and seam, this is the best score to its left if the next ring is opened there.
    neighbors = [[other for other in range(strips) if may_follow(seam, other)] for seam in range(strips)]
    before = [[0] * strips]
    for edge in range(1, slices + 1):
        ending = [math.inf] * strips
        for ring in rings:
            scores = [before[edge - span][ring[0]] + score(ring, edge - span, edge) for span in spans if span <= edge]
            ending[ring[0]] = min([ending[ring[0]], *scores])
        before.append([min(ending[other] for other in others) for others in neighbors])

    warnings = [TOO_FAINT] * (highest_opacity(design, picture) < 8)

    def printed_score(printed):
        assert quilts.sections(printed)[0].strip().splitlines()[2 + ("Planned to fit" in printed):] == warnings
        total, left, last_seam = 0, 0, None
        for _, width, between, _, way_up, _ in quilts.table(quilts.sections(printed)[4]):
            seam, span = int(between.split()[-1]) - 1, quilts.length(width) / cell_width
            assert span in spans and (last_seam is None or may_follow(seam, last_seam))
            total += score((seam, way_up), left, left + int(span))
            left, last_seam = left + int(span), seam

        assert left == slices
        return total

    printed = quilts.plan(design).printed
    assert printed_score(printed) == min(ending), (printed_score(printed), min(ending))
    if not tries_limits:
        return 0

    # For each edge, this has the best scores for each number of tubes that column order has begun,
    # and each length that's left of the last.
    seam_allowances, fabric_width = int(800 * design["seam"]), int(400 * design["fabric_width"])
    endings = [{} for _ in range(slices + 1)]
    endings[0][0, 0] = [0] * strips
    for left in range(slices):
        for (tubes, room), ending in endings[left].items():
            before = [min(ending[other] for other in others) for others in neighbors]
            for span in (span for span in spans if left + span <= slices):
                cut_width = int(400 * cell_width) * span + seam_allowances
                state = (tubes, room - cut_width) if cut_width <= room else (tubes + 1, fabric_width - cut_width)
                best = endings[left + span].setdefault(state, [math.inf] * strips)
                for ring in rings:
                    best[ring[0]] = min(best[ring[0]], before[ring[0]] + score(ring, left, left + span))

    fewest, takes = min(tubes for tubes, _ in endings[slices]), quilts.tubes_in(printed)
    for limit in range(max(fewest - 1, 1), takes):
        answer = quilts.run(quilts.with_limit(rng, design, limit))
        if limit < fewest:
            assert answer.code == 1 and f"needs at least {fewest} tubes" in answer.message, answer
            continue
        assert answer.code == 0, answer
        fitted = answer.printed
        best = min(min(ending) for (tubes, _), ending in endings[slices].items() if tubes <= limit)
        assert printed_score(fitted) == best and quilts.tubes_in(fitted) <= limit, limit
    return takes - fewest


# The longer tubes take more than one shuffle for a row, and the longest more than one batch of rows.
for trials, fewest_strips, most_strips, most_columns in [(100, 2, 12, 12), (25, 30, 70, 6), (2, 257, 300, 3)]:
    for _ in range(trials):
        design = quilts.random_design(rng, rng.randint(fewest_strips, most_strips), most_columns)
        with quilts.showing(design):
            check(design, quilts.write_picture(rng, design))

# Each of these is also fitted to every limit that its best plan misses, down to one that no plan meets.
fitted = 0
for _ in range(130):
    design = quilts.random_design(rng, rng.randint(2, 6), 8)
    with quilts.showing(design):
        fitted += check(design, quilts.write_picture(rng, design), tries_limits=True)
assert fitted >= 40, fitted


def write_faint_picture(design):
    """Writes a few marks on a faint or empty ground, as a sketch or a PNG, and returns its rows."""
    is_sketch = rng.random() < 0.4
    width, height = rng.randint(1, 9), rng.randint(1, 50 * len(design["tube"]))
    letter, color = rng.choice([*design["colors"].items()])
    ground = 0 if is_sketch else rng.randrange(9)
    rows = [[[*color, ground]] * width for _ in range(height)]
    for _ in range(rng.randrange(3)):
        rng.choice(rows)[rng.randrange(width)] = [*color, 255 if is_sketch else rng.randrange(64)]

    with open("picture", "wb") as file:
        if is_sketch:
            file.writelines("".join(letter if pixel[3] else "." for pixel in row).encode() + b"\n" for row in rows)
        else:
            file.write(pngs.encode(rows, 8, 6, rng.randrange(2), b"", rng))
    return rows


# These pictures are empty, or their boldest cell is near to the least that counts.
opacities, fitted = Counter(), 0
for _ in range(200):
    design = quilts.random_design(rng, rng.randint(2, 6), 8)
    picture = write_faint_picture(design)
    opacities[highest_opacity(design, picture)] += 1
    with quilts.showing(design):
        fitted += check(design, picture, tries_limits=True)
assert min(opacities[0], opacities[7], opacities[8]) >= 10 and fitted >= 10, (opacities, fitted)
