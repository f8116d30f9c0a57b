#!/usr/bin/env python3
"""Checks that no plan scores better than the printed one, for random designs and pictures.

The scores are worked out from the picture, by the words of NOTES.md, with none of the program's code.
So is whether the plan has to say that the picture is too faint.
"""
import functools
import math
import random
from collections import Counter
from fractions import Fraction

import pngs
import quilts

TO_CONES = [
    [0.4122214708, 0.5363325363, 0.0514459929],
    [0.2119034982, 0.6806995451, 0.1073969566],
    [0.0883024619, 0.2817188376, 0.6299787005],
]
TO_OKLAB = [
    [0.2104542553, 0.7936177850, -0.0040720468],
    [1.9779984951, -2.4285922050, 0.4505937099],
    [0.0259040371, 0.7827717662, -0.8086757660],
]
TOO_FAINT = "The picture is empty, or too faint to follow. Try thicker lines."
rng = random.Random(1)


def rounded(numerator, denominator):
    return (2 * numerator + denominator) // (2 * denominator)


@functools.cache
def oklab(*color):
    def times(matrix, vector):
        return [sum(a * b for a, b in zip(row, vector)) for row in matrix]

    light = [level / 12.92 if level <= 0.04045 else ((level + 0.055) / 1.055) ** 2.4 for level in (c / 255 for c in color)]
    return times(TO_OKLAB, [cone ** (1 / 3) for cone in times(TO_CONES, light)])


def overlaps(pixels, cell, cells):
    """Lists the pixels under a cell along one side, and how much of the cell's `pixels` parts each has."""
    parts = [min((at + 1) * cells, (cell + 1) * pixels) - max(at * cells, cell * pixels) for at in range(pixels)]
    return [(at, part) for at, part in enumerate(parts) if part > 0]


def cells_of(picture, slices, strips):
    """Returns each slice's average colors from the top, multiplied by their opacity."""
    faded = [[[rounded(part * pixel[3], 255) for part in pixel[:3]] + pixel[3:] for pixel in row] for row in picture]
    width, height = len(picture[0]), len(picture)
    rows = [overlaps(height, strip, strips) for strip in range(strips)]
    return [
        [
            [
                rounded(sum(faded[y][x][k] * tall * wide for y, tall in down for x, wide in across), width * height)
                for k in range(4)
            ]
            for down in rows
        ]
        for across in (overlaps(width, at, slices) for at in range(slices))
    ]


def cell_width_of(design):
    return Fraction(math.gcd(*(int(400 * width) for width in design["widths"])), 400)


def highest_opacity(design, picture):
    slices = cells_of(picture, int(design["width"] / cell_width_of(design)), len(design["tube"]))
    return max(cell[3] for cells in slices for cell in cells)


def distance(cell, color):
    *faded, opacity = cell
    if opacity == 0:
        return 0
    apart = math.dist(oklab(*(rounded(255 * part, opacity) for part in faded)), oklab(*color))
    return min(math.floor(apart * opacity + 0.5), 255)


class Scoring:
    """What each column would score against a picture, and which may be neighbors."""

    def __init__(self, design, picture):
        tube, (fewest, most) = design["tube"], design["steps"]
        self.design, self.strips = design, len(tube)
        self.cell_width = cell_width_of(design)
        self.slices = int(design["width"] / self.cell_width)
        self.spans = [int(width / self.cell_width) for width in design["widths"]]
        seams = range(self.strips)
        self.neighbors = [
            [other for other in seams if fewest <= min((seam - other) % self.strips, (other - seam) % self.strips) <= most]
            for seam in seams
        ]

        # A ring is a seam and a way up, and has these fabrics from the top.
        self.rings = {(seam, "upright"): tube[seam:] + tube[:seam] for seam in seams}
        if design["turn"] == "yes":
            self.rings |= {(seam, "upside down"): fabrics[::-1] for (seam, _), fabrics in self.rings.items()}

        self.left_of = {ring: [0] for ring in self.rings}
        for cells in cells_of(picture, self.slices, self.strips):
            distances = [{letter: distance(cell, color) for letter, color in design["colors"].items()} for cell in cells]
            for ring, fabrics in self.rings.items():
                self.left_of[ring].append(self.left_of[ring][-1] + sum(map(dict.get, distances, fabrics)))

    def of_column(self, ring, left, right):
        return self.left_of[ring][right] - self.left_of[ring][left] + (1 if ring[1] == "upright" else 2)

    def of_plan(self, printed):
        total, left, last_seam = 0, 0, None
        for _, width, between, _, way_up, _ in quilts.table(quilts.sections(printed)[4]):
            seam, span = int(between.split()[-1]) - 1, quilts.length(width) / self.cell_width
            assert span in self.spans and (last_seam is None or last_seam in self.neighbors[seam])
            total += self.of_column((seam, way_up), left, left + int(span))
            left, last_seam = left + int(span), seam

        assert left == self.slices
        return total

    def before_each_seam(self, ending):
        """Takes the best score that ends with each seam, and returns the best that may go before each."""
        return [min(ending[other] for other in others) for others in self.neighbors]


def best_score(scoring):
    # For each edge and seam, this is the best score to its left if the next ring is opened there.
    before = [[0] * scoring.strips]
    for edge in range(1, scoring.slices + 1):
        ending = [math.inf] * scoring.strips
        for ring in scoring.rings:
            lefts = [edge - span for span in scoring.spans if span <= edge]
            scores = [before[left][ring[0]] + scoring.of_column(ring, left, edge) for left in lefts]
            ending[ring[0]] = min([ending[ring[0]], *scores])
        before.append(scoring.before_each_seam(ending))
    return min(ending)


def best_scores_in_order(scoring):
    """Returns the best score for each number of tubes that column order can take."""
    seam_allowances, fabric_width = int(800 * scoring.design["seam"]), int(400 * scoring.design["fabric_width"])

    # For each edge, this has the best scores for each number of tubes that column order has begun,
    # and each length that's left of the last.
    endings = [{} for _ in range(scoring.slices + 1)]
    endings[0][0, 0] = [0] * scoring.strips
    for left in range(scoring.slices):
        for (tubes, room), ending in endings[left].items():
            before = scoring.before_each_seam(ending)
            for span in (span for span in scoring.spans if left + span <= scoring.slices):
                cut_width = int(400 * scoring.cell_width) * span + seam_allowances
                state = (tubes, room - cut_width) if cut_width <= room else (tubes + 1, fabric_width - cut_width)
                best = endings[left + span].setdefault(state, [math.inf] * scoring.strips)
                for ring in scoring.rings:
                    best[ring[0]] = min(best[ring[0]], before[ring[0]] + scoring.of_column(ring, left, left + span))

    scores = {}
    for (tubes, _), ending in endings[-1].items():
        scores[tubes] = min(scores.get(tubes, math.inf), *ending)
    return scores


def check_best(scoring):
    """Returns the instructions for the plan with no limit."""
    printed = quilts.plan(scoring.design).printed
    found, expected = scoring.of_plan(printed), best_score(scoring)
    assert found == expected, (found, expected)
    return printed


def check_fitted(scoring, takes):
    """Tries each limit below `takes` tubes, down to one that no plan meets. Returns the fitted plans."""
    scores, plans = best_scores_in_order(scoring), []
    fewest = min(scores)
    if fewest > 1:
        answer = quilts.run(quilts.with_limit(rng, scoring.design, fewest - 1))
        assert answer.code == 1 and f"needs at least {fewest} tubes" in answer.message, answer

    for limit in range(fewest, takes):
        printed = quilts.plan(quilts.with_limit(rng, scoring.design, limit)).printed
        best = min(score for tubes, score in scores.items() if tubes <= limit)
        assert scoring.of_plan(printed) == best and quilts.tubes_in(printed) <= limit, limit
        plans.append(printed)
    return plans


def check_warning(design, picture, plans):
    warnings = [TOO_FAINT] * (highest_opacity(design, picture) < 8)
    for printed in plans:
        assert quilts.sections(printed)[0].strip().splitlines()[2 + ("Planned to fit" in printed):] == warnings


def check_every_limit(design, picture):
    """Checks the plan with no limit, and the fitted ones. Returns how many of those there were."""
    scoring = Scoring(design, picture)
    printed = check_best(scoring)
    fitted = check_fitted(scoring, quilts.tubes_in(printed))
    check_warning(design, picture, [printed, *fitted])
    return len(fitted)


# The longer tubes take more than one shuffle for a row, and the longest more than one batch of rows.
for trials, fewest_strips, most_strips, most_columns in [(100, 2, 12, 12), (25, 30, 70, 6), (2, 257, 300, 3)]:
    for _ in range(trials):
        design = quilts.random_design(rng, rng.randint(fewest_strips, most_strips), most_columns)
        picture = quilts.write_picture(rng, design)
        with quilts.showing(design):
            printed = check_best(Scoring(design, picture))
            check_warning(design, picture, [printed])

# Each of these is also fitted to every limit that its best plan misses, down to one that no plan meets.
fitted = 0
for _ in range(130):
    design = quilts.random_design(rng, rng.randint(2, 6), 8)
    with quilts.showing(design):
        fitted += check_every_limit(design, quilts.write_picture(rng, design))
assert fitted >= 40, fitted


def write_faint_picture(design):
    """Writes a few marks on a faint or empty ground, as a sketch or a PNG, and returns its rows."""
    is_sketch = rng.random() < 0.4
    width, height = rng.randint(1, 9), rng.randint(1, 50 * len(design["tube"]))
    letter, color = rng.choice([*design["colors"].items()])
    ground = 0 if is_sketch else rng.randrange(9)
    rows = [[[*color, ground]] * width for _ in range(height)]
    for _ in range(rng.randrange(3)):
        rng.choice(rows)[rng.randrange(width)] = [*color, 255 if is_sketch else rng.randrange(64)]

    with open("picture", "wb") as file:
        if is_sketch:
            file.writelines("".join(letter if pixel[3] else "." for pixel in row).encode() + b"\n" for row in rows)
        else:
            file.write(pngs.encode(rows, 8, 6, rng.randrange(2), b"", rng))
    return rows


# These pictures are empty, or their boldest cell is near to the least that counts.
opacities, fitted = Counter(), 0
for _ in range(200):
    design = quilts.random_design(rng, rng.randint(2, 6), 8)
    picture = write_faint_picture(design)
    opacities[highest_opacity(design, picture)] += 1
    with quilts.showing(design):
        fitted += check_every_limit(design, picture)
assert min(opacities[0], opacities[7], opacities[8]) >= 10 and fitted >= 10, (opacities, fitted)
