#!/usr/bin/env python3
"""Gives the built program freak sets of rings, which it has to settle or give up on in good time."""
import random
from fractions import Fraction

import program
import quilts

DOUBT = "Label each ring with its column.\nThese rings might fit in fewer tubes.\n\n"
rng = random.Random(1)


def plan(widths, seam, fabric_width, grain, **options):
    """Draws a sketch that only these columns match, and returns the program's Answer."""
    with open("design", "w") as file:
        file.write(f"width {sum(widths)}\nstrip 2\nseam {seam}\nfabric-width {fabric_width}\nsteps 1 to 1\n")
        file.write("fabric A white White\nfabric B black Black\nwidths " + ", ".join(map(str, set(widths))))
    with open("sketch", "w") as file:
        for letters in ["AB", "BA"]:
            print("".join(letters[at % 2] * int(width / grain) for at, width in enumerate(widths)), file=file)

    return program.plan("design", "sketch", **options)


def first_fit(rings, length):
    rooms = []
    for ring in sorted(rings, reverse=True):
        tube = next((tube for tube, room in enumerate(rooms) if ring <= room), len(rooms))
        rooms[tube:tube + 1] = [(rooms[tube] if tube < len(rooms) else length) - ring]
    return len(rooms)


def check_rings(printed, widths, seam, fabric_width):
    """Checks that every column has its ring, and that no tube runs out."""
    rooms = [fabric_width] * quilts.tubes_in(printed)
    rings = []
    for tube, cut_width, _, labels in quilts.table(quilts.sections(printed)[3]):
        for label in labels.split(", "):
            rings.append((int(label), quilts.length(cut_width) - 2 * seam))
            rooms[int(tube) - 1] -= quilts.length(cut_width)
    assert sorted(rings) == list(enumerate(widths, 1)) and min(rooms) >= 0


# Over a hundred rings of different widths fill their tubes exactly, three to each.
hundredth, seam = Fraction(1, 100), Fraction(1, 4)
widths = []
for _ in range(50):
    two = [rng.randint(1000, 1400) * hundredth for _ in range(2)]
    widths += two + [40 - 6 * seam - sum(two)]
answer = plan(widths, seam, 40, hundredth)
print(f"giving up: {answer.seconds:.2f} s")
assert DOUBT in answer.printed and answer.seconds < 5
check_rings(answer.printed, widths, seam, 40)
assert 50 <= quilts.tubes_in(answer.printed) <= first_fit([int((width + 2 * seam) * 100) for width in widths], 4000)
assert plan(widths, seam, 40, hundredth, cores=1) == answer

# These are too finely measured for a blend, and trying them goes as deep as the search may.
widths, seam = [hundredth * count for count in [3, 2, 2] * 6000], Fraction(600_001, 400)
fabric_width = 6 * seam + 7 * hundredth
answer = plan(widths, seam, fabric_width, hundredth)
assert DOUBT in answer.printed and answer.seconds < 5 and quilts.tubes_in(answer.printed) == 7000
check_rings(answer.printed, widths, seam, fabric_width)

# As many slices as there can be, in rings that first fit would cut from 41,667 tubes.
widths, seam = [hundredth * count for count in [3, 2, 2] * 35_714], hundredth / 2
answer = plan(widths, seam, 10 * hundredth, hundredth)
print(f"{len(widths)} rings: {answer.seconds:.2f} s")
assert DOUBT not in answer.printed and quilts.tubes_in(answer.printed) == 35_714
check_rings(answer.printed, widths, seam, 10 * hundredth)
