#!/usr/bin/env python3
"""Fits the largest ordinary quilts, and the largest that the limits allow, and prints how long each takes."""
import os
import random
import re

import program
from quilts import tubes_in

EXAMPLES = os.path.join(os.path.dirname(os.path.abspath(__file__)), "..", "examples")
LETTERS = "ABCDEFGHIJKLMNOP"
TOO_LARGE = program.refusal(
    1, "this quilt is too large to fit to a limit on tubes or fabric. Try fewer widths, rounder ones, or a rounder seam"
)
rng = random.Random(1)
FABRICS = "".join(f"fabric {letter} #{rng.randrange(1 << 24):06x} Cotton\n" for letter in LETTERS)


def run(design, picture="sketch"):
    with open("design", "w") as file:
        file.write(design)
    return program.run("design", picture, with_preview=True)


def expect_fitted(name, answer, limit, most_seconds):
    print(f"{name}, in {limit} tubes: {answer.seconds:.2f} s")
    assert answer.code == 0 and f"Planned to fit {limit} tube" in answer.printed
    assert tubes_in(answer.printed) <= limit and answer.seconds < most_seconds


def fit(name, design, limit, most_seconds, picture="sketch"):
    expect_fitted(name, run(f"{design}\ntubes {limit}", picture), limit, most_seconds)


def fit_with_extra(name, design, limit, most_seconds):
    """Has a fabric that would give one tube more, but for the extra."""
    tube = design.split("tube ")[1]
    cut_width, unit = (2.5, "cm") if "units cm" in design else (1.5, "in")
    have = (limit + 1) * tube.count(tube[0]) * cut_width
    expect_fitted(f"{name}, with an extra", run(f"{design}have {tube[0]} {have} {unit}\nextra 1"), limit, most_seconds)


def noisy(settings, strips, slices):
    """Draws noise, which the narrowest columns match best, and returns a design for it."""
    with open("sketch", "w") as file:
        file.writelines("".join(rng.choices(LETTERS, k=slices)) + "\n" for _ in range(strips))
    return f"{settings}\nstrip 1\nturn yes\n{FABRICS}tube {''.join(rng.choices(LETTERS, k=strips))}\n"


with open(os.path.join(EXAMPLES, "mountains.quilt")) as file:
    fit("mountains", file.read(), 2, 3, os.path.join(EXAMPLES, "mountains.png"))

# The table is largest when the limit is only just too low, and steps take longest when they're long.
for name, settings, slices in [
    ("120 in", "width 120\nwidths 1/2 to 4 by 1/4\nfabric-width 20\nsteps 2 to 59", 480),
    ("300 cm", "units cm\nwidth 300\nwidths 1 to 10 by 0.5\nfabric-width 52.4\nsteps 2 to 59", 600),
]:
    design = noisy(settings, 120, slices)
    takes = tubes_in(run(design).printed)
    fit(name, design, takes - 1, 3)

    # This is fitted twice: without the extra, and then with it.
    fit_with_extra(name, design, takes - 2, 6)

    # The tubes that it's said to need will do, and one fewer won't.
    needed = int(re.search(r"needs at least (\d+) tubes", run(design + "tubes 1").message)[1])
    fit(name, design, needed, 3)
    message = f"this quilt needs at least {needed} tubes. The 'tubes' line allows only {needed - 1}"
    assert run(f"{design}tubes {needed - 1}") == program.refusal(1, message)

# One more tube takes each of these over a limit: the first on scores, and the second on tries.
for name, settings, strips, slices, limit in [
    ("the most scores", "width 120\nwidths 1/8 to 4 by 1/8\nfabric-width 44\nsteps 2 to 119", 240, 960, 4),
    ("the most tries", "width 40\nwidths 0.02 to 8 by 0.02\nfabric-width 10\nsteps 0 to 1", 32, 2000, 5),
]:
    design = noisy(settings, strips, slices)
    fit(name, design, limit, 30)
    assert run(f"{design}tubes {limit + 1}") == TOO_LARGE
    fit_with_extra(name, design, limit, 30)

# If even the fewest tubes would be refused, the quilter is told before looking for more fabric.
design = noisy("width 100\nwidths 0.02 to 8 by 0.02\nfabric-width 10\nsteps 0 to 1", 32, 5000)
assert re.search("needs at least 12 tubes.* It's also too large to fit", run(design + "tubes 11").message)
assert run(design + "tubes 12") == TOO_LARGE

# Even counting the tubes would take too long here. A limit that the best plan meets is no trouble.
design = noisy("width 600\nwidths 0.0025 to 30 by 0.0025\nsteps 0 to 1", 2, 10)
assert run(design + "tubes 1") == TOO_LARGE
assert run(design + "tubes 1000") == run(design)

# If making one setting rounder is enough to get a plan, the refusal has to name that setting.
# It has one form for a limit that some plan meets, and another for a limit that none does.
for _ in range(4):
    width, strips = rng.randint(280, 300), rng.randint(70, 96)
    for key, odd, rounder, others in [
        ("seam", rng.choice(["0.635", "0.6375", "0.745"]), "0.65", "widths 1 to 10 by 0.5"),
        ("widths", "1 to 10 by 0.5, " + rng.choice(["1.27", "2.54", "3.81"]), "1 to 10 by 0.5", "seam 0.75"),
    ]:
        design = noisy(f"units cm\nwidth {width}\nsteps 0 to 2\n{others}", strips, width)
        fit(f"{width} cm, with {key} {rounder}", f"{design}{key} {rounder}", 4, 10)
        for limit in [4, 1]:
            answer = run(f"{design}{key} {odd}\ntubes {limit}")
            assert answer.code == 1 and "too large to fit" in answer.message, (odd, answer)
            assert key in answer.message.split("Try")[1], (odd, answer)
