#!/usr/bin/env python3
"""Follows the printed instructions as a quilter would, for random designs, and inspects the quilt.

It buys the fabric, cuts it, sews the tubes, slices and opens the rings, and joins them. Nothing may
run out, the quilt has to keep to the design, and it has to be the one in the preview.
"""
import math
import random
import re
from collections import Counter
from fractions import Fraction

import pngs
import quilts
from quilts import length, table

SOLD_BY = {"in": Fraction(36, 8), "cm": 10}
rng = random.Random(1)


def sew(design, printed):
    """Returns each column's finished width, and its fabrics from the top."""
    overview, cutting, sewing, slicing, opening, joining = quilts.sections(printed)
    allowances = 2 * design["seam"]

    strip_width, strip_length = map(length, re.search(r"strip (.*?) wide.* has to be (.*?) long", cutting).groups())
    assert strip_width - allowances == design["strip"] and strip_length == design["fabric_width"]
    strips = Counter()
    have, extra = design.get("have", {}), design.get("extra", 0)
    assert [*map(length, re.findall(r"fabric has (.*?) extra for shrinkage", cutting))] == [extra] * bool(extra)
    assert ("Buy more for shrinkage" in cutting) == (not extra)
    for letter, name, count, taken, bought, *spare in table(cutting):
        assert name == design["names"][letter] and letter not in strips
        lost = 0 if isinstance(have.get(letter), int) else extra
        assert 0 < int(count) * strip_width == length(taken) - lost
        if letter in have:
            assert bought == "none"
        else:
            assert length(bought) == math.ceil(length(taken) / SOLD_BY[design["unit"]]) * SOLD_BY[design["unit"]]

        assert len(spare) == bool(have)
        if isinstance(have.get(letter), int):
            assert 0 <= int(re.fullmatch(r"(\d+) strips?", spare[0])[1]) == have[letter] - int(count)
        elif have:
            assert 0 <= length(spare[0]) == (have.get(letter) or length(bought)) - length(taken)
        strips[letter] = int(count)

    tube = design["tube"]
    assert table(sewing) == [[str(number), letter, design["names"][letter]] for number, letter in enumerate(tube, 1)]
    assert f"Then sew strip {len(tube)} to strip 1." in sewing
    tubes_left = [strip_length] * int(re.match(r"SEW (\d+)", sewing)[1])
    assert strips == Counter(tube * len(tubes_left)) and len(tubes_left) <= design.get("most_tubes", math.inf)

    rings = {}
    for tube_number, cut_width, count, labels in table(slicing):
        assert len(labels.split(", ")) == int(count)
        for label in labels.split(", "):
            assert label not in rings
            rings[label] = length(cut_width)
            tubes_left[int(tube_number) - 1] -= length(cut_width)
    assert min(tubes_left) >= 0

    columns, last_seam = [], None
    for label, finished, seam, top, way_up, letters in table(opening):
        before, after = map(int, seam.split(" and "))
        assert after == before % len(tube) + 1
        opened = [(after - 1 + row) % len(tube) + 1 for row in range(len(tube))]
        if way_up != "upright":
            assert way_up == "upside down" and design["turn"] == "yes"
            opened.reverse()
        fabrics = "".join(tube[number - 1] for number in opened)
        assert opened[0] == int(top) and fabrics == letters

        if last_seam:
            step = min((after - last_seam) % len(tube), (last_seam - after) % len(tube))
            assert design["steps"][0] <= step <= design["steps"][1]
        last_seam = after

        width = rings.pop(label) - allowances
        assert width == length(finished) and width in design["widths"]
        columns.append((width, fabrics))
        assert int(label) == len(columns)

    assert not rings and sum(width for width, _ in columns) == design["width"]
    size = map(length, re.search(r"measures (.*?) by (.*?),", joining).groups())
    assert [side - allowances for side in size] == [design["width"], len(tube) * design["strip"]]

    wide, tall, count, patches, seam = re.match(
        r"BARGELLO QUILT, (.*) wide and (.*) tall\nIt has (\d+) columns? of (\d+) patches. Every seam is (.*?),", overview
    ).groups()
    assert (length(wide), length(tall)) == (design["width"], len(tube) * design["strip"])
    assert (int(count), int(patches), length(seam)) == (len(columns), len(tube), design["seam"])
    return columns


def compare_with_preview(design, answer):
    """Sews the quilt, and checks every pixel. Each shows the patch that's at its top left corner."""
    assert answer.code == 0, answer
    columns = sew(design, answer.printed)
    palette, rows = pngs.read_preview(answer.preview)
    height = len(design["tube"]) * design["strip"]
    scale = 1600 / max(design["width"], height)
    assert (len(rows[0]), len(rows)) == (math.ceil(design["width"] * scale), math.ceil(height * scale))

    edges, left = [0], 0
    for width, _ in columns:
        left += width
        edges.append(math.ceil(left * scale))

    # Two entries of the palette may have the same color, and then the first stands for both.
    first_alike = bytes(map(palette.index, palette)).ljust(256, b"\xff")

    def entry(color):
        return bytes([palette.index("#" + color.hex())])

    plain = {letter: entry(color) for letter, color in design["colors"].items()}
    dark = {letter: entry(bytes(part - part // 8 for part in color)) for letter, color in design["colors"].items()}
    for strip in range(len(design["tube"])):
        top, bottom = (math.ceil(seam * design["strip"] * scale) for seam in [strip, strip + 1])
        seam_line = line = b""
        for (_, fabrics), left, right in zip(columns, edges, edges[1:]):
            letter, has_seam = fabrics[strip], right - left >= 4
            seam_line += dark[letter] * (right - left)
            line += dark[letter] * has_seam + plain[letter] * (right - left - has_seam)
        for y in range(top, bottom):
            assert rows[y].translate(first_alike) == (seam_line if y == top and bottom - top >= 4 else line)


# The longest tubes have more strips than the preview has pixels.
for trials, fewest_strips, most_strips in [(150, 2, 40), (60, 41, 300), (5, 1601, 2500)]:
    for _ in range(trials):
        design = quilts.random_design(rng, rng.randint(fewest_strips, most_strips), 40)
        quilts.write_picture(rng, design)
        with quilts.showing(design):
            compare_with_preview(design, quilts.run(design, with_preview=True))

# These have a limit that their best plan meets, or one tube less.
fitted = 0
for _ in range(200):
    design = quilts.random_design(rng, rng.randint(2, 40), 40)
    quilts.write_picture(rng, design)
    unlimited = quilts.plan(design).printed
    takes = quilts.tubes_in(unlimited)
    limit = max(takes - rng.choice([0, 1, 1, 1]), 1)
    design = quilts.with_limit(rng, design, limit)
    with quilts.showing(design):
        answer = quilts.run(design, with_preview=True)
        if answer.code != 0:
            assert answer.code == 1 and limit < takes and f"needs at least {takes} tubes" in answer.message, answer
            continue

        compare_with_preview(design, answer)
        printed = answer.printed
        if limit == takes:
            assert quilts.sections(printed)[2:] == quilts.sections(unlimited)[2:] and "Planned" not in printed
        else:
            line = f"Planned to fit {limit} tube{'s' * (limit > 1)}. With no limit, it would take {takes}."
            assert printed.splitlines()[2] == line
            fitted += 1
assert fitted >= 40, fitted


def with_lengths(design, lengths):
    """Has those lengths of some fabrics, in place of anything else that I had of them."""
    others = [line for line in design["limits"] if not any(line.startswith(f"have {letter} ") for letter in lengths)]
    lines = [f"have {letter} {amount} {design['unit']}" for letter, amount in lengths.items()]
    return design | {"limits": others + lines, "have": design["have"] | lengths}


def short_fabrics(design, tubes):
    """Returns what's needed of each length that I have too little of, once it has lost the extra."""
    cut_width = design["strip"] + 2 * design["seam"]
    needs = {letter: tubes * count * cut_width + design["extra"] for letter, count in Counter(design["tube"]).items()}
    lengths = {letter: amount for letter, amount in design.get("have", {}).items() if not isinstance(amount, int)}
    return {letter: needs[letter] for letter in lengths if needs.get(letter, 0) > lengths[letter]}


def all_but_amounts(answer):
    """Returns the rest of the instructions, and the preview."""
    overview, cutting, *others = quilts.sections(answer.printed)
    return overview, [row[:3] for row in table(cutting)], others, answer.preview


def try_extra(design):
    """Runs a design without its extra and with it, and returns what became of the plan."""
    without_extra = quilts.run({key: design[key] for key in design if key != "extra"}, with_preview=True)
    had_plan = without_extra.code == 0
    is_enough = had_plan and not short_fabrics(design, quilts.tubes_in(without_extra.printed))

    answer = quilts.run(design, with_preview=True)
    if answer.code != 0:
        assert answer.code == 1 and not is_enough, answer
        needed = int(re.search(r"needs at least (\d+)", answer.message)[1])
        stated = re.findall(r"\((.)\) needs ([^,]*? (?:in|cm)) altogether", answer.message)
        short = {letter: length(amount) for letter, amount in stated}
        assert short == short_fabrics(design, needed) and (short or not had_plan)
        if had_plan:
            # Just what it's said to need will do.
            design = with_lengths(design, short)
            sew(design, quilts.plan(design).printed)
        return "refused"

    compare_with_preview(design, answer)
    if is_enough:
        assert all_but_amounts(answer) == all_but_amounts(without_extra)
        return "kept, fitted" if "Planned" in answer.printed else "kept"

    limit = int(re.search(r"Planned to fit (\d+)", answer.printed)[1])
    assert not short_fabrics(design, limit) and short_fabrics(design, limit + 1)
    return "changed"


# An extra changes only the amounts, unless a fabric that I have would run out.
outcomes = Counter()
for _ in range(300):
    design = quilts.random_design(rng, rng.randint(2, 12), 40)
    quilts.write_picture(rng, design)
    design["extra"] = Fraction(rng.randint(1, rng.choice([4, 400, 4000])), 400)
    if rng.random() < 0.85:
        limit = max(quilts.tubes_in(quilts.plan(design).printed) - rng.randrange(2), 1)
        design = quilts.with_limit(rng, design, limit)

        # One fabric has just enough for the strips, or for the extra too, or is a tick short of that.
        letter = rng.choice(design["tube"])
        for_strips = limit * design["tube"].count(letter) * (design["strip"] + 2 * design["seam"])
        to_spare = rng.choice([0, design["extra"], design["extra"], design["extra"] - Fraction(1, 400)])
        design = with_lengths(design, {letter: for_strips + to_spare})
    with quilts.showing(design):
        outcomes[try_extra(design)] += 1
assert len(outcomes) == 4 and min(outcomes.values()) >= 10, outcomes
