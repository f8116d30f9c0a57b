"""Makes random designs and pictures for the scripts, plans them, and reads the instructions."""
import contextlib
import re
from fractions import Fraction

import pngs
import program

UNITS = {"in": 1, "cm": 1, "yd": 36, "m": 100}
NAMES = ["Cotton", "Night sky", "Café au lait", "Kona #1019"]


def length(text):
    *numbers, unit = text.split()
    return sum(map(Fraction, numbers)) * UNITS[unit]


def sections(printed):
    """Returns the overview, and the five numbered sections."""
    return re.split(r"^\d\. ", printed, flags=re.M)


def table(section):
    return [re.split(r"  +", line) for line in section.split("\n\n")[1].splitlines()[1:]]


def random_design(rng, strips, most_columns):
    """Its widths are some runs of multiples of a grain, which may be a single one each."""
    unit = rng.choice(["in", "cm"])
    grain = Fraction(1, 8) if unit == "in" else Fraction(3, 10)
    letters = rng.sample("ABCDEFGHIJKLMNOPxyz0123", rng.randint(2, 16))
    firsts = rng.sample(range(1, 25), rng.randint(1, 5))
    ranges = [(first, first + rng.choice([0, 0, rng.randint(1, 9)])) for first in firsts]
    widths = sorted({grain * count for first, last in ranges for count in range(first, last + 1)})
    seam = grain * rng.randint(1, 4)
    fewest = min(rng.choice([0, 1, 2, rng.randint(0, strips // 2)]), strips // 2)
    return {
        "unit": unit,
        "colors": {letter: rng.randbytes(3) for letter in letters},
        "names": {letter: f"{rng.choice(NAMES)} {number}" for number, letter in enumerate(letters)},
        "tube": rng.choices(letters, k=strips),
        "strip": grain * rng.randint(4, 24),
        "seam": seam,
        "fabric_width": max(widths) + 2 * seam + grain * rng.choice([0, 17, 100, 300]),
        "ranges": ", ".join(
            f"{grain * first} to {grain * last} by {grain}" if first < last else f"{grain * first}"
            for first, last in ranges
        ),
        "widths": widths,
        "width": sum(rng.choices(widths, k=rng.randint(1, most_columns))),
        "steps": (fewest, fewest + rng.choice([0, 1, 3, rng.randint(0, strips // 2), strips])),
        "turn": rng.choice(["yes", "no"]),
    }


@contextlib.contextmanager
def showing(design):
    """Prints the design if a check of it fails."""
    try:
        yield
    except Exception:
        print(design)
        raise


def write_picture(rng, design):
    """Writes a sketch or a PNG, and returns its rows of red, green, blue and opacity."""
    width, height = rng.randint(1, 30), rng.randint(1, 30)
    repeats = rng.choice([0, 0.5, 0.9])

    def draw(random_pixel):
        rows = [[random_pixel()] for _ in range(height)]
        for row in rows:
            while len(row) < width:
                row.append(row[-1] if rng.random() < repeats else random_pixel())
        return rows

    with open("picture", "wb") as file:
        if rng.random() < 0.5:
            rows = draw(lambda: [*rng.randbytes(3), rng.choice([0, rng.randrange(256), 255, 255])])
            file.write(pngs.encode(rows, 8, 6, rng.randrange(2), b"", rng))
            return rows

        pixels = {letter: [*color, 255] for letter, color in design["colors"].items()} | {".": [0] * 4}
        rows = draw(lambda: rng.choice([*pixels]))
        file.writelines("".join(row).encode() + b"\n" for row in rows)
        return [[pixels[letter] for letter in row] for row in rows]


def write_design(design):
    with open("design", "w", encoding="utf-8") as file:
        file.write(
            "units {unit}\nwidth {width}\nstrip {strip}\nseam {seam}\nfabric-width {fabric_width}\n"
            "widths {ranges}\nsteps {steps[0]} to {steps[1]}\nturn {turn}\n".format(**design)
        )
        file.writelines(line + "\n" for line in design.get("limits", []))
        if "extra" in design:
            print("extra", design["extra"], file=file)
        print("tube", *design["tube"], file=file)
        for letter, color in design["colors"].items():
            print("fabric", letter, "#" + color.hex(), design["names"][letter], file=file)


def run(design, **options):
    """Gives the program a design and the last picture that was written, and returns its Answer."""
    write_design(design)
    return program.run("design", "picture", **options)


def plan(design, **options):
    """Does the same for a design that has to get a plan."""
    write_design(design)
    return program.plan("design", "picture", **options)


def tubes_in(printed):
    return int(re.search(r"SEW ([\d,]+)", printed)[1].replace(",", ""))


def with_limit(rng, design, tubes):
    """Adds lines that allow that many tubes and no more. `have` has strips, or a length."""
    cut_width, have, limits = design["strip"] + 2 * design["seam"], {}, []
    letters = rng.sample([*design["colors"]], rng.randint(0, len(design["colors"])))
    tightest = rng.choice(["tubes", *(letter for letter in letters if letter in design["tube"])])
    if tightest == "tubes" or rng.random() < 0.5:
        limits.append(f"tubes {tubes + (tightest != 'tubes') * rng.randrange(3)}")
    for letter in letters:
        per_tube = max(design["tube"].count(letter), 1)
        strips = tubes * per_tube + rng.randrange(per_tube if letter == tightest else 3 * per_tube)
        amount = rng.choice([f"{strips} strips", f"{(strips + 1) * cut_width - Fraction(1, 100)} {design['unit']}"])
        limits.append(f"have {letter} {amount}")
        have[letter] = strips if amount.endswith("strips") else length(amount)
    return design | {"limits": limits, "have": have, "most_tubes": tubes}
