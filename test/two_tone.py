"""A black and white quilt of any columns, for the scripts that draw it as each kind of PNG."""
import program
import quilts

TUBE = "KWWKKKWKWWWWK"


def column(opening):
    return TUBE[opening:] + TUBE[:opening]


def palette(depth, color_type):
    """Goes evenly from black to white, so that an index means what a gray level would."""
    grays = [index * 255 // (2**depth - 1) for index in range(2**depth)] if color_type == 3 else []
    return bytes(gray for gray in grays for _ in range(3))


def planned_columns(file, count, **options):
    """Plans that many columns from a PNG, and returns the fabrics of each."""
    with open("design", "w") as design:
        design.write(f"width {count}\nstrip 1\nwidths 1\nsteps 0 to 6\ntube {TUBE}\n")
        design.write("fabric K black Black\nfabric W white White\n")
    with open("picture.png", "wb") as picture:
        picture.write(file)

    printed = program.plan("design", "picture.png", **options).printed
    rows = quilts.table(quilts.sections(printed)[4])
    assert all(way_up == "upright" for *_, way_up, _ in rows)
    return [fabrics for *_, fabrics in rows]
