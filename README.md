# quiltplan

Plans a bargello quilt that looks like your drawing. You sew strips into a tube, slice the tube into rings, and open each ring at a different seam. quiltplan chooses each ring's width and opening, prints the fabric to buy and the sewing instructions, and saves a preview.

    stet release -o out/quiltplan
    out/quiltplan examples/mountains.quilt examples/mountains.png --preview out/mountains.png
    out/quiltplan examples/wave.quilt examples/wave.txt --preview out/wave.png > out/wave-plan.txt

It exits with 1 if it can't make a plan from the widths, with 2 for a mistake in the input, and with 3 if it couldn't write the result. A preview that would overwrite an input, or the file that the instructions go to, is refused with 2.

## The design
A design has one setting on each line. A line that starts with `#` is a comment. Write a length as `2`, `2.5`, `1/2` or `2 1/2`. Sizes are finished ones, and the program adds the seam allowances. The file may be up to 32 MB.

| Setting | Meaning | If it's left out |
|-|-|-|
| `fabric N #2b1b45 Night sky` | A letter or digit, a CSS color such as `navy` or `rgb(43, 27, 69)`, and a name. Give up to sixteen. | required |
| `tube WBNB WBNB` | The strips, in order round the tube. Spaces are ignored. | each fabric once, in order |
| `strip 1 1/2` | A strip's height. The quilt is as tall as all the strips together. | required |
| `width 36` | The quilt's width. | required |
| `widths 1/2, 1 to 3 by 1/4` | The widths that a column may have, as lengths and ranges. | required |
| `steps 1 to 2` | The fewest and the most strips between the seams at which two neighbors are opened. | required |
| `turn yes` | Whether a column may be turned upside down. | `no` |
| `units cm` | `in` or `cm`. | `in` |
| `seam 3/8` | The seam allowance. | 1/4 in or 0.75 cm |
| `fabric-width 42` | The length of a trimmed strip, all of which can be cut into rings. | 40 in or 100 cm |

With `steps 1 to …` every seam shifts the stripes, so a level stretch of the drawing zigzags. `steps 0 to …` lets it lie flat.

With `turn yes`, the stripes can jump beside a turned column, because a step is counted between the opened seams, whichever way up the columns are. Even `steps 0 to 0` allows ABCD next to DCBA.

## The picture
It's a PNG, or a text sketch in the fabrics' letters, like examples/wave.txt. A sketch may be up to 256 MB. The picture is stretched to fill the quilt. Any fabric will do where a PNG is transparent or a sketch has a dot, so you can draw just the line that one fabric should follow. Every column has all of the tube's strips, so waves, ridges and ribbons come out well, and closed shapes don't.

## The tubes
If one tube is too short for the rings, the plan asks for the fewest tubes that they can be cut from. Some freak sets of rings would take too long to settle, so the search gives up after a fixed amount of work, which takes about a third of a second. The plan then has the best cutting that was found, and this line above its table of rings:

    These rings might fit in fewer tubes.

You can follow that plan like any other, and the program still exits with 0. At worst, you sew more tubes than you had to. Without that line, no cutting takes fewer.

## How it works
The picture is divided into thin vertical slices (src/slices.stet). Each cell gets a table of sixteen bytes, which say how far each fabric is from its color. A byte shuffle of that table by the tube's order scores up to 64 openings at once, and only the cells that differ from the slice before are scored again (src/score.stet). Dynamic programming then finds the best sequence of openings and widths (src/sweep.stet).

Rings go to the first tube with room. Unless their total width shows that's the best, a search looks for fewer tubes (src/packing.stet). A linear program suggests which tubes to try first (src/blend.stet), and prices for the rings that rule most other ways out (src/prices.stet).

A PNG is decompressed a piece at a time, straight into the slices, and a large one is shared among the cores (src/png_jobs.stet). The preview is written from runs of color. So neither is held as pixels, unless the PNG is interlaced.

`slow/round.py out/quiltplan` times 200 king-size quilts, of 96 to 120 inches and 48 to 240 strips. On four cores, each with its preview, they average:

| Picture | Time | Memory |
|-|-|-|
| A sketch of 200 by 200 letters | 3 ms | 5 MB |
| A drawing of 2,000 by 2,000 pixels | 6 ms | 6 MB |
| A photograph of 4,000 by 3,000 pixels | 22 ms | 13 MB |

## How sure it is
Apart from one about PNGs, the proofs start from the design once it has been read, and from the picture once it has been averaged into cells. They stop at the numbers that go into the instructions, and at the preview's rows before they're compressed.

**Proved:**
- Reading the header of a PNG's compressed block, and building the tables for its codes, never panics, whatever its bits are (src/tokenizer.stet). That the tables are right, and that the rest of the reader never panics, is only tested. That includes the search for headers at which cores can start (src/segments.stet).
- A design that has been read is left without a plan only if no mix of its widths adds up to the quilt's width, or if it would have over 8 million cells, counted as NOTES.md says (src/grid.stet).
- Otherwise the search always ends with a plan, and never overflows or panics (src/search.stet).
- In that plan, each column is opened at a seam of the tube, and is upside down only if that's allowed. Every step is within the limits. Every width is an allowed one, and they add up to exactly the quilt's width.
- No other plan that keeps those rules has a lower score (src/plan_score.stet), given each cell's distances from the fabrics. That covers the byte shuffles, scoring only the cells that change, sharing that among cores, and the sweep. Working out the distances is only tested.
- The fabrics that are worked out for a column are exactly the tube's, parted at one seam, and reversed only if the column is turned.
- Each column gets one ring, with a seam allowance on both sides, and the rings that are cut from a tube fit in it.
- If the search says that it's sure, no cutting of the plan's rings takes fewer tubes (src/quantities.stet). That covers all of its shortcuts, whatever the linear program suggests.
- A fabric's amount covers its strips in every tube, each with both seam allowances, and is rounded up to the next length that's sold.
- The rows that are worked out for the table of rings have each ring once, under its own tube and width. The strip numbers that are worked out for opening a ring give that column's fabrics.
- The preview has at least one pixel, and exactly as many as its header says. Each is drawn in the palette's entry for its patch's fabric, or for that fabric's seam line (src/preview.stet).

The last six are about calls that return: they rule out a wrong answer, and not a panic. The longer proofs are in src/proofs/, and the sweep's goes by way of a plain model, src/recurrence.stet.

**Checked on every run,** before the search, since its proof relies on it: the cells have the quilt's strips and slices, and no cell's color is more than its opacity.

**Only tested:**
- Averaging the picture into cells, which is compared with a plain version.
- Each cell's distances from the fabrics. They're estimated in single precision and compared with their definition, and test/colors.stet checks every color against the error that's allowed for.
- That all of this adds up to the score in NOTES.md. test/best.py works scores out from the picture and those words alone, for 127 random designs, and finds no better plan than the printed one.
- That the search for fewer tubes gets an answer. test/ordinary.stet settles 100,000 ordinary quilts on a twentieth of the allowed work, and test/tubes.py tries freak ones. Other tests check the order of the tubes, that first fit is kept unless it's beaten, and that the plan says so when the search isn't sure.
- The nearest widths that are suggested for a design that's refused.
- Writing the numbers out as instructions, and writing the preview's palette, compressed rows and checksums. test/sew.py follows the instructions for 215 random designs, with sketches and PNGs and with tubes of up to thousands of strips. It compares each quilt with every pixel of its preview.
- Reading designs, sketches and PNGs, and refusing damaged ones. The PNG reader is compared with a plain one, on one core and on several, with its jobs in random orders. Every color type and depth is shared among cores, as noise and as a drawing.
- That the compression makes no difference. test/compression.py compresses 24 drawings of pen strokes in 15 ways each, and expects the same plan and preview. With the stream damaged, it expects that plan or a refusal.
- That a wrong design or picture is refused even if it's larger than memory, or endless (test/oversized.py). Other tests limit the memory for reading a design's widths, a sketch's lines and a PNG's chunks.
- That the preview never overwrites the instructions. test/redirect.py sends both to files by many names and links. The program can't tell where a pipe leads, so `-p out | tee out` isn't refused.
