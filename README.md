# quiltplan

quiltplan plans a bargello quilt that looks like your drawing. To make such a quilt, you sew strips of fabric into a tube, slice the tube into rings, and open each ring at a different seam. The opened rings are the quilt's columns. quiltplan chooses each ring's width and opening, prints the fabric to buy and the sewing instructions, and saves a preview.

## A first quilt
You give it two files. The first is a design, which has your fabrics and sizes. This one, examples/ribbon.quilt, is for a quilt 8 inches wide, from a tube of one dark strip and three light ones. A column may be 1, 2 or 4 inches wide, and its stripes may be shifted by up to one strip from its neighbor's.

    width 8
    strip 2
    widths 1, 2, 4
    steps 0 to 1
    fabric N navy Night
    fabric W ivory Cream
    tube NWWW

The second is a picture, which can be a PNG or a sketch in the fabrics' letters. This sketch, examples/ribbon.txt, asks for a dark ribbon from corner to corner. A dot means that any fabric will do.

    NN......
    ..NN....
    ....NN..
    ......NN

Build the program once, and then run it from the top of this project:

    stet release -o out/quiltplan
    out/quiltplan examples/ribbon.quilt examples/ribbon.txt --preview out/ribbon.png

It saves a picture of the finished quilt as out/ribbon.png, and prints a plan in five steps. The first step says what to buy:

    Letter  Fabric  Strips  They take  Buy
    N       Night   1       2 1/2 in   1/8 yd
    W       Cream   3       7 1/2 in   1/4 yd

Once you've sewn the tube and sliced it, the fourth step says where to open each ring:

    Column  Finished width  Unpick between  Top strip  Way up   Fabrics from the top
    1       2 in            4 and 1         1          upright  NWWW
    2       2 in            3 and 4         4          upright  WNWW
    3       2 in            2 and 3         3          upright  WWNW
    4       2 in            1 and 2         2          upright  WWWN

There are two larger examples to try. The second command saves its plan in a file.

    out/quiltplan examples/mountains.quilt examples/mountains.png --preview out/mountains.png
    out/quiltplan examples/wave.quilt examples/wave.txt --preview out/wave.png > out/wave-plan.txt

## What you can rely on
It's proved that every column can be made from your tube, that the steps and widths are ones that you allow, and that the widths add up to your quilt's. It's also proved that the amounts of fabric include every seam allowance, and that a plan keeps to the tubes and fabric that you have. And it's proved that no other plan with your widths, steps and turns scores better against your picture, unless yours had to be changed to use fewer tubes.

Reading your files, measuring how alike two colors are, and writing out the instructions and the preview's file are only tested. [How sure it is](#how-sure-it-is), at the end, has the exact list. The sections in between are the fine print, and NOTES.md has the smaller rules.

## The design
A design has one setting on each line. A line that starts with `#` is a comment. Write a length as `2`, `2.5`, `1/2` or `2 1/2`. Sizes are finished ones, and the program adds the seam allowances. The file may be up to 32 MB.

| Setting | Meaning | If it's left out |
|-|-|-|
| `fabric N #2b1b45 Night sky` | A letter or digit, a CSS color such as `navy` or `rgb(43, 27, 69)`, and a name. Give up to sixteen. | required |
| `tube WBNB WBNB` | The strips, in order round the tube. Spaces are ignored. | each fabric once, in order |
| `strip 1 1/2` | A strip's height. The quilt is as tall as all the strips together. | required |
| `width 36` | The quilt's width. | required |
| `widths 1/2, 1 to 3 by 1/4` | The widths that a column may have, as lengths and ranges. A range's steps have to land on its end, so `1 to 2 1/2 by 1` is refused. | required |
| `steps 1 to 2` | The fewest and the most strips between the seams at which two neighbors are opened. | required |
| `turn yes` | Whether a column may be turned upside down. | `no` |
| `units cm` | `in` or `cm`. | `in` |
| `seam 3/8` | The seam allowance. | 1/4 in or 0.75 cm |
| `fabric-width 42` | The length of a trimmed strip, all of which can be cut into rings. | 40 in or 100 cm |
| `tubes 2` | The most tubes that you'll sew. | no limit |
| `have N 1/2 yd` | All that you have of one fabric, and you won't buy more. Give a length in `in` or `yd` (thirds too), or in `cm` or `m` for a metric design. Or give `6 strips`, already cut to size. | it's bought |
| `extra 4 1/2` | The length that each fabric loses to washing and straightening, before its first strip is cut. | nothing is added |

The `extra` counts once for each fabric in the tube, however many strips and tubes there are, and precut strips lose nothing. "They take" includes it, and "Buy" and "Spare" follow from that total. It changes only those amounts, unless a fabric that you have would run out (below).

With `steps 1 to …`, neighbors are always opened at different seams, so a level stretch of the drawing usually zigzags. `steps 0 to …` lets it lie flat. A step doesn't always shift the stripes, though, because a tube can repeat itself. With `tube ABC ABC`, a step of 3 moves nothing.

Give the seam that you'll really sew. If you write `seam 0.65` in a metric design but sew a true quarter inch, each column comes out 0.03 cm too wide, which is about 1 cm over 37 columns.

With `turn yes`, the stripes can jump beside a turned column, because a step is counted between the opened seams, whichever way up the columns are. Even `steps 0 to 0` allows ABCD next to DCBA.

## The picture
The picture is a PNG, or a text sketch in the fabrics' letters, like examples/wave.txt. A sketch may be up to 256 MB. Either kind is stretched to fill the quilt. Any fabric will do where a PNG is transparent or a sketch has a dot, so you can draw just the line that one fabric should follow. Every column has all of the tube's strips, so waves, ridges and ribbons come out well, and closed shapes don't.

A PNG is rotated or mirrored as its orientation tag says, so a photograph is planned the way up that it was taken. All eight orientations are read, in either byte order. Only the first eXIf chunk counts, and only if it comes before the rows. If it has no orientation that can be understood, the picture is read as it's stored.

In a sketch, use dots to move letters over. You may indent it, but every row has to begin with exactly the same spaces and tabs as the first, or it's refused. Blank lines and trailing spaces are ignored.

Draw a line in a solid color, and **at least a tenth as thick as a strip is tall** in your picture. For 27 strips, that's 12 pixels on a picture that's 3,000 tall. The picture is averaged into cells that are one strip tall, and a thinner line may fade away. If no cell's opacity reaches 8 out of 255, you still get a plan, a preview and exit 0, with this line under the number of columns and any "Planned to fit" line:

    The picture is empty, or too faint to follow. Try thicker lines.

A hairline beside bolder marks, or on a solid background, gets no warning, though it may be ignored. So look at the preview before you buy.

## The tubes
If one tube is too short for the rings, the plan asks for the fewest tubes that they can be cut from. Some freak sets of rings would take too long to settle, so the search gives up after a fixed amount of work, which takes about a third of a second. The plan then has the best cutting that was found, and this line above its table of rings:

    These rings might fit in fewer tubes.

You can follow that plan like any other, and the program still exits with 0. At worst, you sew more tubes than you had to. Without that line, no cutting takes fewer.

## Planning within what you have
Your limit is the most whole tubes that the `tubes` line and all the `have` lines allow. A length loses any `extra` first, and then yields only whole strips, each with both seam allowances. With any `have` line, the table of fabrics also shows what's spare.

If the best plan is within your limit, you get that plan. Otherwise other columns are chosen, and the plan says so under its number of columns:

    Planned to fit 2 tubes. With no limit, it would take 3.

Such a fitted plan scores at least as well as any that can be cut within your limit *in column order*: from the first tube until the next ring won't fit, then from the second, and so on. A plan that only fits when its rings are shuffled among the tubes might score better, and isn't looked for. In about 50 fits of each example, that cost up to 8% of the score for the wave, and about 0.2% for the mountains. You don't have to cut in column order. The table of rings is made as usual, and never goes over your limit.

With an `extra`, you get the plan that you'd get without it, as long as that leaves enough of every fabric. If it was fitted, it then states the limit that it would without the extra. If a length that you have covers its strips but not the extra too, the plan is fitted to fewer tubes or refused, so that you don't run out. Finding that out can take a second fitting, and so twice the times below.

If no plan fits, however it's cut, the program exits with 1. It says how many tubes the quilt needs at least, and which of your lines fall short of that.

Fitting takes under half a second and about 140 MB for the largest ordinary quilt: 120 in or 300 cm wide and 120 strips, with the usual seam, fabric at least 20 in or 50 cm wide, and columns of 1/2 to 4 in by quarters or 1 to 10 cm by halves. It keeps a score for each slice, each strip (counted up to a multiple of 32), and each place along the tubes that the rings up to that slice could end at. Places are as far apart as the largest length that divides every ring. Fitting is refused with exit 1 if that makes **over 100 million scores, or if the scores times the number of widths is over 10 billion**, with at least one place counted for each slice. Near those limits, fits have taken up to 16 s and 447 MB. Fewer widths, rounder ones, a rounder seam and a lower limit all make for fewer scores. For a quarter-inch seam in a metric design, try `seam 0.65` in place of `seam 0.635`, and sew that much, or your quilt will be a little too wide.

## Exit codes
The program exits with 0 when it has printed a plan. It exits with 1 if it can't make a plan from the widths or within your tubes and fabric, with 2 for a mistake in the input, and with 3 if it couldn't write the result. A preview that would overwrite an input, or the file that the instructions go to, is refused with 2.

## How it works
The picture is divided into thin vertical slices (src/slices.stet). Each cell gets a table of sixteen bytes, which say how far each fabric is from its color. A byte shuffle of that table by the tube's order scores up to 64 openings at once, and only the cells that differ from the slice before are scored again (src/score.stet). Dynamic programming then finds the best sequence of openings and widths (src/sweep.stet).

Rings go to the first tube with room (src/cutting.stet). Unless their total width shows that's the best, a search looks for fewer tubes (src/packing.stet). A linear program suggests which tubes to try first (src/blend.stet), and prices for the rings that rule most other ways out (src/prices.stet).

To fit a plan to a limit, a second dynamic program also follows how far along the tubes the rings have come (src/fitting.stet). The two share their walk across the scores (src/score_walk.stet) and their steps (src/steps.stet), and src/pattern.stet decides which plan you get. A plan's widths could be rearranged to suit any cutting, so column order also gives the fewest tubes that any plan can take (src/column_order.stet).

Only src/main.stet touches files, and its `read_picture` says which reader a picture gets. A PNG is decompressed a piece at a time, straight into the slices, and a large one is shared among the cores (src/png_jobs.stet). The preview is written from runs of color. So neither is held as pixels, unless the PNG is interlaced. A rotated PNG is sliced as it's stored, and then its cells are put upright (src/orientation.stet).

`slow/round.py out/quiltplan` times 200 king-size quilts, of 96 to 120 inches and 48 to 240 strips. On four cores, each with its preview, they average:

| Picture | Time | Memory |
|-|-|-|
| A sketch of 200 by 200 letters | 3 ms | 5 MB |
| A drawing of 2,000 by 2,000 pixels | 6 ms | 6 MB |
| A photograph of 4,000 by 3,000 pixels | 22 ms | 13 MB |

## How sure it is
The proofs start once your design has been read, and your picture has been averaged into cells (NOTES.md). They stop at the numbers that go into the instructions, and at the preview's pixels. So reading the files and writing the results are only tested, apart from one step in reading a PNG.

**These are proved of every plan, fitted or not:**
- Each column is the tube's fabrics, opened at one seam, and is upside down only if you allow that. The strip numbers for opening its ring give just those fabrics.
- Every step is within your limits. Every width is one that you allow, and they add up to exactly the quilt's width (src/plan.stet).
- Each column gets one ring, with a seam allowance on both sides, and each tube is long enough for its rings. The table of rings has each ring once, under its own tube and width.
- The plan's rings can't be cut from fewer tubes, unless the search for fewer gave up (src/cutting.stet). That the plan then says so is only tested.
- The plan never takes more tubes than you allow, or more of a fabric than you have, counting any extra (src/pattern.stet). If the search for fewer tubes gives up while it's over your limit, this rests on a check, below.
- What a fabric takes is its strips for all the tubes, each with both seam allowances, and your extra once. Precut strips take no extra (src/supply.stet).
- What you're told to buy is the shortest length that's sold and covers that. What's spare is what you have or buy, less what the fabric takes.
- The picture is found too faint exactly when none of its cells has an opacity of 8 or more (src/slices.stet). That the plan then says so is only tested, by test/best.py.
- Every pixel of the preview shows its patch's fabric, or that fabric's seam line (src/preview.stet).

**These are proved about which plan you get:**
- Unless the plan is fitted, no other with your widths, steps and turns has a better score (src/plan_score.stet). The score adds up how far each fabric's color is from the picture's, and working out those distances is only tested.
- If the plan that you'd get with no limit is within your limit, you get it unchanged.
- No plan that can be cut in column order within your limit scores better than a fitted one. One that needs its rings shuffled among the tubes may. The limit that a fitted plan states is the most tubes that your lines allow, but it may leave out the extra.

**These are proved about refusals:**
- You're told that no mix of the widths adds up, or that they make too many slices, only if that's so. Too many means over 8 million cells, counted as NOTES.md says (src/grid.stet).
- If you're told that a quilt needs at least so many tubes, your lines don't allow that many, some plan can be cut from that many, and none from fewer (src/column_order.stet).
- A design with `tubes` or `have` may also be refused as too large to fit. That you otherwise get a plan whenever there are enough tubes is only tested.

Those proofs rule out a wrong answer, and not a crash. **Two jobs are also proved never to crash:**
- One is checking the widths, and then finding the best plan with no limit, which always ends with one (src/search.stet).
- The other is a step in reading a PNG, which sets up the codes for a block of compressed data, whatever its bytes are (src/tokenizer.stet).

**Two things are checked as the program runs,** because a proof relies on them. If a check failed, the program would stop with no plan.
- Before the search, it checks that the picture's cells match the quilt's strips and slices, and that each has a valid color.
- If a fitted plan's rings fall back on column order, it checks that they're still within your limit once they're sorted for the table.

**The rest is only tested:**
- Averaging the picture into cells is compared with a plain version.
- Each cell's distances from the fabrics are estimated in single precision, and compared with their definition. test/colors.stet checks every color against the error that's allowed for.
- All of this has to add up to the score in NOTES.md. test/best.py works scores out from the picture and those words alone, for 127 random designs, and finds no better plan than the printed one.
- The search for fewer tubes should get an answer. test/ordinary.stet settles 100,000 ordinary quilts on a twentieth of the allowed work, and test/tubes.py tries freak ones. Other tests check the order of the tubes, that first fit is kept unless it's beaten, and that the plan says so when the search isn't sure.
- Fitting should give a plan whenever there are enough tubes, and be refused only beyond its limits on size. It's compared with plain searches in src/fitting.tests and test/best.py, and test/fit.py times the largest quilts. Other tests check which lines are said to fall short, the tubes that it would take with no limit, and the table's order when the rings fall back on column order.
- An `extra` should change only the amounts, unless a fabric would run out. test/sew.py plans 300 random designs with and without one, and checks which limit a fitted plan states.
- The nearest widths that are suggested for a refused design are checked on examples.
- The numbers have to be written out as instructions, and the preview as a palette, compressed rows and checksums. test/sew.py follows the instructions for 215 random designs, with sketches and PNGs and with tubes of up to thousands of strips, and tries 200 more with limits on tubes and fabric. It compares each quilt with every pixel of its preview.
- Designs, sketches and PNGs have to be read, and damaged ones refused. The PNG reader is compared with a plain one, on one core and on several, with its jobs in random orders. Every color type and depth is shared among cores, as noise and as a drawing.
- A picture with an orientation tag should get the plan and preview of that picture stored upright. test/orientation.py stores 30 random pictures in all eight ways, and other tests compare their cells, and try faulty tags.
- The compression should make no difference. test/compression.py compresses 24 drawings of pen strokes in 15 ways each, and expects the same plan and preview. With the stream damaged, it expects that plan or a refusal.
- A wrong design or picture should be refused even if it's larger than memory, or endless (test/oversized.py). Other tests limit the memory for reading a design's widths, a sketch's lines and a PNG's chunks.
- The preview should never overwrite the instructions. test/redirect.py sends both to files by many names and links. The program can't tell where a pipe leads, so `-p out | tee out` isn't refused.

`stet prove --thorough` runs the proofs, and `stet test --thorough --scripts` runs the tests.
