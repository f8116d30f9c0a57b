# Notes

## Rules that must always hold
1. I can make every column from my tube, as I ordered its strips, by unpicking one seam. No column is upside down unless I allowed that.
2. Neighboring columns never step by more, or less, than my limits.
3. Every column has a width that I allowed, and the finished widths add up to exactly my quilt's width.
4. If I buy what the plan says, I don't run out. Every strip and every ring has a seam allowance on both sides, and every ring fits whole in the tube that it's cut from. Unless a fabric is precut, it's said to take its strips and my extra, counted once. What I'm told to buy is the shortest length that's sold and covers that.
5. A plan never takes more tubes than I allow, or more of a fabric than I have.
6. What I'm told about the fewest tubes is true. Unless the plan says that my rings might fit in fewer, they can't. If I'm told that my quilt needs at least so many, that many will do, and fewer won't.
7. No other plan within my limits scores better against my picture. For a plan that had to be fitted to my tubes or fabric, that covers just the plans that can be cut in column order.
8. If I follow the instructions, I get the quilt in the preview.
9. If the program exits with 0, saving the preview hasn't cost me the instructions. The exception is a pipe that leads to the preview's file, as in `-p out | tee out`, since the program can't tell where a pipe leads.
10. The same picture gives me the same plan and preview, however the PNG was compressed, and whether it's stored upright or with an orientation tag.
11. A sketch is planned with its letters lined up as I typed them, or it's refused.
12. A plan says that my picture is too faint exactly when none of its cells has an opacity of 8 or more.
13. Whatever file I give as my picture, I get a plan or a plain refusal, and never a crash.

## Other rules

### The design
- A length is never rounded. It has to be a whole number of 400ths, which covers sixteenths and hundredths, above 0 and at most 10,000. So `extra 0` is refused. The number in a `have` length follows that rule in its own unit, so it may be up to 10,000 yd or m, and yards may also be a whole number of thirds, but not of sixths.
- A number of tubes or strips is written in digits alone, and is below 2^63.
- A tube has at least two strips. A step is counted the short way round it, so a smallest step of more than half the tube is refused, and a largest step of more than that is no limit.
- A width whose ring is wider than the fabric is refused, even if the plan wouldn't use it.
- A fabric that isn't in the tube isn't listed, and takes no extra. Its `have` line is checked for mistakes all the same, and adds the "Spare" column.

### The picture
- A sketch's rows have to be equally long. A carriage return or a form feed at the start of a line is no part of its indent.
- A PNG has at most 2^28 pixels. Every sound one within that limit is read, and a damaged one is refused with exit 2. That includes a wrong checksum on any chunk, even eXIf, and a header, palette or transparency chunk that's repeated, comes after the rows or is over 768 bytes. A flaw that leaves no doubt about the pixels, such as a gap among unused codes, may be overlooked.
- A PNG's color profile and gamma are ignored, and so is the low byte of a 16-bit sample, except to tell whether it's the transparent color.
- An orientation is understood only as the Exif standard writes it: one 16-bit number from 1 to 8, in the first directory of a chunk that starts with its TIFF header. The first orientation tag decides, even if it's faulty, and what follows it isn't looked at.
- A picture that isn't a PNG is read no further than 64 MB past the first byte that no sketch could have. It's refused for its first mistake if that much is UTF-8, and otherwise as neither a PNG nor a sketch.

### The score
- A plan's score is the distance in Oklab between each patch and the picture under it, from 0 to 255 for each cell, added up over the quilt. Each column adds 1, and a turned one adds 1 more, so that seams and turns that gain nothing are left out. The lowest score wins. A sketch is matched by color too, so two fabrics of the same color are alike to it.
- A cell is one strip tall, and as wide as the largest length that divides every allowed width. Its color is the average of the picture there: of red, green and blue in sRGB, each multiplied by the opacity, and of the opacity itself. A distance is multiplied by the cell's opacity, from 0 to 255. Each of these steps rounds to the nearest whole number, with halves going up.
- A plan has at most 8 million cells, with the strips counted up to a multiple of 32, so that scores fit in 32 bits.
- The time grows with the square of the number of strips: 100,000 of them take about 3 s for 80 slices, or 6 s if columns may be turned.

### Tubes and fabric
- Rings go to the first tube with room, from the widest, unless a cutting with fewer tubes is found. Then, of two tubes, the one with more of the widest rings comes first, and the next widest decides a tie. Among rings of one width, lower-numbered columns go to earlier tubes. Either way, a tube's rows run from the widest, and its rings may fill it exactly.
- The search for fewer tubes is never timed, so the same inputs give the same plan on any machine. If it gives up while a fitted plan is over its limit, the rings are shared among the tubes in column order, and it starts again from there. The table is in the order above either way.
- A fitted plan may take fewer tubes than the limit that it states, and fabric is counted for the tubes that are sewn. If the plan that I'd get without `extra` would be too large to fit, the lower limit that allows for the extra is tried.
- Fabric is rounded up to 1/8 yd or 10 cm. It has a seam allowance at the quilt's outer edges, for the binding, and nothing for the backing or the binding itself. With an `extra` line, the plan states the extra even if every fabric is precut.

### Refusals
- If no mix of the widths adds up to the quilt's width, the message names the nearest widths that can be made.
- A refusal for too few tubes names the `tubes` line if it's too low, and each fabric that's short, with what it needs in all, including any extra, and what there is. If the tubes that it asks for would make the quilt too large to fit, it says that too. Mistakes in the design or the picture, widths that don't add up and too many cells are reported first.
- If whatever reads the instructions stops early, as `| head` does, the program ends quietly with 141.

### The preview
- A preview is saved only if `--preview` names a file. One that would overwrite an input, or the ordinary file that standard output goes to, is refused by any name or link, once the plan has been made.
- It's 1,600 pixels on its long side, and each pixel shows the patch at its top left corner. A patch that's at least 4 pixels tall has a seam line along its top, an eighth darker, and one that's as wide has one down its left.
