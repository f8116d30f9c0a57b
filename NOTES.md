# Notes

## Rules that must always hold
1. I can make every column from my tube by unpicking one seam.
2. No column is upside down unless I allowed that.
3. Neighboring columns never step by more, or less, than my limits.
4. Every column has a width that I allowed, and the finished widths add up to exactly my quilt's width.
5. If I buy what the plan says, I don't run out: every strip and every ring has a seam allowance on both sides, and every ring fits in the tube that it's cut from.
6. If I follow the instructions, I get the quilt in the preview.
7. No other plan within my limits scores better against my picture. For a plan that had to be fitted to my tubes or fabric, that covers just the plans that can be cut in column order.
8. The same pixels give me the same plan and preview, however the PNG was compressed.
9. Whatever file I give as my picture, I get a plan or a plain refusal, and never a crash.
10. If the program exits with 0, saving the preview hasn't cost me the instructions.
11. Unless the plan says that my rings might fit in fewer tubes, they can't.
12. A plan never takes more tubes than I allow, or more of a fabric than I have.
13. If I'm told that my quilt needs at least so many tubes, that many will do, and fewer won't.
14. Unless a fabric is precut, what it's said to take is its strips, with their seam allowances, and my extra, counted once.
15. What I'm told to buy is the shortest length that's sold and covers that.
16. A sketch is planned with its letters lined up as I typed them, or it's refused.
17. A plan says that my picture is too faint exactly when none of its cells has an opacity of 8 or more.
18. A picture with an orientation tag gets the same plan and preview as that picture stored upright.

## Other rules
- A step is the number of strips between the seams at which two rings were opened, the short way round the tube, whichever way up the columns are. So turning a ring over is no step by itself.
- The tube's order is the quilter's. It's rotated and reversed, and never rearranged.
- If one tube is too short for the rings, the plan asks for more of the same, and no ring is pieced from two.
- A plan's score is the distance in Oklab between each patch and the picture under it, from 0 to 255 for each cell, added up over the quilt. Each column adds 1, and a turned one adds 1 more, so that seams and turns that gain nothing are left out. The lowest score wins.
- A cell is one strip tall, and as wide as the largest length that divides every allowed width. Its color is the average of the picture there.
- That average is of red, green and blue in sRGB, each multiplied by the opacity, and of the opacity itself. A distance is multiplied by the cell's opacity, from 0 to 255. Each of these steps rounds to the nearest whole number, with halves going up.
- A sketch is matched by color too, so two fabrics of the same color are alike to it. Its rows have to be equally long, and blank lines are skipped. A carriage return or a form feed at the start of a line is no part of its indent.
- A length is never rounded. It has to be a whole number of 400ths, which covers sixteenths and hundredths, above 0 and at most 10,000.
- The number in a `have` length follows that rule in its own unit, so it may be up to 10,000 yd or m. Yards may also be a whole number of thirds, but not of sixths. A number of tubes or strips is written in digits alone, and is below 2^63.
- A `have` line for a fabric that isn't in the tube is still checked for mistakes, and still adds the "Spare" column.
- A tube has at least two strips. A smallest step of more than half the tube is refused, and a largest step of more than that is no limit.
- A width whose ring is wider than the fabric is refused, even if the plan wouldn't use it.
- If no mix of the widths adds up to the quilt's width, the message names the nearest widths that can be made.
- A plan has at most 8 million cells, with the strips counted up to a multiple of 32, so that scores fit in 32 bits. A PNG has at most 2^28 pixels.
- The time grows with the square of the number of strips: 100,000 of them take about 3 s for 80 slices, or 6 s if columns may be turned.
- The outer edges get seam allowances too, for the binding.
- Rings go to the first tube with room, from the widest, unless a cutting with fewer tubes is found. Then, of two tubes, the one with more of the widest rings comes first, and the next widest decides a tie. Among rings of one width, lower-numbered columns go to earlier tubes. Either way, a tube's rows run from the widest, and its rings may fill it exactly.
- The columns are chosen without regard to the number of tubes, unless their cutting would go over the limit that `tubes` and `have` set. They're then fitted to the limit, and the plan says so under its number of columns, with the tubes that it would have taken.
- A fitted plan may take fewer tubes than its limit. Fabric is counted for the tubes that are sewn.
- If the search for fewer tubes gives up while a fitted plan is still over its limit, the rings are shared among the tubes in column order, and the search starts again from there. The table is in the order above either way.
- If no plan fits the limit, the exit code is 1. The message gives the fewest tubes that any plan takes, the `tubes` line if it's too low, and each fabric that's short of that many, with what it needs in all, including any extra, and what there is. Mistakes in the design or the picture, widths that don't add up and too many cells are reported first.
- A quilt that's too large to fit (README.md) may still be told how many tubes it needs. A plan for that many exists, and if finding the best one would be refused, the message says that too.
- The search for fewer tubes gives up after a fixed amount of work, which should take under a second. It's never timed, so the same inputs give the same plan on any machine.
- Fabric is rounded up to 1/8 yd or 10 cm. It has nothing for shrinkage and squaring up but my `extra`, and nothing for backing or binding. A fabric that isn't in the tube isn't listed, and takes no extra.
- `extra 0` is refused, like any length of 0. With an `extra` line, the plan states the extra even if every fabric is precut.
- If the plan that I'd get without `extra` leaves enough of every fabric for it, only the amounts and the line about shrinkage change. So its "Planned to fit" line may name a limit that leaves the extra out, though the tubes that are sewn allow for it. If that plan would be too large to fit, the lower limit that allows for the extra is still tried.
- A preview is saved only if `--preview` names a file, which can't be one of the inputs, or the ordinary file that standard output goes to, by any name or link. Those are refused with exit 2, once the plan has been made. It's 1,600 pixels on its long side, and each pixel shows the patch at its top left corner. A patch that's at least 4 pixels tall has a seam line along its top, an eighth darker, and one that's as wide has one down its left.
- A PNG's color profile and gamma are ignored, and so is the low byte of a 16-bit sample, except to tell whether it's the transparent color.
- An orientation is understood only as the Exif standard writes it: one 16-bit number from 1 to 8, in the first directory of a chunk that starts with its TIFF header. The first orientation tag decides, even if it's faulty, and what follows it isn't looked at. An eXIf chunk with a wrong checksum makes the PNG damaged, as any chunk does.
- Every sound PNG within the limits is read, and a damaged one is refused with exit 2. That includes a header, palette or transparency chunk that's repeated, comes after the rows or is over 768 bytes. A flaw that leaves no doubt about the pixels, such as a gap among unused codes, may be overlooked.
- If whatever reads the instructions stops early, as `| head` does, the program ends quietly with 141.
- A picture that isn't a PNG is read no further than 64 MB past the first byte that no sketch could have. It's refused for its first mistake if that much is UTF-8, and otherwise as neither a PNG nor a sketch.
