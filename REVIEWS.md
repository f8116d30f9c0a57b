# Reviews

## 2027-01-09, after the `extra` setting

### What I tried
- About 100,000 runs on small random designs with `tubes`, `have` and `extra`, against a search of every plan and every cutting. The scores, tubes, amounts, refusals and the plan without the extra were all as README.md says.
- About 11,000 PNGs from an encoder of my own, of every color type, depth, filter and way of compressing, on one to six cores and through pipes. Each gave the same plan as its plain pixels. As many damaged ones gave that plan or exit 2.
- About 2,600 bed and lap quilts with a limit, the largest PNGs and sketch, and a PNG that was cut short, doubled, put inside another or replaced while it was read.
- Odd lengths, colors, names and line endings, previews saved through links and onto inputs, a full disk, and a preview given back as the picture.

Nothing panicked or hung. I found one small bug.

### Bug: a sketch that's drawn with leading spaces loses its shape, with no warning
The design:

    width 8
    strip 2
    widths 1, 2, 4
    steps 0 to 1
    fabric N black Night
    fabric W white White
    tube NWWW

The sketch, a diagonal ribbon whose first row starts at the margin:

    NN
      NN
        NN
          NN

- **The right answer** is exit 2 at line 2. NOTES.md says that a sketch's rows have to be equally long, and a space inside a row is refused. It would also be right to read the spaces as dots, which gives the diagonal: NWWW, WNWW, WWNW, WWWN. Indenting every row alike is harmless, and isn't at issue.
- **The program** exits with 0 and plans two columns of NWWW, a level stripe. That's its plan for a sketch of solid N. It does the same if the rows are padded with spaces to one length.

### For the owner to decide
The first four are gaps that README.md or NOTES.md already names.

1. **An `extra` can change the quilt, or get it refused,** though the ticket says that it changes only the amounts. This is the open question in NOTES.md. examples/mountains.quilt with `have A 33 cm` has 37 columns from 3 tubes. Add `extra 5`, and it has 33 columns from 2. It says "Planned to fit 2 tubes", but not that the extra is why. examples/wave.quilt with `have W 12 in` gets a plan, and with `extra 1` as well it's refused. Nobody runs out of fabric either way.
2. **The preview can still cost you the instructions, with exit 0,** against rule 10. `quiltplan examples/mountains.quilt examples/mountains.png -p out | tee out` left only the PNG in `out`, ten times out of ten. The instructions do reach the terminal, and running it again gives them back.
3. **A fitted plan can be much worse than another that fits,** since only column order is searched. Take black A and white B, `tube BAAB`, `width 6`, `strip 2`, `fabric-width 4 1/4`, `widths 1, 2, 3`, `steps 2 to 2`, `turn yes` and `tubes 2`, with a sketch of the rows `BABBBB`, `B.BBBA`, `ABAA..` and `BBBA.A`. The plan gets five cells wrong. Columns of 1, 1, 2 and 2 in get three wrong, which is as good as with no limit, and can be cut from two tubes. About 8% of my small fitted plans could be beaten so. I didn't measure it for real quilts.
4. **A quarter-inch seam in a metric design can make a large quilt "too large to fit".** Take examples/mountains.quilt with `width 300`, its tube twice over and `tubes 4`. It's fitted with the usual seam, and refused with `seam 0.635`. The message asks for fewer or rounder widths, and doesn't mention the seam.
5. **A photograph's orientation tag (eXIf) is ignored,** and no page says so. examples/mountains.png gets the same plan when it's tagged as turned a quarter. So a picture that a viewer shows upright may be planned on its side. The preview would show that.
6. **The slowest fits took 9 to 16 s and 447 MB here,** where README.md says about 5 s, or 400 MB. One had 32 strips, `units cm`, `width 157`, `widths 1.5 to 10 by 0.1`, `seam 0.635`, `steps 2 to 4`, `turn yes` and `tubes 2`, with a sketch of noise. The largest ordinary quilts kept to README.md's figures.

## 2027-01-09, a second look at the same code

### What I tried
- About 5,000 PNGs that came with other software, and over 1,500 that libpng wrote with random settings, of up to 8 million rows or a million columns. Each had a random design of up to 300 strips. I decoded it with libpng, scored it by NOTES.md's words and searched for the best plan, and the printed plan always had that score. A few damaged ones were refused.
- All of those again in a build without AVX-512, which many laptops lack, with `STET_CORES` from 1 to 16. The plans and previews were the same, byte for byte.
- About 60,000 runs on bed and lap quilts, 6,700 of them fitted, with the table of rings checked against the columns. None said that its rings might fit in fewer tubes, and no ordinary one was refused as too large.
- Read errors partway through a large PNG, failed and interrupted saves, forty runs saving one preview, closed streams, a socket, and pipes that trickle or stall for over half a minute. Each gave the right plan or a plain failure. If the system won't start a thread, the runtime stops with 102.
- Odd command lines and file names, ranges, amounts and CSS colors.

I found no new bug. The one above, with leading spaces in a sketch, is still there.

### For the owner to decide
1. **A hairline on a large transparent picture is partly or wholly ignored, with exit 0.** README.md says that you can draw just the line that one fabric should follow, and doesn't say how thick it has to be. Take examples/wave.quilt with `tube WBPRMNISL`, and one sine wave in Night's color, across the picture and half its height. One pixel thick at 400 by 300, it's followed, in 21 columns. Two pixels thick at 4,000 by 3,000, the half below the middle is planned as if it weren't there. One pixel thick at 5,000 by 5,000, it gets the plan of an empty picture. Ten pixels are enough at both sizes. This follows from the rounding in NOTES.md, and the preview shows it.
2. **A range whose steps miss its end leaves that width out,** and no page says so. Take examples/wave.quilt with `widths 1 to 2 1/2 by 1` and `width 36 1/2`. It's told that no mix of the widths adds up, with no hint that 2 1/2 isn't one of them. Where the other widths do add up, it just gets a plan without that one.
3. **Fitting in column order costs real quilts something too,** which point 3 above didn't measure. examples/wave.quilt and its sketch, with `width 104`, `fabric-width 42` and `tubes 3`, get a plan that scores 13,266. Another scores 12,315, and fits three tubes with its rings shuffled. That 8% was the worst of 47 fits of the wave, and the middle one was at most about 1% from the best. In 51 fits of the mountains, none was more than about 0.2% from it.
4. **Columns by the millimeter are enough for the slow fits in point 6 above.** Take examples/mountains.quilt and its picture, with `width 200`, `fabric-width 50`, `widths 1 to 10 by 0.1`, its tube twice over and `tubes 6`. It took 13 s, where README.md says about 5 s near the limits.
