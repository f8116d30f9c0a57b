# Reviews

## 2027-01-09, after the `extra` setting

### What I tried
- About 100,000 runs on small random designs with `tubes`, `have` and `extra`, against a search of every plan and every cutting. The scores, tubes, amounts, refusals and the plan without the extra were all as README.md says.
- About 11,000 PNGs from an encoder of my own, of every color type, depth, filter and way of compressing, on one to six cores and through pipes. Each gave the same plan as its plain pixels. As many damaged ones gave that plan or exit 2.
- About 2,600 bed and lap quilts with a limit, the largest PNGs and sketch, and a PNG that was cut short, doubled, put inside another or replaced while it was read.
- Odd lengths, colors, names and line endings, previews saved through links and onto inputs, a full disk, and a preview given back as the picture.

Nothing panicked or hung. I found one small bug.

### Bug: a sketch that's drawn with leading spaces loses its shape, with no warning
The design:

    width 8
    strip 2
    widths 1, 2, 4
    steps 0 to 1
    fabric N black Night
    fabric W white White
    tube NWWW

The sketch, a diagonal ribbon whose first row starts at the margin:

    NN
      NN
        NN
          NN

- **The right answer** is exit 2 at line 2. NOTES.md says that a sketch's rows have to be equally long, and a space inside a row is refused. It would also be right to read the spaces as dots, which gives the diagonal: NWWW, WNWW, WWNW, WWWN. Indenting every row alike is harmless, and isn't at issue.
- **The program** exits with 0 and plans two columns of NWWW, a level stripe. That's its plan for a sketch of solid N. It does the same if the rows are padded with spaces to one length.

### For the owner to decide
The first four are gaps that README.md or NOTES.md already names.

1. **An `extra` can change the quilt, or get it refused,** though the ticket says that it changes only the amounts. This is the open question in NOTES.md. examples/mountains.quilt with `have A 33 cm` has 37 columns from 3 tubes. Add `extra 5`, and it has 33 columns from 2. It says "Planned to fit 2 tubes", but not that the extra is why. examples/wave.quilt with `have W 12 in` gets a plan, and with `extra 1` as well it's refused. Nobody runs out of fabric either way.
2. **The preview can still cost you the instructions, with exit 0,** against rule 10. `quiltplan examples/mountains.quilt examples/mountains.png -p out | tee out` left only the PNG in `out`, ten times out of ten. The instructions do reach the terminal, and running it again gives them back.
3. **A fitted plan can be much worse than another that fits,** since only column order is searched. Take black A and white B, `tube BAAB`, `width 6`, `strip 2`, `fabric-width 4 1/4`, `widths 1, 2, 3`, `steps 2 to 2`, `turn yes` and `tubes 2`, with a sketch of the rows `BABBBB`, `B.BBBA`, `ABAA..` and `BBBA.A`. The plan gets five cells wrong. Columns of 1, 1, 2 and 2 in get three wrong, which is as good as with no limit, and can be cut from two tubes. About 8% of my small fitted plans could be beaten so. I didn't measure it for real quilts.
4. **A quarter-inch seam in a metric design can make a large quilt "too large to fit".** Take examples/mountains.quilt with `width 300`, its tube twice over and `tubes 4`. It's fitted with the usual seam, and refused with `seam 0.635`. The message asks for fewer or rounder widths, and doesn't mention the seam.
5. **A photograph's orientation tag (eXIf) is ignored,** and no page says so. examples/mountains.png gets the same plan when it's tagged as turned a quarter. So a picture that a viewer shows upright may be planned on its side. The preview would show that.
6. **The slowest fits took 9 to 16 s and 447 MB here,** where README.md says about 5 s, or 400 MB. One had 32 strips, `units cm`, `width 157`, `widths 1.5 to 10 by 0.1`, `seam 0.635`, `steps 2 to 4`, `turn yes` and `tubes 2`, with a sketch of noise. The largest ordinary quilts kept to README.md's figures.
