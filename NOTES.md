# Notes

## Open questions about the spec
- **What is the step between an upright column and one that's upside down?** The spec doesn't say. Here a step is always the number of strips between the seams at which two rings were opened, the short way round the tube. So turning a ring over is no step by itself.
- **Who orders the stripes?** "The stated tube" is taken to be the quilter's. The program rotates and reverses that order, and never rearranges it.
- **What if the rings need more than one width of fabric?** The plan then asks for several copies of the same tube, and no ring is pieced from two of them.

## Rules that must always hold
1. I can make every column from my tube by unpicking one seam.
2. No column is upside down unless I allowed that.
3. Neighboring columns never step by more, or less, than my limits.
4. Every column has a width that I allowed, and the finished widths add up to exactly my quilt's width.
5. If I buy what the plan says, I don't run out: every strip and every ring has a seam allowance on both sides, and every ring fits in the tube that it's cut from.
6. If I follow the instructions, I get the quilt in the preview.
7. No other plan within my limits scores better against my picture.
