BARGELLO QUILT, 6 in wide and 10 in tall
It has 3 columns of 5 patches. Every seam is 1/4 in, and every size to cut allows for that.

1. CUT THE STRIPS
Cut each strip 2 1/2 in wide, across the fabric. It has to be 6 in long once it's trimmed.
Buy more for shrinkage and squaring up, and for the backing and binding.

Letter  Fabric  Strips  They take  Buy
K       Black   2       5 in       1/4 yd
W       White   4       10 in      3/8 yd
R       Red     2       5 in       1/4 yd
Y       Yellow  2       5 in       1/4 yd

2. SEW 2 TUBES
For each tube, join these strips along their long edges, in order, and press the seams one way.
Chalk a line along the back of strip 1, to count from. Then sew strip 5 to strip 1.

Strip  Letter  Fabric
1      K       Black
2      W       White
3      R       Red
4      W       White
5      Y       Yellow

3. SLICE THE RINGS
Lay each tube flat, and cut across its seams. Label each ring with its column.

Tube  Cut width  Rings  For columns
1     3 1/2 in   1      3
1     2 1/2 in   1      1
2     1 1/2 in   1      2

4. OPEN THE RINGS
Unpick one seam of each ring, and don't cut it. Lay the columns out face up, from left to right.

Column  Finished width  Unpick between  Top strip  Way up       Fabrics from the top
1       2 in            5 and 1         1          upright      KWRWY
2       1 in            1 and 2         2          upright      WRWYK
3       3 in            5 and 1         5          upside down  YWRWK

5. JOIN THE COLUMNS
Sew them together in order, matching the seams.
The top now measures 6 1/2 in by 10 1/2 in, with a seam allowance all round for the binding.
