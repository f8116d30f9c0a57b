BARGELLO QUILT, 6 in wide and 6 in tall
It has 4 columns of 3 patches. Every seam is 3/8 in, and every size to cut allows for that.

1. CUT THE STRIPS
Cut each strip 2 3/4 in wide, across the fabric. It has to be 40 in long once it's trimmed.
Buy more for shrinkage and squaring up, and for the backing and binding.

Letter  Fabric  Strips  They take  Buy     Spare
W       Cream   1       2 3/4 in   1/8 yd  1 3/4 in
R       Red     1       2 3/4 in   1/8 yd  1 3/4 in
N       Night   1       2 3/4 in   1/8 yd  1 3/4 in

2. SEW 1 TUBE
For each tube, join these strips along their long edges, in order, and press the seams one way.
Chalk a line along the back of strip 1, to count from. Then sew strip 3 to strip 1.

Strip  Letter  Fabric
1      W       Cream
2      R       Red
3      N       Night

3. SLICE THE RINGS
Lay each tube flat, and cut across its seams. Label each ring with its column.

Tube  Cut width  Rings  For columns
1     2 3/4 in   1      1
1     2 1/4 in   2      2, 3
1     1 3/4 in   1      4

4. OPEN THE RINGS
Unpick one seam of each ring, and don't cut it. Lay the columns out face up, from left to right.

Column  Finished width  Unpick between  Top strip  Way up   Fabrics from the top
1       2 in            3 and 1         1          upright  WRN
2       1 1/2 in        1 and 2         2          upright  RNW
3       1 1/2 in        2 and 3         3          upright  NWR
4       1 in            3 and 1         1          upright  WRN

5. JOIN THE COLUMNS
Sew them together in order, matching the seams.
The top now measures 6 3/4 in by 6 3/4 in, with a seam allowance all round for the binding.
