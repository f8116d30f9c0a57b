BARGELLO QUILT, 8 in wide and 8 in tall
It has 4 columns of 4 patches. Every seam is 1/4 in, and every size to cut allows for that.
Planned to fit 1 tube. With no limit, it would take 2.

1. CUT THE STRIPS
Cut each strip 2 1/2 in wide, across the fabric. It has to be 10 in long once it's trimmed.
Each length of fabric has 2 in extra for shrinkage and squaring up. Buy more for the backing and binding.

Letter  Fabric      Strips  They take  Buy     Spare
W       Cream       1       4 1/2 in   1/8 yd  0 in
R       Red         1       4 1/2 in   1/8 yd  0 in
N       Night       1       4 1/2 in   none    2 in
S       Cornflower  1       4 1/2 in   1/8 yd  0 in

2. SEW 1 TUBE
For each tube, join these strips along their long edges, in order, and press the seams one way.
Chalk a line along the back of strip 1, to count from. Then sew strip 4 to strip 1.

Strip  Letter  Fabric
1      W       Cream
2      R       Red
3      N       Night
4      S       Cornflower

3. SLICE THE RINGS
Lay each tube flat, and cut across its seams. Label each ring with its column.

Tube  Cut width  Rings  For columns
1     3 1/2 in   1      1
1     2 1/2 in   2      2, 4
1     1 1/2 in   1      3

4. OPEN THE RINGS
Unpick one seam of each ring, and don't cut it. Lay the columns out face up, from left to right.

Column  Finished width  Unpick between  Top strip  Way up   Fabrics from the top
1       3 in            3 and 4         4          upright  SWRN
2       2 in            2 and 3         3          upright  NSWR
3       1 in            1 and 2         2          upright  RNSW
4       2 in            2 and 3         3          upright  NSWR

5. JOIN THE COLUMNS
Sew them together in order, matching the seams.
The top now measures 8 1/2 in by 8 1/2 in, with a seam allowance all round for the binding.
