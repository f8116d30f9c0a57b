BARGELLO QUILT, 24 cm wide and 20 cm tall
It has 6 columns of 4 patches. Every seam is 0.75 cm, and every size to cut allows for that.

1. CUT THE STRIPS
Cut each strip 6.5 cm wide, across the fabric. It has to be 20 cm long once it's trimmed.
Each length of fabric has 7.5 cm extra for shrinkage and squaring up. Buy more for the backing and binding.

Letter  Fabric  Strips  They take  Buy
W       Cream   2       20.5 cm    0.3 m
R       Red     4       33.5 cm    0.4 m
N       Night   2       20.5 cm    0.3 m

2. SEW 2 TUBES
For each tube, join these strips along their long edges, in order, and press the seams one way.
Chalk a line along the back of strip 1, to count from. Then sew strip 4 to strip 1.

Strip  Letter  Fabric
1      W       Cream
2      R       Red
3      R       Red
4      N       Night

3. SLICE THE RINGS
Lay each tube flat, and cut across its seams. Label each ring with its column.

Tube  Cut width  Rings  For columns
1     7.5 cm     2      1, 2
1     3.5 cm     1      4
2     7.5 cm     1      3
2     3.5 cm     2      5, 6

4. OPEN THE RINGS
Unpick one seam of each ring, and don't cut it. Lay the columns out face up, from left to right.

Column  Finished width  Unpick between  Top strip  Way up   Fabrics from the top
1       6 cm            1 and 2         2          upright  RRNW
2       6 cm            4 and 1         1          upright  WRRN
3       6 cm            1 and 2         2          upright  RRNW
4       2 cm            2 and 3         3          upright  RNWR
5       2 cm            3 and 4         4          upright  NWRR
6       2 cm            4 and 1         1          upright  WRRN

5. JOIN THE COLUMNS
Sew them together in order, matching the seams.
The top now measures 25.5 cm by 21.5 cm, with a seam allowance all round for the binding.
