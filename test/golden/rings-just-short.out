BARGELLO QUILT, 17 in wide and 6 in tall
It has 6 columns of 3 patches. Every seam is 1/4 in, and every size to cut allows for that.

1. CUT THE STRIPS
Cut each strip 2 1/2 in wide, across the fabric. It has to be 9 15/16 in long once it's trimmed.
Buy more for shrinkage and squaring up, and for the backing and binding.

Letter  Fabric  Strips  They take  Buy
A       White   3       7 1/2 in   1/4 yd
B       Red     3       7 1/2 in   1/4 yd
C       Black   3       7 1/2 in   1/4 yd

2. SEW 3 TUBES
For each tube, join these strips along their long edges, in order, and press the seams one way.
Chalk a line along the back of strip 1, to count from. Then sew strip 3 to strip 1.

Strip  Letter  Fabric
1      A       White
2      B       Red
3      C       Black

3. SLICE THE RINGS
Lay each tube flat, and cut across its seams. Label each ring with its column.

Tube  Cut width  Rings  For columns
1     5 in       1      2
1     4 in       1      5
2     3 in       3      1, 4, 6
3     2 in       1      3

4. OPEN THE RINGS
Unpick one seam of each ring, and don't cut it. Lay the columns out face up, from left to right.

Column  Finished width  Unpick between  Top strip  Way up   Fabrics from the top
1       2 1/2 in        3 and 1         1          upright  ABC
2       4 1/2 in        1 and 2         2          upright  BCA
3       1 1/2 in        2 and 3         3          upright  CAB
4       2 1/2 in        3 and 1         1          upright  ABC
5       3 1/2 in        1 and 2         2          upright  BCA
6       2 1/2 in        2 and 3         3          upright  CAB

5. JOIN THE COLUMNS
Sew them together in order, matching the seams.
The top now measures 17 1/2 in by 6 1/2 in, with a seam allowance all round for the binding.
