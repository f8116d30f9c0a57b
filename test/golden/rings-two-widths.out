BARGELLO QUILT, 67 1/2 in wide and 6 in tall
It has 25 columns of 3 patches. Every seam is 1/4 in, and every size to cut allows for that.

1. CUT THE STRIPS
Cut each strip 2 1/2 in wide, across the fabric. It has to be 40 in long once it's trimmed.
Buy more for shrinkage and squaring up, and for the backing and binding.

Letter  Fabric  Strips  They take  Buy
A       White   2       5 in       1/4 yd
B       Red     2       5 in       1/4 yd
C       Black   2       5 in       1/4 yd

2. SEW 2 TUBES
For each tube, join these strips along their long edges, in order, and press the seams one way.
Chalk a line along the back of strip 1, to count from. Then sew strip 3 to strip 1.

Strip  Letter  Fabric
1      A       White
2      B       Red
3      C       Black

3. SLICE THE RINGS
Lay each tube flat, and cut across its seams. Label each ring with its column.

Tube  Cut width  Rings  For columns
1     3 1/2 in   8      6, 10, 13, 14, 15, 16, 21, 22
1     3 in       4      1, 2, 3, 4
2     3 1/2 in   2      23, 25
2     3 in       11     5, 7, 8, 9, 11, 12, 17, 18, 19, 20, 24

4. OPEN THE RINGS
Unpick one seam of each ring, and don't cut it. Lay the columns out face up, from left to right.

Column  Finished width  Unpick between  Top strip  Way up   Fabrics from the top
1       2 1/2 in        3 and 1         1          upright  ABC
2       2 1/2 in        1 and 2         2          upright  BCA
3       2 1/2 in        2 and 3         3          upright  CAB
4       2 1/2 in        3 and 1         1          upright  ABC
5       2 1/2 in        1 and 2         2          upright  BCA
6       3 in            2 and 3         3          upright  CAB
7       2 1/2 in        3 and 1         1          upright  ABC
8       2 1/2 in        1 and 2         2          upright  BCA
9       2 1/2 in        2 and 3         3          upright  CAB
10      3 in            3 and 1         1          upright  ABC
11      2 1/2 in        1 and 2         2          upright  BCA
12      2 1/2 in        2 and 3         3          upright  CAB
13      3 in            3 and 1         1          upright  ABC
14      3 in            1 and 2         2          upright  BCA
15      3 in            2 and 3         3          upright  CAB
16      3 in            3 and 1         1          upright  ABC
17      2 1/2 in        1 and 2         2          upright  BCA
18      2 1/2 in        2 and 3         3          upright  CAB
19      2 1/2 in        3 and 1         1          upright  ABC
20      2 1/2 in        1 and 2         2          upright  BCA
21      3 in            2 and 3         3          upright  CAB
22      3 in            3 and 1         1          upright  ABC
23      3 in            1 and 2         2          upright  BCA
24      2 1/2 in        2 and 3         3          upright  CAB
25      3 in            3 and 1         1          upright  ABC

5. JOIN THE COLUMNS
Sew them together in order, matching the seams.
The top now measures 68 in by 6 1/2 in, with a seam allowance all round for the binding.
