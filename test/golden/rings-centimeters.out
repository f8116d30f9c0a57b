BARGELLO QUILT, 246 cm wide and 15 cm tall
It has 34 columns of 3 patches. Every seam is 0.75 cm, and every size to cut allows for that.

1. CUT THE STRIPS
Cut each strip 6.5 cm wide, across the fabric. It has to be 100 cm long once it's trimmed.
Buy more for shrinkage and squaring up, and for the backing and binding.

Letter  Fabric  Strips  They take  Buy
A       White   3       19.5 cm    0.2 m
B       Red     3       19.5 cm    0.2 m
C       Black   3       19.5 cm    0.2 m

2. SEW 3 TUBES
For each tube, join these strips along their long edges, in order, and press the seams one way.
Chalk a line along the back of strip 1, to count from. Then sew strip 3 to strip 1.

Strip  Letter  Fabric
1      A       White
2      B       Red
3      C       Black

3. SLICE THE RINGS
Lay each tube flat, and cut across its seams. Label each ring with its column.

Tube  Cut width  Rings  For columns
1     10.5 cm    8      1, 3, 7, 10, 11, 12, 15, 19
1     7.5 cm     2      2, 4
2     10.5 cm    3      21, 24, 25
2     7.5 cm     9      5, 6, 8, 9, 13, 14, 16, 17, 18
3     10.5 cm    3      31, 33, 34
3     7.5 cm     9      20, 22, 23, 26, 27, 28, 29, 30, 32

4. OPEN THE RINGS
Unpick one seam of each ring, and don't cut it. Lay the columns out face up, from left to right.

Column  Finished width  Unpick between  Top strip  Way up   Fabrics from the top
1       9 cm            3 and 1         1          upright  ABC
2       6 cm            1 and 2         2          upright  BCA
3       9 cm            2 and 3         3          upright  CAB
4       6 cm            3 and 1         1          upright  ABC
5       6 cm            1 and 2         2          upright  BCA
6       6 cm            2 and 3         3          upright  CAB
7       9 cm            3 and 1         1          upright  ABC
8       6 cm            1 and 2         2          upright  BCA
9       6 cm            2 and 3         3          upright  CAB
10      9 cm            3 and 1         1          upright  ABC
11      9 cm            1 and 2         2          upright  BCA
12      9 cm            2 and 3         3          upright  CAB
13      6 cm            3 and 1         1          upright  ABC
14      6 cm            1 and 2         2          upright  BCA
15      9 cm            2 and 3         3          upright  CAB
16      6 cm            3 and 1         1          upright  ABC
17      6 cm            1 and 2         2          upright  BCA
18      6 cm            2 and 3         3          upright  CAB
19      9 cm            3 and 1         1          upright  ABC
20      6 cm            1 and 2         2          upright  BCA
21      9 cm            2 and 3         3          upright  CAB
22      6 cm            3 and 1         1          upright  ABC
23      6 cm            1 and 2         2          upright  BCA
24      9 cm            2 and 3         3          upright  CAB
25      9 cm            3 and 1         1          upright  ABC
26      6 cm            1 and 2         2          upright  BCA
27      6 cm            2 and 3         3          upright  CAB
28      6 cm            3 and 1         1          upright  ABC
29      6 cm            1 and 2         2          upright  BCA
30      6 cm            2 and 3         3          upright  CAB
31      9 cm            3 and 1         1          upright  ABC
32      6 cm            1 and 2         2          upright  BCA
33      9 cm            2 and 3         3          upright  CAB
34      9 cm            3 and 1         1          upright  ABC

5. JOIN THE COLUMNS
Sew them together in order, matching the seams.
The top now measures 247.5 cm by 16.5 cm, with a seam allowance all round for the binding.
