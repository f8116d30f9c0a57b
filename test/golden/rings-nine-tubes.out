BARGELLO QUILT, 120 in wide and 6 in tall
It has 30 columns of 3 patches. Every seam is 1/4 in, and every size to cut allows for that.

1. CUT THE STRIPS
Cut each strip 2 1/2 in wide, across the fabric. It has to be 15 in long once it's trimmed.
Buy more for shrinkage and squaring up, and for the backing and binding.

Letter  Fabric  Strips  They take  Buy
A       White   9       22 1/2 in  5/8 yd
B       Red     9       22 1/2 in  5/8 yd
C       Black   9       22 1/2 in  5/8 yd

2. SEW 9 TUBES
For each tube, join these strips along their long edges, in order, and press the seams one way.
Chalk a line along the back of strip 1, to count from. Then sew strip 3 to strip 1.

Strip  Letter  Fabric
1      A       White
2      B       Red
3      C       Black

3. SLICE THE RINGS
Lay each tube flat, and cut across its seams. Label each ring with its column.

Tube  Cut width  Rings  For columns
1     7 3/4 in   1      1
1     4 in       1      3
1     3 1/4 in   1      2
2     7 3/4 in   1      5
2     4 in       1      4
2     3 1/4 in   1      6
3     7 3/4 in   1      7
3     4 in       1      9
3     3 1/4 in   1      11
4     7 3/4 in   1      24
4     4 in       1      10
4     3 1/4 in   1      12
5     7 3/4 in   1      27
5     4 in       1      13
5     3 1/4 in   1      14
6     7 3/4 in   1      28
6     4 in       1      16
6     3 1/4 in   1      17
7     4 1/4 in   2      8, 15
7     3 1/4 in   2      18, 20
8     4 1/4 in   2      19, 21
8     3 1/4 in   2      23, 26
9     4 1/4 in   2      22, 25
9     3 1/4 in   2      29, 30

4. OPEN THE RINGS
Unpick one seam of each ring, and don't cut it. Lay the columns out face up, from left to right.

Column  Finished width  Unpick between  Top strip  Way up   Fabrics from the top
1       7 1/4 in        3 and 1         1          upright  ABC
2       2 3/4 in        1 and 2         2          upright  BCA
3       3 1/2 in        2 and 3         3          upright  CAB
4       3 1/2 in        3 and 1         1          upright  ABC
5       7 1/4 in        1 and 2         2          upright  BCA
6       2 3/4 in        2 and 3         3          upright  CAB
7       7 1/4 in        3 and 1         1          upright  ABC
8       3 3/4 in        1 and 2         2          upright  BCA
9       3 1/2 in        2 and 3         3          upright  CAB
10      3 1/2 in        3 and 1         1          upright  ABC
11      2 3/4 in        1 and 2         2          upright  BCA
12      2 3/4 in        2 and 3         3          upright  CAB
13      3 1/2 in        3 and 1         1          upright  ABC
14      2 3/4 in        1 and 2         2          upright  BCA
15      3 3/4 in        2 and 3         3          upright  CAB
16      3 1/2 in        3 and 1         1          upright  ABC
17      2 3/4 in        1 and 2         2          upright  BCA
18      2 3/4 in        2 and 3         3          upright  CAB
19      3 3/4 in        3 and 1         1          upright  ABC
20      2 3/4 in        1 and 2         2          upright  BCA
21      3 3/4 in        2 and 3         3          upright  CAB
22      3 3/4 in        3 and 1         1          upright  ABC
23      2 3/4 in        1 and 2         2          upright  BCA
24      7 1/4 in        2 and 3         3          upright  CAB
25      3 3/4 in        3 and 1         1          upright  ABC
26      2 3/4 in        1 and 2         2          upright  BCA
27      7 1/4 in        2 and 3         3          upright  CAB
28      7 1/4 in        3 and 1         1          upright  ABC
29      2 3/4 in        1 and 2         2          upright  BCA
30      2 3/4 in        2 and 3         3          upright  CAB

5. JOIN THE COLUMNS
Sew them together in order, matching the seams.
The top now measures 120 1/2 in by 6 1/2 in, with a seam allowance all round for the binding.
