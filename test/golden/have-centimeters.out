BARGELLO QUILT, 30 cm wide and 14 cm tall
It has 6 columns of 4 patches. Every seam is 0.75 cm, and every size to cut allows for that.
Planned to fit 2 tubes. With no limit, it would take 3.

1. CUT THE STRIPS
Cut each strip 5 cm wide, across the fabric. It has to be 20 cm long once it's trimmed.
Buy more for shrinkage and squaring up, and for the backing and binding.

Letter  Fabric      Strips  They take  Buy   Spare
W       Cream       2       10 cm      none  0 strips
R       Red         2       10 cm      none  15 cm
N       Night       2       10 cm      none  1 strip
S       Cornflower  2       10 cm      none  5 cm

2. SEW 2 TUBES
For each tube, join these strips along their long edges, in order, and press the seams one way.
Chalk a line along the back of strip 1, to count from. Then sew strip 4 to strip 1.

Strip  Letter  Fabric
1      W       Cream
2      R       Red
3      N       Night
4      S       Cornflower

3. SLICE THE RINGS
Lay each tube flat, and cut across its seams. Label each ring with its column.

Tube  Cut width  Rings  For columns
1     10.5 cm    1      1
1     4.5 cm     2      2, 3
2     7.5 cm     2      4, 6
2     4.5 cm     1      5

4. OPEN THE RINGS
Unpick one seam of each ring, and don't cut it. Lay the columns out face up, from left to right.

Column  Finished width  Unpick between  Top strip  Way up       Fabrics from the top
1       9 cm            4 and 1         1          upright      WRNS
2       3 cm            1 and 2         1          upside down  WSNR
3       3 cm            2 and 3         3          upright      NSWR
4       6 cm            4 and 1         1          upright      WRNS
5       3 cm            1 and 2         2          upright      RNSW
6       6 cm            2 and 3         2          upside down  RWSN

5. JOIN THE COLUMNS
Sew them together in order, matching the seams.
The top now measures 31.5 cm by 15.5 cm, with a seam allowance all round for the binding.
