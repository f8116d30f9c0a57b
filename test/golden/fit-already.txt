RNSWWWWRRRRW
NSWRRRRNNNNR
SWRNNNNSSSSN
WRNSSSSWWWWS
