SSNNNSSSSWWSSWWRRW
WWSSSWWWWRRWWRRNNR
RRWWWRRRRNNRRNNSSN
NNRRRNNNNSSNNSSWWS
