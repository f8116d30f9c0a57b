RRRWWWRRRRNW
RRRRRRRRRNWR
NNNRRRNNNWRR
WWWNNNWWWRRN
