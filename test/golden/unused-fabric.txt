WWWWRRRNNNWW
RRRRNNNWWWRR
NNNNWWWRRRNN
