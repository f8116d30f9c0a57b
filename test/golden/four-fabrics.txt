SSSNNRNS
WWWSSNSW
RRRWWSWR
NNNRRWRN
