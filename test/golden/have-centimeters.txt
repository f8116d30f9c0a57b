WSWWNWWRRR
RWRSSSRNWW
NRNNWNNSSS
SNSRRRSWNN
