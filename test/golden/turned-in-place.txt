AD
BC
CB
DA
