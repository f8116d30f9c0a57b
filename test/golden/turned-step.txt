AA
BD
CC
DB
