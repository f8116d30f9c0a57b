ABC
BCD
CDA
DAB
