A
C
B
D
