# Q.F is the nearer to A.
A.X  0  0
Q.N  0  3
B.X  1  2
Q.F  1  0
