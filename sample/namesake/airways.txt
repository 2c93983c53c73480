# From A, L1 comes to Q.N first.
L1  A.X  Q.N  both  FL100  FL400
L1  Q.N  B.X  both  FL100  FL400
L1  B.X  Q.F  both  FL100  FL400
