# The waterbomb base. The diagonals are marked, and the other fold is left for the checker.
sheet 4 4
M 0,0 4,4
M 0,4 4,0
? 0,2 4,2
