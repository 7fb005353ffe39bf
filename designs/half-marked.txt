# A symmetric design of 82 faces, with its right half marked. With both halves marked, it collides.
sheet 4 8
? 0,0 4,4
? 0,1 4,5
? 0,2 4,6
? 0,3 2,1
? 0,3 4,7
? 0,3 4,3
? 0,4 4,0
? 0,4 4,8
? 0,4 4,4
? 0,5 4,1
? 0,5 3,8
? 0,5 4,5
? 0,6 4,2
? 0,7 4,3
? 0,8 4,4
? 1,2 1,6
? 1,2 3,2
? 1,6 3,6
? 1,8 4,5
? 2,0 2,8
? 2,1 4,3
? 3,2 3,6
M 2,2 4,0
M 2,2 2.5,2.5
M 2,3 2.5,3.5
M 2,4 4,6
M 2,4 4,4
M 2,5 4,7
M 2,5 4,5
M 2,6 3,6
M 2,7 2.5,6.5
M 2,7 3,8
M 2.5,1.5 3,2
M 2.5,4.5 4,3
M 2.5,5.5 3,5
M 3,2 3,4
M 3,3 3.5,3.5
M 3,6 3.5,5.5
M 3.5,2.5 4,3
M 3.5,4.5 4,4
V 2,1 2.5,1.5
V 2,2 3,2
V 2,3 4,1
V 2,3 4,3
V 2,4 4,2
V 2,5 2.5,4.5
V 2,6 2.5,5.5
V 2,6 4,8
V 2.5,2.5 3,3
V 2.5,3.5 4,5
V 2.5,6.5 3,6
V 3,2 3.5,2.5
V 3,4 3,6
V 3,5 3.5,4.5
V 3.5,3.5 4,4
V 3.5,5.5 4,5
