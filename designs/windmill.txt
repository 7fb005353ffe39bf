# A windmill. Only the square in the middle is marked.
sheet 4 4
V 1,1 3,1
V 3,1 3,3
V 3,3 1,3
V 1,3 1,1

# Each corner of the square has a sail.
? 1,1 0,0
? 1,1 0,2
? 3,1 4,0
? 3,1 2,0
? 3,3 4,4
? 3,3 4,2
? 1,3 0,4
? 1,3 2,4
