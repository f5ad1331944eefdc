key,shot,3,1,0,-1,-2
D,draw for one,,80,,20,
B,hit to blank,,15,75,10,
T,double for three,25,15,,35,25
