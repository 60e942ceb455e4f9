id,configuration,speed,alpha,beta,priority
G1,gear-down,40,0,0,2
G2,gear-down,40,0,5,2
C4,cruise,60,4,0,3
