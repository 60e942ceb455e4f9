id,configuration,speed,alpha,beta
C1,cruise,40,0,0
C2,cruise,40,4,0
C3,cruise,60,0,0
C4,cruise,60,4,0
L1,landing,40,0,0
L2,landing,40,8,0
L3,landing,40,16,0
T1,takeoff,40,0,0
T2,takeoff,40,8,0
G1,gear-down,40,0,0
G2,gear-down,40,0,5
