time,kind,configuration,speed,alpha,beta,lift,drag
2025-03-03T08:00:00-05:00,zero,cruise,0,,,0.1,0.02
2025-03-03T08:09:00-05:00,point,cruise,40.1,0.02,0,212.4,18.1
2025-03-03T08:11:00-05:00,point,cruise,39.8,4.05,0,540.9,24.7
2025-03-03T08:16:00-05:00,point,cruise,60.2,-0.01,0,478.3,40.2
2025-03-03T08:18:00-05:00,point,cruise,60.1,4.3,0,1262.5,57.0
2025-03-03T08:23:00-05:00,zero,cruise,0.1,,,0.3,0.05
2025-03-03T09:30:00-05:00,zero,takeoff,0,,,-0.2,0.01
2025-03-03T09:39:00-05:00,point,takeoff,40,0,0,655.0,51.3
2025-03-03T09:41:00-05:00,point,takeoff,40.2,7.96,0,1301.8,88.6
2025-03-03T09:46:00-05:00,zero,takeoff,0,,,-0.1,0.04
2025-03-03T10:06:00-05:00,zero,landing,0,,,0.4,0.1
2025-03-03T10:15:00-05:00,point,landing,39.9,0.03,0,648.2,73.9
2025-03-03T10:17:00-05:00,point,landing,40,8.01,0,1290.1,110.4
2025-03-03T10:22:00-05:00,zero,landing,0,,,1.3,0.12
