time,2024-01-09T12:00:00Z
period,0,30,60,90,120,150,180,210,240,270,300,330
24,0,0,0,0,0,0,0.0001,0.0002,0,0,0,0
22,0,0,0,0,0,0,0.0015,0.0049,0.0005,0,0,0
20,0,0,0,0,0,0.0001,0.0062,0.0201,0.0019,0.0003,0.0009,0.0001
19,0,0,0,0,0,0.0001,0.006,0.0192,0.0019,0.0029,0.0092,0.0009
18,0,0,0,0,0,0,0.0021,0.0068,0.0008,0.0203,0.0656,0.0063
17,0.0001,0,0,0,0,0,0.0003,0.0008,0.0011,0.1086,0.3507,0.0337
16,0.0002,0,0,0,0,0,0,0,0.002,0.2165,0.6988,0.0671
15,0.0002,0,0,0,0,0,0,0,0.0018,0.1922,0.6203,0.0595
14,0,0,0,0,0,0,0,0,0.0005,0.052,0.168,0.0161
13,0,0,0,0,0,0,0,0,0,0.0011,0.0036,0.0003
12,0,0,0,0,0,0,0,0,0,0,0,0
11,0.0003,0,0,0,0,0,0,0,0,0,0,0.0005
10,0.0051,0.0001,0,0,0,0,0,0,0,0,0.0005,0.0092
9,0.0141,0.0002,0,0,0,0,0,0,0,0,0.0013,0.0253
8,0.001,0,0,0,0,0,0,0,0,0,0.0001,0.0017
7,0,0,0,0,0,0,0,0,0,0,0,0
