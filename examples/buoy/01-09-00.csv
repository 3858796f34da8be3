time,2024-01-09T00:00:00Z
period,0,30,60,90,120,150,180,210,240,270,300,330
24,0,0,0,0,0,0,0.0002,0.0005,0.0001,0,0,0
22,0,0,0,0,0,0,0.001,0.0032,0.0003,0.0003,0.0011,0.0001
20,0,0,0,0,0,0,0.0009,0.0028,0.0004,0.0107,0.0344,0.0033
19,0,0,0,0,0,0,0.0002,0.0007,0.0003,0.0306,0.0988,0.0095
18,0.0001,0,0,0,0,0,0,0.0001,0.0006,0.0621,0.2006,0.0193
17,0,0,0,0,0,0,0,0,0.0004,0.0432,0.1394,0.0134
16,0,0,0,0,0,0,0,0,0.0001,0.0119,0.0383,0.0037
15,0,0,0,0,0,0,0,0,0,0.0005,0.0015,0.0001
14,0.0001,0,0,0,0,0,0,0,0,0,0,0.0001
13,0.0018,0,0,0,0,0,0,0,0,0,0.0002,0.0032
12,0.0178,0.0003,0,0,0,0,0,0,0,0,0.0017,0.032
11,0.0654,0.0011,0,0,0,0,0,0,0,0,0.0063,0.1176
10,0.0172,0.0003,0,0,0,0,0,0,0,0,0.0017,0.031
9,0.0001,0,0,0,0,0,0,0,0,0,0,0.0002
8,0,0,0,0,0,0,0,0,0,0,0,0
7,0,0,0,0,0,0,0,0,0,0,0,0
