time,2024-01-10T12:00:00Z
period,0,30,60,90,120,150,180,210,240,270,300,330
24,0,0,0,0,0,0,0,0,0,0,0,0
22,0,0,0,0,0,0,0.0001,0.0002,0,0,0,0
20,0,0,0,0,0,0,0.003,0.0097,0.0009,0,0,0
19,0,0,0,0,0,0.0001,0.0147,0.0475,0.0046,0,0,0
18,0,0,0,0,0,0.0004,0.0399,0.1288,0.0124,0,0,0
17,0,0,0,0,0,0.0004,0.0423,0.1366,0.0131,0,0,0
16,0,0,0,0,0,0.0002,0.0191,0.0615,0.0059,0.0002,0.0005,0
15,0,0,0,0,0,0,0.0019,0.0061,0.0006,0.0024,0.0078,0.0007
14,0,0,0,0,0,0,0,0.0001,0.0002,0.0251,0.081,0.0078
13,0.0001,0,0,0,0,0,0,0,0.001,0.11,0.3552,0.0341
12,0.0001,0,0,0,0,0,0,0,0.0009,0.0994,0.321,0.0308
11,0,0,0,0,0,0,0,0,0.0001,0.011,0.0354,0.0034
10,0,0,0,0,0,0,0,0,0,0,0.0001,0
9,0,0,0,0,0,0,0,0,0,0,0,0
8,0,0,0,0,0,0,0,0,0,0,0,0
7,0,0,0,0,0,0,0,0,0,0,0,0.0001
