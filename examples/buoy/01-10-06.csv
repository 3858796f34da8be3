time,2024-01-10T06:00:00Z
period,0,30,60,90,120,150,180,210,240,270,300,330
24,0,0,0,0,0,0,0,0,0,0,0,0
22,0,0,0,0,0,0,0.0002,0.0005,0,0,0,0
20,0,0,0,0,0,0.0001,0.0062,0.0199,0.0019,0,0,0
19,0,0,0,0,0,0.0002,0.0182,0.0588,0.0056,0,0,0
18,0,0,0,0,0,0.0003,0.031,0.0999,0.0096,0,0,0
17,0,0,0,0,0,0.0002,0.0249,0.0804,0.0077,0.0002,0.0004,0
16,0,0,0,0,0,0.0001,0.0067,0.0216,0.0021,0.0023,0.0075,0.0007
15,0,0,0,0,0,0,0.0002,0.0008,0.0002,0.0181,0.0585,0.0056
14,0.0001,0,0,0,0,0,0,0,0.0009,0.096,0.3099,0.0297
13,0.0002,0,0,0,0,0,0,0,0.0016,0.1769,0.5711,0.0548
12,0,0,0,0,0,0,0,0,0.0004,0.0485,0.1565,0.015
11,0,0,0,0,0,0,0,0,0,0.0011,0.0034,0.0003
10,0,0,0,0,0,0,0,0,0,0,0,0
9,0,0,0,0,0,0,0,0,0,0,0,0
8,0.0001,0,0,0,0,0,0,0,0,0,0,0.0001
7,0.0001,0,0,0,0,0,0,0,0,0,0,0.0002
