time,2024-01-09T06:00:00Z
period,0,30,60,90,120,150,180,210,240,270,300,330
24,0,0,0,0,0,0,0.0001,0.0004,0,0,0,0
22,0,0,0,0,0,0,0.0014,0.0047,0.0004,0,0.0001,0
20,0,0,0,0,0,0,0.0028,0.009,0.0009,0.0026,0.0085,0.0008
19,0,0,0,0,0,0,0.0018,0.0057,0.0007,0.0196,0.0631,0.0061
18,0.0001,0,0,0,0,0,0.0003,0.0009,0.0007,0.0687,0.2219,0.0213
17,0.0001,0,0,0,0,0,0,0.0001,0.0015,0.1666,0.5377,0.0516
16,0.0001,0,0,0,0,0,0,0,0.0012,0.1313,0.4237,0.0407
15,0,0,0,0,0,0,0,0,0.0003,0.0356,0.1149,0.011
14,0,0,0,0,0,0,0,0,0,0.0012,0.0039,0.0004
13,0,0,0,0,0,0,0,0,0,0,0,0
12,0.0005,0,0,0,0,0,0,0,0,0,0,0.0008
11,0.0092,0.0002,0,0,0,0,0,0,0,0,0.0009,0.0165
10,0.0343,0.0006,0,0,0,0,0,0,0,0,0.0033,0.0616
9,0.0069,0.0001,0,0,0,0,0,0,0,0,0.0007,0.0123
8,0,0,0,0,0,0,0,0,0,0,0,0
7,0,0,0,0,0,0,0,0,0,0,0,0
