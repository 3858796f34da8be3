time,2024-01-10T18:00:00Z
period,0,30,60,90,120,150,180,210,240,270,300,330
24,0,0,0,0,0,0,0,0,0.0002,0.0019,0.0006,0
22,0,0,0,0,0,0,0,0.0001,0.0014,0.0144,0.0045,0
20,0,0,0,0,0,0,0.0014,0.0047,0.0035,0.0321,0.01,0.0001
19,0,0,0,0,0,0.0001,0.009,0.0291,0.0044,0.0163,0.0051,0
18,0,0,0,0,0,0.0003,0.0328,0.1058,0.0104,0.0027,0.0008,0
17,0,0,0,0,0,0.0005,0.0575,0.1856,0.0178,0.0001,0,0
16,0,0,0,0,0,0.0004,0.0421,0.136,0.0131,0,0,0
15,0,0,0,0,0,0.0001,0.0076,0.0244,0.0023,0.0002,0.0006,0.0001
14,0,0,0,0,0,0,0.0003,0.0009,0.0001,0.004,0.0129,0.0012
13,0,0,0,0,0,0,0,0,0.0003,0.0313,0.1009,0.0097
12,0.0001,0,0,0,0,0,0,0,0.0008,0.0842,0.2717,0.0261
11,0,0,0,0,0,0,0,0,0.0004,0.044,0.1421,0.0136
10,0,0,0,0,0,0,0,0,0,0.0008,0.0024,0.0002
9,0,0,0,0,0,0,0,0,0,0,0,0
8,0,0,0,0,0,0,0,0,0,0,0,0
7,0,0,0,0,0,0,0,0,0,0,0,0
