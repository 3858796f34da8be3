time,2024-01-09T18:00:00Z
period,0,30,60,90,120,150,180,210,240,270,300,330
24,0,0,0,0,0,0,0,0.0001,0,0,0,0
22,0,0,0,0,0,0,0.0009,0.0029,0.0003,0,0,0
20,0,0,0,0,0,0.0001,0.0083,0.0269,0.0026,0,0,0
19,0,0,0,0,0,0.0001,0.0119,0.0384,0.0037,0.0002,0.0005,0.0001
18,0,0,0,0,0,0.0001,0.0086,0.0278,0.0027,0.0022,0.0071,0.0007
17,0,0,0,0,0,0,0.0018,0.0058,0.0007,0.0174,0.056,0.0054
16,0.0001,0,0,0,0,0,0.0001,0.0003,0.001,0.1024,0.3304,0.0317
15,0.0002,0,0,0,0,0,0,0,0.002,0.2163,0.6982,0.067
14,0.0002,0,0,0,0,0,0,0,0.0018,0.1971,0.6362,0.0611
13,0,0,0,0,0,0,0,0,0.0002,0.026,0.084,0.0081
12,0,0,0,0,0,0,0,0,0,0.0003,0.001,0.0001
11,0,0,0,0,0,0,0,0,0,0,0,0
10,0.0001,0,0,0,0,0,0,0,0,0,0,0.0003
9,0.003,0.0001,0,0,0,0,0,0,0,0,0.0003,0.0054
8,0.0027,0,0,0,0,0,0,0,0,0,0.0003,0.0049
7,0,0,0,0,0,0,0,0,0,0,0,0
