time,2024-01-10T00:00:00Z
period,0,30,60,90,120,150,180,210,240,270,300,330
24,MM,MM,MM,MM,MM,MM,MM,MM,MM,MM,MM,MM
22,MM,MM,MM,MM,MM,MM,MM,MM,MM,MM,MM,MM
20,MM,MM,MM,MM,MM,MM,MM,MM,MM,MM,MM,MM
19,MM,MM,MM,MM,MM,MM,MM,MM,MM,MM,MM,MM
18,MM,MM,MM,MM,MM,MM,MM,MM,MM,MM,MM,MM
17,MM,MM,MM,MM,MM,MM,MM,MM,MM,MM,MM,MM
16,MM,MM,MM,MM,MM,MM,MM,MM,MM,MM,MM,MM
15,MM,MM,MM,MM,MM,MM,MM,MM,MM,MM,MM,MM
14,MM,MM,MM,MM,MM,MM,MM,MM,MM,MM,MM,MM
13,MM,MM,MM,MM,MM,MM,MM,MM,MM,MM,MM,MM
12,MM,MM,MM,MM,MM,MM,MM,MM,MM,MM,MM,MM
11,MM,MM,MM,MM,MM,MM,MM,MM,MM,MM,MM,MM
10,MM,MM,MM,MM,MM,MM,MM,MM,MM,MM,MM,MM
9,MM,MM,MM,MM,MM,MM,MM,MM,MM,MM,MM,MM
8,MM,MM,MM,MM,MM,MM,MM,MM,MM,MM,MM,MM
7,MM,MM,MM,MM,MM,MM,MM,MM,MM,MM,MM,MM
