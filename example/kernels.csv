height_m,source_height_m,weight
0,0,0.4000
0,50,0.3000
0,100,0.2000
0,150,0.1000
200,50,0.0594
200,100,0.1187
200,150,0.1781
200,200,0.2375
200,250,0.1781
200,300,0.1187
200,350,0.0594
400,250,0.0563
400,300,0.1125
400,350,0.1688
400,400,0.2250
400,450,0.1688
400,500,0.1125
400,550,0.0563
600,450,0.0531
600,500,0.1062
600,550,0.1594
600,600,0.2125
600,650,0.1594
600,700,0.1062
600,750,0.0531
800,650,0.0500
800,700,0.1000
800,750,0.1500
800,800,0.2000
800,850,0.1500
800,900,0.1000
800,950,0.0500
1000,850,0.0469
1000,900,0.0938
1000,950,0.1406
1000,1000,0.1875
1000,1050,0.1406
1000,1100,0.0938
1000,1150,0.0469
1200,1050,0.0437
1200,1100,0.0875
1200,1150,0.1312
1200,1200,0.1750
1200,1250,0.1312
1200,1300,0.0875
1200,1350,0.0437
1400,1250,0.0406
1400,1300,0.0813
1400,1350,0.1219
1400,1400,0.1625
1400,1450,0.1219
1400,1500,0.0813
1400,1550,0.0406
1600,1450,0.0375
1600,1500,0.0750
1600,1550,0.1125
1600,1600,0.1500
1600,1650,0.1125
1600,1700,0.0750
1600,1750,0.0375
1800,1650,0.0344
1800,1700,0.0688
1800,1750,0.1031
1800,1800,0.1375
1800,1850,0.1031
1800,1900,0.0688
1800,1950,0.0344
2000,1850,0.0312
2000,1900,0.0625
2000,1950,0.0938
2000,2000,0.1250
2000,2050,0.0938
2000,2100,0.0625
2000,2150,0.0312
2200,2050,0.0281
2200,2100,0.0562
2200,2150,0.0844
2200,2200,0.1125
2200,2250,0.0844
2200,2300,0.0562
2200,2350,0.0281
2400,2250,0.0250
2400,2300,0.0500
2400,2350,0.0750
2400,2400,0.1000
2400,2450,0.0750
2400,2500,0.0500
2400,2550,0.0250
