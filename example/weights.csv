height_m,source_height_m,weight
0,0,4
0,50,3
0,100,2
0,150,1
200,50,1
200,100,2
200,150,3
200,200,4
200,250,3
200,300,2
200,350,1
400,250,1
400,300,2
400,350,3
400,400,4
400,450,3
400,500,2
400,550,1
600,450,1
600,500,2
600,550,3
600,600,4
600,650,3
600,700,2
600,750,1
800,650,1
800,700,2
800,750,3
800,800,4
800,850,3
800,900,2
800,950,1
1000,850,1
1000,900,2
1000,950,3
1000,1000,4
1000,1050,3
1000,1100,2
1000,1150,1
1200,1050,1
1200,1100,2
1200,1150,3
1200,1200,4
1200,1250,3
1200,1300,2
1200,1350,1
1400,1250,1
1400,1300,2
1400,1350,3
1400,1400,4
1400,1450,3
1400,1500,2
1400,1550,1
1600,1450,1
1600,1500,2
1600,1550,3
1600,1600,4
1600,1650,3
1600,1700,2
1600,1750,1
1800,1650,1
1800,1700,2
1800,1750,3
1800,1800,4
1800,1850,3
1800,1900,2
1800,1950,1
2000,1850,1
2000,1900,2
2000,1950,3
2000,2000,4
2000,2050,3
2000,2100,2
2000,2150,1
2200,2050,1
2200,2100,2
2200,2150,3
2200,2200,4
2200,2250,3
2200,2300,2
2200,2350,1
2400,2250,1
2400,2300,2
2400,2350,3
2400,2400,4
2400,2450,3
2400,2500,2
2400,2550,1
