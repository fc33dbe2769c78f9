time,height_m,temperature_c
2026-01-15T00:00:00Z,0,-1.80
2026-01-15T00:00:00Z,200,0.87
2026-01-15T00:00:00Z,400,1.24
2026-01-15T00:00:00Z,600,-0.04
2026-01-15T00:00:00Z,800,-1.32
2026-01-15T00:00:00Z,1000,-2.54
2026-01-15T00:00:00Z,1200,-3.51
2026-01-15T00:00:00Z,1400,-4.41
2026-01-15T00:00:00Z,1600,-5.32
2026-01-15T00:00:00Z,1800,-4.94
2026-01-15T00:00:00Z,2000,-3.45
2026-01-15T00:00:00Z,2200,-4.59
2026-01-15T00:00:00Z,2400,-6.01
2026-01-15T00:05:00Z,0,-1.75
2026-01-15T00:05:00Z,200,0.92
2026-01-15T00:05:00Z,400,1.29
2026-01-15T00:05:00Z,600,0.01
2026-01-15T00:05:00Z,800,-1.27
2026-01-15T00:05:00Z,1000,-2.49
2026-01-15T00:05:00Z,1200,-3.46
2026-01-15T00:05:00Z,1400,-4.36
2026-01-15T00:05:00Z,1600,-5.27
2026-01-15T00:05:00Z,1800,-4.89
2026-01-15T00:05:00Z,2000,-3.40
2026-01-15T00:05:00Z,2200,-4.54
2026-01-15T00:05:00Z,2400,-5.96
2026-01-15T00:10:00Z,0,-1.70
2026-01-15T00:10:00Z,200,0.97
2026-01-15T00:10:00Z,400,1.34
2026-01-15T00:10:00Z,600,0.06
2026-01-15T00:10:00Z,800,-1.22
2026-01-15T00:10:00Z,1000,-2.44
2026-01-15T00:10:00Z,1200,-3.41
2026-01-15T00:10:00Z,1400,-4.31
2026-01-15T00:10:00Z,1600,-5.22
2026-01-15T00:10:00Z,1800,-4.84
2026-01-15T00:10:00Z,2000,-3.35
2026-01-15T00:10:00Z,2200,-4.49
2026-01-15T00:10:00Z,2400,-5.91
2026-01-15T12:00:00Z,0,6.01
2026-01-15T12:00:00Z,200,5.46
2026-01-15T12:00:00Z,400,4.71
2026-01-15T12:00:00Z,600,3.96
2026-01-15T12:00:00Z,800,3.01
2026-01-15T12:00:00Z,1000,1.85
2026-01-15T12:00:00Z,1200,0.69
2026-01-15T12:00:00Z,1400,-0.48
2026-01-15T12:00:00Z,1600,-1.64
2026-01-15T12:00:00Z,1800,-2.81
2026-01-15T12:00:00Z,2000,-3.97
2026-01-15T12:00:00Z,2200,-5.14
2026-01-15T12:00:00Z,2400,-6.30
2026-01-15T12:05:00Z,0,6.06
2026-01-15T12:05:00Z,200,5.51
2026-01-15T12:05:00Z,400,4.76
2026-01-15T12:05:00Z,600,4.01
2026-01-15T12:05:00Z,800,3.06
2026-01-15T12:05:00Z,1000,1.90
2026-01-15T12:05:00Z,1200,0.74
2026-01-15T12:05:00Z,1400,-0.43
2026-01-15T12:05:00Z,1600,-1.59
2026-01-15T12:05:00Z,1800,-2.76
2026-01-15T12:05:00Z,2000,-3.92
2026-01-15T12:05:00Z,2200,-5.09
2026-01-15T12:05:00Z,2400,-6.25
2026-01-15T12:10:00Z,0,6.11
2026-01-15T12:10:00Z,200,5.56
2026-01-15T12:10:00Z,400,4.81
2026-01-15T12:10:00Z,600,4.06
2026-01-15T12:10:00Z,800,3.11
2026-01-15T12:10:00Z,1000,1.95
2026-01-15T12:10:00Z,1200,0.79
2026-01-15T12:10:00Z,1400,-0.38
2026-01-15T12:10:00Z,1600,-1.54
2026-01-15T12:10:00Z,1800,-2.71
2026-01-15T12:10:00Z,2000,-3.87
2026-01-15T12:10:00Z,2200,-5.04
2026-01-15T12:10:00Z,2400,-6.20
