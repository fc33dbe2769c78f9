time,height_m,temperature_c
2026-01-15T00:00:00Z,0,-1.0
2026-01-15T00:00:00Z,400,0.5
2026-01-15T00:00:00Z,3000,-9.0
2026-01-15T11:00:00Z,0,4.0
2026-01-15T11:00:00Z,3000,-11.0
