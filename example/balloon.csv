ascent,time,altitude_m,latitude,longitude,temperature_c
night,2026-01-15T00:00:00Z,110,52.2100,14.1200,-3.0
night,2026-01-15T00:00:10Z,160,52.2104,14.1212,-2.0
night,2026-01-15T00:00:20Z,210,52.2108,14.1224,-1.0
night,2026-01-15T00:00:30Z,260,52.2112,14.1236,0.0
night,2026-01-15T00:00:40Z,310,52.2116,14.1248,1.0
night,2026-01-15T00:00:50Z,360,52.2120,14.1260,2.0
night,2026-01-15T00:01:00Z,410,52.2124,14.1272,1.7
night,2026-01-15T00:01:10Z,460,52.2128,14.1284,1.4
night,2026-01-15T00:01:20Z,510,52.2132,14.1296,1.1
night,2026-01-15T00:01:30Z,560,52.2136,14.1308,0.8
night,2026-01-15T00:01:40Z,610,52.2140,14.1320,0.5
night,2026-01-15T00:01:50Z,660,52.2144,14.1332,0.2
night,2026-01-15T00:02:00Z,710,52.2148,14.1344,-0.2
night,2026-01-15T00:02:10Z,760,52.2152,14.1356,-0.5
night,2026-01-15T00:02:20Z,810,52.2156,14.1368,-0.8
night,2026-01-15T00:02:30Z,860,52.2160,14.1380,-1.1
night,2026-01-15T00:02:40Z,910,52.2164,14.1392,-1.4
night,2026-01-15T00:02:50Z,960,52.2168,14.1404,-1.7
night,2026-01-15T00:03:00Z,1010,52.2172,14.1416,-2.0
night,2026-01-15T00:03:10Z,1060,52.2176,14.1428,-0.8
night,2026-01-15T00:03:20Z,1110,52.2180,14.1440,-2.8
night,2026-01-15T00:03:30Z,1160,52.2184,14.1452,-3.1
night,2026-01-15T00:03:40Z,1210,52.2188,14.1464,-3.4
night,2026-01-15T00:03:50Z,1260,52.2192,14.1476,-3.8
night,2026-01-15T00:04:00Z,1310,52.2196,14.1488,-4.1
night,2026-01-15T00:04:10Z,1360,52.2200,14.1500,-4.4
night,2026-01-15T00:04:20Z,1410,52.2204,14.1512,-4.7
night,2026-01-15T00:04:30Z,1460,52.2208,14.1524,-5.0
night,2026-01-15T00:04:40Z,1510,52.2212,14.1536,-5.4
night,2026-01-15T00:04:50Z,1560,52.2216,14.1548,-5.7
night,2026-01-15T00:05:00Z,1610,52.2220,14.1560,-6.0
night,2026-01-15T00:05:10Z,1660,52.2224,14.1572,-5.0
night,2026-01-15T00:05:20Z,1710,52.2228,14.1584,-4.0
night,2026-01-15T00:05:30Z,1760,52.2232,14.1596,-3.0
night,2026-01-15T00:05:40Z,1810,52.2236,14.1608,-2.0
night,2026-01-15T00:05:50Z,1860,52.2240,14.1620,-2.3
night,2026-01-15T00:06:00Z,1910,52.2244,14.1632,-2.7
night,2026-01-15T00:06:10Z,1960,52.2248,14.1644,-3.0
night,2026-01-15T00:06:20Z,2010,52.2252,14.1656,-3.3
night,2026-01-15T00:06:30Z,2060,52.2256,14.1668,-3.6
night,2026-01-15T00:06:40Z,2110,52.2260,14.1680,-4.0
night,2026-01-15T00:06:50Z,2160,52.2264,14.1692,-4.3
night,2026-01-15T00:07:00Z,2210,52.2268,14.1704,-4.6
night,2026-01-15T00:07:10Z,2260,52.2272,14.1716,-4.9
night,2026-01-15T00:07:20Z,2310,52.2276,14.1728,-5.3
night,2026-01-15T00:07:30Z,2360,52.2280,14.1740,-5.6
night,2026-01-15T00:07:40Z,2410,52.2284,14.1752,-5.9
night,2026-01-15T00:07:50Z,2460,52.2288,14.1764,-6.2
night,2026-01-15T00:08:00Z,2510,52.2292,14.1776,-6.6
night,2026-01-15T00:08:10Z,2560,52.2296,14.1788,-6.9
night,2026-01-15T00:08:20Z,2610,52.2300,14.1800,-7.2
night,2026-01-15T00:08:30Z,2660,52.2304,14.1812,-7.6
night,2026-01-15T00:08:40Z,2710,52.2308,14.1824,-7.9
noon,2026-01-15T12:00:00Z,110,52.2100,14.1200,6.0
noon,2026-01-15T12:00:10Z,160,52.2104,14.1212,5.5
noon,2026-01-15T12:00:20Z,210,52.2108,14.1224,5.1
noon,2026-01-15T12:00:30Z,260,52.2112,14.1236,4.7
noon,2026-01-15T12:00:40Z,310,52.2116,14.1248,4.2
noon,2026-01-15T12:00:50Z,360,52.2120,14.1260,3.8
noon,2026-01-15T12:01:00Z,410,52.2124,14.1272,3.3
noon,2026-01-15T12:01:10Z,460,52.2128,14.1284,2.9
noon,2026-01-15T12:01:20Z,510,52.2132,14.1296,2.4
noon,2026-01-15T12:01:30Z,560,52.2136,14.1308,2.0
noon,2026-01-15T12:01:40Z,610,52.2140,14.1320,1.5
noon,2026-01-15T12:01:50Z,660,52.2144,14.1332,2.4
noon,2026-01-15T12:02:00Z,710,52.2148,14.1344,3.2
noon,2026-01-15T12:02:10Z,760,52.2152,14.1356,4.1
noon,2026-01-15T12:02:20Z,810,52.2156,14.1368,5.0
noon,2026-01-15T12:02:30Z,860,52.2160,14.1380,4.7
noon,2026-01-15T12:02:40Z,910,52.2164,14.1392,4.3
noon,2026-01-15T12:02:50Z,960,52.2168,14.1404,4.0
noon,2026-01-15T12:03:00Z,1010,52.2172,14.1416,3.7
noon,2026-01-15T12:03:10Z,1060,52.2176,14.1428,3.4
noon,2026-01-15T12:03:20Z,1110,52.2180,14.1440,3.0
noon,2026-01-15T12:03:30Z,1160,52.2184,14.1452,2.7
noon,2026-01-15T12:03:40Z,1210,52.2188,14.1464,2.4
noon,2026-01-15T12:03:50Z,1260,52.2192,14.1476,2.1
noon,2026-01-15T12:04:00Z,1310,52.2196,14.1488,1.7
noon,2026-01-15T12:04:10Z,1360,52.2200,14.1500,1.4
noon,2026-01-15T12:04:20Z,1410,52.2204,14.1512,1.1
noon,2026-01-15T12:04:30Z,1460,52.2208,14.1524,0.8
noon,2026-01-15T12:04:40Z,1510,52.2212,14.1536,0.4
noon,2026-01-15T12:04:50Z,1560,52.2216,14.1548,0.1
noon,2026-01-15T12:05:00Z,1610,52.2220,14.1560,-0.2
noon,2026-01-15T12:05:10Z,1660,52.2224,14.1572,
noon,2026-01-15T12:05:20Z,1710,52.2228,14.1584,
noon,2026-01-15T12:05:30Z,1760,52.2232,14.1596,
noon,2026-01-15T12:05:40Z,1810,52.2236,14.1608,-1.5
noon,2026-01-15T12:05:50Z,1860,52.2240,14.1620,-1.8
noon,2026-01-15T12:06:00Z,1910,52.2244,14.1632,-2.2
noon,2026-01-15T12:06:10Z,1960,52.2248,14.1644,-2.5
noon,2026-01-15T12:06:20Z,2010,52.2252,14.1656,-2.8
noon,2026-01-15T12:06:30Z,2060,52.2256,14.1668,-3.2
noon,2026-01-15T12:06:40Z,2110,52.2260,14.1680,-3.5
noon,2026-01-15T12:06:50Z,2160,52.2264,14.1692,-3.8
noon,2026-01-15T12:07:00Z,2210,52.2268,14.1704,-4.1
noon,2026-01-15T12:07:10Z,2060,52.2272,14.1716,-3.2
noon,2026-01-15T12:07:20Z,1810,52.2276,14.1728,-1.5
