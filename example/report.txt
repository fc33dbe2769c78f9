ASCENTS
ascent  readings_used  launch_m  burst_m  compared  excluded
night              53         0     2600        13         0
noon               40         0     2100         7         6

BIAS BY HEIGHT
Paired within 600s and 20000 m, across gaps of at most 100 m and 60s.
Bias is ground minus blurred balloon. Raw bias adds the detail that's unseen when blurred.
height_m  compared  excluded  bias_c  spread_c  unseen_c  raw_bias_c
       0         2         0   0.335     0.191     0.270       0.605
     200         2         0   0.718     0.740    -0.153       0.565
     400         2         0   1.172     1.459     0.053       1.225
     600         2         0   0.416     0.416     0.044       0.460
     800         2         0  -0.583     0.875     0.028      -0.555
    1000         2         0  -0.589     0.776     0.194      -0.395
    1200         2         0  -0.188     1.145     0.028      -0.160
    1400         1         1   0.921               0.119       1.040
    1600         1         1  -1.270               0.000      -1.270
    1800         1         1  -2.146              -0.044      -2.190
    2000         1         1   0.562               0.038       0.600
    2200         1         1   0.722               0.038       0.760
    2400         1         1   0.659               0.031       0.690

EXCLUDED HEIGHTS
Of 26 heights: 20 compared, 6 excluded.
reason             count  lowest_m  highest_m  meaning
above_burst            2      2200       2400  the balloon never reached this height
in_gap                 1      1600       1600  this height is in a gap in the balloon's record
blend_in_gap           2      1400       1800  the weights reach into a gap in the balloon's record
blend_above_burst      1      2000       2000  the weights reach above the balloon's highest point

LAYERS WHERE TEMPERATURE RISES WITH HEIGHT
A layer warms by 0.500 C or more. It's detected within 100 m, and displaced within 500 m.
Of 4 layers: 1 detected, 1 displaced, 1 missed, 1 too_thin, 0 not_assessed.
ascent  verdict                balloon              blurred               ground  shift_m  reason
night   detected       0..250 m +5.000      0..400 m +3.100      0..400 m +3.040   -3.077
night   too_thin     900..950 m +1.200                                                     vanishes when blurred
night   displaced  1500..1700 m +4.000  1400..1800 m +2.537  1600..2000 m +1.870  260.343
noon    missed       500..700 m +3.500    400..800 m +1.756
