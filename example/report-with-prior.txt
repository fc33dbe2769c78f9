ASCENTS
ascent  readings_used  launch_m  burst_m  compared  excluded
night              53         0     2600        11         2
noon               40         0     2100         7         6

BIAS BY HEIGHT
Paired within 600s and 20000 m, across gaps of at most 100 m and 60s.
A launch reach of 5 m lets the reading at the launch stand for the air that far below it.
Bias is ground minus blurred balloon. Raw bias adds the detail that's unseen when blurred.
The unseen part includes the prior's pull. The response is the sum of a height's weights.
A height is excluded if its response is below 0.5.
height_m  compared  excluded  bias_c  spread_c  unseen_c  raw_bias_c  response
       0         2         0   0.304     0.119     0.301       0.605     1.000
     200         2         0   0.772     0.750    -0.207       0.565     0.950
     400         2         0   1.123     1.599     0.102       1.225     0.900
     600         2         0   0.590     0.647    -0.130       0.460     0.850
     800         2         0  -0.191     0.225    -0.364      -0.555     0.800
    1000         2         0  -0.180     0.071    -0.215      -0.395     0.750
    1200         2         0   0.124     0.001    -0.284      -0.160     0.700
    1400         1         1   0.177               0.863       1.040     0.650
    1600         1         1  -1.316               0.046      -1.270     0.600
    1800         1         1  -1.305              -0.885      -2.190     0.550
    2000         1         1   1.254              -0.654       0.600     0.500
    2200         0         2                                             0.450
    2400         0         2                                             0.400

EXCLUDED HEIGHTS
Of 26 heights: 18 compared, 8 excluded.
reason             count  lowest_m  highest_m  meaning
weak_response          4      2200       2400  the weights sum to less than --min-response
in_gap                 1      1600       1600  this height is in a gap in the balloon's record
blend_in_gap           2      1400       1800  the weights reach into a gap in the balloon's record
blend_above_burst      1      2000       2000  the weights reach above the balloon's highest point

LAYERS WHERE TEMPERATURE RISES WITH HEIGHT
A layer warms by 0.500 C or more. It's detected within 100 m, and displaced within 500 m.
Of 4 layers: 1 detected, 1 displaced, 1 missed, 1 too_thin, 0 not_assessed.
ascent  verdict                balloon              blurred               ground  shift_m  reason
night   detected       0..250 m +5.000      0..400 m +3.436      0..400 m +3.040  -11.688
night   too_thin     900..950 m +1.200                                                     vanishes when blurred
night   displaced  1500..1700 m +4.000  1400..1800 m +0.952  1600..2000 m +1.870  281.837
noon    missed       500..700 m +3.500    400..800 m +0.954
