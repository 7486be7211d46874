current_ua,duration_ms
0,100
900,200
100,200
