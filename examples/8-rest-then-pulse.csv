current_ua,duration_ms
0,1600
500,300
