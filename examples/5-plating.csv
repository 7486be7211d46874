current_ua,duration_ms
-300,400
100,100
-300,400
100,100
