current_ua,duration_ms
50,300
100,300
150,300
200,300
