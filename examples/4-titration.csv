current_ua,duration_ms
250,200
0,300
250,200
0,300
250,200
