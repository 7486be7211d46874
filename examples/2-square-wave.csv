current_ua,duration_ms
200,200
-200,200
200,200
-200,200
200,200
-200,200
