current_ua,duration_ms
400,1500
