current_ua,duration_ms
20,2000
