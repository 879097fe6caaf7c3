max_gap = 2h
zone den = circle((512000, 4870000), 150)
