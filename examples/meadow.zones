# A collar that's silent for longer than this ends the visit.
max_gap = 2h

# A shape is a building block, and isn't reported.
shape meadow = polygon((0, 0), (400, 0), (400, 300), (150, 380), (0, 300))
shape den    = circle((100, 100), 50)
shape creek  = polygon((300, -50), (320, -50), (320, 400), (300, 400))

# A zone is reported.
zone grazing  = meadow minus den
zone watering = (creek intersect meadow) union circle((500, 150), 30.5)
