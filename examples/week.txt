# A week's orders for tile-works.txt, in the order that they're run. Plan them with --hours 168.
# Each is RECIPE = TONS, at the recommended rate, or RECIPE = TONS at RATE, in tons an hour.
wall = 1800
porcelain = 900
wall = 1200 at 40
porcelain = 600 at 22  # a little slower, so that none of it is too coarse
