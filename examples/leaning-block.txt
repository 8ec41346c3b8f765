# A block that leans to one side, in millimeters. It's 100 deep, along y.
center 60 45 30

# The front
corner   0   0   0
corner  80   0   0
corner 140   0  60
corner  60   0  60
corner   0   0  10

# The back
corner   0 100   0
corner  80 100   0
corner 140 100  60
corner  60 100  60
corner   0 100  10
