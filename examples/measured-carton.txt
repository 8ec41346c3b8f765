# A 400 x 300 x 200 carton, in millimeters. Each corner was measured to within one.
center 200 150 100

# The bottom
corner   0   0   1
corner 400   1   0
corner 401 300   1
corner  -1 299   0

# The top
corner   1   0 200
corner 400  -1 201
corner 399 300 199
corner   0 301 201
