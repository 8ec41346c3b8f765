Stable poses:
Face  Tips at  Over edge  Falls onto     Corners
F1    27.11°   4-5        F6             1 2 3 4 5
F3    33.69°   7-2        F4             1 6 7 2
F4    11.30°   2-7        F3             2 7 8 3
F6    39.80°   4-9        F5 (balanced)  4 9 10 5
F7    22.73°   10-9       F6             6 10 9 8 7

Balanced exactly on an edge:
Face  On edge  Corners
F5    9-4      3 8 9 4

Unstable faces:
Face  Center is beyond edge  Corners
F2    5-10                   1 5 10 6

Belt slopes:
Slope  Poses that survive
10°    F1 F3 F4 F6 F7
-25°   F1 F3 F6
70%    F6

Approved for this conveyor: F6
