Stable poses:
Face  Tips at  Over edge  Falls onto      Corners
F1    0.91°    6-1        F4 (unstable)   1 2 6
F2    0.06°    4-2        F7              1 4 2
F3    0.18°    8-1        F5 (unstable)   1 5 8
F6    0.26°    3-6        F9              2 3 6
F7    0.40°    2-4        F2              2 4 3
F8    0.99°    8-3        F10 (unstable)  3 4 8
F9    0.43°    6-3        F6              3 7 6
F11   0.23°    6-8        F12             5 6 8
F12   0.47°    8-6        F11             6 7 8

Balanced exactly on an edge: none

Unstable faces:
Face  Center is beyond edge  Corners
F4    1-6                    1 6 5
F5    1-8                    1 8 4
F10   3-8                    3 8 7

Sides:
Side  Tips at  Rocks by  Over edge  Falls onto  Faces
S1    32.43°   0.64°     1-2        S2          F1 F4
S2    55.68°   0.48°     4-3        S5          F2 F7
S3    26.44°   0.01°     5-8        S6          F3 F5
S4    25.34°   0.70°     7-6        S6          F6 F9
S5    32.43°   0.64°     3-4        S2          F8 F10
S6    55.29°   0.72°     7-8        S5          F11 F12

Belt slopes:
Slope  Sides that survive
15°    S1 S2 S3 S4 S5 S6
-30°   S1 S2 S5 S6

Approved for this conveyor: S1 S2 S5 S6
