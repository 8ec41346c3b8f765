// The warning of a side that has little to spare for rocking.
import server/scenarios
import /src/main { carton, expect_ending, product_file }
import /src/shapes { prism }
import /src/space { Point }

test "a carton's side with less to spare than it rocks by gets a warning" with scenarios {
  verdict = """
    Belt slopes:
    Slope  Sides that survive
    25.3°  S1 S2 S3 S4 S5 S6

    Little to spare for rocking: S4

    Approved for this conveyor: S1 S2 S3 S4 S5 S6

    """
  expect_ending(carton, "--slope 25.3", verdict, base: "--rock 2")
}

// Set down on F10, this can pivot on a corner, lean by 12° and go over at 32°.
test "an approved side that can topple between its faces gets a warning" with scenarios {
  corners = [
    Point(-1249, -156, 939),
    Point(111, 98, -332),
    Point(-27, 98, -323),
    Point(-436, -382, -311),
    Point(286, 124, -319),
    Point(166, -383, -296),
    Point(-34, -142, -328),
    Point(297, 275, -302),
  ]
  sides = """
    Sides:
    Side  Tips at  Rocks by  Over edge  Falls onto  Faces
    S1    7.21°    0.00°     1-3        S3          F1
    S2    84.20°   0.00°     8-1        S3          F3
    S3    18.99°   0.00°     3-1        S1          F4
    S4    32.91°   10.00°    4-3        S1          F6 F7 F8 F9 F10 F11

    Belt slopes:
    Slope  Sides that survive
    32°    S2 S4

    Little to spare for rocking: S4

    Approved for this conveyor: S2 S4

    """
  expect_ending(product_file(corners, Point(18, -47, -151)), "-r 10 --slope 32", sides)
}

test "a warning goes by any slope with its margin, and leaves out sides that fail" with scenarios {
  verdict = """
    Belt slopes, with a margin of 3°:
    Slope  Sides that survive
    10°    S1 S2 S3 S4 S5 S6
    -29°   S1 S2 S5 S6

    Little to spare for rocking: S1 S5

    Approved for this conveyor: S1 S2 S5 S6

    """
  expect_ending(carton, "--slope 10 --slope -29 --margin 3", verdict, base: "--rock 2")
}

// S3 rocks by 10% and reaches 199 in 475, so what it tips at less what it rocks by is exactly 20%.
test "a side is warned of from exactly what it tips at less what it rocks by" with scenarios {
  corners = prism([(-199, 0), (60, 0), (360, 30), (360, 700), (-199, 700)], 400)
  input = product_file(corners, Point(0, 0, 475))
  tied = """
    Belt slopes:
    Slope  Sides that survive
    20%    S1 S2 S3 S4 S5 S6

    Little to spare for rocking: S3

    Approved for this conveyor: S1 S2 S3 S4 S5 S6

    """
  under = """
    Belt slopes:
    Slope   Sides that survive
    19.99%  S1 S2 S3 S4 S5 S6

    Approved for this conveyor: S1 S2 S3 S4 S5 S6

    """
  (slope, verdict) = each(("20%", tied), ("19.99%", under))
  expect_ending(input, "--slope {slope}", verdict, base: "--rock 6")
}
