#!/bin/sh
# Runs the built program, $PROGRAM, on a cube that's as large as coordinates allow.
set -eu

low=-9223372036854775807
high=9223372036854775807
for x in $low $high; do
  for y in $low $high; do
    for z in $low $high; do echo "corner $x $y $z"; done
  done
done > corners

verdict() {
  { cat corners; echo "center $1"; } > cube
  "$PROGRAM" cube --slope "$2" > report
  sed -n 's/^Approved for this conveyor: //p' report
}

test "$(verdict '0 0 0' 44.999999999)" = 'F1 F2 F3 F4 F5 F6'
test "$(verdict '0 0 0' 45)" = none

# Moving the center by one unit toward a face is enough for that pose to pass.
test "$(verdict '-1 0 0' 45)" = F1
