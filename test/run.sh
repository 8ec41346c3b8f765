#!/bin/sh
# Runs the built program, $PROGRAM, on a cube that's as large as coordinates allow.
set -eu

low=-9223372036854775807
high=9223372036854775807
for x in $low $high; do
  for y in $low $high; do
    for z in $low $high; do echo "corner $x $y $z"; done
  done
done > corners

verdict() {
  { cat corners; echo "center $1"; } > cube
  shift
  "$PROGRAM" cube --slope "$@" > report
  sed -n 's/^Approved for this conveyor: //p' report
}

test "$(verdict '0 0 0' 44.999999999)" = 'F1 F2 F3 F4 F5 F6'
test "$(verdict '0 0 0' 45)" = none

# Moving the center by one unit toward a face is enough for that pose to pass.
test "$(verdict '-1 0 0' 45)" = F1

# A slope and a margin that add up to 45° are judged as finely.
for sum in '42 --margin 3' '-60% --margin 25%' '0 --margin 100%'; do
  test "$(verdict '0 0 0' $sum)" = none
  test "$(verdict '-1 0 0' $sum)" = F1
done

# F2 is the floor, and F6 is the wall near the center. The tangent of 10° is 0.1763269807084649734,
# so the first center is a fraction of a unit too near that wall for F2 to pass.
height=1000000000000000000
verdict_at_reach() { verdict "$((high - $1)) 0 $((low + height))" 10; }
test "$(verdict_at_reach 176326980708464973)" = F6
test "$(verdict_at_reach 176326980708564973)" = 'F2 F6'

# A report that can't be written isn't a success.
status=0
"$PROGRAM" cube > /dev/full 2> errors || status=$?
test "$status" = 3
grep -q 'the report is incomplete' errors
