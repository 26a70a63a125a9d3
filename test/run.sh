#!/bin/sh
# Runs the built program, $PROGRAM, on the demo. It starts in an empty folder.
set -eu

demo=$(dirname "$0")/../demo

"$PROGRAM" "$demo/agreement.json" "$demo/months.csv" > summary
grep -q '^24 months, 2025-01 to 2026-12$' summary
grep -q '^Closing storage  *9509  *0  *0  *7878  *17387$' summary

# With no plans, the reports are as they were before plans, but for two last columns of zeros.
"$PROGRAM" "$demo/agreement.json" "$demo/months.csv" --report reservoir > reservoir
"$PROGRAM" "$demo/agreement.json" "$demo/months.csv" --report parties > parties
test "$(cksum < summary)" = '941658449 978'
test "$(cksum < reservoir)" = '1998794059 1276'
test "$(sed -e '1s/,stage,cut$//' -e '2,$s/,0,0$//' parties | cksum)" = '2363126997 4191'

# These are the figures that README.md gives for the demo with plans.
"$PROGRAM" "$demo/drought_plans.json" "$demo/months.csv" > summary
grep -q '^Shortage  *0  *1200  *172  *0  *1372$' summary
grep -q '^  due to outlet limits  *0  *1200  *0  *0  *1200$' summary
grep -q '^Cut by drought plan  *980  *20800  *0  *0  *21780$' summary
grep -q '^Lowest storage  *10370  *1060  *0$' summary
grep -q '^- spills  *17507  *4629 ' summary

# Its three reports are as they were before a depth could be negative.
"$PROGRAM" "$demo/drought_plans.json" "$demo/months.csv" --report reservoir > reservoir
"$PROGRAM" "$demo/drought_plans.json" "$demo/months.csv" --report parties > parties
test "$(cksum < summary)" = '1059803786 1283'
test "$(cksum < reservoir)" = '2831472739 1276'
test "$(cksum < parties)" = '481457146 4534'

code=0
"$PROGRAM" "$demo/months.csv" "$demo/agreement.json" > out 2> err || code=$?
test "$code" = 1
test ! -s out
grep -q 'months.csv' err

# The last area may be the same as the one before, which is 700, but no less.
sed 's/"area": 1050/"area": 700/' "$demo/agreement.json" > level.json
"$PROGRAM" level.json "$demo/months.csv" > out
grep -q '^24 months' out

for area in 105 699.999; do
  sed "s/\"area\": 1050/\"area\": $area/" "$demo/agreement.json" > falling.json
  code=0
  "$PROGRAM" falling.json "$demo/months.csv" > out 2> err || code=$?
  test "$code" = 1
  test ! -s out
  grep -q "area can't fall as its volume rises" err
done

# A code for a missing reading in 2026-06 is refused, and a depth that's only near one runs.
with_depth() { sed "s/^2026-06,2400,32,/2026-06,2400,$1,/" "$demo/months.csv" > depth.csv; }

for depth in -9999 -999 -999.9 -99999.000; do
  with_depth "$depth"
  code=0
  "$PROGRAM" "$demo/agreement.json" depth.csv > out 2> err || code=$?
  test "$code" = 1
  test ! -s out
  grep -q 'line 19: .* looks like a code for a missing reading' err
done

for depth in -99 -998.999 -1000 999; do
  with_depth "$depth"
  "$PROGRAM" "$demo/agreement.json" depth.csv > out
  grep -q '^24 months' out
done

# A report that can't be written isn't a success.
code=0
"$PROGRAM" "$demo/agreement.json" "$demo/months.csv" > /dev/full 2> err || code=$?
test "$code" = 3
grep -q 'the output is incomplete' err

# A pipe that nobody is reading ends it quietly.
mkfifo pipe
exec 3<> pipe 4> pipe 3<&-
code=0
"$PROGRAM" "$demo/agreement.json" "$demo/months.csv" >&4 2> err || code=$?
test "$code" = 141
test ! -s err
