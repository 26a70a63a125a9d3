#!/bin/sh
# Runs the built program, $PROGRAM, on the demo. It starts in an empty folder.
set -eu

project=$(dirname "$0")/..
demo=$project/demo
expected=$project/test/expected

# expect_run AGREEMENT MONTHS
expect_run() {
  "$PROGRAM" "$1" "$2" > out
  grep -q '^24 months' out
}

# expect_refusal AGREEMENT MONTHS REASON
expect_refusal() {
  code=0
  "$PROGRAM" "$1" "$2" > out 2> err || code=$?
  if [ "$code" != 1 ] || [ -s out ] || ! grep -q "$3" err; then
    echo "$1 and $2 should be refused with \"$3\", but the exit code was $code, after:" >&2
    cat out err >&2
    exit 1
  fi
}

# Both demos give exactly the reports in expected/, which are where README.md's figures come from.
for agreement in agreement drought_plans; do
  "$PROGRAM" "$demo/$agreement.json" "$demo/months.csv" > out
  diff -u "$expected/$agreement.summary.txt" out
  for sheet in parties reservoir; do
    "$PROGRAM" "$demo/$agreement.json" "$demo/months.csv" --report "$sheet" > out
    diff -u "$expected/$agreement.$sheet.csv" out
  done
done

# README.md shows the first of those summaries.
sed -n '/^```text$/,/^```$/{/^```/!p;}' "$project/README.md" > shown
diff -u "$expected/agreement.summary.txt" shown

# The two files are in the wrong order.
expect_refusal "$demo/months.csv" "$demo/agreement.json" 'months.csv'

# The last area may be the same as the one before, which is 700, but no less.
for area in 700 105 699.999; do
  sed "s/\"area\": 1050/\"area\": $area/" "$demo/agreement.json" > "area$area.json"
done

expect_run area700.json "$demo/months.csv"
for area in 105 699.999; do
  expect_refusal "area$area.json" "$demo/months.csv" "area can't fall as its volume rises"
done

# A code for a missing reading in 2026-06 is refused, and a depth that's only near one runs.
write_depth() { sed "s/^2026-06,2400,32,/2026-06,2400,$1,/" "$demo/months.csv" > "depth$1.csv"; }

for depth in -9999 -999 -999.9 -99999.000; do
  write_depth "$depth"
  expect_refusal "$demo/agreement.json" "depth$depth.csv" \
    'line 19: .* looks like a code for a missing reading'
done

for depth in -99 -998.999 -1000 999; do
  write_depth "$depth"
  expect_run "$demo/agreement.json" "depth$depth.csv"
done

# A report that can't be written isn't a success.
code=0
"$PROGRAM" "$demo/agreement.json" "$demo/months.csv" > /dev/full 2> err || code=$?
test "$code" = 3
grep -q 'the output is incomplete' err

# A pipe that nobody is reading ends it quietly.
mkfifo pipe
exec 3<> pipe 4> pipe 3<&-
code=0
"$PROGRAM" "$demo/agreement.json" "$demo/months.csv" >&4 2> err || code=$?
test "$code" = 141
test ! -s err
