#!/bin/sh
# Checks that the built program, $PROGRAM, never exits with 0 when its output was lost. Whoever read
# that output would take the missing reports to be dealt with.
set -eu

"$PROGRAM" town-roads > roads.csv
"$PROGRAM" town-reports --count 3 > few.csv
"$PROGRAM" town-reports --count 60000 > many.csv

# A short output is only lost when it's flushed at the end, and a long one as it's written.
for command in 'assign roads.csv few.csv' 'assign roads.csv many.csv' 'compare roads.csv few.csv' \
  'dispatch roads.csv few.csv' town-roads town-reports
do
  code=0
  "$PROGRAM" $command > /dev/full 2> err || code=$?
  test "$code" = 3
  grep -q '^potholes: the output is incomplete: .*the disk is full$' err
done

# The reader leaves early, with more still to come than a pipe can hold.
{
  code=0
  "$PROGRAM" assign roads.csv many.csv || code=$?
  echo "$code" > code
} | head -n 1 > /dev/null
test "$(cat code)" = 141
