#!/bin/sh
# Runs a day's work through the built program, $PROGRAM, on 100,000 roads and 200,000 reports.
set -eu

# Trying every job for each report would take many times $seconds.
. "$(dirname "$0")/large_town.inc"

# A reviewer gives every other review to its first candidate.
awk -F, -v OFS=, '
  $2 == "review" && NR % 2 { $3 = $8; gsub(/^"| .*/, "", $3) }
  { print }
' assigned.csv > decisions.csv

# Each report is listed once, under its own owner, or else alone with the status that assign gave.
for radius in 0 10 10000000
do
  timeout "$seconds" "$PROGRAM" dispatch roads.csv reports.csv --decisions decisions.csv \
    --radius "$radius" > list.csv
  awk -F, '
    FNR == 1 { next }
    NR == FNR { due[$1] = $3 == "" ? $2 "," : "job," $3; next }
    {
      gsub(/"/, "")  # A row with a negative position is guarded by quoting its cells.
      count = split($8, ids, " and ")
      if (count != $7 || ($1 != "job" && count != 1)) { print "wrong count: line " FNR; bad = 1 }
      for (i = 1; i <= count; i++) {
        if (due[ids[i]] != $1 "," $2) { print "repeated or misplaced: " ids[i]; bad = 1 }
        due[ids[i]] = "done"
        listed++
      }
    }
    END { exit bad || listed != 200000 }
  ' decisions.csv list.csv
done

# The last radius covers the town, so each of its five owners has one job.
test "$(grep -c '^"*job' list.csv)" = 5
