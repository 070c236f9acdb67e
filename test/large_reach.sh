#!/bin/sh
# Checks that the built program, $PROGRAM, takes about as long at any reach, on 100,000 roads and
# 200,000 reports.
set -eu

"$PROGRAM" town-roads --side 100 > roads.csv
"$PROGRAM" town-reports --side 100 --count 200000 > reports.csv
start=$(date +%s)
"$PROGRAM" assign roads.csv reports.csv > usual.csv

# Measuring to every road within reach would take many times this long.
seconds=$((3 * ($(date +%s) - start) + 5))

# Every report is less than 2 km from a road, and from the street that it names.
timeout "$seconds" "$PROGRAM" assign roads.csv reports.csv --reach 2000 > wide.csv
timeout "$seconds" "$PROGRAM" assign roads.csv reports.csv --reach 10000000 > widest.csv
cmp wide.csv widest.csv

# The reach only matters to a report that was off the network, or that names a street.
paste -d'|' reports.csv usual.csv wide.csv | awk -F'|' '
  { split($1, report, ",") }
  $3 ~ /off-network/ { print "off the network: " $0; bad = 1 }
  report[4] == "" && $2 !~ /off-network/ && $2 != $3 { print "changed: " $0; bad = 1 }
  END { exit bad || NR != 200001 }
'

timeout "$seconds" "$PROGRAM" dispatch roads.csv reports.csv --reach 100000 > list.csv
test "$(grep -c '^"*review' list.csv)" = "$(grep -c '^P[0-9]*,review,' wide.csv)"
