#!/bin/sh
# Checks that the built program, $PROGRAM, takes about as long at any reach, on 100,000 roads and
# 200,000 reports.
set -eu

# Measuring to every road within reach would take many times $seconds.
. "$(dirname "$0")/large_town.inc"

# Every report is less than 2 km from a road, and from the street that it names.
timeout "$seconds" "$PROGRAM" assign roads.csv reports.csv --reach 2000 > wide.csv
timeout "$seconds" "$PROGRAM" assign roads.csv reports.csv --reach 10000000 > widest.csv
cmp wide.csv widest.csv

# The reach only matters to a report that was off the network, or that names a street.
paste -d'|' reports.csv assigned.csv wide.csv | awk -F'|' '
  { split($1, report, ",") }
  $3 ~ /off-network/ { print "off the network: " $0; bad = 1 }
  report[4] == "" && $2 !~ /off-network/ && $2 != $3 { print "changed: " $0; bad = 1 }
  END { exit bad || NR != 200001 }
'

timeout "$seconds" "$PROGRAM" dispatch roads.csv reports.csv --reach 100000 > list.csv
test "$(grep -c '^"*review' list.csv)" = "$(grep -c '^P[0-9]*,review,' wide.csv)"

# Nor may it be slow when what a report looks for is far away or missing. Here each road has a name
# of its own, apart from those in the first row of districts. The reports name any one road, a
# street of that row or no street on the map, and one in twenty is up to 5,000 km out of town.
awk -F, -v OFS=, 'NR > 1 && substr($1, 2) + 0 > 1000 { $2 = "Road " $1 } { print }' roads.csv > named.csv
awk -F, -v OFS=, '
  NR > 1 { $4 = NR % 3 == 0 ? "Road R" (NR * 7919 % 100000) : NR % 3 == 1 ? "Park Drive" : "Nowhere" }
  NR % 20 == 0 { far = 5 * 10 ^ (NR / 20 % 4 + 3); $2 = int(far * cos(NR)); $3 = int(far * sin(NR)) }
  { print }
' reports.csv > far.csv
timeout "$((2 * seconds))" "$PROGRAM" assign named.csv far.csv --reach 10000000 > far_wide.csv
test "$(grep -c '^P[0-9]*,\(assigned\|review\),' far_wide.csv)" = 200000
