#!/bin/sh
# Runs the built program, $PROGRAM, on a town of 25,000 roads, and checks each assignment against
# the owner that the report was made up for.
set -eu

"$PROGRAM" town-roads --side 50 > roads.csv
"$PROGRAM" town-reports --side 50 --count 50000 > reports.csv
"$PROGRAM" assign roads.csv reports.csv > assigned.csv
"$PROGRAM" compare roads.csv reports.csv > compared

# Each line starts with the report's five cells, and then its id, status and owner as assigned.
paste -d, reports.csv assigned.csv | awk -F, '
  NR == 1 { next }
  $1 != $6 { print "out of order: " $0; bad = 1 }
  $7 == "assigned" && $8 != $5 { print "wrong owner: " $0; bad = 1 }
  ($7 == "off-network") != ($5 == "") { print "wrongly on or off the network: " $0; bad = 1 }
  $7 == "assigned" { assigned++ }
  END { exit bad || NR != 50001 || assigned < 40000 }
'

# The comparison counts each report once, and lists each one that didn't go to the right crew.
count() { grep "^ *[0-9,]*  $1\$" compared | tr -cd 0-9; }
listed=$(($(count 'went to the wrong crew') + $(count 'set aside for review') + $(count 'off the network')))
test $(($(count 'went to the right crew') + listed)) = 50000
test "$(grep -c '^P[0-9]' compared)" = "$listed"
test "$(count 'set aside for review')" = "$(grep -c '^P[0-9]*,review,' assigned.csv)"
