#!/bin/sh
# Gives accuracies to 200,000 reports on 100,000 roads, and checks what the built program, $PROGRAM,
# makes of them against what it prints with none.
set -eu

# Searching for every report as far as the worst accuracy needs would take many times $seconds.
. "$(dirname "$0")/large_town.inc"

# The first report has the largest accuracy that's allowed. The rest have 0 to 15 m, or none.
awk '
  NR == 1 { print $0 ",accuracy"; next }
  NR == 2 { print $0 ",10000000"; next }
  { print $0 "," (NR % 17 < 16 ? NR % 17 : "") }
' reports.csv > accuracies.csv
timeout "$seconds" "$PROGRAM" assign roads.csv accuracies.csv > after.csv

# Each line has the report's row, and then what was printed for it before and after.
paste -d'|' accuracies.csv assigned.csv after.csv | awk -F'|' '
  function complain(why) { print why ": " report[1]; bad = 1 }
  function only_adds_doubt(narrow, wide) {
    return wide[2] == "review" ? narrow[2] != "off-network" : wide[2] wide[3] == narrow[2] narrow[3]
  }
  NR == 1 { next }
  {
    split($1, report, ","); split($2, before, ","); split($3, after, ",")
    accuracy = report[6]
    if (accuracy == "" || accuracy == 3) {
      if ($2 != $3) complain("changed")
    } else if (accuracy > 3) {
      if (!only_adds_doubt(before, after)) complain("moved by a larger margin")
      if (before[2] != after[2]) doubted++
    } else {
      if (!only_adds_doubt(after, before)) complain("moved by a smaller margin")
      if (before[2] != after[2]) settled++
    }
  }
  END { exit bad || NR != 200001 || !doubted || !settled }
'

# The first report's review lists every road, and the file still works as the decisions file.
test "$(sed -n 2p after.csv | grep -o '(R[0-9]*' | sort -u | wc -l)" = 100000
timeout "$seconds" "$PROGRAM" dispatch roads.csv accuracies.csv --decisions after.csv > list.csv
test "$(grep -c '^"*review' list.csv)" = "$(grep -c '^P[0-9]*,review,' after.csv)"
