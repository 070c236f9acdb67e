# The setup that the scripts on the largest town share. It writes 100,000 roads to roads.csv, 200,000
# reports to reports.csv, and what `assign` prints for them to assigned.csv.
"$PROGRAM" town-roads --side 100 > roads.csv
"$PROGRAM" town-reports --side 100 --count 200000 > reports.csv
start=$(date +%s)
"$PROGRAM" assign roads.csv reports.csv > assigned.csv

# The time allowed for a run that should take about as long as that one.
seconds=$((3 * ($(date +%s) - start) + 5))
