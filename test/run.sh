#!/bin/sh
# Tries the built program, $PROGRAM, on small files.
set -eu

cat > roads.csv <<'END'
road,street,owner,width,bridge,centerline
A,Mill Lane,City,8,,"LINESTRING (0 0, 1000 0)"
B,Park Drive,Parks,4,,"LINESTRING (100 0, 100 60)"
END
printf 'report,x,y,street\n1,40,5,\n' > reports.csv

"$PROGRAM" assign roads.csv reports.csv > out
grep -qx '1,assigned,City,A,Mill Lane,1.00,,' out

# This one calls the C lookup.
"$PROGRAM" compare roads.csv reports.csv > out
grep -qx '1  *Parks (B Park Drive)  City (A Mill Lane, 1.00 m)' out

code=0
"$PROGRAM" assign roads.csv missing.csv 2> err || code=$?
test "$code" = 2
grep -q 'no such file or folder' err
