# Whose Road Is That Pothole

`potholes` works out who maintains the road that each pothole report is on, by its distance to the road itself. It also runs the city's older C lookup (legacy/), which picks the road with the closest midpoint, and lists the reports that it sent to the wrong crew.

## Try it
The build needs a C compiler. Keep the folder `potholes.foreign` beside the program.

    stet build -o tmp/potholes
    cd tmp
    ./potholes town-roads > roads.csv
    ./potholes town-reports --count 10 --seed 2 > reports.csv
    ./potholes compare roads.csv reports.csv

```
Reports
10  in all
 6  went to the right crew
 2  went to the wrong crew
 2  set aside for review
 0  off the network

Wrong crew
Report  Sent to               Belongs to
P1      Port (R9 Depot Lane)  City (R1 Mill Lane, 0.00 m, named)
P6      State (R10 Bypass)    City (R6 Cedar Avenue, 0.00 m, named)

Set aside for review
Report  Sent to                  Why          Could belong to
P2      County (R7 Quarry Road)  at a bridge  State (R10 Bypass, 0.00 m) or County (R7 Quarry Road, 0.00 m)
P8      City (R4 Ash Avenue)     at a bridge  City (R4 Ash Avenue, 0.00 m, named) or State (R10 Bypass, 2.46 m)
```

`./potholes assign roads.csv reports.csv` is the replacement lookup. It prints a CSV row for each report, whose status is `assigned`, `review` or `off-network`. Both commands exit with 1 for a bad row, 2 for a bad option or an unreadable file, and 3 if output was lost, or 141 if a pipe was closed early.

## The files
Positions are meters on a flat map, such as UTM, and not longitude and latitude. A road has a row for each stretch, in order, and a new stretch starts where its owner or width changes, or a bridge begins or ends.

    road,street,owner,width,bridge,centerline
    R1,Mill Lane,City,8,no,"LINESTRING (0 0, 120 0, 200 40)"
    R1,Mill Lane,County,10,yes,"LINESTRING (200 40, 260 40)"

A report's street may be blank.

    report,x,y,street
    P1,35.2,-1.5,Mill Ln

## How a report is decided
Distance is to the edge of the pavement: to the bent centerline, less half the width, and 0 on the road.

1. If no road is within `--reach` (25 m), the report is off the network.
2. If another owner's road is at most `--margin` (3 m) farther than the nearest, it goes to review. Beside a bridge, `--bridge-margin` (5 m) is added to the margin.
3. If it names a street within reach, and another owner has that street's closest part, it goes to review.
4. Otherwise it's assigned to the owner of the nearest road.

## What's proved
For every map, report and choice of limits (src/promises.stet and `route` in src/network.stet):
- Splitting a straight road at a point exactly on it changes no report's owner, and moves none into or out of review.
- A report within reach that's nearly as close to two owners' roads goes to review, whatever street it names.
- Every report gets one verdict, and is off the network exactly when no road is within reach.
- A report is only assigned to the owner of the nearest road. It always is if that road is within reach, and every other owner's road is farther by more than both margins together and isn't the one named.
- The search's shortcuts never change who a report goes to.

It's also proved that a report counts as "wrong crew" exactly when it's assigned to someone other than the owner that the old lookup chose (src/comparison.stet).

## What's only tested
- That the distance formula is the true distance, to a centimeter. The proofs take it as the meaning of "near".
- Splits that aren't exactly on the road. Positions are rounded to a centimeter, so such a split bends the road slightly, and a report that's right at a limit may cross it. With the default margin, none has moved from one owner to another.
- Reading the files, matching street names, the reasons and roads shown for a verdict, and printing.
- The C lookup, which runs in a sandbox, and pairing its answers with the reports.
- That no report in the made-up town is assigned to anyone but the owner it was made up for.

On 100,000 roads and 200,000 reports, `assign` takes about 3 seconds and 260 MB. `compare` takes about 25 seconds, since the old lookup tries every road for each report.
