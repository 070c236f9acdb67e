# Whose Road Is That Pothole

`potholes` works out who maintains the road that each pothole report is on, by its distance to the road itself. It also runs the city's older C lookup (legacy/), which picks the road with the closest midpoint, and lists the reports that it sent to the wrong crew.

## Try it
The build needs a C compiler. Keep the folder `potholes.foreign` beside the program.

    stet build -o tmp/potholes
    cd tmp
    ./potholes town-roads > roads.csv
    ./potholes town-reports --count 10 --seed 2 > reports.csv
    ./potholes compare roads.csv reports.csv

```
Reports
10  in all
 6  went to the right crew
 2  went to the wrong crew
 2  set aside for review
 0  off the network

Wrong crew
Report  Sent to               Belongs to
P1      Port (R9 Depot Lane)  City (R1 Mill Lane, 0.00 m, named)
P6      State (R10 Bypass)    City (R6 Cedar Avenue, 0.00 m, named)

Set aside for review
Report  Sent to                  Why          Could belong to
P2      County (R7 Quarry Road)  at a bridge  State (R10 Bypass, 0.00 m) or County (R7 Quarry Road, 0.00 m)
P8      City (R4 Ash Avenue)     at a bridge  City (R4 Ash Avenue, 0.00 m, named) or State (R10 Bypass, 2.46 m)
```

`./potholes assign roads.csv reports.csv` is the replacement lookup. It prints a CSV row for each report, whose status is `assigned`, `review` or `off-network`. Both commands exit with 1 for a bad row, 2 for a bad option or an unreadable file, and 3 if output was lost, or 141 if a pipe was closed early.

## The files
Positions are meters on a flat map, such as UTM, and not longitude and latitude. A road has a row for each stretch, in order, and a new stretch starts where its owner or width changes, or a bridge begins or ends.

    road,street,owner,width,bridge,centerline
    R1,Mill Lane,City,8,no,"LINESTRING (0 0, 120 0, 200 40)"
    R1,Mill Lane,County,10,yes,"LINESTRING (200 40, 260 40)"

A report's street may be blank.

    report,x,y,street
    P1,35.2,-1.5,Mill Ln

## How a report is decided
Distance is to the edge of the pavement: to the bent centerline, less half the width, and 0 on the road. So the pavement has round ends, which reach half a width past the end of each stretch.

1. If no road is within `--reach` (25 m), the report is off the network.
2. If another owner's road is at most `--margin` (3 m) farther than the nearest, it goes to review. The margin is never less than 2 cm, and beside a bridge, `--bridge-margin` (5 m) is added to it.
3. If it names a street within reach, and another owner has that street's closest part, it goes to review.
4. Otherwise it's assigned to the owner of the nearest road.

## What's proved
These hold for every map, report and choice of limits (src/promises.stet and `route` in src/network.stet). They start from the roads and reports as they were read, and stop at the verdict, before it's printed.
- Every report gets one verdict, by the four steps above. The search's shortcuts never change it.
- A report is off the network exactly when no road is within reach.
- A report within reach that's nearly as close to two owners' roads goes to review, whatever street it names.
- A report is only assigned to the owner of the nearest road. It always is if that road is within reach, and every other owner's road is farther by more than both margins together and isn't the one named.
- A report on an owner's pavement, which is within half a width of the centerline, is assigned to that owner or goes to a review that lists that owner. A crew is never sent farther from its centerline than the reach and half the width.
- If a report names a street within reach, and every road of that name is one owner's, it's never assigned to anyone else. Which spellings are the same name is only tested.
- An assigned report carries the nearest road, and its distance from that road.
- A review lists every road that's nearly as close and the closest part of the named street, each with its owner, and no other road. Its reason follows the rule in NOTES.md.
- Splitting a straight road at a point that is exactly on it, once rounded to a centimeter, changes no report's owner, and moves none into or out of review.
- Splitting any number of roads at points less than 2 cm from them moves no report from one owner to another. That allows for a split being rounded to a centimeter. Such a split may still move a report that's right at a limit into or out of review, or across the reach.

The distance to a straight piece of centerline is proved to be the true distance, rounded down to a centimeter (src/geometry.stet).

For `compare` (src/comparison.stet), it's proved that the old lookup is given each road's centerline and each report's position, and that the crew sent is the owner of the segment that it answers with. A report counts as "wrong crew" exactly when it's assigned to another owner than that.

## What's checked at run time
The C lookup runs in a sandbox. If it named a road or a segment that doesn't exist, or gave too many or too few answers, `compare` would stop with a panic and print no results.

## What's only tested
src/model.tests compares all that `assign` and `compare` print with a plain version, on small generated maps. That and the other tests cover:
- Reading the files and options, passing them to the proved functions, the default limits, matching street names, printing and exit codes.
- That stray quotes don't make a report vanish as its file is read, and that memory doesn't grow with a name's length times the number of points.
- The exact distance to the pavement's edge, and which roads are marked as named. The proofs share those with the code, and only check them as far as the rules above on pavements and named streets.
- The order of a review's candidates, that none is repeated, and which of several equally near roads is shown.
- That an extra point, an extra row or a new road id in the roads file is a split in the proofs' sense (src/splits.tests).
- That the C lookup picks the closest midpoint and the segment that holds it, and that `compare` counts and lists each report under the right heading.
- That no report in the made-up town is assigned to anyone but the owner it was made up for.

On 100,000 roads and 200,000 reports, `assign` takes about 3 seconds and 120 MB. Its time grows faster than the files do, and four times as much of both takes about 18 seconds. At the first size `compare` takes about 20 seconds, since the old lookup tries every road for each report.
