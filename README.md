# Whose Road Is That Pothole

`potholes` is a command for a city's pothole reporting line. It works out who maintains the road that each report is on, by its distance to the road itself, and gives each crew its list of jobs. A report that could belong to two owners is set aside for a person to review.

It can also run the city's older C lookup (legacy/), which picks the road with the closest midpoint, and list the reports that went to the wrong crew.

## A day's work
Build the program first, which needs a C compiler. If you move it, keep the folder `potholes.foreign` beside it.

```sh
stet build -o tmp/potholes
cd tmp
```

Say that Mill Lane passes from the City to the County at x = 200, and five reports come in.

```sh
cat > roads.csv <<'END'
road,street,owner,width,bridge,centerline
R1,Mill Lane,City,8,no,"LINESTRING (0 100, 200 100)"
R1,Mill Lane,County,8,no,"LINESTRING (200 100, 400 100)"
END
cat > reports.csv <<'END'
report,x,y,street
P1,20,101.5,Mill Ln
P2,900,900,
P3,200,100,
P4,24,100,
P5,208,99,
END
```

**1. See which reports need a reviewer.** `assign` prints a row for each report, whose status is `assigned`, `review` or `off-network`.

```sh
./potholes assign roads.csv reports.csv >> decisions.csv
cat decisions.csv
```
```
report,status,owner,road,street,meters,reason,candidates
P1,assigned,City,R1,Mill Lane,0.00,,
P2,off-network,,,,,,
P3,review,,,,,the road changes owner,"City (R1 Mill Lane, 0.00 m) or County (R1 Mill Lane, 0.00 m)"
P4,assigned,City,R1,Mill Lane,0.00,,
P5,assigned,County,R1,Mill Lane,0.00,,
```

**2. Answer the reviews.** The reviewer fills in P3's blank owner with one of its candidates, and leaves the status alone. Any editor will do, and here `sed` gives it to the County.

```sh
sed -i.bak 's/^P3,review,,/P3,review,County,/' decisions.csv
```

**3. Print the jobs.** `dispatch` makes one job of an owner's reports that are near each other.

```sh
./potholes dispatch roads.csv reports.csv --decisions decisions.csv
```
```
status,owner,road,street,x,y,count,reports
job,City,R1,Mill Lane,20.00,101.50,2,P1 and P4
job,County,R1,Mill Lane,200.00,100.00,2,P3 and P5
off-network,,,,900.00,900.00,1,P2
```

Add `--owner` to print just one crew's list.

```sh
./potholes dispatch roads.csv reports.csv --decisions decisions.csv --owner County
```
```
status,owner,road,street,x,y,count,reports
job,County,R1,Mill Lane,200.00,100.00,2,P3 and P5
```

### The second day
Two more reports come in, and you run the same commands. **Always add to the decisions file with `>>`, since `>` would wipe the reviewers' answers.**

```sh
cat >> reports.csv <<'END'
P6,199,101,
P7,300,100,
END
./potholes assign roads.csv reports.csv >> decisions.csv
./potholes dispatch roads.csv reports.csv --decisions decisions.csv
```
```
status,owner,road,street,x,y,count,reports
job,City,R1,Mill Lane,20.00,101.50,2,P1 and P4
job,County,R1,Mill Lane,200.00,100.00,2,P3 and P5
job,County,R1,Mill Lane,300.00,100.00,1,P7
review,,,,199.00,101.00,1,P6
off-network,,,,900.00,900.00,1,P2
```

Yesterday's answer for P3 still stands, because the second header and P3's new blank row are ignored. P6 is listed as a review until somebody answers it. To add to the file in this way, keep its columns as `assign` printed them, and end its last line with a line break.

## Comparing with the old lookup
`compare` lists the reports that the old lookup sent to the wrong crew. `town-roads` and `town-reports` make up a town to try it on.

```sh
./potholes town-roads > town-roads.csv
./potholes town-reports --count 10 --seed 2 > town-reports.csv
./potholes compare town-roads.csv town-reports.csv
```
```
Reports
10  in all
 6  went to the right crew
 2  went to the wrong crew
 2  set aside for review
 0  off the network

Wrong crew
Report  Sent to               Belongs to
P1      Port (R9 Depot Lane)  City (R1 Mill Lane, 0.00 m, named)
P6      State (R10 Bypass)    City (R6 Cedar Avenue, 0.00 m, named)

Set aside for review
Report  Sent to                  Why          Could belong to
P2      County (R7 Quarry Road)  at a bridge  State (R10 Bypass, 0.00 m) or County (R7 Quarry Road, 0.00 m)
P8      City (R4 Ash Avenue)     at a bridge  City (R4 Ash Avenue, 0.00 m, named) or State (R10 Bypass, 2.46 m)
```

## The files
Positions are meters on a flat map, such as UTM, and not longitude and latitude. A road has a row for each stretch, in order, and a new stretch starts where its owner or width changes, or a bridge begins or ends.

    road,street,owner,width,bridge,centerline
    R1,Mill Lane,City,8,no,"LINESTRING (0 0, 120 0, 200 40)"
    R1,Mill Lane,County,10,yes,"LINESTRING (200 40, 260 40)"

A report's street may be blank. So may its `accuracy`, which is how many meters out the phone may be, and that column may be left out.

    report,x,y,street,accuracy
    P1,35.2,101.5,Mill Ln,12
    P2,80,99,,

An accuracy takes the place of `--margin` for that report, whether it's larger or smaller. It's rounded to a centimeter, and anything but a number from 0 to 10,000,000 is a bad row. Leave it blank if it isn't known, since 0 means that the position is as exact as it can be. Anything below 2 cm counts as 2 cm.

### The decisions file
`--decisions` takes any CSV file with the columns `report` and `owner`, and it may also have one `status` column.
- A row is ignored if its owner is blank or its report isn't in the reports file, so one file can be kept from day to day.
- It's a bad row if it gives an owner that the review doesn't list, a second owner for one report, another owner for an assigned report, or any owner for one off the network.
- A row that gives an owner and has the status `assigned`, for a report that now needs review, is a bad row, even if another row answers that review. Replace it with the row that `assign` prints now, and have a reviewer answer that.
- A report's id mustn't be used again while a decisions file holds it, or the old answer would be taken to be for the new report.

### Stray quotes
Two stray quotes, such as ditto marks, can make one cell of the rows between them. So in the roads, reports and decisions files, a line break is a bad row if it's anywhere in the header, or in a cell of a column that the program reads, other than `centerline`. The error gives the file and the line where the row starts.

An extra column, such as notes, may have several lines in quotes. There the program can only guess, and refuses a row if two of its lines each look like a whole report or answer. That check can err either way. It may refuse a real note that has many commas and numbers, and it may miss stray quotes, which then hide the rows between them. It isn't made on the roads file, or on a decisions file that has just `assign`'s columns.

### Exit codes
The commands exit with 1 for a bad row, and with 2 for a bad option, an option that's given twice, an unreadable file or an `--owner` that owns no road. They exit with 3 if output was lost, or 141 if a pipe was closed early.

## How a report is decided
Distance is to the edge of the pavement: to the bent centerline, less half the width, and 0 on the road. A report's margin is its accuracy, or `--margin` (3 m) if it has none.

1. If no road is within `--reach` (25 m), the report is off the network.
2. If another owner's road is at most the margin farther than the nearest, it goes to review. The margin is never less than 2 cm, and beside a bridge, `--bridge-margin` (5 m) is added to it.
3. If it names a street within reach, and another owner has that street's closest part, it goes to review. That part is whatever of the street is within reach, and at most the margin farther than its closest point.
4. Otherwise it's assigned to the owner of the nearest road.

Street names are compared by this rule, ignoring case:
- Apostrophes of any shape (' ‘ ’ ʼ ʻ ´ \` ′ ＇) are dropped, and other punctuation counts as a space.
- Street, Road, Avenue or Ave, Lane, Drive, Boulevard and Highway count as St, Rd, Av, Ln, Dr, Blvd and Hwy, wherever they stand as words.
- Then spaces are ignored. A name with nothing left names no street.

So "HWY-9" names Highway 9, and "N MLK Boulevard" names N. M.L.K. Blvd. Other spellings, such as Ct for Court, don't match.

## How jobs are made
`dispatch` decides each report as `assign` does, so give both the same options for the reach and the margins, and the same accuracies.

In the order of the reports file, each report that has an owner joins that owner's nearest job, if it's within `--radius` (10 m), and otherwise starts one. A job has its first report's position, road and street. Distances are rounded down to a centimeter, and a tie goes to the earlier job.

Jobs are listed by owner, and then with the most reports first. Reviews follow, and then reports off the network.

## Limits
The program gives no warning of any of these.
- An accuracy under any other heading, such as `accuracy (m)`, is ignored.
- A poor accuracy doesn't widen the reach, so that report may be marked off the network.
- An answer is ignored if a spreadsheet has changed its id, as from 007 to 7.
- One job may hold reports on a bridge and on the same owner's road below it.
- A late answer can regroup jobs that a crew already has.
- "City" and "city" are two owners.
- Files in degrees aren't refused, and are read as meters.
- Only a whole name counts. "12 Mill Lane" and "Mill" name no street, so such a report is decided by its position alone.
- Positions are whole centimeters, so a split that has to be rounded bends a slanting road slightly. That may move a report that's right at a limit into or out of review, or across the reach, but never between owners.
- The pavement has round ends, which reach half a width past the end of each stretch. Where a State road of 30 m becomes a City road of 6 m, a report 10 m into the City's part and 4 m off its edge goes to the State. One on the City's pavement never does.

## Speed
On 100,000 roads and 200,000 reports, `assign` takes about 3 seconds and 140 MB, whatever the reach. Its time grows faster than the files do, and four times as much of both takes about 18 seconds. At the first size `dispatch` takes about as long as `assign`, whatever the reach and the radius, and `compare` takes anything from 20 to 44 seconds, since the old lookup tries every road for each report.

Accuracies of up to 15 m make little difference to those figures. But a review lists every road that's nearly as close, so a very poor accuracy makes a long row. On that map, one of 2 km lists about 40 KB of roads. One of 10,000 km lists them all, which is 4.5 MB, and adds about 0.2 seconds and 20 MB to `assign`, or 35 MB to `compare`.

## What's proved
In short, the verdicts and the grouping into jobs are proved, and reading the files, matching street names and printing are only tested. `stet prove` checks the proofs, and `stet test --scripts` runs the tests.

### Verdicts
These hold for every map, report and choice of reach and margins (src/promises.stet and `route` in src/network.stet). They start from the roads and reports as they were read, and stop at the verdict, before it's printed and before any reviewer answers.

**Every report is decided by the rules.**
- It gets one verdict, by the four steps above, just as if every road on the map had been measured.
- It's off the network exactly when no road is within reach.
- If it's within reach and nearly as close to two owners' roads, it goes to review, whatever street it names.
- A plain case is always assigned. That's one where the nearest road is within reach, the report names no other owner's street, and every other owner's road is farther by more than the report's margin plus the bridge margin.

**A report is only assigned to the owner of its road.**
- It's only assigned to the owner of the nearest road, and never to an owner whose pavement is out of reach. A reviewer may still give it to one, if its review lists that owner.
- If it's on an owner's pavement, which is within half a width of the centerline, it's assigned to that owner or goes to a review that lists that owner.
- If it names a street within reach, and every road of that name is one owner's, it's never assigned to anyone else.

**The right roads are shown.**
- An assigned report is shown with the nearest road, and its distance from that road.
- A review lists every road that's nearly as close and the closest part of the named street, each with its owner, and no other road. Its reason follows the rule in NOTES.md.

**An accuracy affects only its own report's verdict.**
- Nothing about one report, including its accuracy, changes another report's verdict.
- A report with no accuracy is decided with `--margin`.
- Making a report's accuracy figure larger never takes it out of review, never assigns it to a different owner, and never moves it on or off the network.

**Splitting a road moves no report between owners.**
- Splitting a straight road at a point that is exactly on it, once rounded to a centimeter, changes no report's owner, and moves none into or out of review.
- Splitting any number of roads at points that are less than 2 cm off them, as rounding can leave them, moves no report from one owner to another.

**Distances are true.** The distance to a straight piece of centerline is the true distance, rounded down to a centimeter (src/geometry.stet). The rules above also rest on two things that are only tested: that the distance to the pavement is exactly that less half the width, and that a report's street is matched to the right roads.

### Answers and jobs
These hold of `dispatch`'s full list before it's printed, for all reports, verdicts and radii (src/decisions.stet, src/job_promises.stet, src/dispatch.stet and src/jobs.stet).

**An answer can only settle a review.**
- Whatever the decisions file holds, it can only give a report in review to an owner that its review lists. It changes no other verdict.
- An answer is accepted exactly when it names an assigned report's own owner, or when its status isn't `assigned` and it names a listed owner of a review that hasn't gone to another. That's proved of checking one answer, and the rest of its handling is only tested.

**Every report is in the right row.**
- It's in exactly one row, once. A job holds only reports that were assigned or given to its owner, and any other report stands alone.
- If it has an owner, it joins the nearest of that owner's earlier jobs within the radius, or the earliest of several, and starts a job if there's none.
- No report is farther than the radius from its job, and no two jobs of one owner are within the radius of each other. Those are true distances, rounded down to a centimeter.
- Adding reports to the end moves no earlier report to another job, given the same verdicts and answers for the earlier ones.

### The comparison
The old lookup is given each road's centerline and each report's position, and the crew sent is the owner of the segment that it answers with. A report counts as "wrong crew" exactly when it's assigned to another owner than that (src/comparison.stet).

## What's checked at run time
The C lookup runs in a sandbox. If it named a road or a segment that doesn't exist, or gave too many or too few answers, `compare` would stop with a panic and print no results.

## What's only tested
src/model.tests compares all that `assign`, `compare` and `dispatch` print with a plain version, on small generated maps. That and the other tests check the following.

**Input and output**
- The files and options are read correctly, with their defaults, and passed to the proved functions. A blank or missing accuracy is read as none.
- The results are printed correctly, with the right exit codes.
- A stray quote that CSV reads as opening in the header, or in a column that the program reads, never makes a report or an answer vanish (src/quotes.tests).

**Roads and names**
- Street names match by the rule above, and the right roads are marked as named. Swapping a period for a space, or one apostrophe for another, changes no match (src/street_names.tests).
- The distance to the pavement's edge is the distance to the centerline, less half the width.
- A review's candidates are in order and aren't repeated, and the right one of several equally near roads is shown.
- An extra point, an extra row or a new road id in the roads file is a split in the proofs' sense (src/splits.tests).

**Answers and jobs**
- An answer and its status are read from their row, for the same report however many are added. The report goes to that owner, on its first candidate, and later rows are checked against that.
- The right rows of a decisions file are ignored, and the right line is named as bad.
- What `assign` printed works as a decisions file, guarded cells included. Left untouched, it never settles a review, whatever has changed since.
- `dispatch`'s rows and a job's reports are in order, and `--owner` prints just that owner's jobs.

**The comparison and the town**
- The C lookup picks the closest midpoint and the segment that holds it, and `compare` counts and lists each report under the right heading.
- No report in the made-up town is assigned to anyone but the owner it was made up for.

**Time and memory**
- A large reach takes about as long as the default, even if a report is far from every road, or names a street that's far away or missing.
- Memory doesn't grow with a name's length times the number of points.
