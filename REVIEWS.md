# Reviews

## 2027-01-09, of 4c058b2
I found one bug, which needs a malformed reports file. I found no wrong verdict or job for a well-formed one.

### What I tried
- 1,600 random maps with 40,000 reports, against a separate model in exact fractions. They had ties, bridges, named streets, the map's corners, accuracies from 0 to 10,000 km, shuffled columns and reviewers' answers. Every row of `assign` and `dispatch` agreed, and so did `compare`'s totals of assigned, set aside and off the network.
- About 1,500 files with awkward ids and owners (quotes, formula marks, line breaks, control characters), with `assign`'s output fed back as the decisions file, untouched and filled in. No answer was lost or refused.
- Odd accuracies, repeated headers and answers, empty and cut-short files, pipes, a link to the program, a full disk, and stray quotes.
- 100,000 roads with 200,000 reports, and a map of 3 million points. Nothing panicked. The slowest was `compare`, at 39 to 46 seconds here.

The cases below use these roads, unless they give others.

    road,street,owner,width,bridge,centerline
    R1,Mill Lane,City,8,no,"LINESTRING (0 100, 200 100)"
    R1,Mill Lane,County,8,no,"LINESTRING (200 100, 400 100)"
    R2,Highway 9,State,8,no,"LINESTRING (0 120, 100 120)"

### Bug: stray quotes can still make reports vanish
Here the header has a stray quote, and a later note ends with an inch mark.

    report,x,y,street,"notes
    P1,20,100,,deep
    P2,300,100,,about 6"
    P3,50,100,,

**The right answer** is to refuse the file with exit code 1, as happens when the first quote is in P1's row instead. SPEC.md says that every report is assigned once, sent to review or marked off the network.

**What it did:** `assign` and `dispatch` print only P3, and `compare` says "1 in all". Each exits with 0 and gives no warning. With `"accuracy` as the last heading and a later ditto mark in that column, the reports between them vanish too, and the remaining accuracies are ignored. A decisions file loses its answers in the same way.

A report also vanishes, with exit code 0, where two ditto marks join rows of which one is incomplete. Each of these files should be refused, and `assign` prints just P1. In the first, P1's row leaves off its accuracy, and in the second, P2 has no position.

    report,x,y,street,accuracy
    P1,20,100,"
    P2,300,100,",1

    report,x,y,street
    P1,20,100,"
    P2,,,"

### For the owner to decide
These follow the ticket, README.md or NOTES.md, but could hurt a user.

1. **An old `assigned` row settles a new review, though no reviewer saw it.** Save `assign`'s output for `P1,190,100,,1`, and then correct the accuracy to 15. `dispatch` sends P1 to review, but with that untouched output as `--decisions`, it's a City job. README.md says to give both commands the same accuracies, and also that one decisions file can be kept from day to day. Should a row whose status is `assigned` count as an answer?
2. **A small accuracy makes the round ends matter more.** A State road of 30 m ends at (100, 0), and goes on along the x axis as a City road of 6 m. `P1,110,4,,0.5` is 10 m into the City's part and 1 m off its edge, and goes to the State. With no accuracy it goes to review. Is that limit still acceptable?
3. **An accuracy of 0 is trusted.** `P1,195,100,,0` goes to the City, and with a blank it goes to review. Does the app ever write 0 for "unknown"? This belongs with the open question in NOTES.md.
4. **Accuracies under another heading are ignored with no warning.** `P1,190,100,,15` goes to review under `accuracy`, but to the City under `accuracy (m)`. It also goes to the City if the file is cut short after the 1 of 15.
5. **A poor position can be dropped as off the network.** `P1,50,60,,50` is 36 m from Mill Lane and may be 50 m out, but no reviewer sees it, since the reach stays at 25 m.
6. **A poor position can make a huge review.** On 100,000 roads, 100 reports with an accuracy of 100 km make `assign` print 458 MB, in 24 seconds and 840 MB of memory. Any listed owner may then be chosen: `P1,20,100,,500` can be given to the County, whose road is 176 m away.
7. **An abbreviation only counts as the last word.** `P1,50,105,Highway 9` goes to review for naming the State's street, and `P1,50,105,Hwy 9` goes to the City.
8. **An answer can be ignored with no warning,** which leaves its report in review. That happens if the id comes back changed, as a spreadsheet may turn `007` into `7`, or `101004567890` into `1.01005E+11`. It also happens under the header `report,owner,notes` if `P3,County,"` follows `OLD,,"`, an unanswered row for a report that's no longer in the file.
9. **A properly quoted note can refuse the whole file.** Under the header `report,x,y,street,notes,accuracy`, a note with the two lines `Two holes, both deep` and `Outside 12, 14, 16, 18, and 20` is taken for a stray quote.

### What README.md called proved
It said that an accepted answer sends the report to the owner named, and that a second owner is refused. That's proved only of checking one answer. In a copy that dropped one report's answer and forgot all earlier answers, every claim was still proved. It also said that a crew is never sent beyond the reach, which is true only before reviewers answer (see 6). The next commit corrects both.

## 2027-01-09, a second review, of 1778dcf
The code is the same as above, so I looked where that review didn't. I found three bugs: street names that should match and don't, another way for stray quotes to lose a report, and a large `--reach` that takes minutes.

### What I tried
- `compare`'s rows for 75,000 reports on 2,500 random maps, against a separate 60-digit model of the old lookup. They had interleaved rows, repeated points, midpoints on joints and the map's corners. All agreed but two, which were exact ties that the floats settled for the later road.
- 180,000 reports on 600 maps with UTM positions finer than a centimeter, before and after cutting each road into as many as 31 rows. None moved between owners.
- About 30 pairs of street names, odd and repeated options, UTF-16 and Windows-1252 files, CR LF with a byte-order mark, control characters in `compare`'s tables, a missing `main.foreign`, a reports file replaced during a run, and `assign`'s output appended to itself as the decisions file.
- 2 million reports from the made-up town, through all three commands, in under 5 seconds each. None was lost, and none was assigned to the wrong owner. A million reports at one spot were as quick.
- Long roads added to the town of 100,000. 2,000 of up to 2 km make little difference. Straight lines across the whole town do: 200 make `assign` take 8 seconds, and 2,000 take 131. I don't count that as a bug, since I doubt that a real map has so many.

The cases below use the first review's roads, unless they give others.

### Bug 1: a report that names another owner's street can skip review
Rename the State's R2 as in the first column, and assign `P1,50,105,` with the street in the second.

| On the map | In the report | What it did |
|-|-|-|
| M.L.K. Blvd | MLK Blvd | review, which is right |
| N. M.L.K. Blvd | N MLK Blvd | assigned to the City |
| W. J.F.K. Blvd | W JFK Blvd | assigned to the City |
| St Ann's Road | St Ann’s Road | review, which is right |
| St Ann's Road | St Ann´s Road, or St Ann\`s Road | assigned to the City |

**The right answer** is a review, for "names another owner's street", in every row. NOTES.md says that "M.L.K." is "MLK", that names ignore the shape of an apostrophe, and in rule 4 that a crew is never sent a report that names a street within reach that's all another owner's. Its "initials in a row are one word" could be read to allow the second and third rows, but those names differ only in their periods.

**What it did:** it gave the report to the City, with exit code 0 and no warning. The same happens with ′ or ＇ for the apostrophe, and with `Lili'uokalani Ave` for `Liliʻuokalani Avenue`.

### Bug 2: stray quotes can lose a report even when every row is complete
Here the street column has two ditto marks, and the first follows a properly quoted note of two lines.

    report,x,y,notes,street
    P0,10,100,,Mill Lane
    P1,20,100,"Deep hole.
    Near the school","
    P2,300,100,small,"

**The right answer** is to refuse the file with exit code 1, as happens when the note has one line. SPEC.md says that every report gets a verdict, and README.md that stray quotes in complete rows don't make a report vanish. The first review's cases all needed a bad header or an incomplete row.

**What it did:** `assign` prints just P0 and P1, with exit code 0 and no warning. `dispatch` and `compare` lose P2 too. A decisions file loses an answer in the same way, which leaves its report in review.

### Bug 3: a large `--reach` takes minutes to give the same answer
Someone who wants no report dropped as off the network would raise `--reach`, which may be up to 10,000,000. These are the sizes that README.md times.

    potholes town-roads --side 100 > roads.csv
    potholes town-reports --side 100 --count 200000 > reports.csv
    potholes assign roads.csv reports.csv --reach 5000

**The right answer** should take seconds, as it does with the default reach. 97% of these reports are within 25 m of a road, and the output is hardly longer. README.md doesn't say that the reach affects the time.

**What it did:** it took 3 seconds with the default, 16 with `--reach 1000`, 44 with 2000 and 182 with 5000, whose output is byte for byte that of 1000. With `--reach 100000`, just the first 2,000 reports took 41 seconds, against 0.2. At that rate the whole file would take over an hour.

### More for the owner to decide
These follow README.md or NOTES.md, or neither rules them out, but they could hurt a user.

10. **Following "A day's work" on a second day wipes the answers.** README.md says that one decisions file can be kept from day to day, but its command is `assign … > decisions.csv`, which overwrites it. Settled reports go back to review. Appending with `>>` worked.
11. **A second `--decisions` replaces the first, with no warning.** With `--decisions a.csv --decisions b.csv`, as for two reviewers, the reports answered in a.csv stay in review. Likewise `--owner City --owner County` prints only the County's jobs.
12. **A job can hide a pothole on another road.** Add `R3,Flyover,City,8,yes,"LINESTRING (150 50, 150 150)"`. `assign` puts `P1,145,100,Mill Lane` on Mill Lane and `P2,150,107,Flyover` on the Flyover, but `dispatch` makes them one job on Mill Lane. Nothing tells the crew to go up on the bridge.
13. **A late answer regroups jobs that a crew already has.** With P1, P2 and P3 at x = 200, 209 and 218 on Mill Lane, the County has one job, "P2 and P3". Once a reviewer gives it P1, it has "P1 and P2" and "P3", both at new positions. Rule 10 only covers added reports.
14. **A decided report can be listed on a road that it didn't name.** Add `R3,Oak Street,State,4,no,"LINESTRING (0 85, 100 85)"`. If a reviewer gives `P1,50,100,Highway 9,15` to the State for its name, the job says Oak Street, which is on the other side of Mill Lane.
15. **Small differences in a name also skip the review of bug 1.** `St Anns Road` doesn't name St Ann's Road, and nor does that name with a comma or an invisible direction mark after it. `Oak Ct` doesn't name Oak Court. Nor does `IŞIK SOKAK` name Işık Sokak, though NOTES.md says that case is ignored.
16. **An owner typed in another case has a list of its own.** If one road's owner is `city`, `--owner City` leaves out that road's jobs, with no warning.
17. **Files in degrees aren't refused.** With both files in longitude and latitude, a report on a City road goes to review with a County road 11 km away, and both are shown at 0.00 m.
