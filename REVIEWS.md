# Reviews

## 2027-01-09, of 4c058b2
I found one bug, which needs a malformed reports file. I found no wrong verdict or job for a well-formed one.

### What I tried
- 1,600 random maps with 40,000 reports, against a separate model in exact fractions. They had ties, bridges, named streets, the map's corners, accuracies from 0 to 10,000 km, shuffled columns and reviewers' answers. Every row of `assign` and `dispatch` agreed, and so did `compare`'s totals of assigned, set aside and off the network.
- About 1,500 files with awkward ids and owners (quotes, formula marks, line breaks, control characters), with `assign`'s output fed back as the decisions file, untouched and filled in. No answer was lost or refused.
- Odd accuracies, repeated headers and answers, empty and cut-short files, pipes, a link to the program, a full disk, and stray quotes.
- 100,000 roads with 200,000 reports, and a map of 3 million points. Nothing panicked. The slowest was `compare`, at 39 to 46 seconds here.

The cases below use these roads, unless they give others.

    road,street,owner,width,bridge,centerline
    R1,Mill Lane,City,8,no,"LINESTRING (0 100, 200 100)"
    R1,Mill Lane,County,8,no,"LINESTRING (200 100, 400 100)"
    R2,Highway 9,State,8,no,"LINESTRING (0 120, 100 120)"

### Bug: stray quotes can still make reports vanish
Here the header has a stray quote, and a later note ends with an inch mark.

    report,x,y,street,"notes
    P1,20,100,,deep
    P2,300,100,,about 6"
    P3,50,100,,

**The right answer** is to refuse the file with exit code 1, as happens when the first quote is in P1's row instead. SPEC.md says that every report is assigned once, sent to review or marked off the network.

**What it did:** `assign` and `dispatch` print only P3, and `compare` says "1 in all". Each exits with 0 and gives no warning. With `"accuracy` as the last heading and a later ditto mark in that column, the reports between them vanish too, and the remaining accuracies are ignored. A decisions file loses its answers in the same way.

A report also vanishes, with exit code 0, where two ditto marks join rows of which one is incomplete. Each of these files should be refused, and `assign` prints just P1. In the first, P1's row leaves off its accuracy, and in the second, P2 has no position.

    report,x,y,street,accuracy
    P1,20,100,"
    P2,300,100,",1

    report,x,y,street
    P1,20,100,"
    P2,,,"

### For the owner to decide
These follow the ticket, README.md or NOTES.md, but could hurt a user.

1. **An old `assigned` row settles a new review, though no reviewer saw it.** Save `assign`'s output for `P1,190,100,,1`, and then correct the accuracy to 15. `dispatch` sends P1 to review, but with that untouched output as `--decisions`, it's a City job. README.md says to give both commands the same accuracies, and also that one decisions file can be kept from day to day. Should a row whose status is `assigned` count as an answer?
2. **A small accuracy makes the round ends matter more.** A State road of 30 m ends at (100, 0), and goes on along the x axis as a City road of 6 m. `P1,110,4,,0.5` is 10 m into the City's part and 1 m off its edge, and goes to the State. With no accuracy it goes to review. Is that limit still acceptable?
3. **An accuracy of 0 is trusted.** `P1,195,100,,0` goes to the City, and with a blank it goes to review. Does the app ever write 0 for "unknown"? This belongs with the open question in NOTES.md.
4. **Accuracies under another heading are ignored with no warning.** `P1,190,100,,15` goes to review under `accuracy`, but to the City under `accuracy (m)`. It also goes to the City if the file is cut short after the 1 of 15.
5. **A poor position can be dropped as off the network.** `P1,50,60,,50` is 36 m from Mill Lane and may be 50 m out, but no reviewer sees it, since the reach stays at 25 m.
6. **A poor position can make a huge review.** On 100,000 roads, 100 reports with an accuracy of 100 km make `assign` print 458 MB, in 24 seconds and 840 MB of memory. Any listed owner may then be chosen: `P1,20,100,,500` can be given to the County, whose road is 176 m away.
7. **An abbreviation only counts as the last word.** `P1,50,105,Highway 9` goes to review for naming the State's street, and `P1,50,105,Hwy 9` goes to the City.
8. **An answer can be ignored with no warning,** which leaves its report in review. That happens if the id comes back changed, as a spreadsheet may turn `007` into `7`, or `101004567890` into `1.01005E+11`. It also happens under the header `report,owner,notes` if `P3,County,"` follows `OLD,,"`, an unanswered row for a report that's no longer in the file.
9. **A properly quoted note can refuse the whole file.** Under the header `report,x,y,street,notes,accuracy`, a note with the two lines `Two holes, both deep` and `Outside 12, 14, 16, 18, and 20` is taken for a stray quote.

### What README.md called proved
It said that an accepted answer sends the report to the owner named, and that a second owner is refused. That's proved only of checking one answer. In a copy that dropped one report's answer and forgot all earlier answers, every claim was still proved. It also said that a crew is never sent beyond the reach, which is true only before reviewers answer (see 6). The next commit corrects both.
