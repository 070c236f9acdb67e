# Notes

## Rules that must always hold
1. Splitting a straight road at a point along it never changes who is responsible for a report. A split that's rounded to a centimeter may move a report that's right at a limit into or out of review, or across the reach, but never between owners.
2. A report that's nearly as close to two owners' roads always goes to review, whatever street it names, unless both roads are out of reach.
3. Every report is assigned once, sent to review or marked off the network.
4. A crew is only sent a report if it maintains the nearest road, and that road is within reach. It's never sent one that names a street within reach that's all another owner's. The only exception is that a reviewer may give a report in review to any owner that its review lists.
5. A report that's plainly on one owner's road goes to that owner.
6. A report is listed as sent to the wrong crew exactly when it's assigned to one owner and the old lookup chose another.
7. An assigned report is shown with the nearest road and its distance. A reviewer is shown every road that's nearly as close, and its owner.
8. Every report is in exactly one row of `dispatch`'s full list. A job holds only reports that were assigned to its owner, or that a reviewer gave to that owner from among those listed.
9. No report is farther than the radius from its job, and no two jobs of one owner are within the radius of each other.
10. Adding reports to the end of the reports file never moves an earlier report to another job.
11. What `assign` printed always works as the decisions file for the same roads, reports and limits, untouched or with blank owners filled in, even where it guarded a cell with a '.
12. A report with no accuracy is decided with `--margin`, just as if the file had no such column.
13. One report's accuracy never changes another report's verdict.
14. Making a report's accuracy figure larger never takes it out of review, and never assigns it to a different owner.
15. A stray quote that opens in the header, or in a column that the program reads, never makes a report or an answer vanish. This goes by the column that CSV reads the quote in, which may not be the one that it was typed under, if two other quotes on its line have joined some cells.
16. Swapping a period for a space, or one apostrophe for another, never changes which street a report names.
17. What `assign` printed, left untouched, never settles a review, whatever has changed since.

## Other rules
- One bad row refuses its whole file, with the line number, and nothing is assigned. That includes a repeated report id, a stretch that doesn't start where its road's last one ended, and a roads file with no roads.
- A line break is an LF or a CR, even at either end of a cell. Quotes that don't make valid CSV at all are refused with the line where that shows, which may be below the row's first.
- An extra column's cell may have several lines, in quotes. But if a report's row has two lines that each look like a report, with a whole row's commas and two numbers, a stray quote must have joined them, and it's a bad row.
- Columns may be in any order and case, and extra ones are ignored, even if they share a name. `bridge` is yes, no or blank.
- The reports file needn't have an `accuracy` column, but mustn't have two. An accuracy is blank, or a number of meters that isn't negative.
- Positions, widths and accuracies are rounded to a centimeter, and may be up to 10,000 km. Distances, and half of a road's width, are rounded down.
- Owners and ids are compared exactly, apart from spaces of any kind around them, so "City" and "city" are two owners.
- In a street's name, symbols such as + and | count as punctuation, and accents matter. A name that matches no road within reach is ignored.
- A street is only named by its whole name, so "12 Mill Lane" and "Mill" name no street.
- A stretch's pavement has round ends, which reach half a width past where it stops.
- The reach is 25 m, the margin 3 m and the bridge margin 5 m, unless the options say otherwise.
- A report's margin is its accuracy, whether that's larger or smaller than `--margin`, or else `--margin`. That goes for close calls, a named street's closest part and bridges, where the bridge margin is still added. An accuracy has no effect on the reach, the radius or the old lookup's choice.
- A `--margin` or an accuracy below 2 cm counts as 2 cm, which keeps rule 1 for a rounded split. An accuracy of 0 is trusted like any other, so an unknown one must be a blank.
- A map point has no height, so a report on a deck above another owner's road goes to review.
- A report is beside a bridge if any bridge, whoever owns it, is at most both margins farther than the nearest road.
- A rival road counts even if it's just out of reach, as long as the nearest road isn't.
- A named street's closest part includes whatever of it is within the margin of its closest point, and within reach.
- A review lists each owner's part of a road once, nearest first, or twice if only some of it has the named street's name. Its reason is "names another owner's street" if no other owner is nearly as close, or else "at a bridge" beside one, or else "the road changes owner" if those owners are all on the nearest road.
- Among equally near roads, the named one is shown first, and then they go by id, owner and street.
- The old lookup's midpoint is halfway along the bent centerline. It ignores street names and always picks a road, and the crew that it called is the owner at that road's midpoint. Ties go to the earlier stretch, and to the earlier road, though it works in floats, whose rounding may settle a tie between bent roads.
- Another road of the right owner counts as the right crew. A report that's set aside or off the network isn't counted as a wrong crew, whoever was sent.
- `assign` and `dispatch` put a ' before a cell that a spreadsheet would run as a formula, and before such a part after a comma or semicolon. Every cell in such a row may be in quotes, as in one with a negative x or y.
- In the decisions file, a ' is only taken off where `assign` would have put it, so `'007` and `'tis` are read as they're written. An owner may also be written as it is in the roads file, and that reading is tried first.
- So in a decisions file, `'=1` always means the id `=1`, and the id `'=1` has to be written `''=1`, as `assign` prints it. With two readings, a later report could take an earlier one's answer, against rule 10.
- A report's id mustn't be used again while a decisions file holds it. That file knows a report only by its id, so the old answer would apply to the new report, or be a bad row.
- A decisions row is ignored if its owner is blank or its report isn't in the reports file. It changes nothing if it repeats an answer, or names an assigned report's own owner. Any other row that doesn't settle a review is bad, even if `--owner` asks for someone else's jobs.
- A status is compared exactly, apart from the spaces around it, so a row whose status is "Assigned" is read as a reviewer's answer.
- A decisions row is also bad if two of its lines each look like an answer, with a whole row's commas and a known report or owner, since a stray quote must have joined them. A file with just `assign`'s columns is let off, and so is the roads file.
- A decided report's road is its owner's first candidate in the review.
- In the order of the reports file, each report that has an owner joins that owner's nearest job so far, if it's at most `--radius` away, or else starts one. A tie goes to the earlier job. A job has its first report's position, road and street.
- Jobs are listed by owner, then most reports first, then the earlier job. Reviews follow, and then reports off the network, each alone and in the file's order.
- `--owner` is compared like any owner. One that owns a road but has no jobs gets just the header.
