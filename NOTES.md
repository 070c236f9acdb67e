# Notes

## Rules that must always hold
1. Splitting a straight road at a point along it never changes who is responsible for a report. A split that's rounded to a centimeter may move a report that's right at a limit into or out of review, or across the reach, but never between owners.
2. A report that's nearly as close to two owners' roads always goes to review, whatever street it names, unless both roads are out of reach. A map point has no height, so that includes one on a deck above another owner's road.
3. Every report is assigned once, sent to review or marked off the network.
4. A crew is only sent a report if it maintains the nearest road, and that road is within reach. It's never sent one that names a street within reach that's all another owner's. The only exception is that a reviewer may give a report in review to any owner that its review lists.
5. A report that's plainly on one owner's road goes to that owner.
6. A report is listed as sent to the wrong crew exactly when it's assigned to one owner and the old lookup chose another. Another road of the right owner counts as the right crew.
7. An assigned report is shown with the nearest road and its distance. A reviewer is shown every road that's nearly as close, and its owner.
8. Every report is in exactly one row of `dispatch`'s full list. A job holds only reports that were assigned or given to its owner.
9. No report is farther than the radius from its job, and no two jobs of one owner are within the radius of each other.
10. Adding reports to the end of the reports file never moves an earlier report to another job.
11. What `assign` printed always works as the decisions file for the same roads, reports and limits, untouched or with blank owners filled in, even where it guarded a cell with a '.
12. A report's margin is its accuracy, or `--margin` if it has none. It's never less than 2 cm, which keeps rule 1 for a rounded split.
13. One report's accuracy never changes another report's verdict.
14. Making a report's accuracy figure larger never takes it out of review, and never assigns it to a different owner.
15. A stray quote that opens in the header, or in a column that the program reads, never makes a report or an answer vanish. This goes by the column that CSV reads the quote in, which may not be the one that it was typed under, if two other quotes on its line have joined some cells.
16. Swapping a period for a space, or one apostrophe for another, never changes which street a report names.
17. What `assign` printed, left untouched, never settles a review, whatever has changed since.

## Other rules
These are the ones that neither SPEC.md nor README.md gives.

### Reading the files
- One bad row refuses its whole file, with the line number, and nothing is assigned. That includes a repeated report id, a stretch that doesn't start where its road's last one ended, and a roads file with no roads.
- Columns may be in any order and case. One that the program reads mustn't be there twice, and extra ones are ignored, even if they share a name. `bridge` is yes, no or blank.
- Positions and widths are rounded to a centimeter, and may be up to 10,000 km. Half of a road's width is rounded down.
- Ids, statuses and owners, including `--owner`, are compared exactly, apart from spaces of any kind around them. So a row whose status is "Assigned" is read as a reviewer's answer.
- A line break is an LF or a CR, even at either end of a cell. Quotes that don't make valid CSV at all are refused with the line where that shows, which may be below the row's first.
- In the guess at stray quotes, a line looks like a report if it has a whole row's commas and two numbers, and like an answer if it has those commas and a known report or owner.

### Verdicts
- In a street's name, symbols such as + and | count as punctuation, and accents matter.
- A report is beside a bridge if any bridge, whoever owns it, is at most both margins farther than the nearest road. The larger margin then applies to a named street's closest part too.
- A review lists each owner's part of a road once, nearest first, or twice if only some of it has the named street's name. A report that a reviewer gives to an owner is on the first of that owner's.
- A review's reason is "names another owner's street" if no other owner is nearly as close, or else "at a bridge" beside one, or else "the road changes owner" if those owners are all on the nearest road, or else "close to two owners' roads".
- Among equally near roads, the named one is shown first, and then they go by id, owner and street.
- The old lookup's midpoint is halfway along the bent centerline. It ignores street names and accuracies and always picks a road, and the crew that it called is the owner at that road's midpoint. Ties go to the earlier stretch, and to the earlier road, though it works in floats, whose rounding may settle a tie between bent roads.

### Printing, answers and jobs
- `assign` and `dispatch` put a ' before a cell that a spreadsheet would run as a formula, and before such a part after a comma or semicolon. Every cell in such a row may be in quotes, as in one with a negative x or y.
- In the decisions file, a ' is only taken off where `assign` would have put it, so `'007` and `'tis` are read as they're written. An owner is first tried just as it's written, but an id has one reading, which keeps rule 10: `'=1` always means the id `=1`, and the id `'=1` has to be written `''=1`.
- A decisions row changes nothing if it repeats an answer, or names an assigned report's own owner. A bad row is refused even if `--owner` asks for someone else's jobs.
- An owner's jobs of the same size are listed in the order that they began. Reviews and reports off the network each stand alone, in the file's order.
- An `--owner` that owns a road but has no jobs gets just the header.
