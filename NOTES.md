# Notes

## Open questions
- **May a street name settle a close call?** SPEC.md says that such a report *always* goes to review, so it doesn't. The reviewer is shown which road the report named.
- **May a rounded split move a report into or out of review, or off the network?** Positions are whole centimeters, so a split between two of them bends a slanting road slightly. A report within 4 cm of a limit may then cross it. For one, a report at (50, 25.56) is assigned to a road of no width from (0, 0) to (100, 1.1), and is off the network once that's split at (50.4, 0.5544). We take rule 1 to mean that such a split never moves a report from one owner to another, and so a `--margin` below 2 cm counts as 2 cm. A finer grid would make this rarer, but not rule it out.
- **Should a stretch's pavement end square?** Half the width is taken off in every direction, so a stretch has round ends that reach past where it stops. Where a State road of 30 m becomes a City road of 6 m, a report 10 m into the City's part and 4 m off its edge is assigned to the State, at 0.00 m. A report on the City's pavement never is. With square ends it would be the City's, but they'd leave a wedge uncovered where two stretches meet at a bend.
- **Should "12 Mill Lane" or "Mill" name Mill Lane?** They don't, so such a report is decided by its position alone. Looser matching would send more reports to review.
- **What should a bridge change?** A map point has no height, so a report on a deck above another owner's road goes to review. A phone's position is also poor there, so "nearly as close" is wider beside a bridge.
- **How near is "nearly as close", and how far is "off the network"?** SPEC.md gives no numbers. They are options, and the defaults are guesses that the city should check.
- **What if a report is equally far from two owners' roads, and out of reach of both?** It's off the network, and isn't reviewed.
- **Which crew did the old lookup call for a road with several owners?** SPEC.md only says that it picks a road. We take the owner at that road's midpoint.

## Rules that must always hold
1. Splitting a straight road at a point along it never changes who is responsible for a report. (For a split that has to be rounded, see above.)
2. A report that's nearly as close to two owners' roads always goes to review.
3. Every report is assigned once, sent to review or marked off the network.
4. A crew is only sent a report if it maintains the nearest road, and that road is within reach. It's never sent one that names a street within reach that's all another owner's.
5. A report that's plainly on one owner's road goes to that owner.
6. A report is listed as sent to the wrong crew exactly when it's assigned to one owner and the old lookup chose another.
7. An assigned report is shown with the nearest road and its distance. A reviewer is shown every road that's nearly as close, and its owner.

## Other rules
- One bad row refuses its whole file, with the line number, and nothing is assigned. That includes a repeated report id, a stretch that doesn't start where its road's last one ended, and a roads file with no roads.
- A cell in quotes may have several lines. But if a report's row has two lines that each look like a report, with a whole row's commas and two numbers, a stray quote must have joined them, and it's a bad row.
- Columns may be in any order and case, and extra ones are ignored, even if they share a name. `bridge` is yes, no or blank.
- Positions and widths are rounded to a centimeter, and may be up to 10,000 km. Distances, and half of a road's width, are rounded down.
- Owners and ids are compared exactly, apart from spaces of any kind around them, so "City" and "city" are two owners.
- Street names ignore case, extra spaces and the shape of an apostrophe. A period counts as a space, initials in a row are one word ("M.L.K." is "MLK"), and a last word of St, Rd, Ave, Av, Ln, Dr, Blvd or Hwy is spelled out. A name that matches no road within reach is ignored.
- A report is beside a bridge if any bridge, whoever owns it, is at most both margins farther than the nearest road.
- A rival road counts even if it's just out of reach, as long as the nearest road isn't.
- A named street's closest part includes whatever of it is within the margin of its closest point, and within reach.
- A review lists each owner's part of a road once, nearest first, or twice if only some of it has the named street's name. Its reason is "names another owner's street" if no other owner is nearly as close, or else "at a bridge" beside one, or else "the road changes owner" if those owners are all on the nearest road.
- Among equally near roads, the named one is shown first, and then they go by id, owner and street.
- The old lookup's midpoint is halfway along the bent centerline. It ignores street names and always picks a road. Ties go to the earlier stretch, and to the earlier road, though it works in floats, whose rounding may settle a tie between bent roads.
- Another road of the right owner counts as the right crew. A report that's set aside or off the network isn't counted as a wrong crew, whoever was sent.
- `assign` puts a ' before a cell that a spreadsheet would run as a formula, and before such a part after a comma or semicolon.
