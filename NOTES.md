# Notes

## Open questions
- **May a street name settle a close call?** SPEC.md says that such a report *always* goes to review, so it doesn't. The reviewer is shown which road the report named.
- **What should a bridge change?** A map point has no height, so a report on a deck above another owner's road goes to review. A phone's position is also poor there, so "nearly as close" is wider beside a bridge.
- **How near is "nearly as close", and how far is "off the network"?** SPEC.md gives no numbers. They are options, and the defaults are guesses that the city should check.
- **What if a report is equally far from two owners' roads, and out of reach of both?** It's off the network, and isn't reviewed.
- **Which crew did the old lookup call for a road with several owners?** SPEC.md only says that it picks a road. We take the owner at that road's midpoint.

## Rules that must always hold
1. Splitting a straight road at a point along it never changes who is responsible for a report.
2. A report that's nearly as close to two owners' roads always goes to review.
3. Every report is assigned once, sent to review or marked off the network.
4. A crew is only sent a report if it maintains the nearest road, and that road is within reach.
5. A report that's plainly on one owner's road goes to that owner.
6. A report is listed as sent to the wrong crew exactly when it's assigned to one owner and the old lookup chose another.
