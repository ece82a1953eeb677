# Notes

## Open questions about the spec
- **What if two installed identities clash?** "Never share" and "stay fixed" can't both hold. Both stay as they are, the clash is reported, and no settings are written.
- **Should a plan in which one assignment failed still give the other radios their settings?** It doesn't, since a list can't name a cell that has no identity, and mending the plan may change the others. The report, the map and the handovers are still written.
- **What if the routes need more handovers from a radio than its list can hold?** The list is written too long, and that's reported as a problem.
- **May an installed identity be outside the pool?** It may. It stays, and the report points it out.
- **Which radio technology is it?** The spec doesn't say, so an identity is any number from 0 to 65,535, and the settings are in no vendor's format. For 5G, keep the pool within 0 to 1,007. There are no rules on an identity's remainder, such as "mod 3".

## Rules that must always hold
1. Neighboring cells never share an identity.
2. Two neighbors of the same cell never share an identity, even if one was left off its list.
3. A handover that a cart route needs is never dropped to shorten a neighbor list.
4. An identity that's marked as installed stays fixed, and every other comes from the pool.
5. Any assignment that fails is reported, and no settings come out of a plan that has one.
6. If a cart would lose contact on its route, I'm told where.
7. The output folder holds one whole plan, never parts of two, and writing it destroys none of my own files.

## Other rules
- A plan with problems still replaces the earlier plan. A run that ends with a mistake in the input leaves it alone.
- A file in the output folder counts as a plan's only if both its name and its contents look like a plan's. So a small edit to one is lost with the old plan, and any other file has the folder refused.
- The output folder's parent has to exist, and the folder can't be a link or `.`.
- An unknown field is refused, so that a misspelled `installed_identity` can't renumber a radio.
- A radio or a route's point outside the floor is refused, and so is a radio exactly on a wall, since its side is unknown.
- A route may pass through a wall, which is how to draw a door.
- A route's point that's exactly on a wall is on the side that the route comes from, or for its start, the side that it sets off on. In the tip of a corner of 45 degrees or less, it may count as outside.
- A radio's name is its file's name: at most 200 bytes, with no slash and no dot first. Names that differ only in case count as the same.
- Lengths are rounded to millimeters, and positions are within 1,000 km of 0. Decibels have at most two decimals, and are at most 1,000.
- A floor of over 100 million squares is refused, as it was most likely not measured in meters.
- Of equally strong cells, the one that's first in the file serves.
- A handover counts as lost contact if neither the step before it nor the step after it has both cells usable.
- Cells on either side of a gap in coverage don't become neighbors by it.
- Uncovered floor that no route crosses isn't a problem, and is only shown on the map and in the percentage.
- The same factory always gives the same plan.
