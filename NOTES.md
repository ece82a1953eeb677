# Notes

## Rules that must always hold
1. Neighboring cells never share an identity, and neither do two neighbors of the same cell, even if one was left off its list.
2. An identity that's marked as installed stays fixed, and every other comes from the pool.
3. Any assignment that fails is reported, and no settings come out of a plan that has one.
4. A handover that a cart needs is never dropped from a neighbor list, whether it's needed along a route, after a turn at a junction or through a door. That holds even if the list is full, or `leave_off` names the radio.
5. Any other neighbor is left off a radio's list only for lack of room, or because that radio's own `leave_off` names it. One radio's `leave_off` never changes which radios another lists.
6. If a cart would lose contact on its route, I'm told where.
7. Cutting a route in two at one of its points, or starting a loop at another, never hides a handover that a cart needs, or lost contact, as far as the steps show them.
8. A route that only touches a wall, or ends at one, stays on its own side.
9. A wall that reaches the floor's edge takes its loss from a signal along that edge, on every side.
10. The output folder holds one whole plan, never parts of two. Writing it destroys none of my own files, and never changes the plan in service.
11. A factory that gets settings without `--from` always gets them with it, and no radio is renumbered needlessly. Unless a renumbered radio is installed, its old identity is either outside the pool, or now held by a radio that it can't share with.
12. Making just the listed changes to the old settings gives the new ones, apart from a list's order and repeats.

## Other rules
- A plan with problems still replaces the earlier plan. A run that ends with a mistake in the input leaves it alone.
- A file in the output folder counts as a plan's only if both its name and its contents look like a plan's. Any other file has the folder refused, and is named. A folder with only a plan's files is refused too if it has no report.txt, and the refusal says that.
- The output folder's parent has to exist, and the folder can't be a link or `.`.
- An unknown field is refused, so that a misspelled `installed_identity` can't renumber a radio.
- A radio or a route's point outside the floor is refused, and so is a radio that's less than 1 cm from any part of a wall, by the positions rounded to millimeters.
- An outline that crosses itself, and a leg that leaves the floor or runs along a wall, are judged by the points as given, rounded to millimeters. Only the first such slip is named.
- A wall reaches the floor's edge if it ends less than a millimeter from it. A signal along the edge passes that end on the floor's side, so a wall that only touches the edge from outside takes nothing from it.
- A route may pass through a wall, which is how to draw a door.
- A route's point that's exactly on a wall is on the side that the route comes from, or for its start, the side that it sets off on.
- If a step is on a wall's corner or free end, or is rounded across a wall, and that would put it where the cart never goes, its signals are estimated on the leg, up to 1 cm away each way. The place that's reported is still the step's.
- Where routes meet exactly on a wall, a cart may go on from each leg that comes there onto each leg of another route that leaves. So may one from a loop's end to its start. Its handover is a possible one, at that point of the trip that it goes onto, unless either trip has it within two steps already. A break there follows that trip's other problems.
- Junctions go by the routes' points as given, before one on a wall is moved, and a crossing is rounded to the nearest millimeter. Two routes that share a stretch meet only at the points of theirs that are on it or beside it.
- A radio's name is its file's name: at most 200 bytes, with no slash and no dot first. Names that differ only in case count as the same.
- Lengths are rounded to millimeters, and positions are within 1,000 km of 0. Decibels have at most two decimals, and are at most 1,000.
- A floor of over 100 million squares is refused, as it was most likely not measured in meters.
- Of equally strong cells, the one that's first in the file serves.
- A handover counts as lost contact if neither the step before it nor the step after it has both cells usable.
- Cells on either side of a gap in coverage don't become neighbors by it.
- Uncovered floor that no route crosses isn't a problem, and is only shown on the map and in the percentage.
- The same factory always gives the same plan, and so do the same factory and plan in service.
- With `--from OLD`, only OLD's radios/ counts. Each file is taken as it stands, and radios are matched by exact name. It's refused if OLD has no settings, if something in radios/ isn't the settings of the radio that it's named for, or if FOLDER is OLD or is inside it.
- A file in OLD's radios/ isn't settings if a field is missing or unknown, or if it's a link. Only the first such file is named. radios/ itself can't be a link that leads out of OLD.
- A FOLDER that has OLD inside it would change the plan in service too. If another run replaces OLD while it's being read, that's refused.
- With `--from`, an installed identity comes first. Then, in the factory's order, each other radio keeps its old identity if it can, and the rest get free ones. Only if the search finds no way to do that are kept radios renumbered, as few as it can manage.
- If there's no room for every radio, the report leaves as few as it can without an identity, and then renumbers as few as it can. So it's a new radio that's named, where that's as good as one in service.
- With `--from`, the summary ends with the radios to change, unless an assignment failed. Changes aren't problems. A control character in a name from OLD is shown as U+FFFD.
- The radios in a radio's `leave_off` are left off its list, even when there's room, unless a route needs them there. A place that's freed goes to the next neighbor. They're still its neighbors, so no identity changes.
- A name in `leave_off` is matched exactly, and a repeat counts once. One that isn't another radio's is a mistake in the input. Only the first is named, going by the radios' order and then the list's.
- A radio in `leave_off` that isn't a neighbor gets a note, and isn't shown after `left off:` in the report's table, which has only neighbors. One that a route needs gets a note too. Both kinds follow the radio's other notes, together, in the factory's order of the radios that are named.

### Settled by the owner
- Two installed identities that clash both stay as they are. The clash is reported, and no settings are written.
- If one assignment fails, no radio gets its settings. The report, the map and the handovers are still written.
- If the routes need more handovers from a radio than its list can hold, the list is written too long, and that's reported as a problem.
- An installed identity may be outside the pool. It stays, and the report points it out.
- An identity is any number from 0 to 65,535, with no rules on its remainder, such as "mod 3", and the settings are in no vendor's format. For 5G, keep the pool within 0 to 1,007.
- A radio that's usable where it stands is a neighbor of the strongest cell there.
- Signals are only estimated at steps, and coarse steps aren't refused. So a 7 cm shadow behind a post is missed at the default `route_step_m`, with any handover that it causes, and a `grid_step_m` that's as wide as a cell misses neighbors.
- A plan's file is still the plan's once it's been edited. A note that's added to report.txt, or an identity that's changed in a radio's file, is lost with the old plan.
- A file that's put in the folder while a plan is being saved is lost, from the look for the user's files until the new plan is synced and in place.
- The gap of up to 0.5 m between two routes isn't driven, so a handover that's needed only there isn't kept. Routes are to be drawn to meet.
- If `leave_off` names a radio that a route needs a handover to, the radio stays on the list, and a note says why. That isn't a problem, so the exit code doesn't change.
- A signal that exactly grazes a corner, away from the floor's edge, is judged as if it went a hair to the east, and then north. So a drawing and its mirror image can differ there.
