# Notes

## Rules that must always hold
1. Neighboring cells never share an identity, and neither do two neighbors of the same cell, even if one was left off its list.
2. An identity that's marked as installed stays fixed, and every other comes from the pool.
3. Any assignment that fails is reported, and no settings come out of a plan that has one.
4. A handover that a cart needs is never dropped from a neighbor list, whether it's needed along a route, after a turn at a junction or through a door. That holds even if the list is full, or `leave_off` names the radio.
5. Any other neighbor is left off a radio's list only for lack of room, or because that radio's own `leave_off` names it. One radio's `leave_off` never changes which radios another lists.
6. If a cart would lose contact on its route, I'm told where.
7. Cutting a route in two at one of its points, or starting a loop at another, never hides a handover that a cart needs, or lost contact, as far as the steps show them.
8. A route that only touches a wall, or ends at one, stays on its own side.
9. A wall that reaches the floor's edge takes its loss from a signal along that edge, on every side.
10. The output folder holds one whole plan, never parts of two. Writing it destroys none of my own files, and never changes the plan in service.
11. A factory that gets settings without `--from` always gets them with it, and no radio is renumbered needlessly. Unless a renumbered radio is installed, its old identity is either outside the pool, or now held by a radio that it can't share with.
12. Making just the listed changes to the old settings gives the new ones, apart from a list's order and repeats.

## Other rules
These are the rules that neither SPEC.md nor README.md gives.

### The factory's file
- An unknown field is refused, so that a misspelled `installed_identity` can't renumber a radio.
- Lengths are rounded to millimeters, and positions are within 1,000 km of 0. Decibels have at most two decimals, and are at most 1,000.
- A radio or a route's point outside the floor is refused. That and the other slips in a drawing are judged by the points as given, rounded to millimeters, and only the first slip is named.
- A floor of over 100 million squares is refused, as it was most likely not measured in meters.
- A radio's name is its file's name: at most 200 bytes, with no slash and no dot first. Names that differ only in case count as the same.
- Of the wrong names in `leave_off`, only the first is named, going by the radios' order and then the list's.

### Signals and carts
- Of equally strong cells, the one that's first in the file serves.
- A signal that exactly grazes a corner, away from the floor's edge, is judged as if it went a hair to the east, and then north. So a drawing and its mirror image can differ there.
- A wall reaches the floor's edge if it ends less than a millimeter from it. A signal along the edge passes that end on the floor's side, so a wall that only touches the edge from outside takes nothing from it.
- Junctions go by the routes' points as given, before one on a wall is moved, and a crossing is rounded to the nearest millimeter. Two routes that share a stretch meet only at the points of theirs that are on it or beside it.
- A handover counts as lost contact if neither the step before it nor the step after it has both cells usable. Such a break at a door is reported after its trip's other problems.
- Cells on either side of a gap in coverage don't become neighbors by it.
- Uncovered floor that no route crosses isn't a problem, and is only shown on the map and in the percentage.

### Identities and lists
- An identity is any number from 0 to 65,535, with no rules on its remainder, such as "mod 3", and the settings are in no vendor's format. For 5G, keep the pool within 0 to 1,007.
- An installed identity stays even if it's outside the pool, which gets a note, or clashes with another, which is a failed assignment.
- If there's no room for every radio, the report leaves as few as it can without an identity, and then renumbers as few as it can. So it's a new radio that's named, where that's as good as one in service.
- The same factory always gives the same plan, and so do the same factory and plan in service.
- The report's `left off:` has only neighbors, so it doesn't show any other radio that's in `leave_off`. The notes on `leave_off` follow the radio's other notes, together, in the factory's order of the radios that are named.

### The folders
- A plan with problems still replaces the earlier plan. A run that ends with a mistake in the input leaves it alone.
- The output folder's parent has to exist, and the folder can't be a link or `.`.
- A file in the output folder counts as a plan's only if both its name and its contents look like a plan's. It still does once it's been edited, so a note that's added to report.txt, or an identity that's changed in a radio's file, is lost with the old plan.
- The refusal of an output folder names a file that isn't a plan's. A folder with only a plan's files is refused too if it has no report.txt, and the refusal says that.
- The time in which a file that's added to the output folder is lost lasts from the look for the user's files until the new plan is synced and in place.
- With `--from OLD`, a file in OLD's radios/ isn't settings if a field is missing or unknown, or if it's a link. Only the first such file is named. radios/ itself can't be a link that leads out of OLD.
- An output folder that has OLD inside it is refused, and so is an OLD that another run replaces while it's being read.
- A control character in a name from OLD is shown as U+FFFD.
