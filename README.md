# cellplan

Driverless carts in a factory have to pass from one radio cell to the next without losing contact. cellplan works out the radio settings that let them. You describe the floor, its walls, the radios and the carts' routes in a JSON file. It estimates the coverage, finds which cells are neighbors, gives each radio an identity from a limited pool, and writes each radio's list of neighbors. It also tells you where a cart would lose contact.

## Making a plan

Build the program, and give it a factory's file and a folder to write the plan in:

    $ stet build
    $ tmp/main examples/workshop.json tmp/workshop
    Cell plan for Workshop
    3 radios, 3 identities in use, 100.0% of the floor covered

    No problems.

The folder then has these files:

| File | What it has |
|-|-|
| radios/NAME.json | A radio's settings, which are its identity, power and neighbor list |
| coverage.svg | A map of the floor by strongest cell and by signal strength, with the walls, routes and handovers |
| handovers.csv | Where each handover is expected along every route, and where contact is lost |
| report.txt | The problems, each cell's neighbors, and the cells along each route |

The folder is replaced whole each time, so edit the factory's file and not the plan. A folder that has other files in it is refused.

If a plan has problems, the summary lists them. This hall has a dead spot on one of its routes:

    $ tmp/main examples/assembly-hall.json tmp/hall
    Cell plan for Monteringshall Västerås
    10 radios, 9 identities in use, 97.0% of the floor covered

    1 problem:
    - Slingan, forward: no contact from 343.0 m (5.0, 57.0) to 347.1 m (5.0, 52.9).

A problem is a cart that loses contact, a list that the routes make too long, a radio with no identity, or installed identities that clash. The last two are failed assignments, and then no radio gets its settings, though the other three files are still written.

The program exits with 0 for a sound plan, 1 for a plan with problems, 2 for a mistake in the input or a refused folder, and 3 if it couldn't write.

## Describing a factory

This is examples/workshop.json:

```json
{
  "name": "Workshop",
  "floor": [[0, 0], [120, 0], [120, 30], [0, 30]],
  "wall_loss_db": {"brick": 10},
  "walls": [{"kind": "brick", "points": [[80, 0], [80, 20]]}],
  "radios": [
    {"name": "Väst", "at": [20, 15], "power_dbm": 10, "installed_identity": 101},
    {"name": "Mitt", "at": [60, 15], "power_dbm": 10},
    {"name": "Öst", "at": [100, 15], "power_dbm": 10}
  ],
  "routes": [{"name": "Aisle", "points": [[5, 25], [115, 25]]}],
  "identity_pool": [{"first": 100, "last": 103}]
}
```

A point is `[east, north]` in meters. `floor` lists the corners of the outline, which takes nothing from a signal unless you also draw it as a wall. Draw a wall that two rooms share just once. A route may pass through a wall, which is how you draw a door, and each straight part of a route is called a leg.

A radio's `power_dbm` is the radiated power of the signal that the carts measure. Put a radio at least 1 cm from any wall, on the side that it's mounted on, or it's refused. Give it an `installed_identity` if it must never be renumbered, even to make room.

| Optional field | Default | Meaning |
|-|-|-|
| a radio's `height_m` | 4 | Its height above the carts' antennas |
| a radio's `leave_off` | [] | The names of other radios to leave off its list, unless a route needs them |
| a route's `one_way` | false | Otherwise it's also driven back |
| `max_neighbors` | 32 | The length of a neighbor list |
| `grid_step_m` | 1 | The side of a square in which coverage is estimated |
| `route_step_m` | 0.1 | The longest step between estimates along a route |
| `signal`: `frequency_mhz` | 3760 | |
| `signal`: `path_loss_exponent` | 2.6 | How fast a signal fades. Free space is 2 |
| `signal`: `usable_dbm` | -80 | The weakest signal that a cart can use |
| `signal`: `handover_margin_db` | 3 | How much stronger another cell has to be for a cart to change |
| `signal`: `neighbor_margin_db` | 6 | How close to the strongest cell another has to be, to be its neighbor |

## Adding a radio to a hall that's in service

Once a plan is in service, keep its folder, and make each later plan `--from` it, into another folder. Without `--from`, any radio that has no `installed_identity` may be renumbered. This is the workshop with a fourth radio, Port:

    $ tmp/main examples/workshop-extended.json tmp/workshop-2 --from tmp/workshop
    Cell plan for Workshop
    4 radios, 4 identities in use, 100.0% of the floor covered

    No problems.

    3 radios to change:
    - Mitt: add Port (103)
    - Öst: add Port (103)
    - Port: new, with identity 103

Load those radios from tmp/workshop-2/radios, which has every radio's file, and give tmp/workshop-2 to `--from` next time. A line can also say `identity 2 to 3`, `power 10.00 to 12.50 dBm`, `drop A (5)` or `removed`, and if there's nothing to load, the summary ends with `No changes.` A neighbor that's renumbered is both added and dropped. A list's order, or a repeat in it, isn't a change. Changes don't affect the exit code, and none are listed if an assignment fails.

The identities are chosen in this order:

1. An installed identity comes first, whatever the plan in service says.
2. Then, in the factory's order, each other radio keeps its old identity, if that's in the pool, and no radio that it can't share with is installed with it or has kept it.
3. The rest get free identities, reused far apart.
4. Only if the search finds no way to do that are kept radios renumbered to make room, as few as it can manage.

Only the old folder's radios/ is read, and each file is taken as it stands, even if it was edited. Radios are matched by exact name, so one that's renamed is removed and new. The run ends with 2, and writes nothing, if that folder has no settings, if anything in its radios/ isn't the settings of the radio that it's named for, or if the new plan would go in that folder or replace it.

## Leaving a neighbor off a list

A cart measures every cell on its radio's list. To shorten one radio's list, name the others that it can do without:

    {"name": "Montering-1", "at": [90, 22], "power_dbm": 10, "leave_off": ["Montering-4"]}

They're left off even when there's room, and a place that's freed goes to the next neighbor. It works one way, so Montering-4 may still list Montering-1. They're still neighbors, so no identity changes, and report.txt shows them after `left off:`, along with any that didn't fit. With `--from`, the changes are listed as usual.

**A radio stays on the list if a route needs the handover to it,** even one that's only possible, since a cart would lose contact without it. Those have a * in report.txt. Naming one gets a note, and so does naming a radio that isn't a neighbor. Neither is a problem:

    - Montering-1 can't leave off Montering-2, since a route needs that handover.
    - Montering-1 leaves off Utlastning, which isn't its neighbor.

Names are matched exactly, and a repeat counts once. A name that's no radio's, or is the radio's own, is a mistake in the input.

## Limits

- **Never plan into the folder that's in service.** A plan whose assignment fails removes the settings in its folder, and leaves nothing to plan `--from`. The program only knows that a folder is in service when you give it to `--from`.
- **With `--from`, a radio whose file is missing counts as new,** even if the other files list it. It may then get another identity, so copy the plan in service whole.
- **The signals are estimates.** They leave out reflections and interference, and the building has one level, so check them against a site survey.
- **Coarse steps miss neighbors and handovers,** with no warning, since signals are estimated only at the steps of `grid_step_m` and `route_step_m`. The assembly hall loses 3 of its 16 pairs of neighbors at a `grid_step_m` of 10, and a dead spot that's shorter than `route_step_m` can be missed.
- **The search can miss an assignment that exists** when the pool is very tight. The report then says that it found no way, and not that there is none.
- **In a large hall, a pool that's far too small can take minutes to report,** and nothing is printed meanwhile.
- **Radios on one mast hide each other on the map,** since their symbols and labels are drawn at the same spot. report.txt lists them all.
- **A signal that exactly grazes a corner may count as blocked.** So a radio that's exactly in line with a leg that touches a corner can give false alarms of lost contact past that corner.

On four cores, a hall of 800 m by 400 m with 200 radios and 3,000 walls takes 2 seconds. One with nine times the area, 1,800 radios and 27,000 walls takes two to three minutes and 1.8 GB. 80 routes in a 400 m aisle, with a point every 0.1 m, take 2 to 3 seconds whichever way it runs.

## How it plans

- **A signal** is the radio's power, less the free-space loss of the first meter, less 10 × the exponent × log10(meters), less the loss of each wall on the straight path.
- **A cart** stays on its cell until that's unusable, or another is stronger by more than the handover margin. It may start on any cell that it would stay on, and those starts' handovers are listed as "possible", and kept too.
- **A junction** is a point where legs of two different routes cross, or one of a route's points that's 0.5 m or less from a leg of another. A cart may join any route at each step that's 1 m or less from a junction, or `route_step_m` or less if that's longer. It joins in each direction that the route is driven, on any cell that it would stay on there, and its handovers are "possible" ones too.
- **Carts change routes only at junctions.** Apart from a loop's next lap, they aren't assumed to join or turn round anywhere else, nor where a route meets only itself. If yours do, draw that way as a route of its own. The gap between a route's point and another route isn't driven, so draw them to meet, above all at a door.
- **A door** is a route's point that's exactly on a wall. A cart may go on through it, onto another route that has that point on a leg, or into the next lap of a loop that starts there. It may arrive on any cell that it would stay on, and its handover is a "possible" one too.
- **Two cells are neighbors** if a route hands over between them. They also are if one is the strongest in a square, and the other is usable there, and is either within the neighbor margin or the strongest in the next square. And a radio that's usable where it stands is a neighbor of the strongest cell there, however much stronger that is.
- **A list** has the neighbors that the routes need, and then those with the largest overlap that aren't in the radio's `leave_off`, while there's room.
- **Identities** go by all the neighbors, listed or not, and are reused far apart.

## What's proved and what's tested

A rule that's proved holds for every factory, while one that's tested was only tried on examples and generated factories. `stet prove --thorough` checks the proofs, and `stet test --thorough --scripts` runs the tests. The claims on `make_plan`, in src/plan.stet, go by the names below, and say where to find the others.

The proofs go by the estimated signals, at the center of each square, at each radio and at each step along a route, or up to 1 cm each way from a step that's by a wall. They say nothing of what lies between those points. They cover the runs that finish, and not one that crashes or runs out of memory.

**They don't follow one cart all the way through a turn.** A cart is taken to join a route, or to come up to a door, on a cell that it would stay on there. That cutting a route in two, or starting a loop at another point, hides no handover and no lost contact is only tested. It can move the steps, and so change what's missed between them.

### Proved

- **Neighbors.** Two cells are neighbors if they overlap in even one square, if one's radio stands in the other, or if a route hands over between them, all as in "How it plans". The squares span the floor, and each goes to its strongest usable cell.
- **Identities.** In a plan's settings, neighbors never share an identity, and neither do two neighbors of the same cell. Nor do two radios in the same place, if both are usable there. An installed identity stays fixed, and every other is from the pool.
- **Handovers.** Every route is driven from end to end, and back unless it's one-way. A point of it is moved only if it's exactly on a wall, and then by at most a millimeter each way. A cart may begin at the route's start or near a junction, on any cell that it would stay on there. Each handover that it then makes along that route is found. In the settings, the radio that it leaves lists the next one, with the right identity.
- **Junctions.** Every junction is found, and no other point is taken for one. Apart from doors, carts join a route at its start and at each step near a junction, and nowhere else.
- **Doors.** For the ways up to a door and on from it that were found, each handover of a cart that goes on, along another route or its next lap, is in the settings. If it has no overlap, it's among the problems, within two steps of the door. Finding the doors, those ways and the cells that are usable on them is only tested.
- **Lists.** In the settings, a list has only the radio's neighbors, each with the right identity, and never has an identity twice or the radio's own. It's over its limit only if routes need all of it, and that's then among the problems. While there's room, only the radios in its `leave_off` are left off.
- **Leaving off.** A radio in `leave_off` stays on the list if a route needs the handover to it, and the summary then has a note on it. Otherwise it's left off.
- **Lost contact.** Each stretch of a route with no usable cell is among the problems, with its two ends, and so is each handover without overlap, even one that's only possible. In a plan with no problems, each step of a route has a usable cell in common with the one before.
- **Failed assignments.** Every radio with no identity and every clash is among the problems. A plan that has one saves no file under radios/, and any other saves one for each radio.
- **Being told.** Each problem has a line in the summary, which is printed and begins the report. Once the plan is saved and printed, the exit code is 0 if it has no problems and 1 if it has any. A run that doesn't get that far ends with 2 or more. That's proved only once the command line has been accepted.
- **Keeping identities.** In the settings of a plan that's made with `--from`, a radio that isn't installed has its old identity, unless that's outside the pool, or is now held by a neighbor or a neighbor's neighbor. If the search finds every radio an identity without the old ones, it does so with them too.
- **Changes.** Making the listed changes to a radio's old settings gives its new ones, apart from a list's order and repeats. Each new or removed radio is listed, and nothing that stays the same. If the plan has settings, the summary ends with a line for each radio to change. What each line says is only tested.
- **The plan in service.** With `--from`, a plan is saved only after a check found that its folder is apart from the one in service. That check is only tested.
- **Reading.** The radios' names, powers, installed identities and `leave_off`, the pool, the routes, `max_neighbors` and `signal` are taken from the parsed JSON as they're given. The routes' points are only rounded to millimeters.
- **Your files.** Saving the plan is the only way that a file is changed, and the folder is replaced only after a look in it found no file of yours. Telling your files from a plan's is only tested.

One rule is **checked on every call,** and the proofs rely on it. The search may offer a radio only an identity from the pool, and never one that's installed on a neighbor or a neighbor's neighbor.

### Only tested

- **The signal estimate** is compared with a plain model and with generated drawings, and never with measurements. That covers the loss by distance, and finding the walls on a path, even one along the floor's edge.
- **The geometry** is taken as given by the proofs. That means which points are on the floor, which walls a route meets, which side of a wall it's on, and where the estimate is made for a step that's by a wall. It also means where two legs cross, whether a point is within a given distance of a leg or of another point, the length of a leg and the points along it, and the distances that are reported.
- **Extras and order.** Tests check that there are no neighbors, handovers or problems beyond the real ones, that a handover is listed once, and that a list is in order.
- **With `leave_off`,** generated factories show that it changes no other radio's list and no identity, and which neighbor gets a place that's freed. Tests also check the note on a radio that isn't a neighbor, the notes' order, and the report's `left off:`.
- **Refusing a drawing** is compared with a plain model on generated drawings. That covers an outline that crosses itself, a radio that's less than 1 cm from a wall, and a leg that leaves the floor or runs along a wall. Tests also check that a valid factory is accepted.
- **The search** isn't proved to find an assignment. It's compared with trying everything on small plans.
- **With `--from`,** tests check which of two radios keeps an identity that both had, and that kept radios move only if the search finds no other way. How few move is compared with trying everything on small plans.
- **The plan in service** is read and refused in tests, even while another run replaces it. One test checks the order and the words of the changes by following them line by line, on generated factories.
- **The rest of the input** is only tested. That means parsing the JSON, rounding lengths, and reading the floor, the walls, the steps, and the radios' positions and heights.
- **The output** is only tested for the words of each problem, the map, the spreadsheet, the settings' JSON, and that each file's contents reach the disk.
- **A crash, a full disk or a second run at the same time** leaves one whole plan in the tests. A file that you add while the plan is being saved isn't noticed, and is lost.

## Fine points of walls and corners

You only need these if your drawing has things that touch or line up exactly.

- **The outline** is refused if two edges cross at a point that's an end of neither. Edges may touch or lie on each other. So to draw a courtyard, go in to it, round it, and back out along the same line.
- **A leg may touch the floor's edge or follow it,** and is refused if it leaves the floor.
- **A leg may touch a wall or cross it,** and is refused only if it's exactly along one, since its side is then unknown. Along a slanted wall, rounding to millimeters can put a leg on either side, so draw it where the carts drive.
- **A route that only touches a wall, or ends at one, stays on its own side.** A route's point that's exactly on a wall is moved up to a millimeter each way, to the side that the route comes from. At its start, that's the side that it sets off on.
- **A step that's on a wall's corner or free end, or is rounded across a wall,** could be where the cart never goes. Its signals are then estimated on the leg, up to 1 cm away each way. The place that's reported is still the step's.
- **A handover at a door** is listed there, on the trip that the cart goes onto, unless either trip already has it within two steps. A trip is a route that's driven in one direction.
- **A wall that reaches the floor's edge** counts for a signal along that edge too.
