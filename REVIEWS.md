# Reviews

## 2027-01-09, at 4ce2e4d

Three bugs. The first gives an unsafe plan with no warning.

### 1. Routes that meet exactly at a door lose the handover through it

```json
{
  "name": "Door",
  "floor": [[0, 0], [80, 0], [80, 20], [0, 20]],
  "wall_loss_db": {"door": 10},
  "walls": [{"kind": "door", "points": [[40, 0], [40, 20]]}],
  "radios": [
    {"name": "A", "at": [20, 10], "power_dbm": 10, "leave_off": ["B"]},
    {"name": "B", "at": [60, 10], "power_dbm": 10}
  ],
  "routes": [
    {"name": "West", "points": [[5, 10], [40, 10]]},
    {"name": "East", "points": [[40, 10], [75, 10]]}
  ],
  "identity_pool": [{"first": 1, "last": 9}]
}
```

**Right:** A lists B, with the note that it can't leave it off. The routes share the point (40, 10), so that's a junction, and a cart that goes on from West to East has to go from A to B (SPEC.md, and rule 3 in NOTES.md). This isn't the settled gap between two routes: they're drawn as README.md says, "to meet, above all at a door". One route through the same three points gets the right plan.

**Got:** exit 0, `No problems.`, no handover, and an empty list for A: `none (left off: B)`.

The same factory, changed a little:
- **Lost contact isn't reported** (rule 6). With no `leave_off` and a door of 26 dB, it ends with 0 and `No problems.`, and both lists are empty. If the routes meet at x = 40.001 or 39.999, or are one route, it ends with 1 and `contact breaks at … where A and B don't overlap`. With a pool of just 1, A and B both get that identity, and it still ends with 0.
- **`max_neighbors` drops it too.** With no `leave_off`, a door of 4 dB and `"max_neighbors": 0`, it ends with 0, and both lists are empty. At 3 dB the handovers are kept, and the long lists are reported.
- **One route is enough, if it's a loop that starts at the door.** With just the one-way route `[[40, 5], [70, 5], [70, 15], [10, 15], [10, 5], [40, 5]]`, A's list is empty and there's no problem, though every lap goes from A to B. The same loop drawn from `[10, 5]` keeps B.

### 2. A leg that touches a room's corner is said to lose contact

```json
{
  "name": "Cage",
  "floor": [[0, 0], [40, 0], [40, 40], [0, 40]],
  "wall_loss_db": {"metal": 30},
  "walls": [{"kind": "metal", "points": [[20, 20], [30, 20], [30, 30], [20, 30], [20, 20]]}],
  "radios": [{"name": "A", "at": [10, 10], "power_dbm": 10}],
  "routes": [{"name": "R", "points": [[14, 28], [26, 12]]}],
  "identity_pool": [{"first": 1, "last": 9}]
}
```

**Right:** exit 0 and `No problems.` The cart never enters the cage, and is in sight of A all the way. README.md says that a leg may touch a wall. The same line drawn as `[[14, 28], [20, 20], [26, 12]]` has no problems, and nor do such legs past the cage's other three corners, with A moved to face them.

**Got:** exit 1, with `R, forward: no contact from 10.0 m (20.0, 20.0) to 10.1 m (20.1, 19.9).`, and the same on the way back.

### 3. A pool that's plainly too small takes minutes to report

Take `make_factory()` in test/large.py with `DEPTH = 800` and no installed identities, which has 400 radios, and plan it into OLD. Add `{"name": "Macro", "at": [400.5, 400.5], "power_dbm": 46}`, and make the pool 0 to 99.

**Right:** the report in about the 13 s that the same hall takes with a pool of 0 to 299, with or without `--from OLD`. The reason that it gives is a plain count: `Macro and its neighbors need 147 from the pool, which has 100 for them`.

**Got:** that report after 84 s, or 180 s with `--from OLD`, and no word meanwhile. With 200 radios and a 50 dBm Macro, it took 33 s and 74 s in place of 3 s.

### For the owner to decide

These are known gaps. I tried each, and each could hurt.
- **A route that meets only itself has no junction.** On a floor of 120 m by 80 m, put A at (30, 20), B at (90, 20) and C at (57, 45), each at 10 dBm, and have C leave off B. With the one route `[[110, 20], [10, 20], [10, 55], [57, 55], [57, 20]]`, C doesn't list B, and there's no problem or note. A cart that turns east at (57, 20) needs it, and it's kept if that way is drawn as two routes. You chose this limit before `leave_off`, which now drops such a handover even when there's room. Should it be a junction, or get a note?
- **A route's point in the tip of a sharp corner gives a false alarm.** With a 30 dB wall `[[5, 10], [30, 20], [5, 17], [5, 10]]`, a 10 dBm radio inside it at (10, 15) and the route `[[8, 13], [30, 20]]`, it ends with 1 and `no contact from 23.1 m (30.0, 20.0) to 23.1 m (30.0, 20.0)`. Should such a point be refused?
- **A plan in service that was copied only in part is taken as whole.** With Mitt.json missing from the workshop's, the summary says `Mitt: new, with identity 100`, and nothing else, though the two other files list Mitt. Should that get a note?

The gaps that you've settled are as NOTES.md says. Routes that stop 0.1 m short of each side of a door miss its handover, a 6 cm post's shadow is missed, and a `grid_step_m` of 10 loses neighbors.

### What else I tried, and found sound
- 800 generated factories against a model of my own, for the neighbors, each list and its order, `leave_off` and the identities. No assignment that exists was missed, and `--from` renumbered the fewest that a full search could, where that search finished. In 82 of them I drew each turn at a crossing as a route of its own, and it needed no handover that the plan lacked.
- 34 odd names, through the settings, the map's XML, the spreadsheet and `--from`. JSON that's cut short, doubled, or has a byte-order mark or a repeated field. Negative positions, and the limits of the steps, the margins and `max_neighbors`.
- A factory from a pipe, one plan inside another, odd spellings of the folder, and a file in OLD that's cut short.
- 150 runs killed at random times, and 60 rounds of two writers and one `--from` reader at once. The folder always held one whole plan.
- Pools from 8 to 65,535 on 200 radios, and regular halls with no identity to spare. 1,800 radios took 226 s on this machine, where README.md says 90.

I didn't look at the map as a picture, or try a full disk.

## 2027-01-09, a second review, at d5a8ff6

Two more bugs. The first gives an unsafe plan with no warning. The code hasn't changed since the review above, so its three still stand.

### 1. Along the floor's north or east edge, a signal passes a wall with no loss

```json
{
  "name": "Edge",
  "floor": [[0, 0], [80, 0], [80, 20], [0, 20]],
  "wall_loss_db": {"concrete": 30},
  "walls": [{"kind": "concrete", "points": [[40, 0], [40, 20]]}],
  "radios": [{"name": "A", "at": [35, 20], "power_dbm": 10}],
  "routes": [{"name": "R", "points": [[50, 20], [75, 20]]}],
  "identity_pool": [{"first": 1, "last": 9}]
}
```

**Right:** exit 1, with no contact along all of R (rule 6 in NOTES.md). The wall runs from edge to edge, the only radio is on its other side, and the plan itself has that half of the floor uncovered. A radio on the floor's edge is accepted, and README.md says that a leg may follow the edge. The mirror image, with A and R at y = 0, gets the right answer, and so does A at y = 19.999.

**Got:** exit 0 and `No problems.`, with `R, forward, 25.0 m: A` in the report. With the hall turned, the east edge is wrong too, and the west is right.

**A route only has to end on that edge, as at a dock.** Put A at (30, 20) and B at (75, 10), each at 10 dBm, with the one route `[[48, 5], [48, 20]]`. The cart never leaves B's room, but handovers.csv has it go from B to A at (48.0, 20.0), and each lists the other. If both are installed with identity 1, that's called a clash, and there are no settings. The mirror image has no handover and no problems.

### 2. Routes with many points take minutes if their aisle runs north

The floor is 40 m from west to east and 410 m from south to north, with no walls, and the pool is 1 to 9. There's a 10 dBm radio at (25, 20), (25, 60) and so on to (25, 380). 80 routes go up one aisle, each to its own station, with a point every 0.1 m, as in paths exported from the carts. The file is 2 MB.

```python
routes = [
    {"name": f"R{y}", "points": [[20, k / 10] for k in range(10 * y + 1)] + [[35, y]]}
    for y in range(5, 401, 5)
]
```

**Right:** the plan in a second or two. With x and y swapped throughout, so that the aisle runs east, the same settings take 1.4 s. With just the routes' corners, they take under 0.1 s.

**Got:** those settings after 182 s, and no word meanwhile. Twice the points take four times as long: 20 routes along the whole aisle took 37 s, and 40 took 156 s.

### For the owner to decide

- **On a slanted wall, rounding picks the side.** Only what's exactly on a wall is refused, and few points on a slanted one are, once they're in millimeters. Take a 90 m by 30 m floor with a 30 dB wall from (0, 0) to (90, 30), and the route `[[30, 20], [50, 25]]`. A 10 dBm radio at (39, 13) is refused. At (40, 13.333) it's put south of the wall, and the route has no contact. At (41, 13.667) it's put north, and there are `No problems.`, whichever side it's really mounted on. A leg along that wall isn't refused either: with the radio at (40, 20), `[[32, 10.667], [62, 20.667]]` gets 212 problems, in stretches as short as 0.1 m. Should anything within a few millimeters of a wall be refused?
- **A failed plan removes the settings in its folder.** Plan the workshop, and then plan it into the same folder with a pool of 100 to 101. radios/ is gone, with no new settings in its place. That's as NOTES.md says, but if the folder was the plan in service, one forgotten `--from` leaves nothing to plan from. Should such a run leave the folder alone?
- **Radios on one mast hide each other on the map.** Their symbols and labels are drawn at the same spot, one over the other. Should they be set apart?

### What else I tried, and found sound
- 1,000 generated factories with slanted walls and outlines, some far from 0, and varied heights and `signal`, against a model of my own. It agreed on each row of handovers.csv other than the possible handovers, each square's color in both of the map's panels, and the percentage covered. The exit code agreed with the rows.
- 362 radios added one at a time with `--from`, to 100 halls of 30 to 80 radios with a tight pool. It never renumbered more than my own search, which tried up to two of the radios nearby. Planning again from each result gave `No changes.`
- A write that fails partway, by a limit on file size, which left the old plan whole. A full or closed standard output. A folder that's private, has a long name or one that isn't UTF-8, or holds the working folder.
- 25 odd values in the JSON, and 15 odd names for a radio, such as `CON` and ones with invisible characters.
- Sizes: 100 million squares (7 s, 1.7 GB), and the large hall with 60,000 pieces of wall (14 s), an outline of 5,000 corners (5 s), or one identity installed on every radio (2 s).

I checked the map by its shapes and numbers, and didn't see it as a picture, since there's no browser here.
