# cellplan

Plans a factory's private radio cells. From the floor, its walls, the radios and the carts' routes, it estimates coverage, finds which cells are neighbors, gives each an identity from a limited pool, and writes the neighbor lists.

    stet build
    tmp/main examples/workshop.json tmp/workshop
    tmp/main examples/assembly-hall.json tmp/hall    # finds a dead spot on a route

It prints a summary with any problems, and writes a folder:

| File | What it has |
|-|-|
| radios/NAME.json | A radio's identity, power and neighbor list. There are none if any assignment failed |
| coverage.svg | The floor by strongest cell and by signal strength, with the walls, routes and handovers |
| handovers.csv | Where each handover is expected along every route, and where contact is lost |
| report.txt | The problems, each cell's neighbors, and the cells along each route |

The folder is replaced whole each time, so edit the factory's file and not the plan. A folder that has other files in it is refused.

It exits with 0 for a sound plan, 1 for a plan with problems, 2 for a mistake in the input or a refused folder, and 3 if it couldn't write. The problems are a radio with no identity, installed identities that clash, a list that the routes make too long, and a cart that loses contact.

## Describing a factory

```json
{
  "name": "Workshop",
  "floor": [[0, 0], [120, 0], [120, 30], [0, 30]],
  "wall_loss_db": {"brick": 10},
  "walls": [{"kind": "brick", "points": [[80, 0], [80, 20]]}],
  "radios": [
    {"name": "Väst", "at": [20, 15], "power_dbm": 10, "installed_identity": 101},
    {"name": "Mitt", "at": [60, 15], "power_dbm": 10},
    {"name": "Öst", "at": [100, 15], "power_dbm": 10}
  ],
  "routes": [{"name": "Aisle", "points": [[5, 25], [115, 25]]}],
  "identity_pool": [{"first": 100, "last": 103}]
}
```

A point is `[east, north]` in meters. `floor` is the outline's corners, and takes nothing from a signal unless you also draw it as a wall. Draw a wall that two rooms share just once. `power_dbm` is the radiated power of the signal that the carts measure. Once a radio is in service, give it its `installed_identity`, or a later plan may renumber it.

| Optional field | Default | Meaning |
|-|-|-|
| a radio's `height_m` | 4 | Its height above the carts' antennas |
| a route's `one_way` | false | Otherwise it's also driven back |
| `max_neighbors` | 32 | The length of a neighbor list |
| `grid_step_m` | 1 | The side of a square in which coverage is estimated |
| `route_step_m` | 0.1 | The longest step between estimates along a route |
| `signal`: `frequency_mhz` | 3760 | |
| `signal`: `path_loss_exponent` | 2.6 | How fast a signal fades. Free space is 2 |
| `signal`: `usable_dbm` | -80 | The weakest signal that a cart can use |
| `signal`: `handover_margin_db` | 3 | How much stronger another cell has to be for a cart to change |
| `signal`: `neighbor_margin_db` | 6 | How close to the strongest cell another has to be, to be its neighbor |

## How it plans

- **Signal** is the radio's power, less the free-space loss of the first meter, less 10 × the exponent × log10(meters), less each wall on the straight path. That leaves out reflections and interference, and the building has one level, so check it against a site survey.
- **A cart** stays on its cell until that's unusable, or another is stronger by more than the handover margin. It may start on any cell that it would stay on, and those starts' handovers are listed as "possible", and kept too.
- **Two cells are neighbors** if a route hands over between them. They also are if one is the strongest in a square, and the other is usable there, and is either within the neighbor margin or the strongest in the next square.
- **A list** has the neighbors that the routes need, and then those with the largest overlap, while there's room.
- **Identities** go by all the neighbors, listed or not, and are reused far apart. The search can miss an assignment that exists when the pool is very tight. The report then says that it found no way, and not that there is none.

On four cores, 800 m by 400 m with 200 radios and 3,000 walls takes 2 seconds. Nine times as much of each takes 90 seconds and 1.8 GB.

## What's proved and what's tested

Proved, for any plan that has settings:
- Neighbors never share an identity, and neither do two neighbors of the same cell.
- An installed identity stays fixed, and every other is from the pool.
- For every handover that was found along a route, the radio that the cart leaves lists the next one, with that one's identity.

It's also proved that a list is over its limit only if routes need all of it, that no neighbor is left off while there's room, and that every radio with no identity and every clash is among the plan's problems. That a step of the search offers only an identity from the pool, which no installed radio nearby has, is checked on every call, and the proofs rely on that.

Only tested:
- The signal estimates, and finding the neighbors, the handovers and lost contact. These are compared with plain models on generated factories.
- That the search finds an assignment. It's compared with trying everything on small plans.
- Reading the factory, and turning the plan into files and words.
- That a crash or a full disk leaves the old plan or the new one, and that your own files are recognized. It's proved that the folder is replaced only after a look for them found none.
