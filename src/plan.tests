import ./geometry { Point }
import ./samples { LeaveOffs, Sketch, at, hall, radio, route, row_of_cells }

test "a row of cells needs three identities, even if its lists are empty" {
  var factory = Factory { ..row_of_cells(5), pool: [1, 2, 3], max_neighbors: each(0, 32) }
  factory.radios[3].installed_identity = 3
  identities = make_plan(factory).settings.map(all => all.map(settings => settings.identity))
  expect identities == [3, 2, 1, 3, 2] or identities == [3, 1, 2, 3, 1]
  factory.pool = [1, 3]
  expect make_plan(factory).settings is none
}

test "installed identities that clash stay as they are, and there are no settings" {
  var factory = row_of_cells(3)
  factory.radios[0].installed_identity = 9
  factory.radios[2].installed_identity = 9
  made = make_plan(factory)
  expect made.assignment.identities == [9, 1, 9]
  expect made.settings is none
}

test "a radio that's drowned out by one beside it can't share that one's identity" {
  var factory = hall(60, 30, [radio("Strong", 30, 15, 10), radio("Weak", 32, 15, -10)])
  factory.pool = [1]
  expect make_plan(factory).settings is none

  for edit each in factory.radios { each.installed_identity = 7 }
  expect make_plan(factory).assignment.clashes() == [(0, 1)]
}

test "a one-way route keeps its handovers on lists that have no room" {
  var factory = Factory { ..row_of_cells(3), max_neighbors: 0 }
  factory.routes = [route("Aisle", [at(0, 1), at(80, 1)], is_one_way: true)]
  all = make_plan(factory).settings else panic("the pool is large enough")
  expect all.map(settings => settings.neighbors.map(listed => listed.radio)) == [["R1"], ["R2"], []]
}

// This looks at the settings as a radio would, knowing the others only by their identities.
test "a radio that's told an identity finds the right cell, and only that one" (sketch: Sketch) {
  made = make_plan(sketch.factory())
  all = made.settings else return
  for settings in all {
    known = settings.neighbors.map(listed => listed.identity) + [settings.identity]
    expect Set.of(known).size == known.size
  }

  for trip in made.trips {
    for event in trip.events {
      handover = event.kind.handover_made() else continue
      found =
        all[handover.from].neighbors.filter(listed => listed.identity == all[handover.to].identity)
      expect found.map(listed => listed.radio) == ["R{handover.to}"]
    }
  }
}

// This knows nothing of junctions. It drives each way through a crossing as a route of its own.
test "a cart that turns where two routes meet finds each cell that it needs on a list" (
  sketch: Sketch,
  x: samples.Meter,
  y: samples.Meter,
) {
  var factory = Factory { ..sketch.factory_off_meters(), max_neighbors: 0 }
  for spur_end in [0, y] {
    (aisle, spur) = ([at(0, y), at(12, y)], [at(x, 12), at(x, spur_end)])
    factory.routes = [route("Aisle", aisle), route("Spur", spur)]
    lists = make_plan(factory).lists
    factory.routes = aisle.flat_map(from => spur.map(to => route("Turn", [from, at(x, y), to])))
    for trip in make_plan(factory).trips {
      for event in trip.events {
        if event.kind is :handover(made) { expect lists[made.from].has(made.to) }
      }
    }
  }
}

test "a list is the whole one without what's left off, then cut to the limit" (
  sketch: Sketch,
  chosen: LeaveOffs,
) {
  whole = make_plan(Factory { ..sketch.factory(), max_neighbors: 32 })
  made = make_plan(samples.with_leave_offs(sketch.factory(), chosen))
  for cell, list in whole.lists {
    needed = list.filter(other => whole.needed.has((cell, other)))
    others = list.filter(other => not needed.has(other) and not chosen[cell][other])
    expect made.lists[cell]
      == needed + others.first_items(max(sketch.max_neighbors - needed.size, 0))
  }
}

test "one radio's leave_off changes no other's list, and no identity" (
  sketch: Sketch,
  chosen: LeaveOffs,
) {
  factory = samples.with_leave_offs(sketch.factory(), chosen)
  made = make_plan(factory)
  for cell in 0..factory.radios.size {
    var without = copy factory
    without.radios[cell].leave_off = Set()
    plain = make_plan(without)
    expect plain.assignment.identities == made.assignment.identities
    for other, list in plain.lists { expect other == cell or list == made.lists[other] }
  }
}

test "with an identity for each radio and none installed, a plan never fails" (sketch: Sketch) {
  expect make_plan(samples.with_room(sketch.factory())).settings is not none
}

test "where the floor plan has its origin makes no difference" (sketch: Sketch) {
  here = make_plan(sketch.factory())
  for offset in [Point { x: -6001, y: -77 }, Point { x: 999_000_123, y: -999_000_456 }] {
    there = make_plan(samples.moved(sketch.factory(), offset))
    expect there.coverage.rows == here.coverage.rows
    expect there.neighbors.links == here.neighbors.links and there.settings == here.settings
    expect events_in(there) == events_in(here)
  }
}

fn events_in(made: Plan) -> List<(F64, handovers.EventKind)> {
  made.trips.flat_map(trip => trip.events.map(event => (event.spot.distance_m, event.kind)))
}
