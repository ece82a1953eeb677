import ./samples { Sketch, at, hall, radio, route, wall }

// Each trip's events, with the meters driven before each.
fn driven(factory: Factory) -> List<List<(F64, EventKind)>> {
  drive_routes(factory, Estimator(factory))
    .map(trip => trip.events.map(event => (event.spot.distance_m, event.kind)))
}

fn smooth(from: Cell, to: Cell) -> Handover { Handover { from, to, has_overlap: true } }

test "a cart hands over once the next cell leads by the margin, so later in each direction" {
  var factory = hall(100, 10, [radio("A", 0, 0), radio("B", 100, 0)])
  factory.routes = [route("Aisle", [at(10, 0), at(30, 0), at(30, 0), at(100, 0)])]

  // 3 dB is a ratio of 1.41 between the distances, which is passed at 59 m from the old radio.
  expect driven(factory) == [
    [(0.0, :start(0)), (49.0, :handover(smooth(0, 1)))],
    [(0.0, :start(1)), (59.0, :handover(smooth(1, 0)))],
  ]
}

test "a cart leaves a cell that fades out, even if the next isn't ahead by the margin" {
  var factory = hall(200, 10, [radio("A", 0, 0), radio("B", 190, 0)])
  factory.routes = [route("Aisle", [at(0, 0), at(190, 0)], is_one_way: true)]
  expect driven(factory) == [[(0.0, :start(0)), (101.0, :handover(smooth(0, 1)))]]
}

test "a gap between cells is lost contact, and not a handover" {
  var factory = hall(400, 10, [radio("A", 0, 0), radio("B", 250, 0)])
  factory.routes = [route("Aisle", [at(0, 0), at(400, 0)])]
  expect driven(factory) == [
    [
      (0.0, :start(0)),
      (101.0, :contact_lost),
      (150.0, :contact_regained(1)),
      (351.0, :contact_lost),
    ],
    [
      (0.0, :contact_lost),
      (50.0, :contact_regained(1)),
      (251.0, :contact_lost),
      (300.0, :contact_regained(0)),
    ],
  ]
}

test "a door that no signal passes leaves no overlap, even for a cart that's exactly in it" {
  var factory = hall(20, 10, [radio("A", 0, 5), radio("B", 20, 5)])
  factory.walls = [wall(at(10, 0), at(10, 10), 60)]
  factory.routes = [route("Door", [at(0, 5), at(20, 5)], is_one_way: true)]
  expect driven(factory)[0][1] == (10.0, :handover(Handover { from: 0, to: 1, has_overlap: false }))
}

test "a cart that starts between two cells may be on the weaker one" {
  var factory = hall(100, 10, [radio("A", 0, 0), radio("B", 100, 0)])
  factory.routes = [route("Spur", [at(52, 0), at(90, 0)], is_one_way: true)]
  expect driven(factory) == [[(0.0, :start(1)), (7.0, :possible_handover(smooth(0, 1)))]]
}

test "each route is driven forward, and then back unless it's one-way" (sketch: Sketch) {
  factory = sketch.factory_off_meters()
  expected = factory.routes.flat_map(each => {
    var ends = List<(Text, course.Direction, Point, Point)>()
    ends.push((each.name, :forward, each.points[0], each.points[2]))
    if not each.is_one_way {
      ends.push((each.name, :back, each.points[2], each.points[0]))
    }

    ends
  })

  trips = drive_routes(factory, Estimator(factory))
  expect trips.map(trip => (trip.route, trip.direction, trip.events[0].spot.at, trip.end.at))
    == expected
}

// Drives one cart from the given cell, and returns its handovers and whether it kept contact.
fn plain_drive(heard_along: [List<Heard>], start: Cell?) -> (List<(Cell, Cell)>, Bool) {
  var serving = start, made = List<(Cell, Cell)>(), keeps_contact = true
  for heard in heard_along {
    [strongest, ..] = heard.sorted_by(each => -each.dbm) else {
      serving = none
      keeps_contact = false
      continue
    }

    if heard.any(each => serving == each.cell and each.dbm + 3 >= strongest.dbm) { continue }
    if serving is some(from) { made.push((from, strongest.cell)) }
    serving = strongest.cell
  }

  (made, keeps_contact)
}

test "a trip has the handovers of a cart on any cell that it could start on" (
  sketch: Sketch,
  y: samples.Meter,
) {
  factory = Factory {
    ..sketch.factory_off_meters(),
    routes: [route("Aisle", [at(0, y), at(12, y)], is_one_way: true)],
  }

  estimator = Estimator(factory)
  heard_along = List.filled_by(13, x => estimator.heard_at(at(x, y)))
  kinds = driven(factory)[0].map(((_, kind)) => kind)
  (expected, keeps_contact) = plain_drive(heard_along, none)
  expect kinds.filter_map(kind => if kind is :handover(made) { (made.from, made.to) } else { none })
    == expected

  expect kinds.has(:contact_lost) == not keeps_contact

  var possible = Set.of(expected)
  for start in heard_along[0] {
    if heard_along[0].all(other => other.dbm <= start.dbm + 3) {
      possible.extend(plain_drive(heard_along, start.cell).0)
    }
  }

  expect Set.of(kinds.filter_map(kind => kind.handover_made().map(made => (made.from, made.to))))
    == possible
}

// Each step's handovers, as the meters driven, the cell that's left and the next.
fn handovers_of(trip: Trip) -> List<(F64, Cell, Cell)> {
  trip.events
    .filter_map(
      event => event.kind.handover_made().map(made => (event.spot.distance_m, made.from, made.to))
    )
    .sorted()
}

test "a trip also has, once each, those of a cart that joins within a meter of a junction" (
  sketch: Sketch,
  spurs: [samples.Meter; 2],
  y: samples.Meter,
) {
  aisle = route("Aisle", [at(0, y), at(12, y)])
  alone = Factory { ..sketch.factory_off_meters(), routes: [aisle] }
  factory = Factory {
    ..alone,
    routes: [aisle] + spurs.map(x => route("Spur", [at(x, 0), at(x, 12)])),
  }

  estimator = Estimator(factory)
  trips = drive_routes(factory, estimator)
  eastward = List.filled_by(13, x => x)
  for number, xs in [eastward, eastward.reversed()] {
    heard_along = xs.map(x => estimator.heard_at(at(x, y)))
    var expected = List<(F64, Cell, Cell)>()
    for first, x in xs {
      if first > 0 and spurs.all(spur => (spur - x).abs() > 1) { continue }
      for start in heard_along[first] {
        if heard_along[first].any(other => other.dbm > start.dbm + 3) { continue }
        for last in first + 1..13 {
          before = plain_drive(heard_along[first..last], start.cell).0
          for (from, to) in plain_drive(heard_along[first..last + 1], start.cell).0[before.size..] {
            expected.push_unique((F64(last), from, to))
          }
        }
      }
    }

    // A cart that starts with no contact has only the trip's own handovers.
    for own in handovers_of(drive_routes(alone, estimator)[number]) { expected.push_unique(own) }
    expect handovers_of(trips[number]) == expected.sorted()
  }

  // What happens to the cart that drives the whole route is the same.
  expect driven(factory)[..2].map(certain) == driven(alone).map(certain)
}

fn certain(events: List<(F64, EventKind)>) -> List<(F64, EventKind)> {
  events.filter(((_, kind)) => kind is not :possible_handover(_))
}

test "a cart may join a route that only passes near a junction of two others" {
  // At the junction, C is within the margin of A.
  var factory = hall(100, 50, [radio("A", 20, 0), radio("B", 80, 0), radio("C", 50, 35)])
  (gap, from_c) = each((1000, 1), (1001, 0))
  corner = Point { x: 50_000, y: gap }
  factory.routes = [
    route("Aisle", [at(10, 0), at(90, 0)], is_one_way: true),
    route("In", [at(40, 9), corner]),
    route("Out", [corner, at(60, 9)]),
  ]
  expect driven(factory)[0].count(((_, kind)) => kind == :possible_handover(smooth(2, 1))) == from_c
}

test "a leg is cut into as few steps as keep each within the limit" {
  expect [0.0, 0.001, 0.1, 0.101, 0.2, 2.5].map(length_m => step_count(length_m, 100))
    == [0, 1, 1, 2, 2, 25]
}

test "a cart follows a bend, and its distance counts each leg" {
  // Straight from the first point to the last, it would never be out of reach.
  var factory = Factory { ..hall(200, 200, [radio("A", 0, 0)]), route_step: 5000 }
  factory.routes = [route("Detour", [at(30, 40), at(90, 120), at(90, 0)], is_one_way: true)]
  trip = drive_routes(factory, Estimator(factory))[0]
  expect trip.events.map(event => (event.spot.distance_m, event.spot.at, event.kind)) == [
    (0.0, at(30, 40), :start(0)),
    (55.0, at(63, 84), :contact_lost),
    (180.0, at(90, 40), :contact_regained(0)),
  ]
  expect trip.end == Spot { distance_m: 220.0, at: at(90, 0) }
}

test "a route that goes nowhere still has its trips" {
  var factory = hall(200, 10, [radio("A", 0, 0)])
  factory.routes = [route("Dock", [at(150, 0), at(150, 0)])]
  expect driven(factory) == [[(0.0, :contact_lost)], [(0.0, :contact_lost)]]
}
