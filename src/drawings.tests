// Walls, radios and routes that line up exactly, in drawings that are turned, slanted and mirrored.
// What's right is known from the drawing, with no model of the geometry.
import ./factory { Factory, Loss, Radio, Route, Wall }
import ./factory_file { expect_accepted }
import ./geometry { Outline, Point, Segment }
import ./handovers { EventKind, Handover }
import ./plan
import ./problems
import ./samples { Few }
import ./signal { Estimator }

type Slope<n> = Int where -n <= it <= n
type Place = (Int, Int)

// Where a step along the drawing leads on the floor, and a step up it, in meters. Each is at
// most n to the east or west, and to the north or south.
data Lattice<n> { along: (Slope<n>, Slope<n>), up: (Slope<n>, Slope<n>) }
  where along.0 * up.1 != along.1 * up.0

fn Lattice.at(self, place: Place) -> Point {
  (along, up) = place
  samples.at(along * @along.0 + up * @up.0, along * @along.1 + up * @up.1)
}

fn Lattice.points(self, places: [Place]) -> List<Point> { places.map(place => @at(place)) }

fn Lattice.walls(self, places: [Place], loss_db: Loss) -> List<Wall> {
  geometry.segments(@points(places)).map(side => samples.wall(side.start, side.end, loss_db))
}

// With no wall in the way, a radio is usable all over these floors.
fn Lattice.factory(self, floor: [Place], radios: [Place]) -> Factory {
  named = List.filled_by(radios.size, cell => Radio {
    ..samples.radio("R{cell}", 0, 0),
    at: @at(radios[cell]),
  })

  Factory {
    ..samples.hall(1, 1, named),
    floor: Outline { corners: @points(floor) },
    route_step: 100,
  }
}

// What happens on each trip.
fn events_on(described: Factory) -> List<List<EventKind>> {
  expect_accepted(described)
  handovers.drive_routes(described, Estimator(described))
    .map(trip => trip.events.map(event => event.kind))
}

const square: List<Place> = [(0, 0), (4, 0), (4, 4), (0, 4)]
const notched: List<Place> = [(0, 0), (4, 0), (4, 4), (3, 4), (3, 3), (1, 3), (1, 4), (0, 4)]

// It has a courtyard, and the line that leads there isn't an edge, as there's floor on both sides.
const with_courtyard: List<Place> = [
  (0, 0),
  (6, 0),
  (6, 4),
  (0, 4),
  (0, 2),
  (4, 2),
  (5, 3),
  (5, 1),
  (4, 2),
  (0, 2),
]

test "a wall from edge to edge takes its loss once from each signal across it, and from no other" (
  lattice: Lattice<2>,
  radio_up: Few,
) {
  drawings: List<(List<Place>, List<Place>)> = [
    (square, [(2, 0), (2, 4)]),
    (square, [(2, -1), (2, 0), (2, 4), (2, 5)]),
    (notched, [(2, 3), (2, 0)]),
    (with_courtyard, [(2, 0), (2, 2), (2, 4)]),
  ]
  for (floor, wall) in drawings {
    for radio_along in [0, 1, 3, 4] {
      open = lattice.factory(floor, [(radio_along, radio_up)])
      walled = Factory { ..open, walls: lattice.walls(wall, 5) }
      expect_accepted(walled)
      (without_wall, with_wall) = (Estimator(open), Estimator(walled))
      for along in [0, 1, 3, 4] {
        for up in 0..=4 {
          target = lattice.at((along, up))
          if not open.floor.holds(Segment { start: open.radios[0].at, end: target }) { continue }
          loss_db: Loss = if (along < 2) == (radio_along < 2) { 0 } else { 5 }
          expect with_wall.signal_at(0, target)
            == without_wall.signal_at(0, target).map(dbm => dbm - loss_db)
        }
      }
    }
  }
}

// On a slanted edge, rounding puts some of the steps off the floor.
test "a cart that follows an edge through a thick wall goes from one side's radio to the other's" (
  lattice: Lattice<2>,
  ups: (Few, Few),
) {
  for edge in [0, 4] {
    for (first_up, second_up) in [(edge, edge), ups] {
      described = Factory {
        ..lattice.factory(square, [(1, first_up), (3, second_up)]),
        walls: lattice.walls([(2, 0), (2, 4)], 100),
        routes: [samples.route("Edge", lattice.points([(0, edge), (4, edge)]))],
      }

      expect events_on(described)
        == [[:start(0), bare_handover(0, 1)], [:start(1), bare_handover(1, 0)]]
    }
  }
}

fn bare_handover(from: Size, to: Size) -> EventKind {
  :handover(Handover { from, to, has_overlap: false })
}

test "a wall reaches a slanted edge however its end is rounded, but not from a millimeter short" {
  (end, is_reached) = each(
    (Point { x: 10_000, y: 3333 }, true),
    (Point { x: 11_000, y: 3667 }, true),
    (Point { x: 11_000, y: 3668 }, false),
  )
  described = Factory {
    ..samples.hall(1, 1, [samples.radio("A", 3, 1)]),
    floor: Outline { corners: [samples.at(0, 0), samples.at(30, 10), samples.at(0, 10)] },
    walls: [samples.wall(end, samples.at(10, 10), 100)],
  }

  expect_accepted(described)
  expect Estimator(described).heard_at(samples.at(27, 9)).is_empty() == is_reached
}

type Heading = (Slope<6>, Slope<6>) where it != (0, 0)

// The room is square, at many angles. It has five places each way, so that most are on its walls.
test "a cart that never leaves a room never loses the radio in it" (
  heading: Heading,
  docks: [(Few, Few); 3],
  via: (Near, Near),
) {
  room = Lattice<6> { along: heading, up: (-heading.1, heading.0) }
  stops: List<Place> = [docks[0], docks[0], via, docks[1], docks[1], via, docks[2]]
  described = Factory {
    ..room.factory(square, [(2, 2)]),
    walls: room.walls(square + [square[0]], 100),
    routes: [samples.route("Round", room.points(stops))],
    route_step: 1000,
  }

  expect events_on(described) == [[:start(0)], [:start(0)]]
}

type Around = Int where -2 <= it <= 2
type Away = Int where 1 <= it <= 2

const yard: List<Place> = [(-4, -4), (4, -4), (4, 4), (-4, 4)]
const cage: List<Place> = [(0, 0), (3, 0), (3, 3), (0, 3), (0, 0)]

// Whether the line between two places keeps off the cage's corner and sides.
fn misses_cage(from: Place, to: Place) -> Bool {
  every part in 0..=12 {
    from.0 * (12 - part) + to.0 * part < 0 or from.1 * (12 - part) + to.1 * part < 0
  }
}

// The radio is in sight of all of the route, past the whole cage or just one of its sides. Another
// that's in the cage is never heard.
fn expect_unbroken_contact(
  lattice: Lattice<2>,
  radio: Place,
  route: [Place],
  route_step: Int = 500,
) {
  for sides in [cage[..], cage[..2], cage[3..]] {
    radios: List<Place> = if sides == cage { [radio, (1, 1)] } else { [radio] }
    described = Factory {
      ..lattice.factory(yard, radios),
      walls: lattice.walls(sides, 100),
      routes: [samples.route("T", lattice.points(route))],
      route_step,
    }

    expect events_on(described) == [[:start(0)], [:start(0)]]
  }
}

test "a cart that passes a corner keeps a radio on its own side" (
  lattice: Lattice<2>,
  away: (Away, Away),
  radio: (Around, Around),
) {
  start: Place = (-away.0, away.1)
  end: Place = (away.0, -away.1)
  if away.1 * radio.0 + away.0 * radio.1 >= 0 { return }
  expect_unbroken_contact(lattice, radio, [start, end])
  expect_unbroken_contact(lattice, radio, [start, (0, 0), end])
}

test "so does one that ends at a corner, or turns back there" (
  lattice: Lattice<2>,
  start: (Around, Around),
  radio: (Around, Around),
) {
  if not misses_cage(start, radio) { return }
  expect_unbroken_contact(lattice, radio, [start, (0, 0)])
  expect_unbroken_contact(lattice, radio, [(0, 0), start])
  expect_unbroken_contact(lattice, radio, [start, (0, 0), (0, 0), start])
}

test "so does one that comes up to a wall in steps that are rounded across it" (
  lattice: Lattice<2>,
) {
  expect_unbroken_contact(lattice, (1, -2), [(0, -1), (2, 0), (3, -1)], route_step: 2)
}

test "a cart that goes through a crossing of two walls is never in the rooms beside its way" (
  lattice: Lattice<2>,
  away: (Away, Away),
) {
  whole: List<Place> = [(-4, 0), (4, 0), (4, 4), (0, 4), (0, -4)]
  jointed: List<Place> = [(-4, 0), (0, 0), (4, 0), (4, 4), (0, 4), (0, 0), (0, -4)]
  for walls in [whole, jointed] {
    described = Factory {
      ..lattice.factory(yard, [(-3, 3), (3, -3), (1, 1), (-1, -1)]),
      walls: lattice.walls(walls, 100),
      routes: [samples.route("T", lattice.points([(-away.0, away.1), (away.0, -away.1)]))],
    }

    expect events_on(described)
      == [[:start(0), bare_handover(0, 1)], [:start(1), bare_handover(1, 0)]]
  }
}

// Places on and beside a wall that's at 2 along, with so few that routes often meet on it.
type Near = Int where 1 <= it <= 3
type Stops = List<(Near, Near)> where 2 <= it.size <= 5

fn Lattice.route(self, name: Str, stops: [(Near, Near)], is_one_way: Bool) -> Route {
  samples.route(name, stops.map(stop => @at(stop)), is_one_way)
}

// Such a route is refused.
fn follows_wall(stops: [(Near, Near)]) -> Bool {
  any at in 1..stops.size {
    stops[at - 1].0 == 2 and stops[at].0 == 2 and stops[at - 1] != stops[at]
  }
}

// The handovers that are on lists with no room, and whether a break in contact is reported.
fn outcome(described: Factory) -> (Set<(Size, Size)>, Bool) {
  no_room = Factory { ..described, max_neighbors: 0 }
  expect_accepted(no_room)
  made = plan.make_plan(no_room)
  var listed = Set<(Size, Size)>()
  for cell, list in made.lists { listed.extend(list.map(other => (cell, other))) }
  found = problems.find_problems(no_room, made)
  (listed, found.any(problem => problem is :gap(_, _, _) | :no_overlap(_, _, _)))
}

// The ways that a cart can drive: along one route, twice round a loop, or from one route onto the
// other at a stop that they share.
fn ways(routes: [(Stops, Bool)]) -> List<List<(Near, Near)>> {
  var trips = List<(Size, List<(Near, Near)>)>()
  for number, (stops, is_one_way) in routes {
    var distinct: List<(Near, Near)> = copy stops
    distinct.dedup()
    trips.push((number, distinct))
    if not is_one_way { trips.push((number, distinct.reversed())) }
  }

  var found = trips.map(((_, stops)) => stops)
  for (number, stops) in trips {
    if stops.size > 1 and stops.first() == stops.last() { found.push(stops + stops[1..]) }
    for (other_number, onward) in trips {
      for at, stop in stops {
        for from, joined in onward {
          if number != other_number and stop == joined { found.push(stops[..at] + onward[from..]) }
        }
      }
    }
  }

  found
}

test "a handover through a wall is kept, and its break reported, just if a cart can go through" (
  lattice: Lattice<2>,
  routes: [(Stops, Bool); 2],
) {
  if routes.any(((stops, _)) => follows_wall(stops)) { return }
  var expected = Set<(Size, Size)>()
  for way in ways(routes) {
    cells: List<Size> = way.filter(stop => stop.0 != 2).map(stop => if stop.0 < 2 { 0 } else { 1 })
    for at in 1..cells.size {
      if cells[at - 1] != cells[at] { expected.add((cells[at - 1], cells[at])) }
    }
  }

  for wall in [[(2, 0), (2, 4)][..], [(2, 0), (2, 2), (2, 4)][..]] {
    described = Factory {
      ..lattice.factory(square, [(0, 2), (4, 2)]),
      walls: lattice.walls(wall, 100),
      routes: List.filled_by(2, at => lattice.route("T{at}", routes[at].0, routes[at].1)),
    }

    expect outcome(described) == (expected, not expected.is_empty())
  }
}

// The routes keep the handovers of the whole way, and report a break if that does. The wall goes
// from edge to edge, has a free end or turns a corner, and is thin or thick.
fn expect_nothing_hidden(lattice: Lattice<2>, whole: Route, routes: [Route]) {
  for wall in [[(2, 0), (2, 4)][..], [(2, 0), (2, 2)][..], [(2, 0), (2, 2), (4, 4)][..]] {
    if runs_along(whole, lattice.walls(wall, 0)) { continue }
    for loss_db in [Loss(15), 100] {
      var described = Factory {
        ..lattice.factory(square, [(0, 1), (4, 1)]),
        walls: lattice.walls(wall, loss_db),
      }

      (kept, is_told) = outcome(Factory { ..described, routes })
      described.routes = [whole]
      (needed, has_break) = outcome(described)
      expect is_told or not has_break

      // Signals are only estimated at steps, and those of two drawings can be a millimeter apart.
      // That may decide a handover that's made by just a hundredth of a decibel.
      described.signal.handover_margin_db = 3.02
      expect kept.has_all(needed.intersection(outcome(described).0))
    }
  }
}

fn runs_along(route: Route, walls: [Wall]) -> Bool {
  geometry.segments(route.points).any(leg => walls.any(wall => leg.runs_along(wall.segment)))
}

test "cutting a route in two hides no handover and no lost contact" (
  lattice: Lattice<2>,
  stops: [(Near, Near); 4],
  is_one_way: Bool,
) {
  for at in [1, 2] {
    halves = [
      lattice.route("A", stops[..at + 1], is_one_way),
      lattice.route("B", stops[at..], is_one_way),
    ]
    expect_nothing_hidden(lattice, lattice.route("Whole", stops, is_one_way), halves)
  }
}

// Two laps pass every point of the loop, the start included.
test "nor does starting a loop at another of its points" (
  lattice: Lattice<2>,
  stops: [(Near, Near); 4],
  is_one_way: Bool,
) {
  laps = stops[..] + stops[..] + stops[..]
  for at in 0..4 {
    once = lattice.route("Loop", laps[at..at + 5], is_one_way)
    expect_nothing_hidden(lattice, lattice.route("Twice", laps[at..at + 9], is_one_way), [once])
  }
}

test "a cart may come out through a corner onto a route that only touches it" (
  lattice: Lattice<2>,
) {
  passing = samples.route("Past", lattice.points([(-1, 1), (1, -1)]))
  leaving = samples.route("Out", lattice.points([(2, 1), (0, 0)]), is_one_way: true)
  described = Factory {
    ..lattice.factory(yard, [(-2, -2), (1, 1)]),
    walls: lattice.walls(cage, 100),
    routes: [passing, leaving],
  }

  expect outcome(described) == (Set.of<(Size, Size)>([(1, 0)]), true)
}

test "a route that ends in the tip of a sharp corner stays inside" {
  described = Factory {
    ..samples.hall(40, 40, [samples.radio("A", 10, 15)]),
    walls: Lattice<1> { along: (1, 0), up: (0, 1) }.walls(
      [(5, 10), (30, 20), (5, 17), (5, 10)],
      30,
    ),
    routes: [samples.route("T", [samples.at(8, 13), samples.at(30, 20)])],
  }

  expect events_on(described) == [[:start(0)], [:start(0)]]
}
