import ./course { Course }
import ./junctions { Junctions }
import ./samples { Few, Sketch }

const sample = """
  \{
    "name": "Verkstad",
    "floor": [[0, 0], [40, 0], [40, 20], [0, 20]],
    "wall_loss_db": \{"tegel": 8.5},
    "walls": [\{"kind": "tegel", "points": [[20, 0], [20, 12], [25, 12]]}],
    "radios": [
      \{"name": "Väst", "at": [10.0004, 9.9996], "power_dbm": 10, "installed_identity": 7},
      \{"name": "Öst", "at": [30, 10], "power_dbm": 12.5, "height_m": 6}
    ],
    "routes": [\{"name": "Gång", "points": [[0, 15], [40, 15]], "one_way": true}],
    "identity_pool": [\{"first": 5, "last": 6}, \{"first": 3, "last": 5}],
    "signal": \{"usable_dbm": -70},
    "grid_step_m": 0.5
  }
  """

// The message for the sample with one piece of it changed.
fn refusal(from: Str, to: Str) -> Text {
  _ = read_factory(sample.replace(from, to)) catch mistake { return mistake.message }
  "accepted"
}

test "every part of a factory is read, with lengths rounded to millimeters" {
  hall = read_factory(sample)
  expect hall.walls.map(wall => (wall.segment.end.x, wall.loss_db.units))
    == [(20_000, 850), (25_000, 850)]
  expect hall.radios[0].at == Point { x: 10_000, y: 10_000 }
  expect hall.radios.map(radio => radio.installed_identity) == [7, none]
  expect hall.radios.map(radio => radio.height_m) == [4.0, 6.0]
  expect hall.routes[0].is_one_way
  expect hall.pool == [3, 4, 5, 6]
  expect hall.signal == SignalModel { usable_dbm: -70 }
  expect (hall.grid_step, hall.route_step, hall.max_neighbors) == (500, 100, 32)
}

test "a field that's misspelled or out of range is refused, with its line" {
  expect refusal("installed_identity", "instaled_identity")
    .ends_with("line 7: instaled_identity isn't allowed here. Did you mean installed_identity?")
  expect refusal("8.5", "-1") == `line 4: "wall_loss_db.tegel": must be 0 to 1000`
  expect refusal("[30, 10]", `[30, "NaN"]`)
    == `line 8: "radios[1].at[1]": must be within 1,000,000 m of 0`
  expect refusal("0.5", "0") == `line 13: "grid_step_m": must be 0.001 to 1,000,000 m`
  expect refusal(`"last": 6`, `"last": 4`)
    == `line 11: "identity_pool[0]": has its first above its last`
  expect refusal("[[0, 15], [40, 15]]", "[[0, 15]]")
    == `line 10: "routes[0].points": needs at least two points`
  expect refusal(`"Verkstad",`, `"Verkstad"`)
    == `must be JSON, but has a syntax error at line 3, column 3`
}

test "parts that don't fit together are refused" {
  expect refusal(`"kind": "tegel"`, `"kind": "stål"`) == `walls[0]: wall_loss_db has no "stål"`
  expect refusal("Öst", "VÄST") == "two radios are named VÄST"
  expect refusal("[30, 10]", "[41, 10]") == "radio Öst is outside the floor"
  expect refusal("[30, 10]", "[22, 12]").starts_with("radio Öst is on a wall")
  expect refusal("[40, 15]", "[40, 25]") == "route Gång: points[1] is outside the floor"
}

test "leave_off may name a later radio, a repeat counts once, and an empty list is the same as none" {
  hall = read_factory(sample.replace(": 7}", `: 7, "leave_off": ["Öst", "Öst"]}`))
  expect hall.radios.map(radio => radio.leave_off.keys()) == [[1], []]
  expect read_factory(sample.replace(": 7}", `: 7, "leave_off": []}`)) == read_factory(sample)
}

test "a name in leave_off has to be exactly another radio's" {
  name = each("Väst", "öst", "Öst ", "O\u{308}st", "Gång", "")
  expect refusal(": 7}", ": 7, \"leave_off\": [\"Öst\", \"{name}\"]}")
    == "radio Väst: leave_off has \"{name}\", which isn't another radio"
}

test "a radio's name has to be fit for a file" {
  name = each("../x", ".x", `a\\b`, `a\nb`, " ", "x".repeat(201))
  expect refusal("Öst", name).contains("names a file")
}

test "a pool may reach both ends of the range of identities" {
  ends = sample
    .replace(`"first": 5, "last": 6`, `"first": 65534, "last": 65535`)
    .replace(`"first": 3`, `"first": 0`)
  expect read_factory(ends).pool == [0, 1, 2, 3, 4, 5, 65_534, 65_535]
  expect refusal(`"last": 6`, `"last": 65536`).starts_with(`line 11: "identity_pool[0].last"`)
}

test "a field that's given twice is refused, so that neither value is lost" {
  expect refusal(`"installed_identity": 7`, `"installed_identity": 7, "installed_identity": null`)
    == `line 7: "radios[0].installed_identity": appears twice`
  expect refusal(`"signal"`, `"routes": [], "signal"`) == `line 12: "routes": appears twice`
}

test "two routes can't share a name, or the report couldn't tell them apart" {
  expect refusal(`"routes": [`, `"routes": [{"name": "gång", "points": [[1, 1], [2, 2]]}, `)
    == "two routes are named Gång"
}

test "a junction goes by a point as it's given, though one on a wall is moved for driving" {
  spur = `"routes": [{"name": "Spur", "points": [[22, 5], [22, 12]]}, `
  hall = read_factory(sample.replace(`"routes": [`, spur).replace("15]", "12.5]"))
  expect Course(hall.routes[0], hall.walls).points[1] == Point { x: 22_000, y: 11_999 }
  expect Junctions(hall).is_near(samples.at(22, 12))
}

fn written(point: Point) -> [Position; 2] { [F64(point.x) / 1000.0, F64(point.y) / 1000.0] }

// The file that describes a factory. Each wall has to be of a kind that has just one loss.
fn file_for(described: Factory) -> FactoryFile {
  FactoryFile {
    name: described.name,
    floor: described.floor.corners.map(written),
    wall_loss_db: Map.of(described.walls, wall => (wall.kind, wall.loss_db)),
    walls: described.walls.map(wall => WallEntry {
      kind: wall.kind,
      points: [written(wall.segment.start), written(wall.segment.end)],
    }),
    radios: described.radios.map(radio => RadioEntry {
      name: radio.name,
      at: written(radio.at),
      power_dbm: radio.power_dbm,
      height_m: radio.height_m,
      installed_identity: radio.installed_identity,
      leave_off: radio.leave_off.map(other => described.radios[other].name),
    }),
    routes: described.routes.map(route => RouteEntry {
      name: route.name,
      points: route.points.map(written),
      one_way: route.is_one_way,
    }),
    identity_pool: described.pool.map(identity => PoolEntry { first: identity, last: identity }),
    max_neighbors: described.max_neighbors,
    signal: described.signal,
    grid_step_m: F64(described.grid_step) / 1000.0,
    route_step_m: F64(described.route_step) / 1000.0,
  }
}

fn read_back(described: Factory) -> Factory { read_factory(json.encode(file_for(described))) }

// The factory is one that an engineer could give the program.
pub fn expect_accepted(described: Factory) { expect read_back(described) == described }

test "a factory is accepted, and reads back as it was written" (
  sketch: Sketch,
  grid_step: Millimeters,
  route_step: Millimeters,
  leave_offs: samples.LeaveOffs,
) {
  valid = Factory { ..samples.with_leave_offs(sketch.factory(), leave_offs), grid_step, route_step }
  for offset in [Point { x: -6001, y: -77 }, Point { x: 999_000_123, y: -999_000_456 }] {
    expect_accepted(samples.moved(valid, offset))
  }
}

// What's said of a drawing. Its radio is on the floor's first corner.
fn verdict(corners: [Point], routes: [Route] = [], walls: [Wall] = []) -> Text {
  described = Factory {
    ..samples.hall(1, 1, [Radio { ..samples.radio("A", 0, 0), at: corners[0] }]),
    floor: Outline { corners },
    routes,
    walls,
  }

  _ = read_back(described) catch mistake { return mistake.message }
  "accepted"
}

fn points_at(places: [(Few, Few)]) -> List<Point> { places.map(((x, y)) => samples.at(x, y)) }

fn has_crossed_edges(corners: [Point]) -> Bool {
  edges = geometry.segments(corners + [corners[0]])
  edges.any(one => edges.any(other => samples.plain_crossing(one, other) is not none))
}

test "an outline is refused just when two edges cross at a point that's an end of neither" (
  places: [(Few, Few); 7],
) {
  for count in 3..=7 {
    corners = points_at(places[..count])
    expect verdict(corners)
      == if has_crossed_edges(corners) { "floor: the outline crosses itself" } else { "accepted" }
  }
}

// Tries points all along the leg. On this grid, a stretch outside is over a thousandth of a leg.
fn stays_on(corners: [(Few, Few)], start: (Few, Few), end: (Few, Few)) -> Bool {
  floor = Outline { corners: corners.map(((x, y)) => Point { x: x * 1024, y: y * 1024 }) }
  every part in 0..=1024 {
    floor.has(Point {
      x: start.0 * (1024 - part) + end.0 * part,
      y: start.1 * (1024 - part) + end.1 * part,
    })
  }
}

// Tries a leg from the start to each place on the floor, after one that goes nowhere.
fn expect_legs_held_to(corners: [(Few, Few)], start: (Few, Few)) {
  for x in 0..=4 {
    for y in 0..=4 {
      if not stays_on(corners, start, start) or not stays_on(corners, (x, y), (x, y)) { continue }
      route = samples.route("T", points_at([start, start, (x, y)]))
      refused = "route T: the leg from points[1] to points[2] leaves the floor"
      expect verdict(points_at(corners), [route])
        == if stays_on(corners, start, (x, y)) { "accepted" } else { refused }
    }
  }
}

test "a leg is refused just when some of it is off the floor" (
  places: [(Few, Few); 12],
  start: (Few, Few),
) {
  var corners: List<(Few, Few)> = copy places[..3]
  for place in places[3..] {
    if not has_crossed_edges(points_at(corners + [place])) { corners.push(place) }
  }

  expect_legs_held_to(corners, start)
  expect_legs_held_to(corners, corners[0])
}

test "a leg may cross the line that leads to a courtyard, but not the courtyard" {
  outside: List<(Few, Few)> = [(0, 0), (4, 0), (4, 4), (0, 4), (0, 0)]
  courtyard: List<(Few, Few)> = [(2, 2), (2, 3), (3, 3), (3, 2), (2, 2)]
  expect_legs_held_to(outside + courtyard, (Few(each(0..=4)), Few(each(0..=4))))
}

test "a leg is refused just when it shares more than a point with a wall" (
  ends: [(Few, Few); 2],
  start: (Few, Few),
) {
  floor: List<Point> = [samples.at(-1, -1), samples.at(20, -1), samples.at(-1, 20)]
  [a, b] = points_at(ends) else panic("a wall has two ends")
  wall = samples.wall(a, b, 10)
  for from in points_at([start, ends[0]]) {
    for x in 0..=4 {
      for y in 0..=4 {
        leg = Segment { start: from, end: samples.at(x, y) }
        route = samples.route("T", [leg.start, leg.start, leg.end])
        refused = "route T: the leg from points[1] to points[2] runs along a wall: move it to the side that the carts drive on"
        expect verdict(floor, [route], [wall])
          == if samples.share_two_places(leg, wall.segment) { refused } else { "accepted" }
      }
    }
  }
}

// With ends that are 5 mm apart each way, many points are exactly 1 cm from the wall.
test "a radio is refused just when it's less than 1 cm from a wall, at any angle" (
  ends: [(Few, Few); 2],
) {
  [start, end] = ends.map(((x, y)) => Point { x: 5 * x, y: 5 * y }) else panic("there are two")
  wall = samples.wall(start, end, 10)
  refused =
    "radio A is on a wall, or less than 1 cm from one: move it to the side that it's mounted on"
  for x in -11..=31 {
    for y in -11..=31 {
      is_too_near = samples.plain_distance(Point { x, y }, wall.segment) < 9.999_999
      expect verdict([Point { x, y }, samples.at(9, 0), samples.at(0, 9)], walls: [wall])
        == if is_too_near { refused } else { "accepted" }
    }
  }
}
