import random
import ./samples { Few, at, hall, plain_distance, route }

fn sorted(points: Set<Point>) -> List<Point> {
  points.keys().sorted_by(point => (point.x, point.y))
}

fn junctions_of(lines: [List<Point>]) -> List<Point> {
  sorted(find_junctions(lines.map(points => route("T", points))))
}

test "routes meet where they cross, and where a point of one is within half a meter of the other" {
  aisle: List<Point> = [at(0, 0), at(10, 0)]
  expect junctions_of([aisle, [at(2, -5), at(2, 5), at(8, 5), at(8, 0)]]) == [at(2, 0), at(8, 0)]
  for (x, y) in [(5000, 500), (10_500, 0), (-500, 0), (-300, 400)] {
    expect junctions_of([aisle, [Point { x, y }, Point { x, y }]]).has(Point { x, y })
  }

  for (x, y) in [(5000, 501), (10_501, 0), (-301, 400)] {
    expect junctions_of([aisle, [Point { x, y }, Point { x, y: 9000 }]]) == []
  }
}

test "a route that meets only itself has no junction" {
  expect junctions_of([[at(0, 0), at(9, 9), at(9, 0), at(0, 9), at(0, 0)]]) == []
}

test "routes that share a stretch meet at its ends" {
  expect junctions_of([[at(0, 0), at(6, 0)], [at(4, 0), at(9, 0)]]) == [at(4, 0), at(6, 0)]
}

test "a crossing is rounded to the nearest millimeter" {
  expect junctions_of([[at(-9, 0), at(9, 0)], [at(0, -2), at(1, 1)], [at(-5, -1), at(-4, 2)]])
    == [Point { x: -4667, y: 0 }, Point { x: 667, y: 0 }]
}

// Tries every leg against every leg of each other route.
fn plain_junctions(lines: [List<Point>]) -> Set<Point> {
  var found = Set<Point>()
  for number, line in lines {
    for other in (lines[..number] + lines[number + 1..]).flat_map(geometry.segments) {
      found.extend(line.filter(point => plain_distance(point, other) <= 500.000_001))
      for leg in geometry.segments(line) {
        (x, y) = samples.plain_crossing(leg, other) else continue
        found.add(Point { x: nearest(x), y: nearest(y) })
      }
    }
  }

  found
}

fn nearest(millimeters: F64) -> Int {
  (millimeters + 0.500_001).floor().to_int() else panic("a crossing is on the floor")
}

test "a cart may join just within a meter of a junction, or a step if that's longer" (
  places: [[(Few, Few); 3]; 3],
) {
  for spacing in [250, 1250] {
    lines =
      places.map(line => line.map(((x, y)) => Point { x: (x - 2) * spacing, y: (y - 2) * spacing }))
    expected = plain_junctions(lines)
    expect junctions_of(lines) == sorted(expected)

    routes = lines.map(points => route("T", points))
    for (route_step, reach) in [(100, 1000), (1250, 1250)] {
      junctions = Junctions(Factory { ..hall(1, 1, []), routes, route_step })
      for x in -4000..=4000 by 250 {
        for y in -4000..=4000 by 250 {
          expect junctions.is_near(Point { x, y })
            == expected.any(each => each.squared_distance(Point { x, y }) <= reach * reach)
        }
      }
    }
  }
}

test "routes with many legs meet at the same points as if each pair were tried" (seed: Int) {
  var rng = random.new(seed)
  lines = List.filled_by(3, _ => {
    var point = Point { x: 250 * rng.below(20), y: 250 * rng.below(20) }
    List.filled_by(60, _ => {
      point = Point { x: point.x + 250 * (rng.below(7) - 3), y: point.y + 250 * (rng.below(7) - 3) }
      point
    })
  })

  expect junctions_of(lines) == sorted(plain_junctions(lines))
}

test "the farthest routes and the longest step don't overflow" {
  far = 1_000_000
  routes = [
    route("Up", [at(-far, -far), at(far, far)]),
    route("Down", [at(-far, far), at(far, -far)]),
  ]
  junctions = Junctions(Factory { ..hall(1, 1, []), routes, route_step: 1_000_000_000 })
  expect junctions.is_near(at(far, 0)) and not junctions.is_near(at(far, 1))
}
