import ./samples { at_mm }

// With so few positions, generated points often line up or coincide.
type Near = Int where -3 <= it <= 3
data Spot { x: Near, y: Near }

fn Spot.point(self) -> Point { at_mm(@x, @y) }

// Solves for where the two lines meet, after really moving the target a little east and north.
fn meets(wall: Segment, source: Point, target: Point) -> Bool {
  (path_x, path_y) = (F64(target.x - source.x) + 0.001, F64(target.y - source.y) + 0.000001)
  (wall_x, wall_y) = (F64(wall.end.x - wall.start.x), F64(wall.end.y - wall.start.y))
  (gap_x, gap_y) = (F64(wall.start.x - source.x), F64(wall.start.y - source.y))
  determinant = path_x * wall_y - path_y * wall_x
  if determinant == 0.0 { return false }
  along_path = (gap_x * wall_y - gap_y * wall_x) / determinant
  along_wall = (gap_x * path_y - gap_y * path_x) / determinant
  0.0 < along_path < 1.0 and 0.0 < along_wall < 1.0
}

test "a wall blocks the paths that meet it" (start: Spot, end: Spot, source: Spot) {
  wall = Segment { start: start.point(), end: end.point() }
  if wall.has(source.point()) { return }
  for x in -3..=3 {
    for y in -3..=3 {
      expect wall.blocks(source.point(), at_mm(x, y)) == meets(wall, source.point(), at_mm(x, y))
    }
  }
}

test "a path out of a room crosses one wall, even through a corner" (target: Spot) {
  corners: List<Point> = [at_mm(-1, -1), at_mm(1, -1), at_mm(1, 1), at_mm(-1, 1)]
  walls = segments(corners + [corners[0]])
  crossed = walls.count(wall => wall.blocks(at_mm(0, 0), target.point()))
  expect crossed == if Outline { corners }.surrounds(target.point()) { 0 } else { 1 }
}

test "an L-shaped outline has its edges, and not its notch" {
  outline = Outline {
    corners: [at_mm(0, 0), at_mm(4, 0), at_mm(4, 2), at_mm(2, 2), at_mm(2, 4), at_mm(0, 4)],
  }

  for x in -1..=5 {
    for y in -1..=5 {
      expect outline.has(at_mm(x, y)) == (0 <= x <= 4 and 0 <= y <= 4 and (x <= 2 or y <= 2))
    }
  }
}

test "the farthest points don't overflow" {
  far = 1_000_000_000
  diagonal = Segment { start: at_mm(-far, -far), end: at_mm(far, far) }
  expect diagonal.blocks(at_mm(-far, far), at_mm(far, -far))
  expect diagonal.crosses(Segment { start: at_mm(-far, far), end: at_mm(far, -far) })
  expect diagonal.start.distance_m(diagonal.end).round() == 2_828_427.0
  expect diagonal.point_at(1_500_000_000, 3_000_000_000) == at_mm(0, 0)
}

test "an outline holds the same segments at any size, even if it crosses itself" (
  corners: [Spot; 6],
  start: Spot,
  end: Spot,
) {
  answers = [1, 333_333_333].map(scale => {
    points = ([start, end] + corners[..]).map(spot => at_mm(spot.x * scale, spot.y * scale))
    Outline { corners: points[2..] }.holds(Segment { start: points[0], end: points[1] })
  })

  expect answers[0] == answers[1]
}

test "a point along a segment is the same from either end" (start: Spot, end: Spot) {
  there = Segment { start: start.point(), end: end.point() }
  back = Segment { start: there.end, end: there.start }
  expect there.point_at(0, 7) == there.start
  expect there.point_at(2, 7) == back.point_at(5, 7)
}

expect bounds([at_mm(1, 5), at_mm(-2, 7), at_mm(3, 6)])
  == Bounds { low: at_mm(-2, 5), high: at_mm(3, 7) }
