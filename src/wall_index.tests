import ./geometry { Segment }
import ./samples { at }

// A wall in a hall that's 9 m square.
fn wall(start: Point, end: Point) -> Obstacle {
  Obstacle(samples.wall(start, end, 1), samples.hall(9, 9, []).floor)
}

fn check(source: Point, segment: Segment, target: Point) {
  if segment.has(source) { return }
  walls = [wall(segment.start, segment.end)]
  listed = WallIndex(source, walls).toward(target).size
  expect listed <= 1
  if segment.blocks(source, target) or walls[0].blocks(source, target) { expect listed == 1 }
}

test "a wall that blocks a path is listed once" (source: Point, segment: Segment, target: Point) {
  check(source, segment, target)
}

test "so is a long one that all but touches the radio" {
  far = 1_000_000_000
  source = Point { x: each(-1, 0, 1), y: each(-1, 0, 1) }
  start = Point { x: each(-far, 0, far), y: each(-far, 0, far) }
  segment = Segment { start, end: Point { x: -start.x, y: -start.y } }
  for x in [-far, -2, 0, 2, far] {
    for y in [-far, -2, 0, 2, far] { check(source, segment, Point { x, y }) }
  }
}

test "a wall that blocks a path just outside the floor's edge is listed, however near the radio is" {
  walls = [wall(at(5, 0), at(5, 9))]
  for x in 4500..=4990 by 10 {
    (source, target) = (Point { x, y: 0 }, Point { x: 5001, y: -3 })
    expect walls[0].blocks(source, target) and WallIndex(source, walls).toward(target) == [0]
  }
}

test "a wall in another direction isn't listed" {
  index = WallIndex(at(0, 0), [wall(at(5, -1), at(5, 1))])
  expect index.toward(at(9, 0)) == [0]
  expect index.toward(at(9, 9)) == [] and index.toward(at(-9, 0)) == []
}
