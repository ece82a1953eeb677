// Chooses where the signals are estimated for a step that's by a wall. A point on a wall counts as
// a hair to the east, and a step is rounded, so either could put it where the cart never goes.
import ./geometry { Coordinate, Point, Segment, rounding_slack }

// In millimeters, how far each way the estimate may be from the step.
const widest_shift = 10

// The walls that could be by a step of this path.
pub fn walls_met(path: [Point], walls: [Segment]) -> List<Segment> {
  (area, legs) = (geometry.bounds(path), geometry.segments(path))
  walls.filter(wall => {
    wall.may_be_within(rounding_slack, area)
      and legs.any(leg => leg.comes_within(rounding_slack, wall))
  })
}

// An estimate is made at the step itself unless that's by a wall, and then within a centimeter.
pub spec fn stands_for(vantage: Point, step: Point, walls: [Segment]) -> Bool {
  opaque
  vantage == step
    or (walls.any(wall => wall.is_within(3, step))
      and -10 <= vantage.x - step.x <= 10
      and -10 <= vantage.y - step.y <= 10)
}

// The step is on `leg`, as it's drawn, and the route goes `onward` from that leg's end.
pub fn of_step(step: Point, leg: Segment, onward: Point, walls: [Segment]) -> Point {
  claim stands_for(result, step, walls)

  near = walls.filter(wall => wall.is_within(rounding_slack, step))
  if near.is_empty() or is_on_the_way(step, leg, onward, near) { return step }

  around(step)
      .filter(point => leg.is_beside(point) and near.all(wall => is_clear(point, leg, wall)))
      .min_by(point => misfit(point, step, leg, near))
    else step
}

fn around(step: Point) -> List<Point> {
  claim every point in result {
    -widest_shift <= point.x - step.x <= widest_shift
      and -widest_shift <= point.y - step.y <= widest_shift
  }

  var points = List<Point>()
  for east in -widest_shift..=widest_shift {
    for north in -widest_shift..=widest_shift {
      x = Coordinate.of(step.x + east) else continue
      y = Coordinate.of(step.y + north) else continue
      points.push(Point { x, y })
    }
  }

  points
}

// Whether a cart on the route could hear what's heard at the step.
fn is_on_the_way(step: Point, leg: Segment, onward: Point, near: [Segment]) -> Bool {
  if leg.start == leg.end { return true }

  // A leg is on both sides of a wall that it crosses.
  if near is [wall] and leg.crosses(wall) { return true }

  // Every shadow of a corner begins there, so it matters in which direction the step is from it.
  corner = leg.end
  ends = near.flat_map(wall => [wall.start, wall.end])
  if ends.has(corner) and corner.is_within(rounding_slack, step) {
    return [(leg.start, onward), (onward, leg.start)].any(((first, last)) => {
      geometry.is_between(corner, first, step, last)
        and not ends.any(end => end != corner and geometry.is_between(corner, first, end, last))
    })
  }

  near.all(wall => is_clear(step, leg, wall) or is_in_sight(step, leg, wall))
}

// Whether a point is off the wall, and is on the leg or else in sight of it.
fn is_clear(point: Point, leg: Segment, wall: Segment) -> Bool {
  not wall.has(point) and (leg.has(point) or is_in_sight(point, leg, wall))
}

fn is_in_sight(point: Point, leg: Segment, wall: Segment) -> Bool {
  not hides(wall, leg.start, point) and not hides(wall, leg.end, point)
}

fn hides(wall: Segment, end: Point, point: Point) -> Bool {
  not wall.has(end) and wall.blocks(end, point)
}

// The best point is the most nearly on the leg. Then it's toward the end that the step is least
// hidden from, so that an event stays at the same step, and then it's the nearest.
fn misfit(point: Point, step: Point, leg: Segment, near: [Segment]) -> (Int, Int, Int) {
  is_before = leg.start.squared_distance(point) < leg.start.squared_distance(step)
  end = if is_before { leg.start } else { leg.end }
  (
    geometry.turn(leg.start, leg.end, point).abs(),
    near.count(wall => hides(wall, end, step)),
    step.squared_distance(point),
  )
}
