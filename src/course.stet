// Decides where a cart is when it's by a wall. A point that's on a wall counts as a hair to the
// east, and a step is rounded to millimeters, so either could put a cart where it never goes. Two
// moves prevent that:
//
// 1. A sidestep takes a route's own point a millimeter off a wall, to the side that the route is
//    on. It changes the path. The steps are laid out between the moved points, so they decide the
//    places and distances that are reported.
// 2. A vantage is where the signals are estimated for one step, up to a centimeter from it. It
//    changes only what's heard, and never where the step is.
//
// A sidestep alone isn't enough. It doesn't reach the steps between a route's points, which can
// fall on a corner or be rounded across a slanted wall, and a millimeter from a corner may still be
// in its shadow. A vantage alone would leave the steps laid out from the wall itself, with no side
// to fall back on where walls are too close together to have a clear point between them.
import ./factory { Route, Wall }
import ./geometry { Angle, Coordinate, Point, Segment, rounding_slack }

// In millimeters, how far each way the estimate may be from the step.
const widest_shift = 10

pub table Direction | label: Str {
  forward           | "forward"
  back              | "back"
}

// A route as it's driven among the walls.
pub type Course {
  pub readonly route: Text,
  pub readonly drawn: List<Point>,
  pub readonly points: List<Point>,   // each drawn point after its sidestep
  pub readonly walls: List<Segment>,  // those that it crosses, touches or all but touches
}
  claim @points.size == @drawn.size and @drawn.size >= 2
  claim every at, point in @drawn { is_sidestep_of(@points[at], point, @walls) }

pub fn Course.new(route: Route, all_walls: [Wall]) -> Course {
  claim result.route == route.name and result.drawn == route.points
  claim every met in result.walls {
    any wall in all_walls { wall.segment == met }
  }

  walls = walls_met(route.points, all_walls.map(wall => wall.segment))
  Course { route: route.name, drawn: route.points, points: keep_sides(route.points, walls), walls }
}

// A leg as a cart drives it. `from` and `to` are the positions of its ends in the course's points.
pub data Leg { from: Size, to: Size, drawn: Segment, driven: Segment }

pub spec fn Course.points_in(self, direction: Direction) -> [Point] {
  if direction is :forward { @points } else { @points.reversed() }
}

// The legs, in the order that they're driven.
pub fn Course.legs(self, direction: Direction) -> List<Leg> {
  claim result.size == @points.size - 1
  claim every at, leg in result {
    leg.driven.start == @points_in(direction)[at]
      and leg.driven.end == @points_in(direction)[at + 1]
  }

  last = @points.size - 1
  List.filled_by(last, done => match direction {
    :forward => @leg(done, done + 1)
    :back => @leg(last - done, last - done - 1)
  })
}

fn Course.leg(self, from: Size, to: Size) -> Leg {
  Leg {
    from,
    to,
    drawn: Segment { start: @drawn[from], end: @drawn[to] },
    driven: Segment { start: @points[from], end: @points[to] },
  }
}

// For a point that's on the route, whether it's exactly on a wall too.
pub fn Course.is_on_wall(self, point: Point) -> Bool { @walls.any(wall => wall.has(point)) }

// Where the signals are estimated for the step that's `part` of `parts` along a leg.
pub fn Course.vantage(self, leg: Leg, part: Int, parts: Int) -> Point {
  claim is_vantage_of(result, leg.driven.point_at(part, parts), @walls)

  // A step goes by the route as it's drawn, so that it's the same whichever way it's driven. One at
  // an end of the leg is at that drawn point, and any other is on the way to the later of the two.
  drawn_to = if part == 0 {
    leg.from
  } else if part == parts {
    leg.to
  } else {
    max(leg.from, leg.to)
  }

  @vantage_up_to(drawn_to, leg.driven.point_at(part, parts))
}

// The step is at this one of the drawn points, or on the leg before it. A repeated point is
// skipped.
fn Course.vantage_up_to(self, index: Size, step: Point) -> Point {
  claim is_vantage_of(result, step, @walls)

  end = @drawn[index]
  before = @drawn[..index].last_where(point => point != end)
  after = @drawn[index..].first_where(point => point != end)
  start = before else after else end
  find_vantage(step, Segment { start, end }, after else start, @walls)
}

// Where they're estimated for the way between a door and a point that the route has next to it. The
// way counts as a route that comes from that point and ends at the door, so it gets both moves.
pub fn Course.vantage_by_door(self, door: Point, from: Point) -> Point {
  find_vantage(sidestep(from, door, @walls), Segment { start: from, end: door }, from, @walls)
}

// The walls that could be by a step of this path.
fn walls_met(path: [Point], walls: [Segment]) -> List<Segment> {
  (area, legs) = (geometry.bounds(path), geometry.segments(path))
  walls.filter(wall => {
    wall.may_be_within(rounding_slack, area)
      and legs.any(leg => leg.comes_within(rounding_slack, wall))
  })
}

// A path that touches a wall hasn't passed through it. So a point that's exactly on a wall is moved
// to the side that the path comes from, or at its start, to the side that it sets off on.
fn keep_sides(path: [Point], walls: [Segment]) -> List<Point> {
  require not path.is_empty()
  claim result.size == path.size
  claim every at, point in path { is_sidestep_of(result[at], point, walls) }

  var kept = List<Point>()
  var from = path.first_where(point => point != path[0]) else path[0]
  for point in path {
    from = sidestep(from, point, walls)
    kept.push(from)
  }

  kept
}

// A point is moved only if it's on a wall, and then by no more than a millimeter each way.
spec fn is_sidestep_of(moved: Point, point: Point, walls: [Segment]) -> Bool {
  opaque
  moved == point
    or (walls.any(wall => wall.has(point))
      and -1 <= moved.x - point.x <= 1
      and -1 <= moved.y - point.y <= 1)
}

// A point in the tip of a corner of 45 degrees or less may have nowhere to go, and then it stays.
fn sidestep(from: Point, point: Point, walls: [Segment]) -> Point {
  claim is_sidestep_of(result, point, walls)

  touched = walls.filter(wall => wall.has(point))
  if touched.is_empty() { return point }
  for east in [0, -1, 1] {
    for north in [0, -1, 1] {
      x = Coordinate.of(point.x + east) else continue
      y = Coordinate.of(point.y + north) else continue
      if not touched.any(wall => wall.separates(from, Point { x, y })) { return Point { x, y } }
    }
  }

  point
}

// An estimate is made at the step itself unless that's by a wall, and then within a centimeter.
pub spec fn is_vantage_of(vantage: Point, step: Point, walls: [Segment]) -> Bool {
  opaque
  vantage == step
    or (walls.any(wall => wall.is_within(3, step))
      and -10 <= vantage.x - step.x <= 10
      and -10 <= vantage.y - step.y <= 10)
}

// The step is on `leg`, as it's drawn, and the route goes `onward` from that leg's end.
fn find_vantage(step: Point, leg: Segment, onward: Point, walls: [Segment]) -> Point {
  claim is_vantage_of(result, step, walls)

  near = walls.filter(wall => wall.is_within(rounding_slack, step))
  if near.is_empty() or is_on_the_way(step, leg, onward, near) { return step }

  around(step)
      .filter(point => leg.is_beside(point) and near.all(wall => is_clear(point, leg, wall)))
      .min_by(point => misfit(point, step, leg, near))
    else step
}

fn around(step: Point) -> List<Point> {
  claim every point in result {
    -widest_shift <= point.x - step.x <= widest_shift
      and -widest_shift <= point.y - step.y <= widest_shift
  }

  var points = List<Point>()
  for east in -widest_shift..=widest_shift {
    for north in -widest_shift..=widest_shift {
      x = Coordinate.of(step.x + east) else continue
      y = Coordinate.of(step.y + north) else continue
      points.push(Point { x, y })
    }
  }

  points
}

// Whether a cart on the route could hear what's heard at the step.
fn is_on_the_way(step: Point, leg: Segment, onward: Point, near: [Segment]) -> Bool {
  if leg.start == leg.end { return true }

  // A leg is on both sides of a wall that it crosses.
  if near is [wall] and leg.crosses(wall) { return true }

  ends = near.flat_map(wall => [wall.start, wall.end])
  if ends.has(leg.end) and leg.end.is_within(rounding_slack, step) {
    return is_in_open_angle(step, leg.start, leg.end, onward, ends)
  }

  near.all(wall => is_clear(step, leg, wall) or is_in_sight(step, leg, wall))
}

// The route comes from `before` to a corner, where walls end, and goes on to `after`. Those two
// legs part the space around the corner into two angles, and one is open if no wall leads into it.
//
// Every shadow of the corner fans out from there, so what's heard at a step that's by it depends on
// the step's direction from it. In an open angle, no wall is between the step and either leg, so
// each radio is heard as it is on one of them. A route that ends at the corner or turns back has no
// angle.
fn is_in_open_angle(
  step: Point,
  before: Point,
  corner: Point,
  after: Point,
  wall_ends: [Point],
) -> Bool {
  far_ends = wall_ends.filter(end => end != corner)
  [Angle { corner, first: before, last: after }, Angle { corner, first: after, last: before }].any(
    angle => angle.has(step) and not far_ends.any(end => angle.has(end))
  )
}

// Whether a point is off the wall, and is on the leg or else in sight of it.
fn is_clear(point: Point, leg: Segment, wall: Segment) -> Bool {
  not wall.has(point) and (leg.has(point) or is_in_sight(point, leg, wall))
}

fn is_in_sight(point: Point, leg: Segment, wall: Segment) -> Bool {
  not hides(wall, leg.start, point) and not hides(wall, leg.end, point)
}

fn hides(wall: Segment, end: Point, point: Point) -> Bool {
  not wall.has(end) and wall.blocks(end, point)
}

// The best point is the most nearly on the leg. Then it's toward the end that the step is least
// hidden from, so that an event stays at the same step, and then it's the nearest.
fn misfit(point: Point, step: Point, leg: Segment, near: [Segment]) -> (Int, Int, Int) {
  is_before = leg.start.squared_distance(point) < leg.start.squared_distance(step)
  end = if is_before { leg.start } else { leg.end }
  (
    geometry.turn(leg.start, leg.end, point).abs(),
    near.count(wall => hides(wall, end, step)),
    step.squared_distance(point),
  )
}
