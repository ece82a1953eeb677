// Points and lines on the floor plan. They're in whole millimeters, so that whether a signal passes
// through a wall never depends on rounding.

// 1,000 km either way is as far as `turn` can multiply without overflow.
pub type Coordinate = Int where -1_000_000_000 <= it <= 1_000_000_000
pub type Distance = Coordinate where it >= 0

// In millimeters, how far a step of a route can be from the leg as it's drawn. The leg's ends may
// be moved off a wall, and the step is rounded.
pub const rounding_slack = 3

// x grows to the east, and y to the north.
pub data Point { x: Coordinate, y: Coordinate }
pub data Segment { start: Point, end: Point }

// The smallest upright rectangle that holds some points.
pub data Bounds { low: Point, high: Point }

pub fn meters(millimeters: Int) -> F64 { F64(millimeters) / 1000.0 }

pub fn Point.squared_distance(self, other: Point) -> Int {
  (other.x - @x) * (other.x - @x) + (other.y - @y) * (other.y - @y)
}

pub fn Point.distance_m(self, other: Point) -> F64 { F64(@squared_distance(other)).sqrt() / 1000.0 }

pub fn Point.is_within(self, millimeters: Distance, other: Point) -> Bool {
  claim if result {
    (other.x - @x).abs() <= millimeters and (other.y - @y).abs() <= millimeters
  }

  @squared_distance(other) <= millimeters * millimeters
}

// Positive if the point is to the left of the line from start to end, and 0 if it's on that line.
pub fn turn(start: Point, end: Point, point: Point) -> Int {
  (end.x - start.x) * (point.y - start.y) - (end.y - start.y) * (point.x - start.x)
}

// A point on the line is judged as if it were a hair to the east, and far less than that to the
// north. So every point has a side, and all the lines that meet at a corner agree on where it is.
fn is_left(start: Point, end: Point, point: Point) -> Bool {
  side = turn(start, end, point)
  if side != 0 { side > 0 } else if end.y != start.y { end.y < start.y } else { end.x > start.x }
}

// The space around a corner, counterclockwise from the way to `first` until the way to `last`.
pub data Angle { corner: Point, first: Point, last: Point }

pub fn Angle.has(self, point: Point) -> Bool {
  (is_past_first, is_past_last) = (is_left(@corner, @first, point), is_left(@corner, @last, point))
  if turn(@corner, @first, @last) >= 0 {
    is_past_first and not is_past_last
  } else {
    is_past_first or not is_past_last
  }
}

fn Segment.west(self) -> Int { min(@start.x, @end.x) }
fn Segment.east(self) -> Int { max(@start.x, @end.x) }
fn Segment.south(self) -> Int { min(@start.y, @end.y) }
fn Segment.north(self) -> Int { max(@start.y, @end.y) }

// False if all of this segment is more than that far to one side of the area.
pub fn Segment.may_be_within(self, millimeters: Distance, area: Bounds) -> Bool {
  @west() - millimeters <= area.high.x
    and area.low.x <= @east() + millimeters
    and @south() - millimeters <= area.high.y
    and area.low.y <= @north() + millimeters
}

pub fn Segment.reversed(self) -> Segment { Segment { start: @end, end: @start } }

pub fn Segment.has(self, point: Point) -> Bool {
  turn(@start, @end, point) == 0
    and min(@start.x, @end.x) <= point.x <= max(@start.x, @end.x)
    and min(@start.y, @end.y) <= point.y <= max(@start.y, @end.y)
}

// Whether two points are on different sides of this segment's line.
pub fn Segment.separates(self, a: Point, b: Point) -> Bool {
  is_left(@start, @end, a) != is_left(@start, @end, b)
}

// Whether the straight path from source to target passes through this segment. A path through the
// joint of two segments crosses just one of them. The source must not be on the segment.
pub fn Segment.blocks(self, source: Point, target: Point) -> Bool {
  is_left(source, @start, target) != is_left(source, @end, target) and @separates(source, target)
}

// Whether the two cross at a point that's an end of neither.
pub fn Segment.crosses(self, other: Segment) -> Bool { @straddles(other) and other.straddles(self) }

// Whether this segment has an end on each side of the other's line, and neither on it.
fn Segment.straddles(self, other: Segment) -> Bool {
  (start_side, end_side) =
    (turn(other.start, other.end, @start), turn(other.start, other.end, @end))
  start_side < 0 < end_side or end_side < 0 < start_side
}

// Whether the two share more than a point. If so, two different ends are among what they share.
pub fn Segment.runs_along(self, other: Segment) -> Bool {
  if turn(@start, @end, other.start) != 0 or turn(@start, @end, other.end) != 0 { return false }
  shared = [@start, @end, other.start, other.end].filter(point => @has(point) and other.has(point))
  shared.any(point => point != shared[0])
}

// An exact place on a segment's line, where the segment's start is 0 and its end is 1.
data Fraction { part: Int, whole: Int } where whole > 0

fn Fraction.is_before(self, other: Fraction) -> Bool {
  i128(@part) * other.whole < i128(other.part) * @whole
}

// A half is rounded up, so that a point is the same whichever segment it's measured along.
fn Fraction.of(self, length: Int) -> Int {
  require 0 <= @part <= @whole, -2_000_000_000 <= length <= 2_000_000_000
  claim never panics
  claim min(length, 0) <= result <= max(length, 0)

  Int((2 * i128(length) * @part + @whole).floor_div(2 * i128(@whole)))
}

// Where another segment's line meets this one's. They must not be parallel.
inline fn Segment.meets_at(self, other: Segment) -> Fraction {
  claim if @straddles(other) { 0 < result.part < result.whole }

  part = turn(other.start, other.end, @start)
  whole = (@end.x - @start.x) * (other.end.y - other.start.y)
    - (@end.y - @start.y) * (other.end.x - other.start.x)

  // So if the ends are on opposite sides of the other line, the part is less than the whole.
  prove whole == part - turn(other.start, other.end, @end)
  if whole < 0 { Fraction { part: -part, whole: -whole } } else { Fraction { part, whole } }
}

// Where this segment's line is nearest to a point. The segment must have some length.
fn Segment.nearest_to(self, point: Point) -> Fraction {
  Fraction {
    part: (@end.x - @start.x) * (point.x - @start.x) + (@end.y - @start.y) * (point.y - @start.y),
    whole: @start.squared_distance(@end),
  }
}

// The point where the two cross, to the nearest millimeter, if it's an end of neither.
pub fn Segment.crossing(self, other: Segment) -> Point? {
  claim never panics
  claim if result is not none { other.west() <= @east() and @west() <= other.east() }
  claim if result is not none { other.south() <= @north() and @south() <= other.north() }

  if not @crosses(other) { return none }
  place = @meets_at(other)
  Point { x: @start.x + place.of(@end.x - @start.x), y: @start.y + place.of(@end.y - @start.y) }
}

// Whether some of this segment is that near to a point, or nearer.
pub fn Segment.is_within(self, millimeters: Distance, point: Point) -> Bool {
  claim never panics
  claim if result {
    @may_be_within(millimeters, Bounds { low: point, high: point })
  }

  if not @may_be_within(millimeters, Bounds { low: point, high: point }) { return false }
  if @start.is_within(millimeters, point) or @end.is_within(millimeters, point) { return true }
  @start != @end and @is_beside(point) and @is_in_line(millimeters, point)
}

// Whether some of this segment is that near to some of the other, or nearer.
pub fn Segment.comes_within(self, millimeters: Distance, other: Segment) -> Bool {
  @crosses(other)
    or [other.start, other.end].any(end => @is_within(millimeters, end))
    or [@start, @end].any(end => other.is_within(millimeters, end))
}

// As `is_within`, but exactly that far doesn't count.
pub fn Segment.is_nearer_than(self, millimeters: Distance, point: Point) -> Bool {
  if not @is_within(millimeters, point) { return false }
  limit = millimeters * millimeters
  if min(@start.squared_distance(point), @end.squared_distance(point)) < limit { return true }
  side = i128(turn(@start, @end, point))
  side * side < i128(limit) * @start.squared_distance(@end) and @is_beside(point)
}

// Whether a point is that near to this segment's line, or nearer.
pub fn Segment.is_in_line(self, millimeters: Distance, point: Point) -> Bool {
  // `turn` is the distance from the line, times the segment's length.
  side = i128(turn(@start, @end, point))
  side * side <= i128(millimeters * millimeters) * @start.squared_distance(@end)
}

// Whether a point is past neither end. The segment must have some length.
pub fn Segment.is_beside(self, point: Point) -> Bool {
  place = @nearest_to(point)
  0 <= place.part <= place.whole
}

// The point that's `part` of `parts` equal parts along the segment. It's the same point whichever
// end it's measured from.
pub fn Segment.point_at(self, part: Int, parts: Int) -> Point {
  require 0 <= part <= parts, parts > 0

  Point {
    x: (@start.x * (parts - part) + @end.x * part).floor_div(parts),
    y: (@start.y * (parts - part) + @end.y * part).floor_div(parts),
  }
}

// The segments that join each point to the next.
pub fn segments(points: [Point]) -> List<Segment> {
  claim result.size == max(points.size - 1, 0)
  claim every at, joint in result { joint == Segment { start: points[at], end: points[at + 1] } }

  var joined = List<Segment>()
  for i in 1..points.size {
    joined.push(Segment { start: points[i - 1], end: points[i] })
  }

  joined
}

pub fn bounds(points: [Point]) -> Bounds {
  require not points.is_empty()
  claim every point in points {
    result.low.x <= point.x <= result.high.x and result.low.y <= point.y <= result.high.y
  }

  var low = points[0], high = points[0]
  for point in points {
    low = Point { x: min(low.x, point.x), y: min(low.y, point.y) }
    high = Point { x: max(high.x, point.x), y: max(high.y, point.y) }
  }

  Bounds { low, high }
}

// A closed shape, whose last corner is joined to its first.
pub data Outline { corners: List<Point> } where corners.size >= 3

pub fn Outline.edge(self, index: Size) -> Segment {
  Segment { start: @corners[index], end: @corners[(index + 1) % @corners.size] }
}

// Edges that only touch or lie on each other don't count, so that a courtyard can be drawn.
pub fn Outline.crosses_itself(self) -> Bool {
  any index in 0..@corners.size, earlier in 0..index { @edge(index).crosses(@edge(earlier)) }
}

// Whether the point is inside. One on an edge is judged as in `is_left`.
pub fn Outline.surrounds(self, point: Point) -> Bool {
  var is_inside = false
  for index in 0..@corners.size {
    edge = @edge(index)
    is_level = (edge.start.y > point.y) != (edge.end.y > point.y)
    is_to_the_east = is_left(edge.start, edge.end, point) == (edge.end.y > edge.start.y)
    if is_level and is_to_the_east { is_inside = not is_inside }
  }

  is_inside
}

// Whether the point is inside or on an edge.
pub fn Outline.has(self, point: Point) -> Bool {
  @surrounds(point) or any index in 0..@corners.size { @edge(index).has(point) }
}

// Whether all of the segment is inside or on an edge. Crossing an edge doesn't settle that, since
// two edges may lie on each other, and a segment can also leave through a corner.
pub fn Outline.holds(self, segment: Segment) -> Bool {
  if segment.start == segment.end { return @has(segment.start) }

  // Where edges cross a line that's a hair to the segment's left, and the ends of those that lie
  // on the segment's own line.
  var crossings = List<Fraction>(), followed = List<(Fraction, Fraction)>()
  for index in 0..@corners.size {
    edge = @edge(index)
    start_side = turn(segment.start, segment.end, edge.start)
    end_side = turn(segment.start, segment.end, edge.end)
    if (start_side > 0) != (end_side > 0) {
      crossings.push(segment.meets_at(edge))
    } else if start_side == 0 and end_side == 0 {
      followed.push((segment.nearest_to(edge.start), segment.nearest_to(edge.end)))
    }
  }

  // A stretch outside can only begin at one of those places or at the start. Just past a place,
  // the segment is inside if an odd number of crossings lie ahead, or else it has to be on an edge.
  (start, end) = (Fraction { part: 0, whole: 1 }, Fraction { part: 1, whole: 1 })
  places = [start] + crossings + followed.flat_map(((from, to)) => [from, to])
  places.filter(place => not place.is_before(start) and place.is_before(end)).all(place => {
    crossings.count(crossing => place.is_before(crossing)) % 2 == 1
      or followed.any(((from, to)) => place.is_before(from) != place.is_before(to))
  })
}
