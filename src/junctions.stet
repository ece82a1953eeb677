// Finds the junctions, where a cart can turn from one route onto another.
import ./factory { Factory, Millimeters, Route }
import ./geometry { Point, Segment }

// In millimeters, how far a route's point may be from another route, and still be a junction.
const widest_gap = 500

// A cart may join a route this far from a junction, or a whole step away if that's longer.
const shortest_reach = 1000

// So few legs are quicker to try one by one than to halve.
const few_legs = 16

// A route is given by its position in the factory's.
data Leg { route: Size, segment: Segment }

// Legs of two different routes cross there, or it's a point of one that's 0.5 m or less from a leg
// of the other.
spec fn is_junction(routes: [Route], point: Point) -> Bool {
  opaque
  any leg: Leg, other: Leg {
    leg.is_of(routes) and other.is_of(routes) and leg.meets(other, point)
  }
}

spec fn Leg.is_of(self, routes: [Route]) -> Bool {
  opaque
  route = routes.get(@route) else return false
  any end in 1..route.points.size {
    @segment == Segment { start: route.points[end - 1], end: route.points[end] }
  }
}

spec fn Leg.meets(self, other: Leg, point: Point) -> Bool {
  opaque
  @route != other.route
    and (@segment.crossing(other.segment) == point
      or ((point == @segment.start or point == @segment.end)
        and other.segment.is_within(500, point)))
}

// A junction is 1 m or less from the point, or a step or less if that's longer.
pub spec fn is_near_one(factory: Factory, point: Point) -> Bool {
  opaque
  any junction: Point {
    is_junction(factory.routes, junction)
      and junction.is_within(max(1000, factory.route_step), point)
  }
}

// The junctions are kept by square, so that a step only has to test the few that are around it.
pub type Junctions { reach: Millimeters, by_square: Map<(Int, Int), List<Point>> }
  claim every square, around in @by_square {
    every junction in around {
      square == (square_of(junction.x, @reach), square_of(junction.y, @reach))
    }
  }

spec fn is_kept(
  by_square: Map<(Int, Int), List<Point>>,
  reach: Millimeters,
  junction: Point,
) -> Bool {
  by_square.get((square_of(junction.x, reach), square_of(junction.y, reach))) is some(around)
    and around.has(junction)
}

pub spec fn Junctions.are_of(self, factory: Factory) -> Bool {
  opaque
  every point: Point { @reaches(point) == is_near_one(factory, point) }
}

pub spec fn Junctions.reaches(self, point: Point) -> Bool {
  opaque
  any junction: Point {
    is_kept(@by_square, @reach, junction) and junction.is_within(@reach, point)
  }
}

pub fn Junctions.new(factory: Factory) -> Junctions {
  claim result.are_of(factory)

  reach = max(shortest_reach, factory.route_step)
  var by_square = Map<(Int, Int), List<Point>>()
  found = find_junctions(factory.routes)
  for junction in found {
    invariant every each: Point {
      is_kept(by_square, reach, each) == (found.has(each) and not _rest.has(each))
    }

    invariant every square, around in by_square {
      every each in around {
        square == (square_of(each.x, reach), square_of(each.y, reach))
      }
    }

    square = (square_of(junction.x, reach), square_of(junction.y, reach))
    by_square.get_or_insert(square, []).push(junction)
  }

  Junctions { reach, by_square }
}

// Whether a cart may join a route at this point.
pub fn Junctions.is_near(self, point: Point) -> Bool {
  claim result == @reaches(point)

  (west, east) = (square_of(point.x - @reach, @reach), square_of(point.x + @reach, @reach))
  (south, north) = (square_of(point.y - @reach, @reach), square_of(point.y + @reach, @reach))
  prove every junction: Point {
    if junction.is_within(@reach, point) {
      west <= square_of(junction.x, @reach) <= east
        and south <= square_of(junction.y, @reach) <= north
    }
  }

  for column in west..east + 1 {
    invariant every junction: Point {
      if is_kept(@by_square, @reach, junction) and junction.is_within(@reach, point) {
        square_of(junction.x, @reach) >= column
      }
    }

    for row in south..north + 1 {
      invariant every junction: Point {
        if is_kept(@by_square, @reach, junction)
            and junction.is_within(@reach, point)
            and square_of(junction.x, @reach) == column {
          square_of(junction.y, @reach) >= row
        }
      }

      if @has_near(column, row, point) { return true }
    }
  }

  false
}

fn Junctions.has_near(self, column: Int, row: Int, point: Point) -> Bool {
  claim result == any junction: Point {
    is_kept(@by_square, @reach, junction)
      and square_of(junction.x, @reach) == column
      and square_of(junction.y, @reach) == row
      and junction.is_within(@reach, point)
  }

  around = @by_square.get((column, row)) else return false
  around.any(junction => junction.is_within(@reach, point))
}

// A square is wide enough that most steps are within reach of just one or two.
fn square_of(coordinate: Int, reach: Millimeters) -> Int { coordinate.floor_div(4 * reach) }

fn find_junctions(routes: [Route]) -> Set<Point> {
  claim every point: Point { result.has(point) == is_junction(routes, point) }

  legs = legs_of(routes)
  var found = Set<Point>()
  add_junctions_of(edit found, legs, legs)
  found
}

fn legs_of(routes: [Route]) -> List<Leg> {
  claim every leg: Leg { result.has(leg) == leg.is_of(routes) }

  var legs = List<Leg>()
  for route, each in routes {
    legs += geometry.segments(each.points).map(segment => Leg { route, segment })
  }

  legs
}

spec fn any_meet(legs: [Leg], others: [Leg], point: Point) -> Bool {
  any leg in legs, other in others { leg.meets(other, point) }
}

// Legs can only meet the others that come near their bounds. So they're halved, across the longer
// side of those, until few are left.
fn add_junctions_of(edit found: Set<Point>, legs: [Leg], others: [Leg]) {
  claim every point: Point {
    found.has(point) == ((old found).has(point) or any_meet(legs, others, point))
  }

  if legs.is_empty() { return }
  area = geometry.bounds(legs.map(leg => leg.segment.start) + legs.map(leg => leg.segment.end))
  near = others.filter(other => other.segment.may_be_within(widest_gap, area))
  if legs.size <= few_legs {
    for leg in legs {
      for other in near { add_meetings(edit found, leg, other) }
    }

    return
  }

  is_wide = area.high.x - area.low.x > area.high.y - area.low.y
  sorted = legs.sorted_by(leg => if is_wide { leg.segment.start.x } else { leg.segment.start.y })
  add_junctions_of(edit found, sorted[..legs.size / 2], near)
  add_junctions_of(edit found, sorted[legs.size / 2..], near)
}

fn add_meetings(edit found: Set<Point>, leg: Leg, other: Leg) {
  claim every point: Point {
    found.has(point) == ((old found).has(point) or leg.meets(other, point))
  }

  if leg.route == other.route { return }
  if leg.segment.crossing(other.segment) is some(point) { found.add(point) }
  for point in [leg.segment.start, leg.segment.end] {
    if other.segment.is_within(widest_gap, point) { found.add(point) }
  }
}
