// Finds the junctions, where a cart can turn from one route onto another.
import ./factory { Factory, Millimeters, Route }
import ./geometry { Point, Segment }

// In millimeters, how far a route's point may be from another route, and still be a junction.
const widest_gap = 500

// A cart may join a route this far from a junction, or a whole step away if that's longer.
const shortest_reach = 1000

// The junctions are kept by square, so that a step only has to test the few that are around it.
pub type Junctions { reach: Millimeters, by_square: Map<(Int, Int), List<Point>> }

pub fn Junctions.new(factory: Factory) -> Junctions {
  reach = max(shortest_reach, factory.route_step)
  var by_square = Map<(Int, Int), List<Point>>()
  for junction in find_junctions(factory.routes) {
    square = (square_of(junction.x, reach), square_of(junction.y, reach))
    by_square.get_or_insert(square, []).push(junction)
  }

  Junctions { reach, by_square }
}

// Whether a cart may join a route at this point.
pub fn Junctions.is_near(self, point: Point) -> Bool {
  for column in square_of(point.x - @reach, @reach)..=square_of(point.x + @reach, @reach) {
    for row in square_of(point.y - @reach, @reach)..=square_of(point.y + @reach, @reach) {
      around = @by_square.get((column, row)) else continue
      if around.any(junction => junction.is_within(@reach, point)) { return true }
    }
  }

  false
}

fn square_of(coordinate: Int, reach: Millimeters) -> Int { coordinate.floor_div(4 * reach) }

// A route is given by its position in the factory's.
data Leg { route: Size, segment: Segment }

fn find_junctions(routes: [Route]) -> Set<Point> {
  var legs = List<Leg>()
  for route, each in routes {
    for segment in geometry.segments(each.drawn) { legs.push(Leg { route, segment }) }
  }

  // Going from west to east, a leg can only meet those that begin before it has ended.
  legs.sort_by(leg => leg.segment.west())
  var found = Set<Point>()
  for index, leg in legs {
    for other in legs[index + 1..] {
      if other.segment.west() > leg.segment.east() + widest_gap { break }
      if other.route != leg.route {
        add_junctions(edit found, leg.segment, other.segment)
        add_junctions(edit found, other.segment, leg.segment)
      }
    }
  }

  found
}

fn add_junctions(edit found: Set<Point>, leg: Segment, other: Segment) {
  if leg.crossing(other) is some(point) { found.add(point) }
  if other.is_within(widest_gap, leg.start) { found.add(leg.start) }
  if other.is_within(widest_gap, leg.end) { found.add(leg.end) }
}
